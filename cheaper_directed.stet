// Makes small changes to a shortest one-way repair, until none of them improves it.

import ./pieces { Pieces }
import ./preferences { Preferences }
import ./replacement { better_link }

internal fn settle(
  node_count: Size,
  links: [(Int, Int)],
  start: [(Int, Int)],
  preferences: Preferences,
  price: fn(Int, Int) -> u32,
) -> List<(Int, Int)> {
  var added = copy start
  loop {
    var has_changed = false
    for at in 0..start.size {
      added = improve(node_count, links, added, at, preferences, price) else continue
      has_changed = true
    }

    if not has_changed { return added }
  }
}

// The repair after a small change to the link at this index, if there's one that improves it.
fn improve(
  node_count: Size,
  links: [(Int, Int)],
  added: [(Int, Int)],
  at: Size,
  preferences: Preferences,
  price: fn(Int, Int) -> u32,
) -> List<(Int, Int)>? {
  pieces = Pieces(node_count, links + added[..at] + added[at + 1..])
  link = better_link(pieces, added[at], [], preferences, :one_way, price)
    else return hand_round(node_count, links, pieces, added, at, price)
  var changed = copy added
  changed[at] = link
  changed
}

// Looks for a cheaper repair in which the link `first` gets the destination of a second link, that
// gets the destination of a third, and that gets the first's. If the second and third are the same
// link, the two trade. `pieces` are those of the repaired graph without the first link.
//
// One of the links saves the most. Each has its turn to be first, so only that case is tried.
fn hand_round(
  node_count: Size,
  links: [(Int, Int)],
  pieces: Pieces,
  added: [(Int, Int)],
  first: Size,
  price: fn(Int, Int) -> u32,
) -> List<(Int, Int)>? {
  for (second, most) in best_destinations(added, first, price) {
    for third in 0..added.size {
      if third == first or is_stranded(pieces, added[second], added[third]) { continue }
      last = saving(added[third], added[first].1, price) else continue
      if last > most { continue }
      middle = saving(added[second], added[third].1, price) else continue
      if middle > most or most + middle + last <= 0 { continue }

      var changed = copy added
      changed[second].1 = added[third].1
      changed[third].1 = added[first].1
      changed[first].1 = added[second].1
      if Pieces(node_count, links + changed).count <= 1 { return changed }
    }
  }

  none
}

// The links whose destinations would make this one cheaper, and by how much. The best comes first.
fn best_destinations(
  added: [(Int, Int)],
  at: Size,
  price: fn(Int, Int) -> u32,
) -> List<(Int, Int)> {
  var found = List<(Int, Int)>()
  for other, (_, to) in added {
    if saving(added[at], to, price) is some(amount) and amount > 0 { found.push((other, amount)) }
  }

  found.sort_by(((_, amount)) => -amount)
  found
}

// How much less the link would cost with this destination, or none if that makes it a self-loop.
fn saving(link: (Int, Int), to: Int, price: fn(Int, Int) -> u32) -> Int? {
  if link.0 == to { none } else { Int(price(link.0, link.1)) - price(link.0, to) }
}

// Whether the first link's new destination plainly couldn't reach the third link, which is the only
// way back to its old one. Apart from the links that change, none leads to a higher piece. This
// spares a search of the graph for most of the changes that would split a ring.
fn is_stranded(pieces: Pieces, second: (Int, Int), third: (Int, Int)) -> Bool {
  var highest = pieces.piece_of(second.1)
  if pieces.piece_of(second.0) <= highest { highest = max(highest, pieces.piece_of(third.1)) }
  pieces.piece_of(third.0) > highest
}
