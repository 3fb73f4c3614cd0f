// Looks for a small change that improves a shortest one-way repair.

import ./condensed { Condensed }
import ./pieces { Pieces }
import ./preferences { Preferences }
import ./replacement { better_link }

// The repair after a small change to the link at this index, if there's one that improves it.
internal fn improve(
  graph: Condensed,
  added: [(Int, Int)],
  at: Size,
  preferences: Preferences,
  price: fn(Int, Int) -> u32,
) -> List<(Int, Int)>? {
  pieces = graph.pieces_with(added[..at] + added[at + 1..])
  link = better_link(pieces, added[at], [], preferences, :one_way, price)
    else return hand_round(graph, pieces, added, at, price)
  var changed = copy added
  changed[at] = link
  changed
}

// Looks for a cheaper repair in which the link `first` gets the destination of a second link, that
// gets the destination of a third, and that gets the first's. If the second and third are the same
// link, the two trade. `pieces` are those of the repaired graph without the first link.
//
// One of the links saves the most. Each has its turn to be first, so only that case is tried.
fn hand_round(
  graph: Condensed,
  pieces: Pieces,
  added: [(Int, Int)],
  first: Size,
  price: fn(Int, Int) -> u32,
) -> List<(Int, Int)>? {
  prices = added.map(((from, to)) => price(from, to))
  seconds = best_first(added.size, at => saving(prices[first], added[first].0, added[at].1, price))
  thirds = best_first(added.size, at => saving(prices[at], added[at].0, added[first].1, price))
  for (second, most) in seconds {
    if most <= 0 { break }
    for (third, last) in thirds {
      if most + most + last <= 0 { break }
      if last > most or third == first or is_stranded(pieces, added[second], added[third]) {
        continue
      }

      middle = saving(prices[second], added[second].0, added[third].1, price) else continue
      if middle > most or most + middle + last <= 0 { continue }

      var changed = copy added
      changed[second].1 = added[third].1
      changed[third].1 = added[first].1
      changed[first].1 = added[second].1
      if graph.pieces_with(changed).count <= 1 { return changed }
    }
  }

  none
}

// Each index that has a saving, and that saving. The greatest comes first.
fn best_first(count: Size, saving_at: fn(Int) -> Int?) -> List<(Int, Int)> {
  var found = List<(Int, Int)>()
  for at in 0..count {
    if saving_at(at) is some(amount) { found.push((at, amount)) }
  }

  found.sort_by_int(((_, amount)) => -amount)
  found
}

// How much less than `now` this link would cost, or none if it's a self-loop.
fn saving(now: u32, from: Int, to: Int, price: fn(Int, Int) -> u32) -> Int? {
  if from == to { none } else { Int(now) - price(from, to) }
}

// Whether the first link's new destination plainly couldn't reach the third link, which is the only
// way back to its old one. Apart from the links that change, none leads to a higher piece. This
// spares a search of the graph for most of the changes that would split a ring.
fn is_stranded(pieces: Pieces, second: (Int, Int), third: (Int, Int)) -> Bool {
  var highest = pieces.piece_of(second.1)
  if pieces.piece_of(second.0) <= highest { highest = max(highest, pieces.piece_of(third.1)) }
  pieces.piece_of(third.0) > highest
}
