// Looks for a small change that improves a shortest two-way repair.

import ./additions { ask_price, flag_parallel }
import ./forest { Forest }
import ./preferences { Preferences }
import ./replacement { better_link }

// The repair after a small change to the link at this index, if there's one that improves it.
internal fn improve(
  node_count: Size,
  links: [(Int, Int)],
  added: [(Int, Int)],
  at: Size,
  preferences: Preferences,
  price: fn(Int, Int) -> u32,
) -> List<(Int, Int)>? {
  forest = Forest(node_count, links + added[..at] + added[at + 1..])

  // A link between two pieces is a bridge, and at most one of those has an end in this piece.
  piece = forest.pieces.piece_of(added[at].0)
  taken = forest.bridges.filter(((a, b)) => {
    forest.pieces.piece_of(a) == piece or forest.pieces.piece_of(b) == piece
  })

  link = better_link(forest.pieces, added[at], taken, preferences, :two_way, price)
    else return pair_differently(node_count, links, added, at, price)
  var changed = copy added
  changed[at] = link
  changed
}

// Looks for a cheaper repair in which the link `first` trades an end with another.
fn pair_differently(
  node_count: Size,
  links: [(Int, Int)],
  added: [(Int, Int)],
  first: Size,
  price: fn(Int, Int) -> u32,
) -> List<(Int, Int)>? {
  for trade in cheaper_trades(added, first, price) {
    var changed = copy added
    changed[first] = trade.links.0
    changed[trade.second] = trade.links.1
    if flag_parallel(node_count, links, changed, :two_way).any(link => link.is_parallel) {
      continue
    }

    if Forest(node_count, links + changed).pieces.count <= 1 { return changed }
  }

  none
}

// Two links to take the places of the first link and a second, and how much less they cost.
data Trade { second: Size, links: ((Int, Int), (Int, Int)), saving: Int }

// The best comes first.
fn cheaper_trades(added: [(Int, Int)], first: Size, price: fn(Int, Int) -> u32) -> List<Trade> {
  (a, b) = added[first]
  var trades = List<Trade>()
  for second, link in added {
    if second == first { continue }
    before = Int(ask_price((a, b), :two_way, price)) + ask_price(link, :two_way, price)
    for (c, d) in [link, (link.1, link.0)] {
      if a == c or b == d { continue }
      saving = before - ask_price((a, c), :two_way, price) - ask_price((b, d), :two_way, price)
      if saving > 0 {
        trades.push(Trade { second, links: ((a, c), (b, d)), saving })
      }
    }
  }

  trades.sort_by(trade => -trade.saving)
  trades
}
