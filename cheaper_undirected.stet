// Looks for a small change that improves a shortest two-way repair.

part proofs/cheaper_undirected

import ./additions { NewLink, are_flagged_exactly, ask_price, flag_parallel, pairs }
import ./changes {
  Prices, is_better_repair, is_repair, paired, price_of, prices_of, resists_pairing,
  resists_replacing, total_price,
}
import ./forest { Forest, one_piece_survives }
import ./meaning {
  are_all_new, closed_ends, has_either_way, join_real_nodes, survives_any_loss, total_score,
}
import ./pieces { Pieces }
import ./preferences { Preferences }
import ./proofs/crossings { joins_same_pieces, one_piece_is_all, same_pieces_serve }
import ./proofs/shortest { is_fewest }
import ./replacement { beats, better_link, one_link_decides }

// The repair after a small change to the link at this index, if there's one that improves it.
internal fn improve<Node: Copy + Owned>(
  links: [(Int, Int)],
  added: [(Int, Int)],
  at: Size,
  preferences: Preferences,
  nodes: [Node],
  price: fn(Node, Node) -> u32,
) -> List<(Int, Int)>? {
  spec prices = prices_of(nodes, price).closing(preferences.closed)
  spec scores = preferences.scores
  proved require at < added.size and preferences.covers(nodes.size)
  proved require is_fewest(nodes.size, links, added.size, :two_way)
  proved require is_repair(nodes.size, links, added, :two_way)
  claim if result is some(better) {
    better.size == added.size
      and is_better_repair(nodes.size, links, better, added, scores, :two_way, prices)
  } else {
    resists_replacing(nodes.size, links, added, at, scores, :two_way, prices)
      and resists_pairing(nodes.size, links, added, at, scores, prices)
  }

  // The lemmas speak of the repair without this link.
  prove links + added[..at] + added[at + 1..] == links + added.without(at)
  forest = Forest(nodes.size, links + added[..at] + added[at + 1..])

  // A link between two pieces is a bridge, and at most one of those has an end in this piece.
  piece = forest.pieces.piece_of(added[at].0)
  taken = forest.bridges.filter(((a, b)) => {
    forest.pieces.piece_of(a) == piece or forest.pieces.piece_of(b) == piece
  })

  proof replacements_are_exact(forest, links, added, at, taken)
  (tails, heads) = (forest.pieces.nodes_with(added[at].0), forest.pieces.nodes_with(added[at].1))
  link = better_link(tails, heads, added[at], taken, preferences, :two_way, nodes, price) else {
    proof no_link_beats(forest, links, added, at, taken, scores, prices)
    better = pair_differently(links, added, at, preferences.closed, nodes, price)
    proof if better is none {
      no_trade_is_better(nodes.size, links, added, at, scores, prices)
    }

    return better
  }

  var changed = copy added
  changed[at] = link

  // A better link makes a better repair.
  prove changed == added.with_item_at(at, link)
  proof one_link_decides(added, at, link, scores, :two_way, prices)
  changed
}

// Looks for a cheaper repair in which the link `first` trades an end with another.
fn pair_differently<Node: Copy + Owned>(
  links: [(Int, Int)],
  added: [(Int, Int)],
  first: Size,
  closed: ProofOnly<List<Int>>,
  nodes: [Node],
  price: fn(Node, Node) -> u32,
) -> List<(Int, Int)>? {
  spec prices = prices_of(nodes, price).closing(closed)
  proved require first < added.size and is_fewest(nodes.size, links, added.size, :two_way)
  proved require join_real_nodes(nodes.size, added)
  claim if result is some(better) {
    better.size == added.size
      and is_repair(nodes.size, links, better, :two_way)
      and closed_ends(closed, better) == closed_ends(closed, added)
      and total_price(better, :two_way, prices) < total_price(added, :two_way, prices)
  } else {
    every second in 0..added.size {
      every is_crossed: Bool {
        if is_cheaper(added, first, second, is_crossed, prices) {
          not is_repair(nodes.size, links, paired(added, first, second, is_crossed), :two_way)
        }
      }
    }
  }

  trades = cheaper_trades(added, first, nodes, price)
  for at, trade in trades {
    invariant every tried in trades[..at] {
      not is_repair(
        nodes.size,
        links,
        paired(added, first, tried.second, tried.is_crossed),
        :two_way,
      )
    }

    var changed = copy added
    (changed[first], changed[trade.second]) =
      traded(added[first], added[trade.second], trade.is_crossed)

    // The trade lowers the total, so there are more than two nodes and no link may be parallel.
    prove changed == paired(added, first, trade.second, trade.is_crossed)
    proof only_two_prices_change(nodes.size, added, first, trade.second, trade.is_crossed, prices)
    prove nodes.size != 2
    flagged = flag_parallel(nodes.size, links, changed, :two_way)
    proof unflagged_are_new(links, flagged)
    if flagged.any(link => link.is_parallel) { continue }

    forest = Forest(nodes.size, links + changed)
    proof if forest.pieces.count <= 1 { one_piece_survives(forest) }
    proof if survives_any_loss(nodes.size, links + changed) { one_piece_is_all(forest) }
    if forest.pieces.count <= 1 { return changed }
  }

  none
}

// A way to pair the ends of the first link with those of a second, and how much less it costs.
data Trade { second: Size, is_crossed: Bool, saving: Int }

// The best comes first.
fn cheaper_trades<Node: Copy + Owned>(
  added: [(Int, Int)],
  first: Size,
  nodes: [Node],
  price: fn(Node, Node) -> u32,
) -> List<Trade> {
  spec prices = prices_of(nodes, price)
  proved require first < added.size and join_real_nodes(nodes.size, added)
  claim every trade in result {
    is_cheaper(added, first, trade.second, trade.is_crossed, prices)
  }

  claim lists_trades(result, added, first, added.size, prices)

  var trades = List<Trade>()
  for second in 0..added.size {
    // Each trade that's listed is cheaper, and none is left out.
    invariant every trade in trades {
      trade.saving > 0 and is_cheaper(added, first, trade.second, trade.is_crossed, prices)
    }

    invariant lists_trades(trades, added, first, second, prices)

    if second == first { continue }
    if trade_of(added, first, second, false, nodes, price) is some(trade) { trades.push(trade) }
    if trade_of(added, first, second, true, nodes, price) is some(trade) { trades.push(trade) }
  }

  trades.sort_by(trade => -trade.saving)
  trades
}

// It's none if the trade would make a self-loop, or save nothing.
fn trade_of<Node: Copy + Owned>(
  added: [(Int, Int)],
  first: Size,
  second: Size,
  is_crossed: Bool,
  nodes: [Node],
  price: fn(Node, Node) -> u32,
) -> Trade? {
  spec prices = prices_of(nodes, price)
  proved require first < added.size and second < added.size and first != second
  proved require join_real_nodes(nodes.size, added)
  claim (result is not none) == is_cheaper(added, first, second, is_crossed, prices)
  claim if result is some(trade) {
    trade.second == second and trade.is_crossed == is_crossed and trade.saving > 0
  }

  (one, other) = traded(added[first], added[second], is_crossed)
  if one.0 == one.1 or other.0 == other.1 { return none }
  saving = Int(ask_price(added[first], :two_way, nodes, price))
    + ask_price(added[second], :two_way, nodes, price)
    - ask_price(one, :two_way, nodes, price)
    - ask_price(other, :two_way, nodes, price)
  if saving > 0 { Trade { second, is_crossed, saving } } else { none }
}

fn traded(first: (Int, Int), second: (Int, Int), is_crossed: Bool) -> ((Int, Int), (Int, Int)) {
  (c, d) = if is_crossed { (second.1, second.0) } else { second }
  ((first.0, c), (first.1, d))
}
