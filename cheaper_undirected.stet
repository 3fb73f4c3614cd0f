// Looks for a small change that improves a shortest two-way repair.

part proofs/cheaper_undirected

import ./additions { NewLink, are_flagged_exactly, ask_price, flag_parallel, pairs }
import ./changes {
  Prices, improves, is_repair, paired, price_of, prices_of, resists_pairing, total_price,
}
import ./forest { Forest, one_piece_survives }
import ./meaning {
  are_all_new, closed_ends, has_either_way, join_real_nodes, survives_any_loss, total_score,
}
import ./pieces { Pieces }
import ./preferences { Preferences }
import ./proofs/crossings { joins_same_pieces, one_piece_is_all, same_pieces_serve }
import ./proofs/progress { is_improvement, is_irreplaceable }
import ./proofs/shortest { is_fewest }
import ./replacement { after_replacing, beats, better_link, one_link_decides }

// The repair after a small change to the link at this index, if there's one that improves it.
internal fn improve<Node: Copy + Owned>(
  links: [(Int, Int)],
  added: [(Int, Int)],
  at: Size,
  preferences: Preferences,
  nodes: [Node],
  price: fn(Node, Node) -> u32,
) -> List<(Int, Int)>? {
  spec prices = prices_of(nodes, price)
  proved require at < added.size and preferences.covers(nodes.size)
  proved require is_fewest(nodes.size, links, added.size, :two_way)
  proved require is_repair(nodes.size, links, added, :two_way)
  claim if result is some(better) {
    is_improvement(nodes.size, links, better, added, preferences, :two_way, prices)
  } else {
    is_irreplaceable(nodes.size, links, added, at, preferences, :two_way, prices)
      and no_trade_works(nodes.size, links, added, at, prices)
  }

  if replacement_for(links, added, at, preferences, nodes, price) is some(link) {
    return after_replacing(added, at, link)
  }

  trade = try best_trade(links, added, at, nodes, price)
  proof only_prices_change(added, at, trade.second, trade.is_crossed, preferences, prices)
  after_trading(added, at, trade)
}

// The best link to take the place of the one at this index, if any would improve the repair.
fn replacement_for<Node: Copy + Owned>(
  links: [(Int, Int)],
  added: [(Int, Int)],
  at: Size,
  preferences: Preferences,
  nodes: [Node],
  price: fn(Node, Node) -> u32,
) -> (Int, Int)? {
  spec prices = prices_of(nodes, price)
  proved require at < added.size and preferences.covers(nodes.size)
  proved require is_fewest(nodes.size, links, added.size, :two_way)
  proved require is_repair(nodes.size, links, added, :two_way)
  claim if result is some(link) {
    spec changed = added.with_item_at(at, link)
    is_improvement(nodes.size, links, changed, added, preferences, :two_way, prices)
  } else {
    is_irreplaceable(nodes.size, links, added, at, preferences, :two_way, prices)
  }

  // The lemmas speak of the repair without this link.
  prove links + added[..at] + added[at + 1..] == links + added.without(at)
  forest = Forest(nodes.size, links + added[..at] + added[at + 1..])

  // A link between two pieces is a bridge, and at most one of those has an end in this piece.
  piece = forest.pieces.piece_of(added[at].0)
  taken = forest.bridges.filter(((a, b)) => {
    forest.pieces.piece_of(a) == piece or forest.pieces.piece_of(b) == piece
  })

  proof replacements_are_exact(forest, links, added, at, taken)
  (tails, heads) = (forest.pieces.nodes_with(added[at].0), forest.pieces.nodes_with(added[at].1))
  found = better_link(tails, heads, added[at], taken, preferences, :two_way, nodes, price)

  // A better link makes a better repair.
  proof if found is some(link) {
    one_link_decides(added, at, link, preferences, :two_way, prices)
  } else {
    no_link_beats(forest, links, added, at, taken, preferences, prices)
  }

  found
}

// Of the ways for the link `first` to trade an end with another and leave a repair, the one that
// saves most, if any saves at all.
fn best_trade<Node: Copy + Owned>(
  links: [(Int, Int)],
  added: [(Int, Int)],
  first: Size,
  nodes: [Node],
  price: fn(Node, Node) -> u32,
) -> Trade? {
  spec prices = prices_of(nodes, price)
  proved require first < added.size and is_fewest(nodes.size, links, added.size, :two_way)
  proved require join_real_nodes(nodes.size, added)
  claim if result is some(trade) { trade.second < added.size and trade.second != first }
  claim if result is some(trade) {
    spec better = paired(added, first, trade.second, trade.is_crossed)
    is_repair(nodes.size, links, better, :two_way)
      and total_price(better, :two_way, prices) < total_price(added, :two_way, prices)
  } else {
    no_trade_works(nodes.size, links, added, first, prices)
  }

  trades = cheaper_trades(added, first, nodes, price)
  for at, trade in trades {
    invariant every tried in trades[..at] {
      not is_repair(
        nodes.size,
        links,
        paired(added, first, tried.second, tried.is_crossed),
        :two_way,
      )
    }

    changed = after_trading(added, first, trade)

    // The trade lowers the total, so there are more than two nodes and no link may be parallel.
    proof two_prices_decide(nodes.size, added, first, trade.second, trade.is_crossed, prices)
    prove nodes.size != 2
    flagged = flag_parallel(nodes.size, links, changed, :two_way)
    proof unflagged_are_new(links, flagged)
    if flagged.any(link => link.is_parallel) { continue }

    forest = Forest(nodes.size, links + changed)
    proof if forest.pieces.count <= 1 { one_piece_survives(forest) }
    proof if survives_any_loss(nodes.size, forest.links) { one_piece_is_all(forest) }
    if forest.pieces.count <= 1 { return trade }
  }

  none
}

fn after_trading(added: [(Int, Int)], first: Size, trade: Trade) -> List<(Int, Int)> {
  proved require first < added.size and trade.second < added.size
  claim result == paired(added, first, trade.second, trade.is_crossed)

  var changed = copy added
  (changed[first], changed[trade.second]) =
    traded(added[first], added[trade.second], trade.is_crossed)
  changed
}

// A way to pair the ends of the first link with those of a second, and how much less it costs.
data Trade { second: Size, is_crossed: Bool, saving: Int }

// The best comes first.
fn cheaper_trades<Node: Copy + Owned>(
  added: [(Int, Int)],
  first: Size,
  nodes: [Node],
  price: fn(Node, Node) -> u32,
) -> List<Trade> {
  spec prices = prices_of(nodes, price)
  proved require first < added.size and join_real_nodes(nodes.size, added)
  claim every trade in result {
    is_cheaper(added, first, trade.second, trade.is_crossed, prices)
  }

  claim lists_trades(result, added, first, added.size, prices)

  var trades = List<Trade>()
  for second in 0..added.size {
    // Each trade that's listed is cheaper, and none is left out.
    invariant every trade in trades {
      trade.saving > 0 and is_cheaper(added, first, trade.second, trade.is_crossed, prices)
    }

    invariant lists_trades(trades, added, first, second, prices)

    if second == first { continue }
    if trade_of(added, first, second, false, nodes, price) is some(trade) { trades.push(trade) }
    if trade_of(added, first, second, true, nodes, price) is some(trade) { trades.push(trade) }
  }

  trades.sort_by(trade => -trade.saving)
  trades
}

// It's none if the trade would make a self-loop, or save nothing.
fn trade_of<Node: Copy + Owned>(
  added: [(Int, Int)],
  first: Size,
  second: Size,
  is_crossed: Bool,
  nodes: [Node],
  price: fn(Node, Node) -> u32,
) -> Trade? {
  spec prices = prices_of(nodes, price)
  proved require first < added.size and second < added.size and first != second
  proved require join_real_nodes(nodes.size, added)
  claim (result is not none) == is_cheaper(added, first, second, is_crossed, prices)
  claim if result is some(trade) {
    trade.second == second and trade.is_crossed == is_crossed and trade.saving > 0
  }

  (one, other) = traded(added[first], added[second], is_crossed)
  if one.0 == one.1 or other.0 == other.1 { return none }
  saving = Int(ask_price(added[first], :two_way, nodes, price))
    + ask_price(added[second], :two_way, nodes, price)
    - ask_price(one, :two_way, nodes, price)
    - ask_price(other, :two_way, nodes, price)
  if saving > 0 { Trade { second, is_crossed, saving } } else { none }
}

fn traded(first: (Int, Int), second: (Int, Int), is_crossed: Bool) -> ((Int, Int), (Int, Int)) {
  (c, d) = if is_crossed { (second.1, second.0) } else { second }
  ((first.0, c), (first.1, d))
}
