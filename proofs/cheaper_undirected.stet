// Why the search misses no small change to a two-way repair.

part of cheaper_undirected

proof fn stays_new(links: [(Int, Int)], added: [(Int, Int)], at: Int, link: (Int, Int)) {
  require 0 <= at < added.size, are_all_new(links, added)
  claim are_all_new(links, added.with_item_at(at, link))
    == not has_either_way(links + added.without(at), link.0, link.1)
}

spec fn can_replace(
  pieces: Pieces,
  taken: [(Int, Int)],
  other: (Int, Int),
  link: (Int, Int),
) -> Bool {
  0 <= other.0 < pieces.labels.size
    and 0 <= other.1 < pieces.labels.size
    and pieces.label(other.0) == pieces.label(link.0)
    and pieces.label(other.1) == pieces.label(link.1)
    and not has_either_way(taken, other.0, other.1)
}

// The replacements that `better_link` tries give repairs, and so do no others but their reverses.
spec fn are_replacements(
  forest: Forest,
  links: [(Int, Int)],
  added: [(Int, Int)],
  at: Int,
  taken: [(Int, Int)],
) -> Bool {
  0 <= at < added.size and every from in 0..forest.size() {
    every to in 0..forest.size() {
      spec is_tried = can_replace(forest.pieces, taken, (from, to), added[at])
        or can_replace(forest.pieces, taken, (to, from), added[at])
      if is_repair(forest.size(), links, added.with_item_at(at, (from, to)), :two_way) {
        is_tried or (from, to) == added[at] or (to, from) == added[at]
      } else {
        not is_tried
      }
    }
  }
}

proof fn replacements_are_exact(
  forest: Forest,
  links: [(Int, Int)],
  added: [(Int, Int)],
  at: Int,
  taken: [(Int, Int)],
) {
  spec node_count = forest.size()
  spec pieces = forest.pieces

  require 0 <= at < added.size, is_fewest(node_count, links, added.size, :two_way)
  require is_repair(node_count, links, added, :two_way), forest.links == links + added.without(at)
  require every link in taken { forest.bridges.has(link) }
  require every (a, b) in forest.bridges {
    if pieces.label(a) == pieces.label(added[at].0)
        or pieces.label(b) == pieces.label(added[at].0) {
      taken.has((a, b))
    }
  }

  claim pieces.label(added[at].0) != pieces.label(added[at].1)
  claim are_replacements(forest, links, added, at, taken)

  same_pieces_serve(forest, links, added, at)
  prove every from in 0..node_count {
    every to in 0..node_count {
      is_repair(node_count, links, added.with_item_at(at, (from, to)), :two_way)
        == (joins_same_pieces(forest, (from, to), added[at])
          and (node_count == 2 or not has_either_way(taken, from, to)))
    }
  } by {
    if node_count != 2 { stays_new(links, added, at, (from, to)) }
    if joins_same_pieces(forest, (from, to), added[at]) {
      prove has_either_way(taken, from, to) == has_either_way(forest.links, from, to)
      prove join_real_nodes(node_count, added.with_item_at(at, (from, to)))
    }
  }
}

proof fn no_link_beats(
  forest: Forest,
  links: [(Int, Int)],
  added: [(Int, Int)],
  at: Int,
  taken: [(Int, Int)],
  preferences: Preferences,
  prices: Prices,
) {
  require are_replacements(forest, links, added, at, taken)
  require every from in 0..forest.size() {
    every to in 0..forest.size() {
      not (can_replace(forest.pieces, taken, (from, to), added[at])
        and beats((from, to), added[at], preferences, :two_way, prices))
    }
  }

  claim is_irreplaceable(forest.size(), links, added, at, preferences, :two_way, prices)

  prove every from in 0..forest.size() {
    every to in 0..forest.size() {
      spec changed = added.with_item_at(at, (from, to))
      not is_improvement(forest.size(), links, changed, added, preferences, :two_way, prices)
    }
  } by {
    one_link_decides(added, at, (from, to), preferences, :two_way, prices)

    // A link is as good either way round.
    prove beats((from, to), added[at], preferences, :two_way, prices)
      == beats((to, from), added[at], preferences, :two_way, prices)
  }
}

// This pairing makes no self-loop, and its two links cost less than the old two.
spec fn is_cheaper(
  added: [(Int, Int)],
  first: Int,
  second: Int,
  is_crossed: Bool,
  prices: Prices,
) -> Bool {
  if not (0 <= first < added.size and 0 <= second < added.size and first != second) { return false }
  (a, b) = added[first]
  (c, d) = if is_crossed { (added[second].1, added[second].0) } else { added[second] }
  a != c
    and b != d
    and price_of((a, c), :two_way, prices) + price_of((b, d), :two_way, prices)
      < price_of(added[first], :two_way, prices) + price_of(added[second], :two_way, prices)
}

// The list has each cheaper pairing with a link before `limit`.
spec fn lists_trades(
  trades: [Trade],
  added: [(Int, Int)],
  first: Int,
  limit: Int,
  prices: Prices,
) -> Bool {
  every second in 0..limit {
    every is_crossed: Bool {
      if is_cheaper(added, first, second, is_crossed, prices) {
        any trade in trades { trade.second == second and trade.is_crossed == is_crossed }
      }
    }
  }
}

proof fn two_prices_decide(
  node_count: Int,
  added: [(Int, Int)],
  first: Int,
  second: Int,
  is_crossed: Bool,
  prices: Prices,
) {
  require 0 <= first < added.size, 0 <= second < added.size, first != second
  require join_real_nodes(node_count, added)

  spec changed = paired(added, first, second, is_crossed)
  claim is_cheaper(added, first, second, is_crossed, prices)
    == (join_real_nodes(node_count, changed)
      and total_price(changed, :two_way, prices) < total_price(added, :two_way, prices))
}

pub proof fn unflagged_are_new(links: [(Int, Int)], flagged: [NewLink<Int>]) {
  require are_flagged_exactly(links, flagged, :two_way)
  claim flagged.any(link => link.is_parallel) != are_all_new(links, pairs(flagged))
}

// Pairing differently keeps the same ends, so it can only improve the price.
proof fn only_prices_change(
  added: [(Int, Int)],
  first: Int,
  second: Int,
  is_crossed: Bool,
  preferences: Preferences,
  prices: Prices,
) {
  require 0 <= first < added.size, 0 <= second < added.size, first != second

  spec changed = paired(added, first, second, is_crossed)
  claim improves(changed, added, preferences.scores, :two_way, prices.closing(preferences.closed))
    == (total_price(changed, :two_way, prices) < total_price(added, :two_way, prices))
}

// No cheaper pairing of this link with another leaves a repair.
pub spec fn no_trade_works(
  node_count: Int,
  links: [(Int, Int)],
  added: [(Int, Int)],
  first: Int,
  prices: Prices,
) -> Bool {
  opaque
  every second in 0..added.size {
    every is_crossed: Bool {
      if is_cheaper(added, first, second, is_crossed, prices) {
        not is_repair(node_count, links, paired(added, first, second, is_crossed), :two_way)
      }
    }
  }
}

pub proof fn no_trade_is_better(
  node_count: Int,
  links: [(Int, Int)],
  added: [(Int, Int)],
  first: Int,
  preferences: Preferences,
  prices: Prices,
) {
  require 0 <= first < added.size, join_real_nodes(node_count, added)
  require no_trade_works(node_count, links, added, first, prices)

  spec with_closed = prices.closing(preferences.closed)
  claim resists_pairing(node_count, links, added, first, preferences.scores, with_closed)

  prove every second in 0..added.size {
    every is_crossed: Bool {
      spec changed = paired(added, first, second, is_crossed)
      if second != first {
        not is_improvement(node_count, links, changed, added, preferences, :two_way, prices)
      }
    }
  } by {
    two_prices_decide(node_count, added, first, second, is_crossed, prices)
    only_prices_change(added, first, second, is_crossed, preferences, prices)
  }
}
