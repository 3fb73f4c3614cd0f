// Why the search misses no small change to a one-way repair.

part of cheaper_directed

proof fn no_detour_beats(
  node_count: Int,
  links: [(Int, Int)],
  added: [(Int, Int)],
  at: Int,
  tails: [Int],
  heads: [Int],
  preferences: Preferences,
  prices: Prices,
) {
  require 0 <= at < added.size, is_fewest(node_count, links, added.size, :one_way)
  require is_repair(node_count, links, added, :one_way)

  spec rest = links + added.without(at)

  require every node in 0..node_count {
    tails.has(node) == reaches(rest, added[at].0, node)
      and heads.has(node) == reaches(rest, node, added[at].1)
  }

  require every from in tails {
    every to in heads {
      not beats((from, to), added[at], preferences, :one_way, prices)
    }
  }

  claim is_irreplaceable(node_count, links, added, at, preferences, :one_way, prices)

  only_detours_serve(node_count, links, added, at)
  prove every from in 0..node_count {
    every to in 0..node_count {
      spec changed = added.with_item_at(at, (from, to))
      not is_improvement(node_count, links, changed, added, preferences, :one_way, prices)
    }
  } by {
    one_link_decides(added, at, (from, to), preferences, :one_way, prices)
  }
}

proof fn savings_add_up(
  node_count: Int,
  added: [(Int, Int)],
  first: Int,
  second: Int,
  third: Int,
  prices: Prices,
) {
  require 0 <= first < added.size, 0 <= second < added.size, 0 <= third < added.size
  require second != first, third != first, join_real_nodes(node_count, added)

  spec changed = handed_round(added, first, second, third)
  spec quoted = quote_table(added, prices)
  claim join_real_nodes(node_count, changed)
    == (added[first].0 != added[second].1
      and added[second].0 != added[third].1
      and added[third].0 != added[first].1)
  claim total_price(changed, :one_way, prices)
    == total_price(added, :one_way, prices)
      - saving_of(first, second, quoted)
      - saving_of(second, third, quoted)
      - saving_of(third, first, quoted)
}

// Handing round keeps the same ends, so it can only improve the price.
proof fn only_prices_change(
  added: [(Int, Int)],
  first: Int,
  second: Int,
  third: Int,
  preferences: Preferences,
  prices: Prices,
) {
  require can_hand_round(added.size, first, second, third)

  spec changed = handed_round(added, first, second, third)
  claim improves(changed, added, preferences.scores, :one_way, prices.closing(preferences.closed))
    == (total_price(changed, :one_way, prices) < total_price(added, :one_way, prices))

  prove closed_ends(preferences.closed, changed) == closed_ends(preferences.closed, added)
  prove total_score(preferences.scores, changed) == total_score(preferences.scores, added)
}

// Any change that's cheaper is promising when it starts with the link that saves most.
pub proof fn one_link_saves_most(
  node_count: Int,
  links: [(Int, Int)],
  added: [(Int, Int)],
  first: Int,
  preferences: Preferences,
  prices: Prices,
) {
  spec quoted = quote_table(added, prices)

  require 0 <= first < added.size, join_real_nodes(node_count, added)
  require every at in 0..added.size { leads_nowhere(node_count, links, added, at, quoted) }

  spec with_closed = prices.closing(preferences.closed)
  claim resists_handing_round(node_count, links, added, first, preferences.scores, with_closed)

  prove every second in 0..added.size {
    every third in 0..added.size {
      if second != first and third != first {
        spec changed = handed_round(added, first, second, third)
        not is_improvement(node_count, links, changed, added, preferences, :one_way, prices)
      }
    }
  } by {
    savings_add_up(node_count, added, first, second, third, prices)
    only_prices_change(added, first, second, third, preferences, prices)
    prove is_no_use(node_count, links, added, first, second, third, quoted)
    if second == third {
      prove is_no_use(node_count, links, added, second, first, first, quoted)
    } else {
      prove is_no_use(node_count, links, added, second, third, first, quoted)
      prove is_no_use(node_count, links, added, third, first, second, quoted)
    }
  }
}
