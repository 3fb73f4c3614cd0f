// Makes small changes to a shortest repair, until none of them improves it.

import ./additions { Direction, NewLink, PricedLink, flag_parallel, pairs, with_prices }
import ./changes {
  Prices, is_priced_repair, is_repair, is_settled, prices_of, resists_handing_round,
  resists_pairing, total_price,
}
import ./cheaper_directed { Survey, one_link_saves_most }
import ./cheaper_undirected { no_trade_is_better, no_trade_works, unflagged_are_new }
import ./directed { shortest_wastes_nothing }
import ./meaning {
  are_nodes, has_best_ends_one_way, has_best_ends_two_way, has_better_ends, score_of, total_score,
}
import ./partners { leads_nowhere }
import ./preferences { Preferences }
import ./proofs/progress { is_improvement, is_irreplaceable }
import ./proofs/shortest { is_fewest }
import ./quotes { costs_of }

// Starts from the unpriced repair's links. `nodes` has the names that `price` is given.
internal fn priced_additions<Node: Copy + Owned>(
  links: [(Int, Int)],
  unpriced: [NewLink<Int>],
  scores: [Int],
  closed: [Int],
  direction: Direction,
  nodes: [Node],
  price: fn(Node, Node) -> u32,
) -> List<PricedLink<Int>> {
  proved require is_fewest(nodes.size, links, unpriced.size, direction)
  proved require scores.size == 0 or scores.size == nodes.size
  proved require are_nodes(nodes.size, closed)
  proved require is_repair(nodes.size, links, pairs(unpriced), direction)
  proved require match direction {
    :one_way => has_best_ends_one_way(nodes.size, links, scores, closed, pairs(unpriced))
    :two_way => has_best_ends_two_way(nodes.size, links, scores, closed, pairs(unpriced))
  }

  claim is_priced_repair(
    nodes.size,
    links,
    scores,
    unpriced,
    result,
    direction,
    prices_of(nodes, price).closing(closed),
  )

  start = unpriced.map(link => (link.from, link.to))
  preferences = Preferences(nodes.size, scores, closed)
  added = settle(links, start, preferences, direction, nodes, price)
  proof all_were_tried(nodes.size, links, added, preferences, direction, prices_of(nodes, price))
  prove not has_better_ends(added, start, scores, closed)
  flagged = flag_parallel(nodes.size, links, added, direction)
  proof if direction == :one_way {
    shortest_wastes_nothing(nodes.size, links, added)
  } else {
    unflagged_are_new(links, flagged)
  }

  prove (direction == :two_way and nodes.size == 2)
    or every link in flagged { not link.is_parallel }
  with_prices(flagged, direction, nodes, price)
}

// A change often makes room for another to the same links, so a round tries just those that changed
// in the round before. It takes a quiet round of all the links to end the search.
fn settle<Node: Copy + Owned>(
  links: [(Int, Int)],
  start: [(Int, Int)],
  preferences: Preferences,
  direction: Direction,
  nodes: [Node],
  price: fn(Node, Node) -> u32,
) -> List<(Int, Int)> {
  spec prices = prices_of(nodes, price)
  proved require is_fewest(nodes.size, links, start.size, direction)
    and preferences.covers(nodes.size)
  proved require is_repair(nodes.size, links, start, direction)
  claim result.size == start.size and is_repair(nodes.size, links, result, direction)
  claim result == start
    or is_improvement(nodes.size, links, result, start, preferences, direction, prices)
  claim every at in 0..result.size {
    was_tried(nodes.size, links, result, at, preferences, direction, prices)
  }

  var survey: Survey? = if direction == :one_way {
    Survey.new(links, start, nodes, price)
  } else {
    none
  }

  var added = copy start, is_due = List.filled(start.size, true)
  loop {
    invariant added.size == is_due.size == start.size
      and is_repair(nodes.size, links, added, direction)
    invariant is_up_to_date(survey, nodes.size, links, added, direction, prices_of(nodes, price))
    invariant added == start
      or is_improvement(nodes.size, links, added, start, preferences, direction, prices)
    decreases (
      total_price(added, direction, prices),
      added.size * (1 << 64) - total_score(preferences.scores, added),
      if is_due.all(flag => flag) { 0 } else { 1 },
    )

    before = copy added
    for at, flag in is_due {
      invariant added.size == start.size and is_repair(nodes.size, links, added, direction)
      invariant is_up_to_date(survey, nodes.size, links, added, direction, prices_of(nodes, price))
      invariant is_improvement(nodes.size, links, added, before, preferences, direction, prices)
        or (added == before and every tried in 0..at {
          if is_due[tried] {
            was_tried(nodes.size, links, before, tried, preferences, direction, prices)
          }
        })

      if not flag { continue }
      better = if edit survey is some(known) {
        cheaper_directed.improve(
          edit known,
          proof_only(links),
          added,
          at,
          preferences,
          nodes,
          price,
        )
      } else {
        cheaper_undirected.improve(links, added, at, preferences, nodes, price)
      }

      added = better else continue
    }

    // The search ends, since the price can't fall forever and nor can the score rise.
    proof totals_are_bounded(added, preferences.scores, direction, prices)
    proof totals_are_bounded(before, preferences.scores, direction, prices)
    is_quiet = added == before
    if is_quiet and is_due.all(flag => flag) { return added }

    is_due = List.filled_by(start.size, at => is_quiet or added[at] != before[at])
  }
}

// A one-way search has a survey of the repair so far, and a two-way one has none.
spec fn is_up_to_date(
  survey: Survey?,
  node_count: Int,
  links: [(Int, Int)],
  added: [(Int, Int)],
  direction: Direction,
  prices: Prices,
) -> Bool {
  if survey is some(known) {
    direction == :one_way and known.fits(node_count, links, added, prices)
  } else {
    direction == :two_way
  }
}

proof fn totals_are_bounded(
  added: [(Int, Int)],
  scores: [Int],
  direction: Direction,
  prices: Prices,
) {
  require every score in scores { score < 1 << 63 }
  claim total_price(added, direction, prices) >= 0
    and total_score(scores, added) <= added.size * (1 << 64)

  prove added.sum(link => score_of(scores, link.0)) <= added.size * (1 << 63)
  prove added.sum(link => score_of(scores, link.1)) <= added.size * (1 << 63)
}

// No change that starts with the link at this index improves the repair.
spec fn was_tried(
  node_count: Int,
  links: [(Int, Int)],
  added: [(Int, Int)],
  at: Int,
  preferences: Preferences,
  direction: Direction,
  prices: Prices,
) -> Bool {
  is_irreplaceable(node_count, links, added, at, preferences, direction, prices)
    and match direction {
      :one_way => leads_nowhere(node_count, links, added, at, costs_of(added, prices))
      :two_way => no_trade_works(node_count, links, added, at, prices)
    }
}

proof fn all_were_tried(
  node_count: Int,
  links: [(Int, Int)],
  added: [(Int, Int)],
  preferences: Preferences,
  direction: Direction,
  prices: Prices,
) {
  require is_repair(node_count, links, added, direction)
  require every at in 0..added.size {
    was_tried(node_count, links, added, at, preferences, direction, prices)
  }

  spec with_closed = prices.closing(preferences.closed)
  claim is_settled(node_count, links, added, preferences.scores, direction, with_closed)

  if direction == :one_way {
    prove every at in 0..added.size {
      resists_handing_round(node_count, links, added, at, preferences.scores, with_closed)
    } by {
      one_link_saves_most(node_count, links, added, at, preferences, prices)
    }
  } else {
    prove every at in 0..added.size {
      resists_pairing(node_count, links, added, at, preferences.scores, with_closed)
    } by {
      no_trade_is_better(node_count, links, added, at, preferences, prices)
    }
  }
}
