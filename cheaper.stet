// Makes small changes to a shortest repair, until none of them improves it.

part proofs/cheaper

import ./additions { Direction, NewLink, PricedLink, flag_parallel, pairs, with_prices }
import ./changes {
  Prices, is_priced_repair, is_repair, is_settled, prices_of, resists_handing_round,
  resists_pairing, total_price,
}
import ./cheaper_directed { Survey, one_link_saves_most }
import ./cheaper_undirected { no_trade_is_better, no_trade_works, unflagged_are_new }
import ./directed { shortest_wastes_nothing }
import ./meaning {
  are_nodes, has_best_ends_one_way, has_best_ends_two_way, has_better_ends, score_of, total_score,
}
import ./partners { leads_nowhere }
import ./preferences { Preferences }
import ./proofs/progress { is_improvement, is_irreplaceable }
import ./proofs/shortest { is_fewest }
import ./quotes { quote_table }

// Starts from the unpriced repair's links. `nodes` has the names that `price` is given.
internal fn priced_additions<Node: Copy + Owned>(
  links: [(Int, Int)],
  unpriced: [NewLink<Int>],
  scores: [Int],
  closed: [Int],
  direction: Direction,
  nodes: [Node],
  price: fn(Node, Node) -> u32,
) -> List<PricedLink<Int>> {
  proved require is_fewest(nodes.size, links, unpriced.size, direction)
  proved require scores.size == 0 or scores.size == nodes.size
  proved require are_nodes(nodes.size, closed)
  proved require is_repair(nodes.size, links, pairs(unpriced), direction)
  proved require match direction {
    :one_way => has_best_ends_one_way(nodes.size, links, scores, closed, pairs(unpriced))
    :two_way => has_best_ends_two_way(nodes.size, links, scores, closed, pairs(unpriced))
  }

  claim is_priced_repair(
    nodes.size,
    links,
    scores,
    unpriced,
    result,
    direction,
    prices_of(nodes, price).closing(closed),
  )

  start = unpriced.map(link => (link.from, link.to))
  preferences = Preferences(nodes.size, scores, closed)
  added = settle(links, start, preferences, direction, nodes, price)
  proof all_were_tried(nodes.size, links, added, preferences, direction, prices_of(nodes, price))
  prove not has_better_ends(added, start, scores, closed)
  flagged = flag_parallel(nodes.size, links, added, direction)
  proof if direction == :one_way {
    shortest_wastes_nothing(nodes.size, links, added)
  } else {
    unflagged_are_new(links, flagged)
  }

  prove (direction == :two_way and nodes.size == 2)
    or every link in flagged { not link.is_parallel }
  with_prices(flagged, direction, nodes, price)
}

// A change often makes room for another to the same links, so a round tries just those that changed
// in the round before. It takes a quiet round of all the links to end the search.
fn settle<Node: Copy + Owned>(
  links: [(Int, Int)],
  start: [(Int, Int)],
  preferences: Preferences,
  direction: Direction,
  nodes: [Node],
  price: fn(Node, Node) -> u32,
) -> List<(Int, Int)> {
  spec prices = prices_of(nodes, price)
  proved require is_fewest(nodes.size, links, start.size, direction)
    and preferences.covers(nodes.size)
  proved require is_repair(nodes.size, links, start, direction)
  claim result.size == start.size and is_repair(nodes.size, links, result, direction)
  claim result == start
    or is_improvement(nodes.size, links, result, start, preferences, direction, prices)
  claim every at in 0..result.size {
    was_tried(nodes.size, links, result, at, preferences, direction, prices)
  }

  var improver = Improver.new(links, start, direction, nodes, price)
  var added = copy start, is_due = List.filled(start.size, true)
  loop {
    invariant added.size == is_due.size == start.size
      and is_repair(nodes.size, links, added, direction)

    // The improver keeps up with each change.
    invariant improver.direction() == direction and improver.fits(nodes.size, links, added, prices)
    invariant added == start
      or is_improvement(nodes.size, links, added, start, preferences, direction, prices)
    decreases (
      total_price(added, direction, prices),
      added.size * (1 << 64) - total_score(preferences.scores, added),
      if is_due.all(flag => flag) { 0 } else { 1 },
    )

    before = copy added
    for at, flag in is_due {
      // Each change leaves a shortest repair.
      invariant added.size == start.size and is_repair(nodes.size, links, added, direction)
      invariant improver.direction() == direction
        and improver.fits(nodes.size, links, added, prices)
      invariant is_improvement(nodes.size, links, added, before, preferences, direction, prices)
        or (added == before and every tried in 0..at {
          if is_due[tried] {
            was_tried(nodes.size, links, before, tried, preferences, direction, prices)
          }
        })

      if not flag { continue }
      added = improver.improve(links, added, at, preferences, nodes, price) else continue
    }

    // The search ends, since the price can't fall forever and nor can the score rise.
    proof totals_are_bounded(added, preferences.scores, direction, prices)
    proof totals_are_bounded(before, preferences.scores, direction, prices)
    is_quiet = added == before
    if is_quiet and is_due.all(flag => flag) { return added }

    is_due = List.filled_by(start.size, at => is_quiet or added[at] != before[at])
  }
}

// Looks for the small changes that suit a repair's direction.
type Improver = one_way(Survey) | two_way

// All that it keeps is up to date.
spec fn Improver.fits(
  self,
  node_count: Int,
  links: [(Int, Int)],
  added: [(Int, Int)],
  prices: Prices,
) -> Bool {
  match self {
    :one_way(survey) => survey.fits(node_count, links, added, prices)
    :two_way => true
  }
}

spec fn Improver.direction(self) -> Direction {
  match self {
    :one_way(_) => :one_way
    :two_way => :two_way
  }
}

fn Improver.new<Node: Copy + Owned>(
  links: [(Int, Int)],
  added: [(Int, Int)],
  direction: Direction,
  nodes: [Node],
  price: fn(Node, Node) -> u32,
) -> Improver {
  proved require is_fewest(nodes.size, links, added.size, direction)
  proved require is_repair(nodes.size, links, added, direction)
  claim result.direction() == direction
  claim result.fits(nodes.size, links, added, prices_of(nodes, price))

  match direction {
    :one_way => :one_way(Survey.new(links, added, nodes, price))
    :two_way => :two_way
  }
}

// The repair after a small change to the link at this index, if there's one that improves it. It's
// inline so that `settle` proves what the two calls require, and gets their claims.
inline fn Improver.improve<Node: Copy + Owned>(
  edit self,
  links: [(Int, Int)],
  added: [(Int, Int)],
  at: Size,
  preferences: Preferences,
  nodes: [Node],
  price: fn(Node, Node) -> u32,
) -> List<(Int, Int)>? {
  match edit self {
    :one_way(survey) =>
      cheaper_directed.improve(edit survey, proof_only(links), added, at, preferences, nodes, price)
    :two_way => cheaper_undirected.improve(links, added, at, preferences, nodes, price)
  }
}
