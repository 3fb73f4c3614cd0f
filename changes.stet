// What the promises of a priced repair mean. Claims are stated in these terms, and none of this is
// built.

pub module

import ./additions {
  Direction, NewLink, PricedLink, are_flagged_exactly, call_price, pairs, priced_pairs,
  without_prices,
}
import ./meaning {
  all_reach_all, are_all_new, closed_ends, join_real_nodes, survives_any_loss, total_score,
}

// What the user's function says for each two nodes, by their numbers. No saving is worth another
// end at one of the `closed` nodes. That list stays here, and isn't an argument of each term as the
// scores are, because users' programs call the terms this way. The code has it in Preferences.
pub spec data Prices { rows: List<List<u32>>, closed: List<Int> = [] }

pub spec fn prices_of<Node: Copy + Owned>(nodes: [Node], price: fn(Node, Node) -> u32) -> Prices {
  opaque

  Prices { rows: nodes.map(from => nodes.map(to => answer_of(price, from, to))) }
}

pub spec fn Prices.closing(self, closed: [Int]) -> Prices {
  claim every from: Int {
    every to: Int { result.get(from, to) == @get(from, to) }
  }

  Prices { rows: @rows, closed }
}

// The function may panic on ends that it's never asked about, and its answer then counts as 0.
pub spec fn answer_of<Node: Copy + Owned>(
  price: fn(Node, Node) -> u32,
  from: Node,
  to: Node,
) -> u32 {
  if call_price(price, from, to) returns _ { call_price(price, from, to) } else { 0 }
}

pub spec fn Prices.get(self, from: Int, to: Int) -> Int {
  opaque

  claim result >= 0

  if 0 <= from < @rows.size and 0 <= to < @rows[from].size { @rows[from][to] } else { 0 }
}

// All that's promised of a priced repair's links, given those of the unpriced repair.
pub spec fn is_priced_repair(
  node_count: Int,
  links: [(Int, Int)],
  scores: [Int],
  unpriced: [NewLink<Int>],
  additions: [PricedLink<Int>],
  direction: Direction,
  prices: Prices,
) -> Bool {
  added = priced_pairs(additions)
  added.size == unpriced.size
    and is_repair(node_count, links, added, direction)
    and are_flagged_exactly(links, without_prices(additions), direction)
    and ((direction == :two_way and node_count == 2)
      or every link in additions { not link.is_parallel })
    and (every link in additions {
      link.price == price_of((link.from, link.to), direction, prices)
    })
    and closed_ends(prices.closed, added) == closed_ends(prices.closed, pairs(unpriced))
    and is_settled(node_count, links, added, scores, direction, prices)
    and (added == pairs(unpriced)
      or total_price(added, direction, prices) < total_price(pairs(unpriced), direction, prices))
}

// A two-way link has the price that's given for it with the earlier node first.
pub spec fn price_of(link: (Int, Int), direction: Direction, prices: Prices) -> Int {
  match direction {
    :one_way => prices.get(link.0, link.1)
    :two_way => prices.get(min(link.0, link.1), max(link.0, link.1))
  }
}

pub spec fn total_price(links: [(Int, Int)], direction: Direction, prices: Prices) -> Int {
  links.sum(link => price_of(link, direction, prices))
}

// The added links do the job. If they're two-way, none is parallel unless there are just two nodes.
pub spec fn is_repair(
  node_count: Int,
  links: [(Int, Int)],
  added: [(Int, Int)],
  direction: Direction,
) -> Bool {
  join_real_nodes(node_count, added) and match direction {
    :one_way => all_reach_all(node_count, links + added)
    :two_way => survives_any_loss(node_count, links + added)
      and (node_count == 2 or are_all_new(links, added))
  }
}

// `other` has no more ends at closed nodes than `added`. It costs less, or costs the same and
// scores higher.
pub spec fn improves(
  other: [(Int, Int)],
  added: [(Int, Int)],
  scores: [Int],
  direction: Direction,
  prices: Prices,
) -> Bool {
  closed_ends(prices.closed, other) <= closed_ends(prices.closed, added)
    and (total_price(other, direction, prices) < total_price(added, direction, prices)
      or (total_price(other, direction, prices) == total_price(added, direction, prices)
        and total_score(scores, other) > total_score(scores, added)))
}

// Each of three links gets the next one's destination. If the last two are the same link, it trades
// with the first.
pub spec fn handed_round(
  added: [(Int, Int)],
  first: Int,
  second: Int,
  third: Int,
) -> List<(Int, Int)> {
  require 0 <= first < added.size, 0 <= second < added.size, 0 <= third < added.size

  added
    .with_item_at(second, (added[second].0, added[third].1))
    .with_item_at(third, (added[third].0, added[first].1))
    .with_item_at(first, (added[first].0, added[second].1))
}

// Each end of the first link is paired with an end of the second, in one of the two ways.
pub spec fn paired(
  added: [(Int, Int)],
  first: Int,
  second: Int,
  is_crossed: Bool,
) -> List<(Int, Int)> {
  require 0 <= first < added.size, 0 <= second < added.size

  (c, d) = if is_crossed { (added[second].1, added[second].0) } else { added[second] }
  added.with_item_at(first, (added[first].0, c)).with_item_at(second, (added[first].1, d))
}

// `other` is a repair, and it improves on `added`.
pub spec fn is_better_repair(
  node_count: Int,
  links: [(Int, Int)],
  other: [(Int, Int)],
  added: [(Int, Int)],
  scores: [Int],
  direction: Direction,
  prices: Prices,
) -> Bool {
  is_repair(node_count, links, other, direction)
    and improves(other, added, scores, direction, prices)
}

// No small change to the added links gives a better repair.
pub spec fn is_settled(
  node_count: Int,
  links: [(Int, Int)],
  added: [(Int, Int)],
  scores: [Int],
  direction: Direction,
  prices: Prices,
) -> Bool {
  every at in 0..added.size {
    resists_replacing(node_count, links, added, at, scores, direction, prices) and match direction {
      :one_way => resists_handing_round(node_count, links, added, at, scores, prices)
      :two_way => resists_pairing(node_count, links, added, at, scores, prices)
    }
  }
}

pub spec fn resists_replacing(
  node_count: Int,
  links: [(Int, Int)],
  added: [(Int, Int)],
  at: Int,
  scores: [Int],
  direction: Direction,
  prices: Prices,
) -> Bool {
  opaque
  0 <= at < added.size and every from in 0..node_count {
    every to in 0..node_count {
      not is_better_repair(
        node_count,
        links,
        added.with_item_at(at, (from, to)),
        added,
        scores,
        direction,
        prices,
      )
    }
  }
}

pub spec fn resists_handing_round(
  node_count: Int,
  links: [(Int, Int)],
  added: [(Int, Int)],
  first: Int,
  scores: [Int],
  prices: Prices,
) -> Bool {
  opaque
  0 <= first < added.size and every second in 0..added.size {
    every third in 0..added.size {
      second == first
        or third == first
        or not is_better_repair(
          node_count,
          links,
          handed_round(added, first, second, third),
          added,
          scores,
          :one_way,
          prices,
        )
    }
  }
}

pub spec fn resists_pairing(
  node_count: Int,
  links: [(Int, Int)],
  added: [(Int, Int)],
  first: Int,
  scores: [Int],
  prices: Prices,
) -> Bool {
  opaque
  0 <= first < added.size and every second in 0..added.size {
    every is_crossed: Bool {
      second == first
        or not is_better_repair(
          node_count,
          links,
          paired(added, first, second, is_crossed),
          added,
          scores,
          :two_way,
          prices,
        )
    }
  }
}
