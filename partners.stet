// Finds the links with which one link of a one-way repair should hand destinations round.

part proofs/partners

import ./changes { handed_round, prices_of }
import ./condensed { Condensed }
import ./handing_round { can_hand_round }
import ./meaning { all_reach_all, are_within, join_real_nodes }
import ./obstacles { Obstacles }
import ./onward { Onward }
import ./quotes { QuoteTable, Quotes }

// One price less another.
type Saving = Int where -(1 << 32) < it < 1 << 32

// The second and third links of a handing round that starts with `first`, saves something, and
// leaves a working repair.
//
// A change's saving is the sum of its three links' savings. In a trade the other link's saving
// counts as the third's, and the second's is 0. Each link has its turn to be first, so this only
// tries the changes in which no link saves more than the first. That's what bounds both loops.
internal fn best_partners<Node: Copy + Owned>(
  graph: Condensed,
  onward: Onward,
  quotes: Quotes,
  added: [(Int, Int)],
  first: Size,
  nodes: [Node],
  price: fn(Node, Node) -> u32,
) -> (Int, Int)? {
  spec quoted = quotes.as_table(added, prices_of(nodes, price))
  spec links = graph.links
  proved require first < added.size <= nodes.size == graph.size() and quotes.cover(added.size)
  proved require join_real_nodes(nodes.size, added) and all_reach_all(nodes.size, links + added)
  proved require onward.links == links and onward.added == added
  claim if result is some((second, third)) { can_hand_round(added.size, first, second, third) }
  claim if result is some((second, third)) {
    not is_no_use(nodes.size, links, added, first, second, third, quoted)
  } else {
    leads_nowhere(nodes.size, links, added, first, quoted)
  }

  Candidates { now, seconds, thirds } = rank_candidates(quotes, added, first, nodes, price)
  var obstacles = Obstacles(graph, onward, added, first), best: (Int, Int)? = none, to_beat = 0
  for i, (second, first_saves) in seconds {
    invariant is_sound_so_far(nodes.size, links, added, first, best, to_beat, quoted)
    invariant best is not none or every (tried, _) in seconds[..i] {
      every third in 0..added.size {
        is_no_use(nodes.size, links, added, first, tried, third, quoted)
      }
    }

    // At best all three links save what the first does, and that only falls from here on.
    if 3 * first_saves <= to_beat { break }
    second_cost = now[second]
    spec was = best
    for j, (third, third_saves) in thirds {
      invariant is_sound_so_far(nodes.size, links, added, first, best, to_beat, quoted)
      invariant best is not none
        or (was is none and every (tried, _) in thirds[..j] {
          is_no_use(nodes.size, links, added, first, second, tried, quoted)
        })

      // At best the second link saves what the first does, and the third's saving only falls.
      if 2 * first_saves + third_saves <= to_beat { break }
      if third_saves > first_saves or second == first or third == first { continue }
      if obstacles.rule_out(second, third) { continue }
      second_saves = saving(second_cost, quotes, added, second, third, nodes, price) else continue
      total = first_saves + second_saves + third_saves
      if second_saves <= first_saves and total > to_beat and obstacles.allow(second, third) {
        best = (second, third)
        to_beat = to_beat_after(total, quotes)
      }
    }
  }

  best
}

// What another change has to beat, once one has been found that saves `total`. Taking the first
// change can mean thousands of tiny savings, so the search goes on for the best. But that looks at
// many more prices, so if they aren't kept, nothing can beat the first and the search stops.
fn to_beat_after(total: Int, quotes: Quotes) -> Int {
  if quotes.are_kept() { total } else { Int.max_value() }
}

// The possible partners of a first link, by their indexes. The greatest saving comes first.
data Candidates {
  now: List<u32>,                // What each link costs as it is.
  seconds: List<(Int, Saving)>,  // What the first link would save with this one's destination.
  thirds: List<(Int, Saving)>,   // What this link would save with the first one's destination.
}

fn rank_candidates<Node: Copy + Owned>(
  quotes: Quotes,
  added: [(Int, Int)],
  first: Size,
  nodes: [Node],
  price: fn(Node, Node) -> u32,
) -> Candidates {
  spec quoted = quotes.as_table(added, prices_of(nodes, price))
  proved require first < added.size and join_real_nodes(nodes.size, added)
  proved require quotes.cover(added.size)
  claim result.now.size == added.size
  claim is_ranked(result.seconds, added.size) and is_ranked(result.thirds, added.size)
  claim every at, cost in result.now { cost == quoted.get(at, at) }
  claim lists_savings(
    result.seconds,
    added.size,
    at => added[first].0 != added[at].1,
    at => saving_of(first, at, quoted),
  )
  claim lists_savings(
    result.thirds,
    added.size,
    at => added[at].0 != added[first].1,
    at => saving_of(at, first, quoted),
  )

  now = List.filled_by(added.size, at => quotes.get(added, at, at, nodes, price))
  seconds = best_first(
    List.filled_by(added.size, at => saving(now[first], quotes, added, first, at, nodes, price))
  )
  thirds = best_first(
    List.filled_by(added.size, at => saving(now[at], quotes, added, at, first, nodes, price))
  )
  Candidates { now, seconds, thirds }
}

// Each index that has a saving, and that saving. The greatest comes first.
fn best_first(savings: [Saving?]) -> List<(Int, Saving)> {
  claim every (at, amount) in result { 0 <= at < savings.size and savings[at] == amount }
  claim every at, saved in savings {
    if saved is some(amount) { result.has((at, amount)) }
  }

  claim every j, later in result {
    every i in 0..j { result[i].1 >= later.1 }
  }

  var found = List<(Int, Saving)>()
  for at, saved in savings {
    // No saving is left out.
    invariant every earlier in 0..at {
      if savings[earlier] is some(amount) { found.has((earlier, amount)) }
    }

    if saved is some(amount) { found.push((at, amount)) }
  }

  found.sort_by_int(((_, amount)) => -amount)
  found
}

// How much less than `now` the link `from` would cost with the destination of `to`, or none if
// that's a self-loop.
fn saving<Node: Copy + Owned>(
  now: u32,
  quotes: Quotes,
  added: [(Int, Int)],
  from: Int,
  to: Int,
  nodes: [Node],
  price: fn(Node, Node) -> u32,
) -> Saving? {
  spec quoted = quotes.as_table(added, prices_of(nodes, price))
  proved require are_within(nodes.size, added) and quotes.cover(added.size)
  proved require 0 <= from < added.size and 0 <= to < added.size
  claim if result is some(amount) {
    added[from].0 != added[to].1 and amount == now - quoted.get(from, to)
  } else {
    added[from].0 == added[to].1
  }

  if added[from].0 == added[to].1 { return none }
  Int(now) - quotes.get(added, from, to, nodes, price)
}
