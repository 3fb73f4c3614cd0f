// Looks for a small change that improves a shortest one-way repair.

part proofs/cheaper_directed

import ./changes {
  Prices, handed_round, improves, is_repair, prices_of, resists_handing_round, total_price,
}
import ./condensed { Condensed }
import ./meaning { all_reach_all, are_within, closed_ends, join_real_nodes, reaches, total_score }
import ./handing_round { after_handing_round, can_hand_round }
import ./obstacles { Obstacles }
import ./onward { Onward }
import ./preferences { Preferences }
import ./proofs/detours { only_detours_serve }
import ./proofs/progress { is_improvement, is_irreplaceable }
import ./proofs/shortest { is_fewest }
import ./quotes { Costs, Quotes, costs_of }
import ./replacement { after_replacing, all_but, beats, better_link, one_link_decides }

// One price less another.
type Saving = Int where -(1 << 32) < it < 1 << 32

// What's kept from one change to the next, so that it isn't worked out again.
pub type Survey { graph: Condensed, onward: Onward, quotes: Quotes }

pub spec fn Survey.is_of(self, node_count: Int, links: [(Int, Int)], added: [(Int, Int)]) -> Bool {
  @graph.size() == node_count
    and @graph.links == links
    and @onward.links == links
    and @onward.added == added
    and @quotes.cover(added.size)
}

pub spec fn Survey.fits(
  self,
  node_count: Int,
  links: [(Int, Int)],
  added: [(Int, Int)],
  prices: Prices,
) -> Bool {
  @is_of(node_count, links, added) and @quotes.fit(added, prices)
}

internal fn Survey.new<Node: Copy + Owned>(
  links: [(Int, Int)],
  added: [(Int, Int)],
  nodes: [Node],
  price: fn(Node, Node) -> u32,
) -> Survey {
  proved require is_fewest(nodes.size, links, added.size, :one_way)
    and are_within(nodes.size, added)
  claim result.fits(nodes.size, links, added, prices_of(nodes, price))

  graph = Condensed(nodes.size, links)
  Survey { onward: Onward(graph, added), quotes: Quotes.new(added, nodes, price), graph }
}

// The repair after a small change to the link at this index, if there's one that improves it. The
// survey is then of that repair.
internal fn improve<Node: Copy + Owned>(
  edit survey: Survey,
  links: ProofOnly<List<(Int, Int)>>,
  added: [(Int, Int)],
  at: Size,
  preferences: Preferences,
  nodes: [Node],
  price: fn(Node, Node) -> u32,
) -> List<(Int, Int)>? {
  spec prices = prices_of(nodes, price)
  proved require at < added.size and preferences.covers(nodes.size)
  proved require survey.is_of(nodes.size, links, added)
  proved require is_fewest(nodes.size, links, added.size, :one_way)
  proved require is_repair(nodes.size, links, added, :one_way)
  claim not (old survey).quotes.fit(added, prices)
    or if result is some(better) {
      survey.fits(nodes.size, links, better, prices)
        and is_improvement(nodes.size, links, better, added, preferences, :one_way, prices)
    } else {
      survey.fits(nodes.size, links, added, prices)
        and is_irreplaceable(nodes.size, links, added, at, preferences, :one_way, prices)
        and leads_nowhere(nodes.size, links, added, at, costs_of(added, prices))
    }

  if replacement_for(survey.graph, added, at, preferences, nodes, price) is some(link) {
    changed = after_replacing(added, at, link)
    survey.onward.replace(survey.graph, changed, at)
    survey.quotes.replace(proof_only(added), changed, at, nodes, price)
    return changed
  }

  (second, third) = try best_partners(survey, added, at, nodes, price)
  changed = after_handing_round(added, at, second, third)
  proof savings_add_up(nodes.size, added, at, second, third, prices)
  proof only_prices_change(added, at, second, third, preferences, prices)
  survey.onward.hand_round(at, second, third)
  survey.quotes.hand_round(proof_only(added), at, second, third)
  changed
}

// The best link to take the place of the one at this index, if any would improve the repair.
fn replacement_for<Node: Copy + Owned>(
  graph: Condensed,
  added: [(Int, Int)],
  at: Size,
  preferences: Preferences,
  nodes: [Node],
  price: fn(Node, Node) -> u32,
) -> (Int, Int)? {
  spec prices = prices_of(nodes, price)
  spec links = graph.links
  proved require at < added.size and nodes.size == graph.size() and preferences.covers(nodes.size)
  proved require is_fewest(nodes.size, links, added.size, :one_way)
  proved require is_repair(nodes.size, links, added, :one_way)
  claim if result is some(link) {
    spec changed = added.with_item_at(at, link)
    is_improvement(nodes.size, links, changed, added, preferences, :one_way, prices)
  } else {
    is_irreplaceable(nodes.size, links, added, at, preferences, :one_way, prices)
  }

  // Another link can do this one's work just if there's a detour by way of it.
  rest = all_but(added, at)
  tails = reached_nodes(graph.reached_from(added[at].0, rest))
  heads = reached_nodes(graph.reaching(added[at].1, rest))
  proof only_detours_serve(nodes.size, links, added, at)
  found = better_link(tails, heads, added[at], [], preferences, :one_way, nodes, price)

  // A better link makes a better repair.
  proof if found is some(link) {
    one_link_decides(added, at, link, preferences, :one_way, prices)
  } else {
    no_detour_beats(nodes.size, links, added, at, tails, heads, preferences, prices)
  }

  found
}

fn reached_nodes(is_reached: [Bool]) -> List<Int> {
  claim every node: Int {
    result.has(node) == (0 <= node < is_reached.size and is_reached[node])
  }

  var found = List<Int>()
  for node, is_found in is_reached {
    if is_found { found.push(node) }
  }

  found
}

// Looks for a cheaper repair in which the link `first` gets the destination of a second link, that
// gets the destination of a third, and that gets the first's. It returns the second and the third.
// If they're the same link, the two trade.
//
// One of the links saves the most. Each has its turn to be first, so only that case is tried.
//
// Taking the first change that's found can mean thousands of tiny savings, so this takes the best.
// But that looks at many more prices, so it's only done where they're kept.
fn best_partners<Node: Copy + Owned>(
  survey: Survey,
  added: [(Int, Int)],
  first: Size,
  nodes: [Node],
  price: fn(Node, Node) -> u32,
) -> (Int, Int)? {
  spec costs = survey.quotes.costs(added, prices_of(nodes, price))
  spec links = survey.graph.links
  proved require first < added.size <= nodes.size and is_repair(nodes.size, links, added, :one_way)
  proved require survey.is_of(nodes.size, links, added)
  claim if result is some((second, third)) { can_hand_round(added.size, first, second, third) }
  claim if result is some((second, third)) {
    not is_no_use(nodes.size, links, added, first, second, third, costs)
  } else {
    leads_nowhere(nodes.size, links, added, first, costs)
  }

  Survey { graph, onward, quotes } = survey
  now = List.filled_by(added.size, at => quotes.get(added, at, at, nodes, price))
  seconds = best_first(
    List.filled_by(added.size, at => saving(now[first], quotes, added, first, at, nodes, price))
  )
  thirds = best_first(
    List.filled_by(added.size, at => saving(now[at], quotes, added, at, first, nodes, price))
  )
  prove every at, cost in now { cost == costs.get(at, at) }
  prove lists_savings(
    seconds,
    added.size,
    at => added[first].0 != added[at].1,
    at => saving_of(first, at, costs),
  )
  prove lists_savings(
    thirds,
    added.size,
    at => added[at].0 != added[first].1,
    at => saving_of(at, first, costs),
  )

  var obstacles = Obstacles(graph, onward, added, first), best: (Int, Int)? = none, to_beat = 0
  for i, (second, most) in seconds {
    invariant best is not some((a, b)) or can_hand_round(added.size, first, a, b)
    invariant is_found_or_open(nodes.size, links, added, first, best, to_beat, costs)
    invariant best is not none or every (tried, _) in seconds[..i] {
      every third in 0..added.size {
        is_no_use(nodes.size, links, added, first, tried, third, costs)
      }
    }

    if 3 * most <= to_beat { break }
    spec was = best
    for j, (third, last) in thirds {
      invariant best is not some((a, b)) or can_hand_round(added.size, first, a, b)
      invariant is_found_or_open(nodes.size, links, added, first, best, to_beat, costs)
      invariant best is not none
        or (was is none and every (tried, _) in thirds[..j] {
          is_no_use(nodes.size, links, added, first, second, tried, costs)
        })

      if most + most + last <= to_beat { break }
      if last > most or second == first or third == first { continue }
      if obstacles.rule_out(second, third) { continue }
      middle = saving(now[second], quotes, added, second, third, nodes, price) else continue
      if middle > most or most + middle + last <= to_beat { continue }
      if not obstacles.allow(second, third) { continue }
      if not quotes.are_kept() { return (second, third) }
      best = (second, third)
      to_beat = most + middle + last
    }
  }

  best
}

// Each index that has a saving, and that saving. The greatest comes first.
fn best_first(savings: [Saving?]) -> List<(Int, Saving)> {
  claim every (at, amount) in result { 0 <= at < savings.size and savings[at] == amount }
  claim every at, saved in savings {
    if saved is some(amount) { result.has((at, amount)) }
  }

  claim every j, later in result {
    every i in 0..j { result[i].1 >= later.1 }
  }

  var found = List<(Int, Saving)>()
  for at, saved in savings {
    // No saving is left out.
    invariant every earlier in 0..at {
      if savings[earlier] is some(amount) { found.has((earlier, amount)) }
    }

    if saved is some(amount) { found.push((at, amount)) }
  }

  found.sort_by_int(((_, amount)) => -amount)
  found
}

// How much less than `now` the link `from` would cost with the destination of `to`, or none if
// that's a self-loop.
fn saving<Node: Copy + Owned>(
  now: u32,
  quotes: Quotes,
  added: [(Int, Int)],
  from: Int,
  to: Int,
  nodes: [Node],
  price: fn(Node, Node) -> u32,
) -> Saving? {
  spec costs = quotes.costs(added, prices_of(nodes, price))
  proved require are_within(nodes.size, added) and quotes.cover(added.size)
  proved require 0 <= from < added.size and 0 <= to < added.size
  claim if result is some(amount) {
    added[from].0 != added[to].1 and amount == now - costs.get(from, to)
  } else {
    added[from].0 == added[to].1
  }

  if added[from].0 == added[to].1 { return none }
  Int(now) - quotes.get(added, from, to, nodes, price)
}
