// Looks for a small change that improves a shortest one-way repair.

part proofs/cheaper_directed

import bitset { BitSet }
import ./additions { ask_price }
import ./changes {
  Prices, handed_round, is_better_repair, is_repair, price_of, prices_of, resists_handing_round,
  resists_replacing, total_price,
}
import ./condensed { Condensed }
import ./meaning { all_reach_all, are_within, closed_ends, join_real_nodes, reaches, total_score }
import ./onward { Onward }
import ./preferences { Preferences }
import ./proofs/detours { only_detours_serve }
import ./proofs/shortest { needs }
import ./replacement { better_link, one_link_decides }

// One price less another.
type Saving = Int where -(1 << 32) < it < 1 << 32

// The repair after a small change to the link at this index, if there's one that improves it.
internal fn improve<Node: Copy + Owned>(
  graph: Condensed,
  edit onward: Onward,
  added: [(Int, Int)],
  at: Size,
  preferences: Preferences,
  nodes: [Node],
  price: fn(Node, Node) -> u32,
) -> List<(Int, Int)>? {
  spec prices = prices_of(nodes, price).closing(preferences.closed)
  spec scores = preferences.scores
  proved require at < added.size and nodes.size == graph.size() and preferences.covers(nodes.size)
  proved require needs(graph.size(), graph.links, added.size, :one_way)
  proved require is_repair(graph.size(), graph.links, added, :one_way)
  proved require onward.links == graph.links and onward.added == added
  claim onward.links == graph.links and onward.added == (result else added)
  claim if result is some(better) {
    better.size == added.size
      and is_better_repair(graph.size(), graph.links, better, added, scores, :one_way, prices)
  } else {
    resists_replacing(graph.size(), graph.links, added, at, scores, :one_way, prices)
      and leads_nowhere(graph.size(), graph.links, added, at, prices)
  }

  // Another link can do this one's work just if there's a detour by way of it.
  rest = added[..at] + added[at + 1..]
  tails = flagged(graph.reached_from(added[at].0, rest))
  heads = flagged(graph.reaching(added[at].1, rest))
  prove rest == added.without(at)
  proof only_detours_serve(graph.size(), graph.links, added, at)
  link = better_link(tails, heads, added[at], [], preferences, :one_way, nodes, price) else {
    prove every from in 0..graph.size() {
      every to in 0..graph.size() {
        not is_better_repair(
          graph.size(),
          graph.links,
          added.with_item_at(at, (from, to)),
          added,
          scores,
          :one_way,
          prices,
        )
      }
    } by {
      one_link_decides(added, at, (from, to), scores, :one_way, prices)
    }

    return hand_round(edit onward, added, at, preferences.closed, nodes, price)
  }

  var changed = copy added
  changed[at] = link

  // A better link makes a better repair.
  prove changed == added.with_item_at(at, link)
  proof one_link_decides(added, at, link, scores, :one_way, prices)
  onward.replace(graph, changed, at)
  changed
}

// The nodes whose flags are set.
fn flagged(flags: [Bool]) -> List<Int> {
  claim every node: Int { result.has(node) == (0 <= node < flags.size and flags[node]) }

  var found = List<Int>()
  for node, flag in flags {
    if flag { found.push(node) }
  }

  found
}

// Looks for a cheaper repair in which the link `first` gets the destination of a second link, that
// gets the destination of a third, and that gets the first's. If the second and third are the same
// link, the two trade.
//
// One of the links saves the most. Each has its turn to be first, so only that case is tried.
fn hand_round<Node: Copy + Owned>(
  edit onward: Onward,
  added: [(Int, Int)],
  first: Size,
  closed: ProofOnly<List<Int>>,
  nodes: [Node],
  price: fn(Node, Node) -> u32,
) -> List<(Int, Int)>? {
  spec prices = prices_of(nodes, price).closing(closed)
  spec node_count = nodes.size
  proved require first < added.size and onward.added == added
  proved require is_repair(node_count, onward.links, added, :one_way)
  claim onward.links == old onward.links and onward.added == (result else added)
  claim if result is some(better) {
    better.size == added.size
      and is_repair(node_count, onward.links, better, :one_way)
      and closed_ends(closed, better) == closed_ends(closed, added)
      and total_price(better, :one_way, prices) < total_price(added, :one_way, prices)
  } else {
    leads_nowhere(node_count, onward.links, added, first, prices)
  }

  now = added.map(link => ask_price(link, :one_way, nodes, price))
  seconds =
    best_first(added.map(link => saving(now[first], (added[first].0, link.1), nodes, price)))
  thirds = best_first(
    List.filled_by(added.size, at => saving(now[at], (added[at].0, added[first].1), nodes, price))
  )
  prove every at, cost in now { cost == price_of(added[at], :one_way, prices) }
  prove lists_savings(
    seconds,
    added.size,
    at => added[first].0 != added[at].1,
    at => saving_of(added, first, at, prices),
  )
  prove lists_savings(
    thirds,
    added.size,
    at => added[at].0 != added[first].1,
    at => saving_of(added, at, first, prices),
  )
  var traps = List.filled(added.size, BitSet())
  for i, (second, most) in seconds {
    invariant every (tried, _) in seconds[..i] {
      every third in 0..added.size {
        is_no_use(node_count, onward.links, added, first, tried, third, prices)
      }
    }

    if most <= 0 { break }
    for j, (third, last) in thirds {
      invariant every (tried, _) in thirds[..j] {
        is_no_use(node_count, onward.links, added, first, second, tried, prices)
      }

      if most + most + last <= 0 { break }
      if last > most or third == first { continue }
      middle = saving(now[second], (added[second].0, added[third].1), nodes, price) else continue
      if middle > most or most + middle + last <= 0 { continue }
      if not onward.allows(first, second, third, edit traps, proof_only(node_count)) { continue }

      var changed = copy added
      changed[second].1 = added[third].1
      changed[third].1 = added[first].1
      changed[first].1 = added[second].1
      prove changed == handed_round(added, first, second, third)
      proof savings_add_up(node_count, added, first, second, third, prices)
      onward.hand_round(first, second, third)
      return changed
    }
  }

  none
}

// Each index that has a saving, and that saving. The greatest comes first.
fn best_first(savings: [Saving?]) -> List<(Int, Saving)> {
  claim every (at, amount) in result { 0 <= at < savings.size and savings[at] == amount }
  claim every at, saved in savings {
    if saved is some(amount) { result.has((at, amount)) }
  }

  claim every j, later in result {
    every i in 0..j { result[i].1 >= later.1 }
  }

  var found = List<(Int, Saving)>()
  for at, saved in savings {
    // No saving is left out.
    invariant every earlier in 0..at {
      if savings[earlier] is some(amount) { found.has((earlier, amount)) }
    }

    if saved is some(amount) { found.push((at, amount)) }
  }

  found.sort_by_int(((_, amount)) => -amount)
  found
}

// How much less than `now` this link would cost, or none if it's a self-loop.
fn saving<Node: Copy + Owned>(
  now: u32,
  link: (Int, Int),
  nodes: [Node],
  price: fn(Node, Node) -> u32,
) -> Saving? {
  spec prices = prices_of(nodes, price)
  proved require are_within(nodes.size, [link])
  claim if result is some(amount) {
    link.0 != link.1 and amount == now - price_of(link, :one_way, prices)
  } else {
    link.0 == link.1
  }

  if link.0 == link.1 { none } else { Int(now) - ask_price(link, :one_way, nodes, price) }
}
