// Which of a one-way repair's new links lead on to which, by old links alone. That's all it takes
// to tell whether they can hand their destinations round, however large the graph is.

part proofs/onward

import bitset { BitSet }
import ./changes { handed_round }
import ./condensed { Condensed }
import ./handing_round { can_hand_round, hand_round }
import ./meaning { all_reach_all, are_within, reaches }
import ./proofs/detours { all_routes_remain, routes_remain }
import ./proofs/routes

pub type Onward {
  pub readonly links: ProofOnly<List<(Int, Int)>>,
  pub readonly added: ProofOnly<List<(Int, Int)>>,
  next: List<BitSet>,  // For each new link, those that start where its destination reaches.
}
  claim @next.size == @added.size
  claim every at, set in @next { are_next(@links, @added, @added[at].1, set) }

internal fn Onward.new(graph: Condensed, added: [(Int, Int)]) -> Onward {
  proved require are_within(graph.size(), added)
  claim result.links == graph.links and result.added == added

  next = added.map(link => links_after(graph, added, link.1))
  Onward { links: proof_only(graph.links), added: proof_only(added), next }
}

fn links_after(graph: Condensed, added: [(Int, Int)], node: Int) -> BitSet {
  proved require are_within(graph.size(), added) and 0 <= node < graph.size()
  claim are_next(graph.links, added, node, result)

  is_reached = graph.reached_from(node, [])

  // With its highest number first, the set takes no more memory than it needs.
  var found = BitSet()
  for at, link in reverse added {
    invariant every other: Int {
      found.has(other) == (at <= other < added.size and is_reached[added[other].0])
    }

    if is_reached[link.0] { found.add(at) }
  }

  found
}

// Only the link at this index has changed.
internal fn Onward.replace(edit self, graph: Condensed, changed: [(Int, Int)], at: Size) {
  proved require graph.links == @links and are_within(graph.size(), changed)
  proved require at < changed.size == @added.size
    and changed == @added.with_item_at(at, changed[at])
  claim @links == old @links and @added == changed

  leads_here = graph.reaching(changed[at].0, [])
  for i, link in changed {
    invariant every j, set in @next {
      if j == at {
        true
      } else if j < i {
        are_next(@links, changed, changed[j].1, set)
      } else {
        are_next(@links, @added, changed[j].1, set)
      }
    }

    if leads_here[link.1] { @next[i].add(at) } else { @next[i].remove(at) }
  }

  @next[at] = links_after(graph, changed, changed[at].1)
  @added = proof_only(changed)
}

internal fn Onward.hand_round(edit self, first: Size, second: Size, third: Size) {
  proved require can_hand_round(@added.size, first, second, third)
  claim @links == old @links and @added == handed_round(old @added, first, second, third)

  hand_round(edit @next, first, second, third)
  @added = proof_only(handed_round(@added, first, second, third))
}

// A link's trap is a set of links whose only way out is by that link. A change fails just if it
// turns a link back into a trap, and gives that no other way out. Most of the changes that fail do
// so for the same few reasons, so this keeps what was learned from the last ones.
pub type Traps {
  links: ProofOnly<List<(Int, Int)>>,
  added: ProofOnly<List<(Int, Int)>>,
  by_link: List<BitSet>,
  last_second: Int = -1,  // The second link of the last change that a search refused.
  last_turn: Turn = 0,    // Which of that change's links was trapped.
}
  claim @by_link.size == @added.size
  claim every exit, trap in @by_link { is_trap(@links, @added, trap, exit) }

type Turn = Int where 0 <= it < 3

internal fn Onward.no_traps(self) -> Traps {
  claim @are_traps(result)

  Traps { links: @links, added: @added, by_link: List.filled(@next.size, BitSet()) }
}

// Whether the repair would still work if each of these links got the next one's destination.
internal fn Onward.allows(
  self,
  first: Size,
  second: Size,
  third: Size,
  edit traps: Traps,
  node_count: ProofOnly<Int>,
) -> Bool {
  proved require can_hand_round(@added.size, first, second, third) and @are_traps(traps)
  proved require are_within(node_count, @added) and all_reach_all(node_count, @links + @added)
  claim @are_traps(traps)
  claim result == all_reach_all(node_count, @links + handed_round(@added, first, second, third))

  spec all = @links + handed_round(@added, first, second, third)

  // It's the same change whichever link is named first, and each link has a turn at that, in which
  // it has to get back to its old destination. A trade has just two turns. It lists one twice,
  // which changes no answer, so that both arrays have the same size and no list has to be
  // allocated.
  turns = if second == third {
    [(first, second, second), (second, first, first), (first, second, second)]
  } else {
    [(first, second, third), (second, third, first), (third, first, second)]
  }

  proof turns_agree(@added, first, second, third)
  for (a, b, c) in turns {
    if @falls_into(traps, a, b, c, node_count) { return false }
  }

  // One failed turn is enough, so start with the one that failed last for this second link.
  likeliest = if traps.last_second == second { traps.last_turn } else { 0 }
  for tried in 0..3 {
    invariant @are_traps(traps) and every earlier in 0..tried {
      spec link = @added[turns[(likeliest + earlier) % 3].0]
      reaches(all, link.0, link.1)
    }

    turn = (likeliest + tried) % 3
    (a, b, c) = turns[turn]
    if not @gets_back(a, b, c, edit traps, node_count) {
      traps.last_second = second
      traps.last_turn = turn
      return false
    }
  }

  // Each changed link still leads to its old destination, so no route is lost.
  proof all_routes_remain(node_count, @links + @added, all)
  true
}

// Whether the change leaves no way out of the first link's trap.
fn Onward.falls_into(
  self,
  traps: Traps,
  first: Size,
  second: Size,
  third: Size,
  node_count: ProofOnly<Int>,
) -> Bool {
  proved require can_hand_round(@added.size, first, second, third) and @are_traps(traps)
  proved require are_within(node_count, @added)
  claim if result {
    not all_reach_all(node_count, @links + handed_round(@added, first, second, third))
  }

  trap = traps.by_link[first]
  is_shut = trap.has(first)
    and not trap.has(third)
    and trap.has_all(@next[if trap.has(second) { third } else { second }])
  proof if is_shut {
    shut_trap_fails(self, node_count, trap, first, second, third)
  }

  is_shut
}

// Whether the first link would lead to the third, which gets its old destination. If not, the links
// that it would lead to become its trap.
fn Onward.gets_back(
  self,
  first: Size,
  second: Size,
  third: Size,
  edit traps: Traps,
  node_count: ProofOnly<Int>,
) -> Bool {
  proved require can_hand_round(@added.size, first, second, third) and @are_traps(traps)
  proved require are_within(node_count, @added)
  spec all = @links + handed_round(@added, first, second, third)
  claim @are_traps(traps)
  claim if result {
    reaches(all, @added[first].0, @added[first].1)
  } else {
    not all_reach_all(node_count, all)
  }

  var seen = BitSet(), todo = BitSet()
  spec var is_seen = @next.map(_ => false)
  todo.add(first)
  proof routes.reaches_itself(all, @added[first].0)
  while todo.first_from(0) is some(at) {
    invariant not seen.has(third) and (seen.has(first) or todo.has(first))
    invariant every i: Int { not (seen.has(i) and todo.has(i)) }
    invariant every i: Int {
      if seen.has(i) or todo.has(i) {
        0 <= i < @added.size and reaches(all, @added[first].0, @added[i].0)
      }
    }

    invariant every i in 0..@next.size {
      every j: Int {
        if seen.has(i) and @next[giver(i, first, second, third)].has(j) {
          seen.has(j) or todo.has(j)
        }
      }
    }

    invariant is_seen.size == @next.size and every i, flag in is_seen { flag == seen.has(i) }
    decreases is_seen.count(flag => not flag)

    if todo.has(third) {
      proof leads_on(self, first, second, third, third)
      return true
    }

    proof leads_on(self, first, second, third, at)
    seen.add(at)
    spec is_seen = is_seen.with_item_at(at, true)
    todo.add_all(@next[if at == first { second } else if at == second { third } else { at }])
    todo.remove_all(seen)
  }

  proof shut_trap_fails(self, node_count, seen, first, second, third)
  traps.by_link[first] = seen
  false
}
