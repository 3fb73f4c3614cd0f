// Why a search of the new links alone tells whether they can hand their destinations round.

part of onward

// The set has just the added links that start where the old ones lead from this node.
spec fn are_next(links: [(Int, Int)], added: [(Int, Int)], node: Int, set: BitSet) -> Bool {
  every at: Int {
    set.has(at) == (0 <= at < added.size and reaches(links, node, added[at].0))
  }
}

// The link whose destination this one gets.
spec fn giver(at: Int, first: Int, second: Int, third: Int) -> Int {
  if at == first { second } else if at == third { first } else if at == second { third } else { at }
}

// None of the set's links leads out of it, but for `exit`.
spec fn is_trap(links: [(Int, Int)], added: [(Int, Int)], trap: BitSet, exit: Int) -> Bool {
  every at: Int {
    every other: Int {
      if 0 <= at < added.size and 0 <= other < added.size and at != exit and trap.has(at) {
        trap.has(other) or not reaches(links, added[at].1, added[other].0)
      }
    }
  }
}

pub spec fn Onward.are_traps(self, traps: Traps) -> Bool {
  traps.links == @links and traps.added == @added
}

proof fn turns_agree(added: [(Int, Int)], first: Int, second: Int, third: Int) {
  require can_hand_round(added.size, first, second, third)

  spec changed = handed_round(added, first, second, third)
  claim if second == third {
    changed == handed_round(added, second, first, first)
  } else {
    changed == handed_round(added, second, third, first)
      and changed == handed_round(added, third, first, second)
  }
}

// A route that gets to a link goes on to its new destination, and to the links after that.
proof fn leads_on(onward: Onward, first: Int, second: Int, third: Int, at: Int) {
  require can_hand_round(onward.added.size, first, second, third), 0 <= at < onward.added.size

  spec all = onward.links + handed_round(onward.added, first, second, third)
  spec start = onward.added[first].0
  spec destination = onward.added[giver(at, first, second, third)].1

  require reaches(all, start, onward.added[at].0)

  claim reaches(all, start, destination)
  claim every other: Int {
    if onward.next[giver(at, first, second, third)].has(other) {
      0 <= other < onward.added.size and reaches(all, start, onward.added[other].0)
    }
  } by {
    routes_remain(onward.links, all, destination, onward.added[other].0)
    routes.join_routes(all, start, destination, onward.added[other].0)
  }

  prove handed_round(onward.added, first, second, third)[at] == (onward.added[at].0, destination)
  routes.follow_link(all, start, onward.added[at].0, destination)
}

proof fn shut_trap_fails(
  onward: Onward,
  node_count: Int,
  trap: BitSet,
  first: Int,
  second: Int,
  third: Int,
) {
  require can_hand_round(onward.added.size, first, second, third),
    are_within(node_count, onward.added)
  require trap.has(first), not trap.has(third)
  require every at in 0..onward.next.size {
    every other: Int {
      if trap.has(at) and onward.next[giver(at, first, second, third)].has(other) {
        trap.has(other)
      }
    }
  }

  spec changed = handed_round(onward.added, first, second, third)
  claim not all_reach_all(node_count, onward.links + changed)

  stays_among(onward.links, changed, trap, first, third)
}

spec fn comes_after(links: [(Int, Int)], added: [(Int, Int)], set: BitSet, node: Int) -> Bool {
  any at, link in added { set.has(at) and reaches(links, link.1, node) }
}

// If none of a set of added links leads straight on to a link outside it, then no route does.
proof fn stays_among(
  links: [(Int, Int)],
  added: [(Int, Int)],
  set: BitSet,
  inside: Int,
  outside: Int,
) {
  require added.size <= Size.max_items()

  require 0 <= inside < added.size, 0 <= outside < added.size, set.has(inside), not set.has(outside)
  require every i, link in added {
    every j, other in added {
      if set.has(i) and reaches(links, link.1, other.0) { set.has(j) }
    }
  }

  claim not reaches(links + added, added[inside].1, added[outside].0)

  prove every link in added { reaches(links, link.1, link.1) } by {
    routes.reaches_itself(links, link.1)
  }

  prove every link in added {
    routes.none_leaves(links, node => reaches(links, link.1, node))
  } by {
    routes.from_here(links, link.1)
  }

  (from, to) = (added[inside].1, added[outside].0)

  // No link leaves the nodes that come after the set.
  prove routes.none_leaves(links + added, node => comes_after(links, added, set, node))
  if reaches(links + added, from, to) {
    routes.some_link_leaves(links + added, node => comes_after(links, added, set, node), from, to)
  }
}
