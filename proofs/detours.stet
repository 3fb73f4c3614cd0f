// Which small changes to a shortest one-way repair leave it working.

import ../meaning { all_reach_all, are_within, needs_one_way, reaches }
import ./routes
import ./shortest { is_fewest }

// If there's a way from the start of each old link to its end, then no route is lost.
pub proof fn routes_remain(before: [(Int, Int)], after: [(Int, Int)], from: Int, to: Int) {
  require reaches(before, from, to)
  require every (a, b) in before { after.has((a, b)) or reaches(after, a, b) }
  claim reaches(after, from, to)

  routes.from_here(after, from)
  prove every (a, b) in before {
    if reaches(after, from, a) { reaches(after, from, b) }
  } by {
    if not after.has((a, b)) { routes.join_routes(after, from, a, b) }
  }

  if not reaches(after, from, to) {
    routes.some_link_leaves(before, node => reaches(after, from, node), from, to)
  }
}

// Another link can take the place of one just if the rest lead from the old one's start to its
// start, and from its end to the old one's end.
pub proof fn only_detours_serve(
  node_count: Int,
  links: [(Int, Int)],
  added: [(Int, Int)],
  at: Int,
) {
  require 0 <= at < added.size, are_within(node_count, added)
  require all_reach_all(node_count, links + added),
    is_fewest(node_count, links, added.size, :one_way)

  spec rest = links + added.without(at)
  claim every node: Int {
    not (reaches(rest, added[at].0, node) and reaches(rest, node, added[at].1))
  } by {
    if reaches(rest, added[at].0, node) and reaches(rest, node, added[at].1) {
      routes.join_routes(rest, added[at].0, node, added[at].1)
    }
  }

  claim every from in 0..node_count {
    every to in 0..node_count {
      all_reach_all(node_count, links + added.with_item_at(at, (from, to)))
        == (reaches(rest, added[at].0, from) and reaches(rest, to, added[at].1))
    }
  } by {
    changed = links + added.with_item_at(at, (from, to))
    if reaches(rest, added[at].0, from) and reaches(rest, to, added[at].1) {
      detour_serves(node_count, links, added, at, (from, to))
    } else if all_reach_all(node_count, changed) {
      new_route_uses(rest, (from, to), changed, added[at].0, added[at].1)
    }
  }

  // If the rest led from the link's start to its end, they'd be a shorter repair.
  prove not reaches(rest, added[at].0, added[at].1) by {
    if reaches(rest, added[at].0, added[at].1) {
      all_routes_remain(node_count, links + added, rest)
    }
  }
}

pub proof fn all_routes_remain(node_count: Int, before: [(Int, Int)], after: [(Int, Int)]) {
  require all_reach_all(node_count, before)
  require every (a, b) in before { after.has((a, b)) or reaches(after, a, b) }
  claim every from in 0..node_count {
    every to in 0..node_count { reaches(after, from, to) }
  } by {
    routes_remain(before, after, from, to)
  }
}

// A route that takes one more link runs to that link, and on from it.
proof fn new_route_uses(
  rest: [(Int, Int)],
  link: (Int, Int),
  all: [(Int, Int)],
  from: Int,
  to: Int,
) {
  require every other in all { other == link or rest.has(other) }
  require reaches(all, from, to), not reaches(rest, from, to)
  claim reaches(rest, from, link.0) and reaches(rest, link.1, to)

  routes.from_here(rest, from)
  routes.from_here(rest, link.1)
  routes.some_link_leaves(all, node => reaches(rest, from, node), from, to)
  if not reaches(rest, link.1, to) {
    routes.some_link_leaves(
      all,
      node => reaches(rest, from, node) or reaches(rest, link.1, node),
      from,
      to,
    )
  }
}

proof fn detour_serves(
  node_count: Int,
  links: [(Int, Int)],
  added: [(Int, Int)],
  at: Int,
  other: (Int, Int),
) {
  require 0 <= at < added.size, all_reach_all(node_count, links + added)
  require reaches(links + added.without(at), added[at].0, other.0)
  require reaches(links + added.without(at), other.1, added[at].1)
  claim all_reach_all(node_count, links + added.with_item_at(at, other))

  link = added[at]
  rest = links + added.without(at)
  after = links + added.with_item_at(at, other)

  // The way round goes to the new link, and on from its end.
  routes_remain(rest, after, link.0, other.0)
  routes_remain(rest, after, other.1, link.1)
  routes.follow_link(after, link.0, other.0, other.1)
  routes.join_routes(after, link.0, other.1, link.1)

  // The old link's ends are still joined, so no route is lost.
  all_routes_remain(node_count, links + added, after)
}
