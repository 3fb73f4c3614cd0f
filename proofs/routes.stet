// Lemmas about routes.

import ../meaning { Route, reaches }

pub proof fn reaches_itself(links: [(Int, Int)], node: Int) {
  claim reaches(links, node, node)

  prove Route { nodes: [node] }.leads(links, node, node)
}

pub proof fn follow_link(links: [(Int, Int)], start: Int, from: Int, to: Int) {
  require reaches(links, start, from), links.has((from, to))
  claim reaches(links, start, to)

  prove every route: Route {
    if route.leads(links, start, from) { reaches(links, start, to) }
  } by {
    prove Route { nodes: route.nodes + [to] }.leads(links, start, to)
  }
}

// A route from inside a set of nodes to outside it uses a link that leaves the set.
pub proof fn some_link_leaves(links: [(Int, Int)], is_inside: fn(Int) -> Bool, from: Int, to: Int) {
  require reaches(links, from, to), is_inside(from), not is_inside(to)
  claim any link in links { is_inside(link.0) and not is_inside(link.1) }

  prove every route: Route {
    if route.leads(links, from, to) {
      any link in links { is_inside(link.0) and not is_inside(link.1) }
    }
  } by {
    if route.nodes.find_where(node => not is_inside(node)) is some(at) {
      prove is_inside(route.nodes[at - 1]) and links.has((route.nodes[at - 1], route.nodes[at]))
    }
  }
}

pub proof fn join_routes(links: [(Int, Int)], from: Int, via: Int, to: Int) {
  require reaches(links, from, via), reaches(links, via, to)
  claim reaches(links, from, to)

  if not reaches(links, from, to) {
    some_link_leaves(links, node => reaches(links, from, node), via, to)
    prove every link in links {
      if reaches(links, from, link.0) { reaches(links, from, link.1) }
    } by {
      follow_link(links, from, link.0, link.1)
    }
  }
}

// No link leaves the set.
pub spec fn none_leaves(links: [(Int, Int)], is_inside: fn(Int) -> Bool) -> Bool {
  every (from, to) in links {
    if is_inside(from) { is_inside(to) }
  }
}

// What a node reaches includes itself, and no link leaves it.
pub proof fn from_here(links: [(Int, Int)], start: Int) {
  claim reaches(links, start, start) by { reaches_itself(links, start) }
  claim every (from, to) in links {
    if reaches(links, start, from) { reaches(links, start, to) }
  } by {
    follow_link(links, start, from, to)
  }
}

pub proof fn stays_inside(links: [(Int, Int)], is_inside: fn(Int) -> Bool) {
  require none_leaves(links, is_inside)
  claim every from: Int {
    every to: Int {
      if is_inside(from) and reaches(links, from, to) { is_inside(to) }
    }
  } by {
    some_link_leaves(links, is_inside, from, to)
  }
}

// If each link is turned round, so is each route.
pub proof fn run_backward(links: [(Int, Int)], turned: [(Int, Int)], from: Int, to: Int) {
  require every (a, b) in links { turned.has((b, a)) }
  claim if reaches(links, from, to) { reaches(turned, to, from) }

  reaches_itself(turned, from)
  prove every (a, b) in links {
    if reaches(turned, a, from) { reaches(turned, b, from) }
  } by {
    from_here(turned, b)
    join_routes(turned, b, a, from)
  }

  if reaches(links, from, to) and not reaches(turned, to, from) {
    some_link_leaves(links, node => reaches(turned, node, from), from, to)
  }
}
