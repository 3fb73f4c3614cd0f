// Checks that a repair is enough. A check is proved never to pass a graph that doesn't qualify.

import graph { Network }
import ./meaning { all_reach_all, flipped, join_real_nodes, reaches }
import ./routes

pub fn are_real_links(node_count: Size, links: [(Int, Int)]) -> Bool {
  claim result == join_real_nodes(node_count, links)

  links.all(((from, to)) => 0 <= from < node_count and 0 <= to < node_count and from != to)
}

pub fn is_strongly_connected(node_count: Size, links: [(Int, Int)]) -> Bool {
  claim if result { all_reach_all(node_count, links) }

  if node_count == 0 { return true }
  if not (first_reaches_all(node_count, links) and first_reaches_all(node_count, flip(links))) {
    return false
  }

  prove every from in 0..node_count { reaches(links, from, 0) } by {
    routes.reverse_route(links, from, 0)
  }

  prove every from in 0..node_count {
    every to in 0..node_count { reaches(links, from, to) }
  } by {
    routes.join_routes(links, from, 0, to)
  }

  true
}

pub fn flip(links: [(Int, Int)]) -> List<(Int, Int)> {
  claim result == flipped(links)

  links.map(((from, to)) => (to, from))
}

fn first_reaches_all(node_count: Size, links: [(Int, Int)]) -> Bool {
  require node_count > 0
  claim if result {
    every node in 0..node_count { reaches(links, 0, node) }
  }

  network = Network.from_edges(node_count, links) else return false
  var is_reached = List.filled(node_count, false), waiting: List<Int> = [0]
  is_reached[0] = true
  proof routes.reaches_itself(links, 0)

  while waiting.pop() is some(node) {
    invariant is_reached.size == node_count
    invariant every other in 0..node_count {
      if is_reached[other] { reaches(links, 0, other) }
    }

    // The network only suggests which links to try, so the proof needs to know nothing about it.
    for link in network.out_edges(node) {
      invariant is_reached.size == node_count
      invariant every other in 0..node_count {
        if is_reached[other] { reaches(links, 0, other) }
      }

      (from, to) = links[link]
      if is_reached[from] and not is_reached[to] {
        proof routes.follow_link(links, 0, from, to)
        is_reached[to] = true
        waiting.push(to)
      }
    }
  }

  is_reached.all(flag => flag)
}
