// Checks that a repair is enough. A check is proved never to pass a graph that doesn't qualify.

import graph { Network }
import ./meaning { all_reach_all, both_ways, flipped, join_real_nodes, reaches, survives_any_loss }
import ./routes
import ./walk { Walk, orients }

pub fn are_real_links(node_count: Size, links: [(Int, Int)]) -> Bool {
  claim result == join_real_nodes(node_count, links)

  links.all(((from, to)) => 0 <= from < node_count and 0 <= to < node_count and from != to)
}

pub fn is_strongly_connected(node_count: Size, links: [(Int, Int)]) -> Bool {
  claim if result { all_reach_all(node_count, links) }

  if node_count == 0 { return true }
  if not (first_reaches_all(node_count, links) and first_reaches_all(node_count, flip(links))) {
    return false
  }

  prove every from in 0..node_count { reaches(links, from, 0) } by {
    routes.reverse_route(links, from, 0)
  }

  prove every from in 0..node_count {
    every to in 0..node_count { reaches(links, from, to) }
  } by {
    routes.join_routes(links, from, 0, to)
  }

  true
}

// The links have to be between the graph's nodes.
pub fn is_two_edge_connected(node_count: Size, links: [(Int, Int)]) -> Bool {
  claim if result { survives_any_loss(node_count, links) }

  oriented = Walk(node_count, links).oriented
  if not is_strongly_connected(node_count, oriented) { return false }

  proof orientation_survives(node_count, links, oriented)
  true
}

// The easy half of Robbins' theorem.
proof fn orientation_survives(node_count: Int, links: [(Int, Int)], oriented: [(Int, Int)]) {
  require orients(links, oriented), all_reach_all(node_count, oriented)
  claim survives_any_loss(node_count, links)

  others_are_enough(node_count, links, oriented, both_ways(links), -1)
  prove every lost in 0..links.size {
    all_reach_all(node_count, both_ways(links.without(lost)))
  } by {
    others_are_enough(node_count, links, oriented, both_ways(links.without(lost)), lost)
  }
}

// One oriented link leaves what a node can still reach and another enters it, unless that's every
// node. They can't both be the lost one.
proof fn others_are_enough(
  node_count: Int,
  links: [(Int, Int)],
  oriented: [(Int, Int)],
  left: [(Int, Int)],
  lost: Int,
) {
  require orients(links, oriented), all_reach_all(node_count, oriented)
  require every at, (a, b) in links { at == lost or (left.has((a, b)) and left.has((b, a))) }
  claim all_reach_all(node_count, left)

  prove every from in 0..node_count {
    every to in 0..node_count { reaches(left, from, to) }
  } by {
    routes.reaches_itself(left, from)
    routes.some_link_leaves(oriented, node => reaches(left, from, node), from, to)
    routes.some_link_leaves(oriented, node => not reaches(left, from, node), to, from)
    prove every at, (a, b) in oriented {
      at == lost or reaches(left, from, a) == reaches(left, from, b)
    } by {
      if reaches(left, from, a) { routes.follow_link(left, from, a, b) }

      // A link that's left can be followed against its orientation too.
      if reaches(left, from, b) { routes.follow_link(left, from, b, a) }
    }
  }
}

pub fn flip(links: [(Int, Int)]) -> List<(Int, Int)> {
  claim result == flipped(links)

  links.map(((from, to)) => (to, from))
}

fn first_reaches_all(node_count: Size, links: [(Int, Int)]) -> Bool {
  require node_count > 0
  claim if result {
    every node in 0..node_count { reaches(links, 0, node) }
  }

  network = Network.from_edges(node_count, links) else return false
  var is_reached = List.filled(node_count, false), waiting: List<Int> = [0]
  is_reached[0] = true
  proof routes.reaches_itself(links, 0)

  while waiting.pop() is some(node) {
    invariant every other in 0..node_count {
      if is_reached[other] { reaches(links, 0, other) }
    }

    // The network only suggests which links to try, so the proof needs to know nothing about it.
    for link in network.out_edges(node) {
      (from, to) = links[link]
      if is_reached[from] and not is_reached[to] {
        proof routes.follow_link(links, 0, from, to)
        is_reached[to] = true
        waiting.push(to)
      }
    }
  }

  is_reached.all(flag => flag)
}
