// Checks that a plan's links are between the graph's nodes.

import ./meaning { flipped, join_real_nodes }

pub fn are_real_links(node_count: Size, links: [(Int, Int)]) -> Bool {
  claim result == join_real_nodes(node_count, links)

  links.all(((from, to)) => 0 <= from < node_count and 0 <= to < node_count and from != to)
}

pub fn flip(links: [(Int, Int)]) -> List<(Int, Int)> {
  claim result == flipped(links)

  links.map(((from, to)) => (to, from))
}
