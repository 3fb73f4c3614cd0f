// What the package's promises mean. Claims are stated in these terms, and none of this is built.

pub spec data Route { nodes: List<Int> }

pub spec fn Route.leads(self, links: [(Int, Int)], from: Int, to: Int) -> Bool {
  @nodes.size > 0
    and @nodes[0] == from
    and @nodes[@nodes.size - 1] == to
    and every at in 1..@nodes.size { links.has((@nodes[at - 1], @nodes[at])) }
}

pub spec fn reaches(links: [(Int, Int)], from: Int, to: Int) -> Bool {
  opaque
  any route: Route { route.leads(links, from, to) }
}

pub spec fn all_reach_all(node_count: Int, links: [(Int, Int)]) -> Bool {
  every from in 0..node_count {
    every to in 0..node_count { reaches(links, from, to) }
  }
}

pub spec fn flipped(links: [(Int, Int)]) -> List<(Int, Int)> {
  links.map(((from, to)) => (to, from))
}

pub spec fn both_ways(links: [(Int, Int)]) -> List<(Int, Int)> { links + flipped(links) }

// The two-way links connect all the nodes, and still do without any one of them.
pub spec fn survives_any_loss(node_count: Int, links: [(Int, Int)]) -> Bool {
  all_reach_all(node_count, both_ways(links))
    and every lost in 0..links.size { all_reach_all(node_count, both_ways(links.without(lost))) }
}

// No list of fewer than `count` new one-way links lets every node reach every other.
pub spec fn needs_one_way(node_count: Int, links: [(Int, Int)], count: Int) -> Bool {
  every other: List<(Int, Int)> {
    if all_reach_all(node_count, links + other) { other.size >= count }
  }
}

// No list of fewer than `count` new two-way links lets the network survive any one loss.
pub spec fn needs_two_way(node_count: Int, links: [(Int, Int)], count: Int) -> Bool {
  every other: List<(Int, Int)> {
    if survives_any_loss(node_count, links + other) { other.size >= count }
  }
}

// Both ends of each link are nodes of the graph.
pub spec fn are_within(node_count: Int, links: [(Int, Int)]) -> Bool {
  every (from, to) in links { 0 <= from < node_count and 0 <= to < node_count }
}

// Each link joins two different nodes of the graph.
pub spec fn join_real_nodes(node_count: Int, links: [(Int, Int)]) -> Bool {
  every (from, to) in links {
    0 <= from < node_count and 0 <= to < node_count and from != to
  }
}
