// Says what a Graph holds in terms of the list of links that it was built from.

import graph { Graph }
import ./meaning { are_within }
import ./size_limit { max_size }

// The graph library can hold it. That's still so of a valid graph once it's repaired.
pub spec fn is_graph(node_count: Int, links: [(Int, Int)]) -> Bool {
  node_count <= max_size and links.size <= max_size and are_within(node_count, links)
}

pub spec fn holds_links(graph: Graph, links: [(Int, Int)]) -> Bool {
  are_within(graph.node_count, links)
    and every (from, to) in links {
      any next in graph.successors(from) { next == to }
    }
    and every from in 0..graph.node_count {
      every next in graph.successors(from) { links.has((from, Int(next))) }
    }
}

internal fn graph_of(node_count: Size, links: [(Int, Int)]) -> Graph {
  proved require is_graph(node_count, links)
  claim result.node_count == node_count and holds_links(result, links)

  Graph.from_edges(node_count, links) else panic("the links were checked as they came in")
}
