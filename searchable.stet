// Finds what one node reaches, in a graph that's already built and has a few links added.

import graph { Graph }
import ./adjacency { graph_of, holds_links, is_graph }
import ./meaning { reaches }
import ./proofs/routes

pub type Searchable { pub readonly links: ProofOnly<List<(Int, Int)>>, graph: Graph }
  claim holds_links(@graph, @links)

pub spec fn Searchable.size(self) -> Int { @graph.node_count }

internal fn Searchable.new(node_count: Size, links: [(Int, Int)]) -> Searchable {
  proved require is_graph(node_count, links)
  claim result.size() == node_count and result.links == links

  Searchable { links: proof_only(links), graph: graph_of(node_count, links) }
}

// A flag for each node, which is set if `start` reaches it.
internal fn Searchable.reached(self, added: [(Int, Int)], start: Size) -> List<Bool> {
  proved require is_graph(@size(), added) and start < @size()
  claim result.size == @size()
  claim every node, flag in result { flag == reaches(@links + added, start, node) }

  extra = graph_of(@graph.node_count, added)
  var is_reached = List.filled(@graph.node_count, false), todo: List<Int> = [start]
  is_reached[start] = true
  proof routes.from_here(@links + added, start)
  while todo.pop() is some(from) {
    invariant is_reached.size == @graph.node_count and is_reached[start]
    invariant every node in todo { 0 <= node < is_reached.size and is_reached[node] }
    invariant every node, flag in is_reached {
      if flag { reaches(@links + added, start, node) }
    }

    invariant every (a, b) in @links + added {
      if is_reached[a] { is_reached[b] or todo.has(a) }
    }

    decreases is_reached.count(flag => not flag) + todo.size

    mark(@graph.successors(from), edit is_reached, edit todo)
    mark(extra.successors(from), edit is_reached, edit todo)
  }

  // No link leaves the nodes that were reached, so no route does.
  proof routes.stays_inside(@links + added, node => is_reached.get(node) == true)
  is_reached
}

// The nodes that weren't reached before are still to do.
fn mark(nodes: [u32], edit is_reached: List<Bool>, edit todo: List<Int>) {
  proved require every node in nodes { node < is_reached.size }
  claim is_reached.size == old is_reached.size
  claim every node, flag in is_reached {
    flag == ((old is_reached)[node] or any marked in nodes { marked == node })
  }

  claim every node: Int {
    todo.has(node)
      == ((old todo).has(node)
        or (0 <= node < is_reached.size and is_reached[node] and not (old is_reached)[node]))
  }

  claim is_reached.count(flag => not flag) + todo.size
    == (old is_reached).count(flag => not flag) + old todo.size

  for next in nodes {
    if is_reached[next] { continue }
    is_reached[next] = true
    todo.push(next)
  }
}
