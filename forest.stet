// Condenses an undirected graph to a forest. Its vertices are the pieces that survive the loss of
// any one link, and its edges are the bridges: the fragile links, whose loss parts their ends.

import graph { Graph, Network }
import ./adjacency { graph_of }
import ./pieces { Pieces }

pub data Forest { pieces: Pieces, bridges: List<(Int, Int)> }

pub fn Forest.new(node_count: Size, links: [(Int, Int)]) -> Forest {
  pieces = Pieces(node_count, orient(node_count, links))
  bridges = links.filter(((a, b)) => pieces.piece_of(a) != pieces.piece_of(b))
  Forest { pieces, bridges }
}

// The pieces that have just this many bridges. Leaves have one, and isolated pieces have none.
pub fn Forest.with_bridge_count(self, count: Int) -> List<Int> {
  var counts = List.filled(@pieces.count, 0)
  for (a, b) in @pieces.condense(@bridges) {
    counts[a] += 1
    counts[b] += 1
  }

  @pieces.select(piece => counts[piece] == count)
}

// The forest as a graph of pieces, with an edge each way for each bridge.
pub fn Forest.shape(self) -> Graph {
  between = @pieces.condense(@bridges)
  graph_of(@pieces.count, between + between.map(((a, b)) => (b, a)))
}

// For each piece that has bridges, one of them. So for a leaf, it's the only one.
pub fn Forest.one_bridge_per_piece(self) -> List<(Int, Int)?> {
  var found = List<(Int, Int)?>.filled(@pieces.count, none)
  for (a, b) in @bridges {
    found[@pieces.piece_of(a)] = (a, b)
    found[@pieces.piece_of(b)] = (a, b)
  }

  found
}

// Points each link the way that a depth-first search first follows it. By Robbins' theorem, two
// nodes then reach each other exactly when no single loss could part them.
pub fn orient(node_count: Size, links: [(Int, Int)]) -> List<(Int, Int)> {
  network =
    Network.undirected(node_count, links) else panic("the links were checked as they came in")
  var oriented = copy links, is_followed = List.filled(links.size, false)
  var is_visited = List.filled(node_count, false)

  // Each node on the search's path, and how many of its links have been looked at.
  var path = List<(Int, Int)>()
  for root in 0..node_count {
    if is_visited[root] { continue }
    is_visited[root] = true
    path.push((root, 0))
    while path.pop() is some((node, at)) {
      link = network.out_edges(node).get(at) else continue
      path.push((node, at + 1))
      if is_followed[link] { continue }

      next = Int(network.successors(node)[at])
      is_followed[link] = true
      oriented[link] = (node, next)
      if not is_visited[next] {
        is_visited[next] = true
        path.push((next, 0))
      }
    }
  }

  oriented
}
