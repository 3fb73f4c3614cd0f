// Condenses an undirected graph to a forest. Its vertices are the pieces that survive the loss of
// any one link, and its edges are the bridges: the fragile links, whose loss parts their ends.

import graph { Graph }
import ./adjacency { graph_of }
import ./pieces { Pieces }
import ./walk { Walk }

pub data Forest { pieces: Pieces, bridges: List<(Int, Int)> }

pub fn Forest.new(node_count: Size, links: [(Int, Int)]) -> Forest {
  pieces = Pieces(node_count, Walk(node_count, links).oriented)
  bridges = links.filter(((a, b)) => pieces.piece_of(a) != pieces.piece_of(b))
  Forest { pieces, bridges }
}

// The pieces that have just this many bridges. Leaves have one, and isolated pieces have none.
pub fn Forest.with_bridge_count(self, count: Int) -> List<Int> {
  var counts = List.filled(@pieces.count, 0)
  for (a, b) in @pieces.condense(@bridges) {
    counts[a] += 1
    counts[b] += 1
  }

  @pieces.select(piece => counts[piece] == count)
}

// The forest as a graph of pieces, with an edge each way for each bridge.
pub fn Forest.shape(self) -> Graph {
  between = @pieces.condense(@bridges)
  graph_of(@pieces.count, between + between.map(((a, b)) => (b, a)))
}

// For each piece that has bridges, one of them. So for a leaf, it's the only one.
pub fn Forest.one_bridge_per_piece(self) -> List<(Int, Int)?> {
  var found = List<(Int, Int)?>.filled(@pieces.count, none)
  for (a, b) in @bridges {
    found[@pieces.piece_of(a)] = (a, b)
    found[@pieces.piece_of(b)] = (a, b)
  }

  found
}
