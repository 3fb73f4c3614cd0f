// Condenses a graph's loops. A piece is a largest group of nodes that can all reach each other.

import graph { Components, Graph }

pub type Pieces { components: Components }

pub fn Pieces.new(node_count: Size, links: [(Int, Int)]) -> Pieces {
  Pieces { components: graph_of(node_count, links).strongly_connected_components() }
}

pub fn Pieces.count(self) -> Size { @components.count }

pub fn Pieces.piece_of(self, node: Int) -> Int { @components.labels[node] }

pub fn Pieces.members(self, piece: Int) -> [u32] { @components.members(piece) }

pub fn Pieces.all_nodes(self) -> [u32] { @components.order }

// The links that run between two pieces, as pairs of pieces.
pub fn Pieces.condense(self, links: [(Int, Int)]) -> List<(Int, Int)> {
  var between = List<(Int, Int)>()
  for (from, to) in links {
    if @piece_of(from) != @piece_of(to) { between.push((@piece_of(from), @piece_of(to))) }
  }

  between
}

// The pieces that pass a test.
pub fn Pieces.select(self, is_wanted: fn(Int) -> Bool) -> List<Int> {
  List.filled_by(@count(), piece => piece).filter(piece => is_wanted(piece))
}

// The nodes of each of these pieces. Both the nodes and the groups are in ascending order.
pub fn Pieces.groups(self, pieces: [Int]) -> List<List<Int>> {
  var groups = pieces.map(piece => @members(piece).map(node => Int(node)))
  for edit group in groups { group.sort() }
  groups.sort_by_int(group => group[0])
  groups
}

pub fn graph_of(node_count: Size, links: [(Int, Int)]) -> Graph {
  Graph.from_edges(node_count, links) else panic("the links were checked as they came in")
}
