// Condenses a graph's loops. A piece is a largest group of nodes that can all reach each other.

part loops

import graph { Graph }
import ./adjacency { graph_of, holds_links }
import ./meaning { are_within, reaches }
import ./routes

// The pieces are numbered from 0, and `labels` has each node's.
pub type Pieces {
  pub readonly count: Size,
  pub readonly labels: List<u32>,
  nodes: Graph = Graph.new(),
}
  claim @count <= @labels.size
  claim every label in @labels { label < @count }
  claim every piece in 0..@count {
    any label in @labels { label == piece }
  }

// The nodes of a piece reach each other, and no link leads to a higher piece.
pub spec fn Pieces.fits(self, links: [(Int, Int)]) -> Bool {
  are_within(@labels.size, links)
    and every (from, to) in links { @labels[from] >= @labels[to] }
    and every a in 0..@labels.size {
      every b in 0..@labels.size {
        if @labels[a] == @labels[b] { reaches(links, a, b) }
      }
    }
}

pub fn Pieces.new(node_count: Size, links: [(Int, Int)]) -> Pieces {
  claim result.labels.size == node_count and result.fits(links)

  var pieces = find_pieces(graph_of(node_count, links), proof_only(links))
  pieces.nodes =
    graph_of(node_count, List.filled_by(node_count, node => (pieces.piece_of(node), node)))
  pieces
}

pub fn Pieces.piece_of(self, node: Int) -> Int { @labels[node] }

pub fn Pieces.members(self, piece: Int) -> [u32] { @nodes.successors(piece) }

pub fn Pieces.all_nodes(self) -> [u32] { @nodes.targets }

// The links that run between two pieces, as pairs of pieces.
pub fn Pieces.condense(self, links: [(Int, Int)]) -> List<(Int, Int)> {
  var between = List<(Int, Int)>()
  for (from, to) in links {
    if @piece_of(from) != @piece_of(to) { between.push((@piece_of(from), @piece_of(to))) }
  }

  between
}

// The pieces that pass a test.
pub fn Pieces.select(self, is_wanted: fn(Int) -> Bool) -> List<Int> {
  List.filled_by(@count, piece => piece).filter(piece => is_wanted(piece))
}

// The nodes of each of these pieces. Both the nodes and the groups are in ascending order.
pub fn Pieces.groups(self, pieces: [Int]) -> List<List<Int>> {
  var groups = pieces.map(piece => @members(piece).map(node => Int(node)))
  for edit group in groups { group.sort() }
  groups.sort_by_int(group => group[0])
  groups
}
