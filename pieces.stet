// Condenses a graph's loops. A piece is a largest group of nodes that can all reach each other.

part loops

import graph { Graph }
import ./adjacency { graph_of, holds_links, is_graph }
import ./meaning { are_within, is_piece, lists_exactly, reach_each_other, reaches }
import ./proofs/routes
import ./size_limit { max_size }

// The pieces are numbered from 0, and `labels` has each node's.
pub type Pieces { pub readonly count: Size, pub readonly labels: List<u32> }
  claim @count <= @labels.size <= max_size
  claim every label in @labels { label < @count }
  claim every piece in 0..@count {
    any label in @labels { label == piece }
  }

// The nodes of a piece reach each other, and no link leads to a higher piece.
pub spec fn Pieces.fits(self, links: [(Int, Int)]) -> Bool {
  are_within(@labels.size, links)
    and every (from, to) in links { @labels[from] >= @labels[to] }
    and every a in 0..@labels.size {
      every b in 0..@labels.size {
        if @labels[a] == @labels[b] { reaches(links, a, b) }
      }
    }
}

pub fn Pieces.piece_of(self, node: Int) -> Int {
  require 0 <= node < @labels.size

  @labels[node]
}

// The nodes that are in the same piece as this one, in order.
internal fn Pieces.nodes_with(self, node: Int) -> List<Int> {
  proved require 0 <= node < @labels.size
  claim every other in result { 0 <= other < @labels.size and @label(other) == @label(node) }
  claim every other in 0..@labels.size { result.has(other) == (@label(other) == @label(node)) }

  piece = @piece_of(node)
  var nodes = List<Int>()
  for other, label in @labels {
    if label == piece { nodes.push(other) }
  }

  nodes
}

// It's -1 for a number that isn't a node.
pub spec fn Pieces.label(self, node: Int) -> Int {
  if 0 <= node < @labels.size { @labels[node] } else { -1 }
}

pub spec fn reaches_piece(pieces: Pieces, links: [(Int, Int)], from: Int, piece: Int) -> Bool {
  any node in 0..pieces.labels.size { pieces.label(node) == piece and reaches(links, from, node) }
}

// How many of the links have just one end in the piece.
pub spec fn Pieces.degree(self, links: [(Int, Int)], piece: Int) -> Int {
  links.count(link => (@label(link.0) == piece) != (@label(link.1) == piece))
}

// `between` has the links that run between two pieces, as pairs of pieces.
pub spec fn Pieces.condenses(self, links: [(Int, Int)], between: [(Int, Int)]) -> Bool {
  (every (from, to) in links {
    @label(from) == @label(to) or between.has((@label(from), @label(to)))
  })
    and every (a, b) in between {
      a != b and any (from, to) in links { @label(from) == a and @label(to) == b }
    }
}

internal fn Pieces.condense(self, links: [(Int, Int)]) -> List<(Int, Int)> {
  proved require are_within(@labels.size, links)
  claim @condenses(links, result) and result.size <= links.size

  var between = List<(Int, Int)>()
  for (from, to) in links {
    if @piece_of(from) != @piece_of(to) { between.push((@piece_of(from), @piece_of(to))) }
  }

  between
}

// `larger` has these pieces as its nodes. This gives each of our nodes its label there.
internal fn Pieces.merged(self, larger: Pieces) -> Pieces {
  proved require larger.labels.size == @count
  claim result.count == larger.count and result.labels.size == @labels.size
  claim every node in 0..@labels.size { result.label(node) == larger.label(@label(node)) }

  Pieces { count: larger.count, labels: @labels.map(label => larger.labels[label]) }
}

// The list has pieces, and none twice.
pub spec fn Pieces.are_distinct(self, pieces: [Int]) -> Bool {
  pieces.all_distinct(piece => piece) and every piece in pieces { 0 <= piece < @count }
}

// The pieces whose flags are set.
internal fn Pieces.select(self, is_wanted: [Bool]) -> List<Int> {
  proved require is_wanted.size == @count
  claim @are_distinct(result) and result.size == is_wanted.count(flag => flag)
  claim every piece in 0..@count { result.has(piece) == is_wanted[piece] }

  var selected = List<Int>()
  for piece in 0..@count {
    invariant @are_distinct(selected) and every earlier in selected { earlier < piece }

    if is_wanted[piece] { selected.push(piece) }
  }

  selected
}

// The group has the nodes of a piece that are below `limit`, in order.
pub spec fn Pieces.has_members(self, group: [Int], limit: Int) -> Bool {
  group.size > 0
    and (every j, node in group {
      0 <= node < limit and every i in 0..j { group[i] < node }
    })
    and every node in 0..limit { group.has(node) == (@label(node) == @label(group[0])) }
}

// The group has all the nodes of one of these pieces, in order.
pub spec fn Pieces.is_one_of(self, pieces: [Int], group: [Int]) -> Bool {
  @has_members(group, @labels.size) and pieces.has(@label(group[0]))
}

const unwanted = -2
const unmet = -1

// The nodes of each of these pieces. Both the nodes and the groups are in ascending order.
internal fn Pieces.groups(self, pieces: [Int]) -> List<List<Int>> {
  proved require @are_distinct(pieces)
  claim result.size == pieces.size
  claim lists_exactly(result, group => @is_one_of(pieces, group))
  claim every piece in pieces {
    any group in result { @label(group[0]) == piece }
  }

  // Each piece's place among the groups, once a node of it has been met.
  var places = List.filled(@count, unwanted), groups = List<List<Int>>()
  for at, piece in pieces {
    invariant every other, place in places {
      place == if pieces[..at].has(other) { unmet } else { unwanted }
    }

    invariant places.count(place => place == unmet) == at

    places[piece] = unmet
  }

  for node, piece in @labels {
    invariant groups.size + places.count(place => place == unmet) == pieces.size
    invariant every other, place in places {
      unwanted <= place < groups.size and pieces.has(other) == (place != unwanted)
    }

    invariant every at, group in groups {
      @has_members(group, node) and places[@label(group[0])] == at
    }

    invariant every other, place in places {
      if place >= 0 { @label(groups[place][0]) == other }
    }

    invariant every earlier in 0..node { places[@label(earlier)] != unmet }

    if places[piece] == unmet {
      places[piece] = groups.size
      groups.push([node])
    } else if places[piece] != unwanted {
      groups[places[piece]].push(node)
    }
  }

  prove every group: List<Int> {
    if @is_one_of(pieces, group) { groups.has(group) }
  } by {
    listed = groups[places[@label(group[0])]]
    prove @has_members(listed, @labels.size) and @label(listed[0]) == @label(group[0])
    prove every node in group { listed.has(node) }
    prove every node in listed { group.has(node) }
    same_members_sorted(group, listed, (a, b) => a < b)
  }

  prove every piece in pieces {
    any group in groups { @label(group[0]) == piece }
  } by {
    if @labels.find_where(label => label == piece) is some(node) {
      prove places[@label(node)] >= 0
      prove @label(groups[places[piece]][0]) == piece
    }
  }

  groups
}

// Two nodes are in the same piece exactly when they reach each other.
pub proof fn labels_are_exact(pieces: Pieces, links: [(Int, Int)]) {
  require pieces.fits(links)
  claim every a in 0..pieces.labels.size {
    every b in 0..pieces.labels.size {
      reach_each_other(links, a, b) == (pieces.label(a) == pieces.label(b))
    }
  } by {
    if reach_each_other(links, a, b) {
      if pieces.label(a) < pieces.label(b) {
        routes.some_link_leaves(links, node => pieces.label(node) <= pieces.label(a), a, b)
      }

      if pieces.label(b) < pieces.label(a) {
        routes.some_link_leaves(links, node => pieces.label(node) <= pieces.label(b), b, a)
      }
    }
  }
}

// Where the labels say which nodes go together, the pieces here are those of `is_piece`.
pub proof fn members_are_pieces(pieces: Pieces, go_together: fn(Int, Int) -> Bool) {
  require every a in 0..pieces.labels.size {
    every b in 0..pieces.labels.size { go_together(a, b) == (pieces.label(a) == pieces.label(b)) }
  }

  claim every group: List<Int> {
    is_piece(pieces.labels.size, group, go_together)
      == (pieces.count > 1 and pieces.has_members(group, pieces.labels.size))
  }
}
