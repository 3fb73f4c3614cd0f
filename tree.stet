// Chains the trees of a forest together. No link is wasted, since each end goes to a piece that
// still needs one.

part proofs/tree

import ./forest { Forest, bridge_makes_thin_cut, pieces_stay_whole, tree_is_connected }
import ./meaning { are_all_new, join_real_nodes }
import ./pieces { Pieces }
import ./proofs/cuts { crosses, cut_of_one, cut_size, is_alone_in_cut, only_crosser }

pub type Tree {
  pub readonly forest: Forest,
  pub readonly best: List<u32>,          // The node that stands for each piece.
  pub readonly joins: List<(Int, Int)>,  // The new links that make the forest one tree.
  pub readonly leaves: List<Int>,        // A node for each leaf of that tree, in depth-first order.
  ends: ProofOnly<List<Int>>,            // The ends that the forest needs.
  places: ProofOnly<List<Int>>,          // Each leaf's place among those.
}
  claim @forest.pieces.count > 1
    and are_ends(@forest, @ends)
    and stand_for_pieces(@forest, @best, @ends)
  claim are_leaves(@forest, @ends, @leaves, @places, @ends.size)
  claim are_joins(@forest, @ends, @joins, @ends.size)
  claim every piece in 0..@forest.pieces.count {
    ends_in(@forest.pieces, @ends, piece)
      == ends_in(@forest.pieces, @leaves, piece) + @forest.pieces.degree(@joins, piece)
  }

pub spec fn Tree.links(self) -> List<(Int, Int)> { @forest.links + @joins }

pub spec fn Tree.root(self) -> Int { @forest.order[0] }

pub spec fn ends_of(links: [(Int, Int)]) -> List<Int> {
  links.map(link => link.0) + links.map(link => link.1)
}

// The ends that the joins use, and those that are left for the leaves.
pub spec fn Tree.needed_ends(self) -> List<Int> { ends_of(@joins) + @leaves }

pub spec fn ends_in(pieces: Pieces, ends: [Int], piece: Int) -> Int {
  ends.count(end => pieces.label(end) == piece)
}

// Each piece has as many ends as it lacks of two links, and they're in depth-first order.
spec fn are_ends(forest: Forest, ends: [Int]) -> Bool {
  (every j, end in ends {
    0 <= end < forest.size() and every i in 0..j { forest.rank(ends[i]) <= forest.rank(end) }
  })
    and every piece, count in forest.bridge_counts {
      ends_in(forest.pieces, ends, piece) == max(2 - count, 0)
    }
}

// `best` has a node of each piece, and the ends are among those.
pub spec fn stand_for_pieces(forest: Forest, best: [u32], ends: [Int]) -> Bool {
  best.size == forest.pieces.count
    and (every piece, node in best { forest.pieces.label(node) == piece })
    and every end in ends {
      0 <= end < forest.size() and best[forest.pieces.label(end)] == end
    }
}

spec fn is_break(forest: Forest, ends: [Int], at: Int) -> Bool {
  0 < at < ends.size and forest.tree(ends[at - 1]) != forest.tree(ends[at])
}

// The leaves are the ends before `limit` that aren't next to a break.
spec fn are_leaves(forest: Forest, ends: [Int], leaves: [Int], places: [Int], limit: Int) -> Bool {
  places.size == leaves.size
    and limit <= ends.size
    and (every j, place in places {
      0 <= place < limit and leaves[j] == ends[place] and every i in 0..j { places[i] < place }
    })
    and every at in 0..limit {
      is_break(forest, ends, at) or is_break(forest, ends, at + 1) or leaves.has(ends[at])
    }
}

// There's one join for each break before `limit`.
spec fn are_joins(forest: Forest, ends: [Int], joins: [(Int, Int)], limit: Int) -> Bool {
  limit <= ends.size
    and (every at in 0..limit {
      if is_break(forest, ends, at) { joins.has((ends[at], ends[at - 1])) }
    })
    and (every join in joins {
      any at in 0..limit {
        is_break(forest, ends, at) and join == (ends[at], ends[at - 1])
      }
    })
    and every j, join in joins {
      every i in 0..j { forest.tree(joins[i].0) < forest.tree(join.0) }
    }
}

internal fn Tree.new(take forest: Forest, take best: List<u32>) -> Tree {
  proved require forest.pieces.count > 1 and stand_for_pieces(forest, best, [])
  claim identical(result.forest, old forest) and result.best == old best

  ends = needed_ends(forest, best)
  var joins = List<(Int, Int)>(), leaves = List<Int>()
  spec var places = List<Int>()
  prove every j, end in ends {
    every i in 0..j { forest.tree(ends[i]) <= forest.tree(end) }
  }

  // Each tree's first end is joined to the last end of the tree before it.
  for at, end in ends {
    invariant are_leaves(forest, ends, leaves, places, at) and are_joins(forest, ends, joins, at)
    invariant every piece in 0..forest.pieces.count {
      ends_in(forest.pieces, ends[..if is_break(forest, ends, at) { at - 1 } else { at }], piece)
        == ends_in(forest.pieces, leaves, piece) + forest.pieces.degree(joins, piece)
    }

    proof end_has_neighbor(forest, ends, at)
    if begins_tree(forest, ends, at) {
      joins.push((end, ends[at - 1]))
    } else if not begins_tree(forest, ends, at + 1) {
      leaves.push(end)
      spec places = places + [at]
    }
  }

  Tree { forest, best, joins, leaves, ends: proof_only(ends), places: proof_only(places) }
}

// The node of each leaf, and that of each isolated piece twice, in depth-first order.
fn needed_ends(forest: Forest, best: [u32]) -> List<Int> {
  proved require stand_for_pieces(forest, best, [])
  claim are_ends(forest, result) and stand_for_pieces(forest, best, result)

  var ends = List<Int>()
  for rank, node in forest.order {
    invariant stand_for_pieces(forest, best, ends)
    invariant every j, end in ends {
      forest.rank(end) < rank and every i in 0..j { forest.rank(ends[i]) <= forest.rank(end) }
    }

    invariant every piece, count in forest.bridge_counts {
      ends_in(forest.pieces, ends, piece)
        == if forest.rank(best[piece]) < rank { max(2 - count, 0) } else { 0 }
    }

    piece = forest.pieces.piece_of(node)
    if node == best[piece] {
      if forest.bridge_counts[piece] <= 1 { ends.push(node) }
      if forest.bridge_counts[piece] == 0 { ends.push(node) }
    }
  }

  ends
}

fn begins_tree(forest: Forest, ends: [Int], at: Int) -> Bool {
  proved require every end in ends { 0 <= end < forest.size() }

  0 < at < ends.size and forest.trees[ends[at - 1]] != forest.trees[ends[at]]
}
