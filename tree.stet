// Chains the trees of a forest together. No link is wasted, since each end goes to a piece that
// still needs one.

import ./forest { Forest }

pub type Tree {
  pub readonly forest: Forest,
  pub readonly best: List<u32>,          // The node that stands for each piece.
  pub readonly joins: List<(Int, Int)>,  // The new links that make the forest one tree.
  pub readonly leaves: List<Int>,        // A node for each leaf of that tree, in depth-first order.
}

pub fn Tree.new(take forest: Forest, take best: List<u32>) -> Tree {
  ends = needed_ends(forest, best)
  var joins = List<(Int, Int)>(), leaves = List<Int>()

  // Each tree's first end is joined to the last end of the tree before it.
  for at, end in ends {
    if begins_tree(forest, ends, at) {
      joins.push((end, ends[at - 1]))
    } else if not begins_tree(forest, ends, at + 1) {
      leaves.push(end)
    }
  }

  Tree { forest, best, joins, leaves }
}

// The node of each leaf, and that of each isolated piece twice, in depth-first order.
fn needed_ends(forest: Forest, best: [u32]) -> List<Int> {
  var ends = List<Int>()
  for node in forest.order {
    piece = forest.pieces.piece_of(node)
    if node == best[piece] {
      if forest.bridge_counts[piece] <= 1 { ends.push(node) }
      if forest.bridge_counts[piece] == 0 { ends.push(node) }
    }
  }

  ends
}

fn begins_tree(forest: Forest, ends: [Int], at: Int) -> Bool {
  0 < at < ends.size and forest.trees[ends[at - 1]] != forest.trees[ends[at]]
}
