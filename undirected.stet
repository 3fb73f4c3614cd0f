// Joins the forest of bridges into one tree, and then pairs that tree's leaves across its middle.

import ./forest { Forest, groups_are_exact }
import ./meaning { hangs_by, lists_exactly }
import ./preferences { Preferences }
import ./tree { Tree }

pub data Plan {
  links: List<(Int, Int)> = [],
  leaves: List<List<Int>> = [],
  isolated: List<List<Int>> = [],
}

pub fn plan(node_count: Size, links: [(Int, Int)], preferences: Preferences) -> Plan {
  claim lists_exactly(result.leaves, group => hangs_by(node_count, links, group, 1))
  claim lists_exactly(result.isolated, group => hangs_by(node_count, links, group, 0))

  // With the favorite first, only the first and last leaves can have it on their branch.
  favorite = preferences.best_where(node_count, _ => true) else 0
  forest = Forest(node_count, links, favorite)
  proof groups_are_exact(forest, 0)
  proof groups_are_exact(forest, 1)
  if forest.pieces.count <= 1 { return Plan {} }

  leaves = forest.groups_with_bridges(1)
  isolated = forest.groups_with_bridges(0)
  best = preferences.best_of_each(forest.pieces)
  tree = Tree(forest, best)
  Plan { links: cover_bridges(tree, favorite, preferences) + tree.joins, leaves, isolated }
}

// Returns links that put each bridge and each join on a loop.
fn cover_bridges(tree: Tree, favorite: Int, preferences: Preferences) -> List<(Int, Int)> {
  if tree.leaves.size % 2 == 1 {
    odd = choose_odd_leaf(tree, favorite, preferences)
    var paired = copy tree.leaves
    _ = paired.remove(odd.position)
    return pair_across(paired) + [odd.link]
  }

  if tree.leaves is [a, b]
      and (is_linked(tree.forest.bridges, a, b) or is_linked(tree.joins, a, b)) {
    // Only in a graph of two nodes is there no choice but to double the link.
    if best_stand_in(tree, preferences) is some(node) {
      pieces = tree.forest.pieces
      return [if pieces.piece_of(node) == pieces.piece_of(a) { (node, b) } else { (a, node) }]
    }
  }

  pair_across(tree.leaves)
}

fn is_linked(links: [(Int, Int)], a: Int, b: Int) -> Bool { links.has((a, b)) or links.has((b, a)) }

// In depth-first order, the leaves beyond any bridge are a run. No run short of the whole list
// holds the partners of all its leaves, so some new link goes around that bridge.
fn pair_across(leaves: [Int]) -> List<(Int, Int)> {
  half = leaves.size / 2
  List.filled_by(half, at => (leaves[at], leaves[at + half]))
}

// A leaf that goes without a partner, and its link.
data OddLeaf { position: Int, link: (Int, Int) }

// The pairs cover every bridge but those on the odd leaf's own branch, which runs up to the nearest
// fork. So it can be linked to any node that's off that branch.
fn choose_odd_leaf(tree: Tree, favorite: Int, preferences: Preferences) -> OddLeaf {
  is_neighbor = tree.forest.bridged_to(favorite)
  if not is_neighbor[tree.leaves[1]] {
    return OddLeaf { position: 1, link: (tree.leaves[1], favorite) }
  }

  // The favorite is the fork that this leaf hangs from, so it's on no branch.
  if tree.leaves.find_where(leaf => not is_neighbor[leaf]) is some(position) {
    return OddLeaf { position, link: (tree.leaves[position], favorite) }
  }

  choose_in_star(tree, favorite, preferences)
}

// Every leaf's best node is linked to the favorite already, so one of the two has to give way.
fn choose_in_star(tree: Tree, favorite: Int, preferences: Preferences) -> OddLeaf {
  pieces = tree.forest.pieces
  second = preferences.best_where(pieces.labels.size, node => node != favorite)
    else panic("a star has other nodes")
  if best_stand_in(tree, preferences) is some(node)
      and shortfall(tree, node, preferences) < preferences.gap(favorite, second) {
    position = tree.leaves.find_where(leaf => pieces.piece_of(leaf) == pieces.piece_of(node))
      else panic("a stand-in is in a leaf")
    return OddLeaf { position, link: (node, favorite) }
  }

  position = if pieces.piece_of(tree.leaves[0]) == pieces.piece_of(second) { 1 } else { 0 }
  OddLeaf { position, link: (tree.leaves[position], second) }
}

// Of the nodes that could take the place of a leaf's best one, the one that would cost least.
fn best_stand_in(tree: Tree, preferences: Preferences) -> Int? {
  var found: Int? = none
  for node, piece in tree.forest.pieces.labels {
    if tree.forest.bridge_counts[piece] > 1 or node == tree.best[piece] { continue }
    if found is some(other)
        and shortfall(tree, other, preferences) <= shortfall(tree, node, preferences) {
      continue
    }

    found = node
  }

  found
}

// How far a node's score is below the best in its piece.
fn shortfall(tree: Tree, node: Int, preferences: Preferences) -> i128 {
  preferences.gap(tree.best[tree.forest.pieces.piece_of(node)], node)
}
