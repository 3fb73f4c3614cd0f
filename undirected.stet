// Joins the forest of bridges into one tree, and then pairs that tree's leaves across its middle.

import ./adjacency { is_graph }
import ./forest { Forest, groups_are_exact, one_piece_survives }
import ./meaning {
  are_all_new, hangs_by, has_either_way, join_real_nodes, lists_exactly, needs_two_way, score_of,
  scores_best_two_way, survives_any_loss, total_score,
}
import ./preferences { Preferences }
import ./proofs/covers {
  cover_is_new, cover_survives, is_new_odd_link, is_star, leaf_has_no_other_link,
  linked_leaves_are_all,
}
import ./proofs/limits {
  follows_weights, ideal_is_limit, is_limit, is_stand_in, pairs_weigh, shortfall_of, star_limit,
  star_needs_only_leaves, sum_of, two_pieces_limit,
}
import ./proofs/needed_ends { none_is_shorter }
import ./tree { Tree, leaves_hang_by_one }

pub data Plan {
  links: List<(Int, Int)> = [],
  leaves: List<List<Int>> = [],
  isolated: List<List<Int>> = [],
}

internal fn plan(node_count: Size, links: [(Int, Int)], preferences: Preferences) -> Plan {
  proved require is_graph(node_count, links) and preferences.covers(node_count)
  claim survives_any_loss(node_count, links + result.links)
  claim needs_two_way(node_count, links, result.links.size)
  claim result.links.size == result.leaves.size.ceil_div(2) + result.isolated.size
  claim result.links.size <= node_count
  claim scores_best_two_way(node_count, links, preferences.weights(), result.links)
  claim join_real_nodes(node_count, result.links)
  claim node_count == 2 or are_all_new(links, result.links)
  claim lists_exactly(result.leaves, group => hangs_by(node_count, links, group, 1))
  claim lists_exactly(result.isolated, group => hangs_by(node_count, links, group, 0))

  // With the favorite first, only the first and last leaves can have it on their branch.
  favorite = preferences.best_where(node_count, _ => true) else 0
  forest = Forest(node_count, links, favorite)
  proof groups_are_exact(forest, 0)
  proof groups_are_exact(forest, 1)
  if forest.pieces.count <= 1 {
    proof one_piece_survives(forest)
    return Plan {}
  }

  leaves = forest.groups_with_bridges(1)
  isolated = forest.groups_with_bridges(0)
  best = preferences.best_of_each(forest.pieces)
  tree = Tree(forest, best)
  proof none_is_shorter(tree)
  Plan { links: cover_bridges(tree, favorite, preferences) + tree.joins, leaves, isolated }
}

// Returns links that put each bridge and each join on a loop.
fn cover_bridges(tree: Tree, favorite: Int, preferences: Preferences) -> List<(Int, Int)> {
  proved require preferences.covers(tree.forest.size())
  proved require favorite == tree.root() and follows_weights(tree, preferences.weights())
  claim survives_any_loss(tree.forest.size(), tree.forest.links + (result + tree.joins))
  claim result.size == tree.leaves.size.ceil_div(2)
  claim is_limit(tree, preferences.weights(), total_score(preferences.weights(), result))
  claim join_real_nodes(tree.forest.size(), result + tree.joins)
  claim tree.forest.size() == 2 or are_all_new(tree.forest.links, result + tree.joins)

  proof leaves_hang_by_one(tree)
  if tree.leaves.size % 2 == 1 {
    odd = choose_odd_leaf(tree, favorite, preferences)
    var paired = copy tree.leaves
    _ = paired.remove(odd.position)
    cover = pair_across(paired) + [odd.link]
    proof cover_survives(tree, odd.position, cover)
    proof cover_is_new(tree, odd.position, cover)
    proof pairs_weigh(preferences.weights(), paired, cover[..cover.size - 1])
    return cover
  }

  cover = if tree.leaves is [a, b] {
    [link_two_leaves(tree, a, b, preferences)]
  } else {
    pair_across(tree.leaves)
  }

  proof ideal_is_limit(tree, preferences.weights())
  proof if tree.leaves.size != 2 { pairs_weigh(preferences.weights(), tree.leaves, cover) }

  // With an even number of leaves, the pairs alone go around every bridge.
  proof cover_survives(tree, -1, cover)
  proof cover_is_new(tree, -1, cover)
  cover
}

// The leaves' best nodes are linked already only if there's nothing between the two.
fn link_two_leaves(tree: Tree, a: Int, b: Int, preferences: Preferences) -> (Int, Int) {
  spec pieces = tree.forest.pieces
  proved require preferences.covers(tree.forest.size())
  proved require tree.leaves == [a, b] and follows_weights(tree, preferences.weights())
  claim is_limit(tree, preferences.weights(), total_score(preferences.weights(), [result]))
  claim pieces.label(result.0) == pieces.label(a) and pieces.label(result.1) == pieces.label(b)
  claim tree.forest.size() == 2 or not has_either_way(tree.links(), result.0, result.1)

  proof leaves_hang_by_one(tree)
  proof ideal_is_limit(tree, preferences.weights())
  if not is_linked(tree.forest.bridges, a, b) and not is_linked(tree.joins, a, b) { return (a, b) }
  proof linked_leaves_are_all(tree, 0, 1, (a, b))

  // Only in a graph of two nodes is there no choice but to double the link.
  node = best_stand_in(tree, preferences) else {
    prove every other in 0..tree.forest.size() { other == a or other == b } by {
      prove not is_stand_in(tree, other)
    }

    prove tree.forest.size() == 2 by { cases 0 == a or 0 == b, 1 == a or 1 == b, 2 == a or 2 == b }
    return (a, b)
  }

  link = if tree.forest.pieces.piece_of(node) == tree.forest.pieces.piece_of(a) {
    (node, b)
  } else {
    (a, node)
  }

  proof leaf_has_no_other_link(tree, a, b, link)
  proof two_pieces_limit(tree, preferences.weights(), a, b, node)
  prove total_score(preferences.weights(), [link])
    == sum_of(preferences.weights(), tree.leaves) - shortfall_of(tree, preferences.weights(), node)
  link
}

fn is_linked(links: [(Int, Int)], a: Int, b: Int) -> Bool { links.has((a, b)) or links.has((b, a)) }

// In depth-first order, the leaves beyond any bridge are a run. No run short of the whole list
// holds the partners of all its leaves, so some new link goes around that bridge.
fn pair_across(leaves: [Int]) -> List<(Int, Int)> {
  spec half = leaves.size / 2
  claim result.size == half and every at, link in result { link == (leaves[at], leaves[at + half]) }

  count = leaves.size / 2
  List.filled_by(count, at => (leaves[at], leaves[at + count]))
}

// A leaf that goes without a partner, and its link.
data OddLeaf { position: Int, link: (Int, Int) }

// The total weight of its link and the other leaves' pairs.
spec fn OddLeaf.cover_weight(self, tree: Tree, weights: [Int]) -> Int {
  sum_of(weights, tree.leaves)
    - score_of(weights, tree.leaves.get(@position) else -1)
    + score_of(weights, @link.0)
    + score_of(weights, @link.1)
}

// The pairs cover every bridge but those on the odd leaf's own branch, which runs up to the nearest
// fork. So it can be linked to any node that's off that branch.
fn choose_odd_leaf(tree: Tree, favorite: Int, preferences: Preferences) -> OddLeaf {
  proved require preferences.covers(tree.forest.size())
  proved require favorite == tree.root()
  proved require tree.leaves.size % 2 == 1 and follows_weights(tree, preferences.weights())
  claim is_new_odd_link(tree, result.position, result.link)
  claim is_limit(tree, preferences.weights(), result.cover_weight(tree, preferences.weights()))

  proof leaves_hang_by_one(tree)
  proof ideal_is_limit(tree, preferences.weights())
  is_neighbor = tree.forest.bridged_to(favorite)
  if not is_neighbor[tree.leaves[1]] {
    return OddLeaf { position: 1, link: (tree.leaves[1], favorite) }
  }

  // The favorite is the fork that this leaf hangs from, so it's on no branch.
  if tree.leaves.find_where(leaf => not is_neighbor[leaf]) is some(position) {
    return OddLeaf { position, link: (tree.leaves[position], favorite) }
  }

  choose_in_star(tree, favorite, preferences)
}

// Every leaf's best node is linked to the favorite already, so one of the two has to give way.
fn choose_in_star(tree: Tree, favorite: Int, preferences: Preferences) -> OddLeaf {
  proved require preferences.covers(tree.forest.size())
  proved require favorite == tree.root() and is_star(tree)
  proved require tree.leaves.size % 2 == 1 and follows_weights(tree, preferences.weights())
  claim is_new_odd_link(tree, result.position, result.link)
  claim is_limit(tree, preferences.weights(), result.cover_weight(tree, preferences.weights()))

  proof leaves_hang_by_one(tree)
  proof star_needs_only_leaves(tree)
  pieces = tree.forest.pieces
  second = preferences.best_where(pieces.labels.size, node => node != favorite)
    else panic("a star has other nodes")
  if best_stand_in(tree, preferences) is some(node)
      and shortfall(tree, node, preferences) < preferences.gap(favorite, second) {
    position = tree.leaves.find_where(leaf => pieces.piece_of(leaf) == pieces.piece_of(node))
      else panic("a stand-in is in a leaf")
    proof star_limit(tree, preferences.weights(), shortfall_of(tree, preferences.weights(), node))
    return OddLeaf { position, link: (node, favorite) }
  }

  position = if pieces.piece_of(tree.leaves[0]) == pieces.piece_of(second) { 1 } else { 0 }
  proof star_limit(
    tree,
    preferences.weights(),
    score_of(preferences.weights(), favorite) - score_of(preferences.weights(), second),
  )
  OddLeaf { position, link: (tree.leaves[position], second) }
}

// Of the nodes that could take the place of a leaf's best one, the one that would cost least.
fn best_stand_in(tree: Tree, preferences: Preferences) -> Int? {
  proved require preferences.covers(tree.forest.size())
  claim if result is some(node) { is_stand_in(tree, node) }
  claim every node in 0..tree.forest.size() {
    if is_stand_in(tree, node) {
      result is some(least)
        and shortfall_of(tree, preferences.weights(), least)
          <= shortfall_of(tree, preferences.weights(), node)
    }
  }

  var found: Int? = none
  for node, piece in tree.forest.pieces.labels {
    if tree.forest.bridge_counts[piece] > 1 or node == tree.best[piece] { continue }
    if found is some(other)
        and shortfall(tree, other, preferences) <= shortfall(tree, node, preferences) {
      continue
    }

    found = node
  }

  found
}

// How far a node's weight is below the best in its piece.
fn shortfall(tree: Tree, node: Int, preferences: Preferences) -> i128 {
  proved require 0 <= node < tree.forest.size() and preferences.covers(tree.forest.size())
  claim result == shortfall_of(tree, preferences.weights(), node)

  preferences.gap(tree.best[tree.forest.pieces.piece_of(node)], node)
}
