// The most that a shortest two-way repair can weigh. At best, each needed end is at its piece's
// best node, and a spare end is at the favorite. Two shapes of graph fall short of that.

import ../meaning {
  are_all_new, are_within, has_either_way, score_of, survives_any_loss, total_score,
}
import ../preferences { are_best }
import ../tree {
  Tree, ends_in, ends_of, has_needed_ends, leaves_hang_by_one, one_tree_has_no_joins,
}
import ./costs { best_ends_weigh, cost_of, ends_weigh_at_most, needs_add_up }
import ./covers { is_star }
import ./cuts { cut_of_one }
import ./needed_ends { any_repair_serves, labels_of, serves, serves_needed_ends }

pub spec fn sum_of(weights: [Int], ends: [Int]) -> Int { ends.sum(end => score_of(weights, end)) }

// The tree's pieces are stood for by their best nodes, and its root is the favorite.
pub spec fn follows_weights(tree: Tree, weights: [Int]) -> Bool {
  are_best(weights, tree.forest.pieces, tree.best) and every node in 0..tree.forest.size() {
    score_of(weights, node) <= score_of(weights, tree.root())
  }
}

// A node that could take the place of its piece's best one, at a needed end.
pub spec fn is_stand_in(tree: Tree, node: Int) -> Bool {
  piece = tree.forest.pieces.label(node)
  0 <= piece < tree.best.size and tree.forest.bridge_counts[piece] <= 1 and node != tree.best[piece]
}

pub spec fn shortfall_of(tree: Tree, weights: [Int], node: Int) -> Int {
  best = tree.best.get(tree.forest.pieces.label(node)) else return 0
  score_of(weights, best) - score_of(weights, node)
}

spec fn is_rival(tree: Tree, other: [(Int, Int)]) -> Bool {
  other.size == tree.leaves.size.ceil_div(2) + tree.joins.size
    and are_within(tree.forest.size(), other)
    and survives_any_loss(tree.forest.size(), tree.forest.links + other)
    and (tree.forest.size() == 2 or are_all_new(tree.forest.links, other))
}

// No shortest repair that avoids parallel links beats the joins with a cover that weighs `limit`.
pub spec fn is_limit(tree: Tree, weights: [Int], limit: Int) -> Bool {
  every other: List<(Int, Int)> {
    if is_rival(tree, other) {
      total_score(weights, other) <= total_score(weights, tree.joins) + limit
    }
  }
}

spec fn are_nodes(tree: Tree, ends: [Int]) -> Bool {
  every end in ends { 0 <= end < tree.forest.size() }
}

proof fn spare_ends_weigh_at_most(tree: Tree, weights: [Int], ends: [Int], top: Int) {
  require are_best(weights, tree.forest.pieces, tree.best),
    serves(tree, ends),
    are_nodes(tree, ends)
  require every end in ends { score_of(weights, end) <= top }
  require every end in tree.needed_ends() { score_of(weights, end) <= top }
  claim sum_of(weights, ends)
    <= sum_of(weights, tree.needed_ends()) + (ends.size - tree.needed_ends().size) * top

  pieces = tree.forest.pieces
  needed = labels_of(pieces, tree.needed_ends())
  has_needed_ends(tree)
  serves_needed_ends(tree, ends)
  needs_add_up(needed, labels_of(pieces, ends), piece => cost_of(weights, tree.best, top, piece))
  ends_weigh_at_most(weights, pieces, tree.best, top, ends)
  best_ends_weigh(weights, tree.best, top, needed)
  prove needed.sum(piece => score_of(weights, tree.best[piece]))
    == sum_of(weights, tree.needed_ends())
}

proof fn splits_up(weights: [Int], links: [(Int, Int)]) {
  claim total_score(weights, links) == sum_of(weights, ends_of(links))
}

pub proof fn pairs_weigh(weights: [Int], leaves: [Int], pairs: [(Int, Int)]) {
  require leaves.size == 2 * pairs.size
  require every at, link in pairs { link == (leaves[at], leaves[at + pairs.size]) }
  claim total_score(weights, pairs) == sum_of(weights, leaves)
}

pub proof fn ideal_is_limit(tree: Tree, weights: [Int]) {
  require follows_weights(tree, weights)

  spec spare = if tree.leaves.size % 2 == 1 { score_of(weights, tree.root()) } else { 0 }
  claim is_limit(tree, weights, sum_of(weights, tree.leaves) + spare)

  prove every other: List<(Int, Int)> {
    if is_rival(tree, other) {
      total_score(weights, other) <= sum_of(weights, tree.needed_ends()) + spare
    }
  } by {
    any_repair_serves(tree, other)
    prove ends_of(other).size - tree.needed_ends().size == tree.leaves.size % 2
    spare_ends_weigh_at_most(tree, weights, ends_of(other), score_of(weights, tree.root()))
  }
}

proof fn spare_end_can_go(tree: Tree, ends: [Int], at: Int) {
  require serves(tree, ends), are_nodes(tree, ends), 0 <= at < ends.size
  require tree.forest.bridge_counts[tree.forest.pieces.label(ends[at])] >= 2
  claim serves(tree, ends.without(at)) and are_nodes(tree, ends.without(at))
}

// With no end to spare, each is in a piece that needs it, and nothing makes up for its shortfall.
proof fn no_end_is_spare(tree: Tree, weights: [Int], ends: [Int], at: Int) {
  require follows_weights(tree, weights), serves(tree, ends), are_nodes(tree, ends)
  require 0 <= at < ends.size == tree.needed_ends().size
  claim tree.forest.bridge_counts[tree.forest.pieces.label(ends[at])] <= 1
  claim sum_of(weights, ends)
    <= sum_of(weights, tree.needed_ends()) - shortfall_of(tree, weights, ends[at])

  piece = tree.forest.pieces.label(ends[at])
  if tree.forest.bridge_counts[piece] >= 2 { serves_needed_ends(tree, ends.without(at)) }

  spare_ends_weigh_at_most(
    tree,
    weights,
    ends.with_item_at(at, Int(tree.best[piece])),
    score_of(weights, tree.root()),
  )
}

// With just two pieces, a link between their best nodes is there already or would be added twice.
pub proof fn two_pieces_limit(tree: Tree, weights: [Int], a: Int, b: Int, stand_in: Int) {
  spec pieces = tree.forest.pieces
  spec loss = shortfall_of(tree, weights, stand_in)

  require follows_weights(tree, weights), tree.leaves == [a, b], has_either_way(tree.links(), a, b)
  require every node in 0..tree.forest.size() {
    pieces.label(node) == pieces.label(a) or pieces.label(node) == pieces.label(b)
  }

  require is_stand_in(tree, stand_in)
  require every node in 0..tree.forest.size() {
    if is_stand_in(tree, node) { loss <= shortfall_of(tree, weights, node) }
  }

  claim is_limit(tree, weights, sum_of(weights, tree.leaves) - loss)

  leaves_hang_by_one(tree)
  splits_up(weights, tree.joins)
  prove tree.forest.size() != 2 by { prove stand_in != a and stand_in != b and a != b }
  prove every other: List<(Int, Int)> {
    if is_rival(tree, other) {
      total_score(weights, other) <= sum_of(weights, tree.needed_ends()) - loss
    }
  } by {
    any_repair_serves(tree, other)
    if ends_of(other).find_where(end => end != a and end != b) is some(at) {
      no_end_is_spare(tree, weights, ends_of(other), at)
    } else {
      best_pair_is_not_enough(tree, a, b, other)
    }
  }
}

proof fn best_pair_is_not_enough(tree: Tree, a: Int, b: Int, other: [(Int, Int)]) {
  require tree.leaves == [a, b],
    has_either_way(tree.links(), a, b),
    are_all_new(tree.forest.links, other)
  require every (from, to) in other { (from == a or from == b) and (to == a or to == b) }
  claim not survives_any_loss(tree.forest.size(), tree.forest.links + other)

  pieces = tree.forest.pieces
  leaves_hang_by_one(tree)
  if survives_any_loss(tree.forest.size(), tree.forest.links + other) {
    any_repair_serves(tree, other)
    prove pieces.label(a) != pieces.label(b) and pieces.degree(other, pieces.label(a)) >= 1
    if other.find_where(link => link.0 != link.1) is some(at) {
      prove has_either_way(tree.joins, a, b) and pieces.degree(tree.joins, pieces.label(a)) >= 1
      cut_of_one(other, node => pieces.label(node) == pieces.label(a), at)
    }
  }
}

// In a star, the pieces that need an end are the leaves, and the favorite's isn't one of them.
pub proof fn star_needs_only_leaves(tree: Tree) {
  require is_star(tree)

  spec pieces = tree.forest.pieces
  claim tree.joins.is_empty() and tree.needed_ends() == tree.leaves
  claim every piece, count in tree.forest.bridge_counts {
    if count <= 1 {
      tree.leaves.has(Int(tree.best[piece])) and piece != pieces.label(tree.root())
    }
  }

  one_tree_has_no_joins(tree)
  has_needed_ends(tree)
  prove every piece, count in tree.forest.bridge_counts {
    if count <= 1 { tree.leaves.has(Int(tree.best[piece])) }
  } by {
    prove ends_in(pieces, tree.leaves, piece) >= 1
  }
}

// A repair either leaves out the favorite, or links it to a node that's not its leaf's best.
pub proof fn star_limit(tree: Tree, weights: [Int], loss: Int) {
  spec top = score_of(weights, tree.root())

  require follows_weights(tree, weights), is_star(tree), tree.leaves.size % 2 == 1
  require every node in 0..tree.forest.size() {
    node == tree.root() or loss <= top - score_of(weights, node)
  }

  require every node in 0..tree.forest.size() {
    if is_stand_in(tree, node) { loss <= shortfall_of(tree, weights, node) }
  }

  claim is_limit(tree, weights, sum_of(weights, tree.leaves) + top - loss)

  leaves_hang_by_one(tree)
  star_needs_only_leaves(tree)
  prove tree.forest.size() != 2 by {
    prove tree.leaves[0] != tree.leaves[1]
      and tree.leaves[0] != tree.root()
      and tree.leaves[1] != tree.root()
  }

  prove every other: List<(Int, Int)> {
    if is_rival(tree, other) {
      total_score(weights, other) <= sum_of(weights, tree.leaves) + top - loss
    }
  } by {
    ends = ends_of(other)
    any_repair_serves(tree, other)
    splits_up(weights, other)
    prove ends.size == tree.leaves.size + 1 and are_nodes(tree, ends)
    if ends.find_where(end => end == tree.root()) is some(at) {
      partner = if at < other.size { at + other.size - 1 } else { at - other.size }
      rest = ends.without(at)
      link = other[if at < other.size { at } else { at - other.size }]
      prove link == (tree.root(), rest[partner]) or link == (rest[partner], tree.root())
      spare_end_can_go(tree, ends, at)
      no_end_is_spare(tree, weights, rest, partner)
      prove not has_either_way(tree.forest.bridges, rest[partner], tree.root())
      prove is_stand_in(tree, rest[partner])
      prove sum_of(weights, ends) == sum_of(weights, rest) + top
    } else {
      spare_ends_weigh_at_most(tree, weights, ends, top - loss)
    }
  }
}
