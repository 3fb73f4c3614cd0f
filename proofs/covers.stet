// Why pairing a tree's leaves across its middle puts each of its links on a loop.

import ../forest { pieces_stay_whole }
import ../meaning { are_all_new, are_within, has_either_way, join_real_nodes, survives_any_loss }
import ../tree {
  Tree, is_connected, is_run, joins_are_new, leaves_hang_by_one, side_has_leaf, side_is_run,
}
import ./cuts {
  crosses, cut_size, is_alone_in_cut, loss_leaves_thin_cut, still_reaches,
  survives_if_all_still_reach,
}

// The leaves that get partners. If there's no odd leaf, `odd` is -1.
pub spec fn paired(tree: Tree, odd: Int) -> List<Int> {
  if 0 <= odd < tree.leaves.size { tree.leaves.without(odd) } else { tree.leaves }
}

// The links pair the leaves across the middle, and a last one takes the odd leaf off its branch.
pub spec fn is_cover(tree: Tree, odd: Int, cover: [(Int, Int)]) -> Bool {
  (pieces, leaves) = (tree.forest.pieces, paired(tree, odd))
  half = leaves.size / 2
  leaves.size == 2 * half
    and cover.size == half + Int(odd != -1)
    and are_within(tree.forest.size(), cover)
    and (every at in 0..half {
      pieces.label(cover[at].0) == pieces.label(leaves[at])
        and pieces.label(cover[at].1) == pieces.label(leaves[at + half])
    })
    and (odd == -1 or is_odd_link(tree, odd, cover[half]))
}

// It starts in the odd leaf, and there are three ways to know that it ends off that leaf's branch.
pub spec fn is_odd_link(tree: Tree, odd: Int, link: (Int, Int)) -> Bool {
  pieces = tree.forest.pieces
  0 <= odd < tree.leaves.size
    and tree.leaves.size >= 3
    and are_within(tree.forest.size(), [link])
    and pieces.label(link.0) == pieces.label(tree.leaves[odd])
    and ((link.1 == tree.root() and 0 < odd < tree.leaves.size - 1)
      or (any at, leaf in tree.leaves {
        at != odd and has_either_way(tree.forest.bridges, leaf, link.1)
      })
      or (is_star(tree) and pieces.label(link.1) != pieces.label(link.0)))
}

// Either the link's two nodes have no bridge, or the leaf's only bridge is between other nodes.
pub spec fn is_new_odd_link(tree: Tree, odd: Int, link: (Int, Int)) -> Bool {
  is_odd_link(tree, odd, link)
    and if link == (tree.leaves[odd], tree.root()) {
      not has_either_way(tree.forest.bridges, link.0, link.1)
    } else {
      is_star(tree)
    }
}

pub spec fn is_star(tree: Tree) -> Bool {
  every leaf in tree.leaves { has_either_way(tree.forest.bridges, leaf, tree.root()) }
}

// If a leaf's own link is the one that crosses, that leaf is alone on its side.
proof fn leaf_is_alone(tree: Tree, side: fn(Int) -> Bool, leaf: Int, neighbor: Int) {
  require cut_size(tree.links(), side) <= 1, tree.leaves.has(leaf), side(leaf) != side(neighbor)
  require has_either_way(tree.forest.bridges, leaf, neighbor)

  spec pieces = tree.forest.pieces
  claim every node in 0..tree.forest.size() {
    (side(node) == side(leaf)) == (pieces.label(node) == pieces.label(leaf))
  }

  leaves_hang_by_one(tree)
  is_alone_in_cut(tree.links(), side)
  is_alone_in_cut(tree.links(), node => pieces.label(node) == pieces.label(leaf))
  prove pieces.label(leaf) != pieces.label(neighbor)
    and has_either_way(tree.links(), leaf, neighbor)
  is_connected(tree, node => side(node) != (pieces.label(node) == pieces.label(leaf)))
}

// If a link joins two leaves, they're the whole tree.
pub proof fn linked_leaves_are_all(tree: Tree, first: Int, second: Int, link: (Int, Int)) {
  spec pieces = tree.forest.pieces

  require 0 <= first < tree.leaves.size, 0 <= second < tree.leaves.size, first != second
  require pieces.label(link.0) == pieces.label(tree.leaves[first])
  require pieces.label(link.1) == pieces.label(tree.leaves[second])
  require has_either_way(tree.links(), link.0, link.1)

  claim every node in 0..tree.forest.size() {
    pieces.label(node) == pieces.label(link.0) or pieces.label(node) == pieces.label(link.1)
  }

  claim tree.leaves.size == 2

  leaves_hang_by_one(tree)
  is_alone_in_cut(tree.links(), node => pieces.label(node) == pieces.label(link.0))
  is_alone_in_cut(tree.links(), node => pieces.label(node) == pieces.label(link.1))
  prove pieces.label(link.0) != pieces.label(link.1)
  is_connected(
    tree,
    node => pieces.label(node) == pieces.label(link.0)
      or pieces.label(node) == pieces.label(link.1),
  )
  third = if first != 0 and second != 0 { 0 } else if first != 1 and second != 1 { 1 } else { 2 }
  prove third >= tree.leaves.size or pieces.label(tree.leaves[third]) != pieces.label(link.0)
}

// A node that another leaf hangs from is with that leaf, or else with all the rest.
proof fn fork_is_off_branch(tree: Tree, side: fn(Int) -> Bool, odd: Int, other: Int, fork: Int) {
  require cut_size(tree.links(), side) <= 1, tree.leaves.size >= 3
  require 0 <= odd < tree.leaves.size, 0 <= other < tree.leaves.size, other != odd
  require every at, leaf in tree.leaves { at == odd or side(leaf) != side(tree.leaves[odd]) }
  require has_either_way(tree.forest.bridges, tree.leaves[other], fork)
  claim side(fork) != side(tree.leaves[odd])

  leaves_hang_by_one(tree)
  third = if odd != 0 and other != 0 { 0 } else if odd != 1 and other != 1 { 1 } else { 2 }
  prove side(tree.leaves[third]) == side(tree.leaves[other])
  if side(fork) == side(tree.leaves[odd]) { leaf_is_alone(tree, side, tree.leaves[other], fork) }
}

// A side whose only leaf is the odd one is part of that leaf's branch.
proof fn odd_link_crosses(tree: Tree, side: fn(Int) -> Bool, odd: Int, link: (Int, Int)) {
  require cut_size(tree.links(), side) <= 1, is_odd_link(tree, odd, link)
  require every at, leaf in tree.leaves { at == odd or side(leaf) != side(tree.leaves[odd]) }
  claim side(link.1) != side(tree.leaves[odd])

  leaves = tree.leaves
  if link.1 == tree.root() and 0 < odd < leaves.size - 1 {
    side_is_run(tree, side)
    prove side(leaves[0]) == side(leaves[leaves.size - 1])
  } else if is_star(tree) and tree.forest.pieces.label(link.1) != tree.forest.pieces.label(link.0) {
    fork_is_off_branch(tree, side, odd, if odd == 0 { 1 } else { 0 }, tree.root())
    leaf_is_alone(tree, side, leaves[odd], tree.root())
  } else {
    prove every at, leaf in leaves {
      at == odd
        or not has_either_way(tree.forest.bridges, leaf, link.1)
        or side(link.1) != side(leaves[odd])
    } by {
      fork_is_off_branch(tree, side, odd, at, link.1)
    }
  }
}

// No run short of the whole list holds the partners of all its leaves.
proof fn some_pair_crosses(leaves: [Int], half: Int, side: fn(Int) -> Bool, root: Int) {
  require leaves.size == 2 * half, is_run(leaves, side, root)
  require any leaf in leaves { side(leaf) == side(root) }
  require any leaf in leaves { side(leaf) != side(root) }
  claim any at in 0..half { side(leaves[at]) != side(leaves[at + half]) }
}

proof fn cover_crosses(
  tree: Tree,
  odd: Int,
  cover: [(Int, Int)],
  side: fn(Int) -> Bool,
  a: Int,
  b: Int,
) {
  require is_cover(tree, odd, cover), cut_size(tree.links(), side) <= 1
  require 0 <= a < tree.forest.size(), 0 <= b < tree.forest.size(), side(a) != side(b)
  claim any link in cover { crosses(link, side) }

  leaves = paired(tree, odd)
  half = leaves.size / 2
  pieces_stay_whole(tree.forest, side)
  side_has_leaf(tree, side, a)
  side_has_leaf(tree, side, b)
  prove every at in 0..half {
    side(cover[at].0) == side(leaves[at]) and side(cover[at].1) == side(leaves[at + half])
  }

  if (any leaf in leaves { side(leaf) }) and (any leaf in leaves { not side(leaf) }) {
    side_is_run(tree, side)

    some_pair_crosses(leaves, half, side, tree.root())
  } else {
    odd_link_crosses(tree, side, odd, cover[half])
  }
}

pub proof fn cover_survives(tree: Tree, odd: Int, cover: [(Int, Int)]) {
  require is_cover(tree, odd, cover)
  claim survives_any_loss(tree.forest.size(), tree.forest.links + (cover + tree.joins))

  (node_count, all) = (tree.forest.size(), tree.forest.links + (cover + tree.joins))
  prove every lost in -1..all.size {
    every from in 0..node_count {
      every to in 0..node_count { still_reaches(all, lost, from, to) }
    }
  } by {
    loss_leaves_thin_cut(all, lost, from)
    prove cut_size(all, node => still_reaches(all, lost, from, node))
      == cut_size(tree.links(), node => still_reaches(all, lost, from, node))
        + cut_size(cover, node => still_reaches(all, lost, from, node))
    cover_crosses(tree, odd, cover, node => still_reaches(all, lost, from, node), from, to)
    prove cut_size(tree.links(), node => still_reaches(all, lost, from, node)) == 0
    is_connected(tree, node => still_reaches(all, lost, from, node))
  }

  survives_if_all_still_reach(node_count, all)
}

// A leaf that has a link to `neighbor` has no other.
pub proof fn leaf_has_no_other_link(tree: Tree, leaf: Int, neighbor: Int, link: (Int, Int)) {
  spec pieces = tree.forest.pieces

  require tree.leaves.has(leaf),
    has_either_way(tree.links(), leaf, neighbor),
    pieces.label(neighbor) != pieces.label(leaf)
  require crosses(link, node => pieces.label(node) == pieces.label(leaf)),
    link != (leaf, neighbor),
    link != (neighbor, leaf)

  claim not has_either_way(tree.links(), link.0, link.1)

  leaves_hang_by_one(tree)
  is_alone_in_cut(tree.links(), node => pieces.label(node) == pieces.label(leaf))
}

pub proof fn odd_link_is_new(tree: Tree, odd: Int, link: (Int, Int)) {
  require is_new_odd_link(tree, odd, link)
  claim link.0 != link.1 and not has_either_way(tree.links(), link.0, link.1)

  (pieces, leaf) = (tree.forest.pieces, tree.leaves[odd])
  leaves_hang_by_one(tree)
  odd_link_crosses(tree, node => pieces.label(node) == pieces.label(leaf), odd, link)
  if link != (leaf, tree.root()) {
    prove has_either_way(tree.forest.bridges, leaf, tree.root())
    leaf_has_no_other_link(tree, leaf, tree.root(), link)
  } else if has_either_way(tree.joins, link.0, link.1) {
    joins_are_new(tree)
    if tree.leaves.find_where(other => other == tree.root()) is some(at) {
      linked_leaves_are_all(tree, odd, at, link)
    }
  }
}

// Each leaf has just one end of the cover, and two leaves have no link unless they're all there is.
pub proof fn cover_is_new(tree: Tree, odd: Int, cover: [(Int, Int)]) {
  require is_cover(tree, odd, cover), odd == -1 or is_new_odd_link(tree, odd, cover[cover.size - 1])
  claim join_real_nodes(tree.forest.size(), cover + tree.joins)
  claim if tree.leaves.size > 2 or not has_either_way(tree.links(), cover[0].0, cover[0].1) {
    are_all_new(tree.forest.links, cover + tree.joins)
  }

  (pieces, leaves) = (tree.forest.pieces, paired(tree, odd))
  half = leaves.size / 2
  leaves_hang_by_one(tree)
  joins_are_new(tree)
  if odd != -1 { odd_link_is_new(tree, odd, cover[half]) }

  prove every at in 0..half {
    tree.leaves.size == 2 or not has_either_way(tree.links(), cover[at].0, cover[at].1)
  } by {
    linked_leaves_are_all(
      tree,
      if 0 <= odd <= at { at + 1 } else { at },
      if 0 <= odd <= at + half { at + half + 1 } else { at + half },
      cover[at],
    )
  }
}
