// Joins the forest of bridges into one tree, and then pairs that tree's leaves across its middle.

import graph { Graph }
import ./forest { Forest, groups_are_exact }
import ./meaning { hangs_by, lists_exactly }
import ./preferences { Preferences }

pub data Plan {
  links: List<(Int, Int)> = [],
  leaves: List<List<Int>> = [],
  isolated: List<List<Int>> = [],
}

pub fn plan(node_count: Size, links: [(Int, Int)], preferences: Preferences) -> Plan {
  claim lists_exactly(result.leaves, group => hangs_by(node_count, links, group, 1))
  claim lists_exactly(result.isolated, group => hangs_by(node_count, links, group, 0))

  forest = Forest(node_count, links)
  proof groups_are_exact(forest, 0)
  proof groups_are_exact(forest, 1)
  if forest.pieces.count <= 1 { return Plan {} }

  leaves = forest.groups_with_bridges(1)
  isolated = forest.groups_with_bridges(0)
  joins = join_trees(forest, preferences)
  tree = Forest(node_count, links + joins)
  Plan { links: joins + cover_bridges(tree, preferences), leaves, isolated }
}

// Chains the trees together. No link is wasted, since each end goes to a piece that still needs
// one.
fn join_trees(forest: Forest, preferences: Preferences) -> List<(Int, Int)> {
  shape = forest.shape()
  trees = shape.connected_components()

  // The way into and out of each tree: two different leaves, or an isolated piece twice.
  doors = List.filled_by(trees.count, tree => {
    ends = trees.members(tree).filter(piece => shape.successors(piece).size <= 1)
    (Int(ends[0]), Int(ends[ends.size - 1]))
  })

  List.filled_by(
    trees.count - 1,
    at => best_ends(forest, doors[at].1, doors[at + 1].0, preferences),
  )
}

// Returns links that put each bridge of a single tree on a loop.
fn cover_bridges(tree: Forest, preferences: Preferences) -> List<(Int, Int)> {
  if tree.bridges is [bridge] {
    ends = preferences.best_two(tree.pieces.members(0))
    other_ends = preferences.best_two(tree.pieces.members(1))

    // Only in a graph of two nodes is there no choice but to double the bridge.
    return [best_link(ends, other_ends, bridge, preferences) else bridge]
  }

  shape = tree.shape()

  // allow(slow-guard): the list that is checked has one item
  var leaves = shape.postorder([0]).filter(piece => shape.successors(piece).size == 1)
  var links = List<(Int, Int)>()
  if leaves.size % 2 == 1 {
    odd = choose_odd_leaf(tree, shape, leaves, preferences)
    leaves.remove(odd.position)
    links.push(odd.link)
  }

  // In depth-first order, the leaves beyond any bridge are a run. No run short of the whole list
  // holds the partners of all its leaves, so some new link goes around that bridge.
  half = leaves.size / 2
  for at in 0..half {
    links.push(best_ends(tree, leaves[at], leaves[at + half], preferences))
  }

  links
}

// A leaf that goes without a partner, its link, and what that adds to the repair's total score.
data OddLeaf { position: Int, link: (Int, Int), gain: i128 }

// The pairs cover every bridge but those on the odd leaf's own branch, so it can be linked to any
// node that's off that branch. The second-best nodes are for when the best would double a bridge.
fn choose_odd_leaf(tree: Forest, shape: Graph, leaves: [u32], preferences: Preferences) -> OddLeaf {
  favorites = preferences.best_two(tree.pieces.all_nodes())
  bridge_at = tree.one_bridge_per_piece()
  var options = List<OddLeaf>()
  for position, leaf in leaves {
    own_branch = branch(shape, leaf)
    ends = preferences.best_two(tree.pieces.members(leaf))
    targets = favorites.filter(node => not own_branch.has(tree.pieces.piece_of(node)))
    bridge = bridge_at[leaf] else panic("a leaf has a bridge")
    if best_link(ends, targets, bridge, preferences) is some(link) {
      gain = preferences.link_score(link) - preferences.score(ends[0])
      options.push(OddLeaf { position, link, gain })
    }
  }

  // There are at least three leaves, and each of the two favorites is on at most one's branch.
  options.max_by(option => option.gain) else panic("some leaf can be linked to a favorite")
}

// The pieces from a leaf up to the nearest fork, which is left out. The tree has to have one.
fn branch(shape: Graph, leaf: Int) -> List<Int> {
  var pieces: List<Int> = [leaf], piece = Int(shape.successors(leaf)[0])
  while shape.successors(piece) is [left, right] {
    previous = pieces[pieces.size - 1]
    pieces.push(piece)
    piece = if left == previous { right } else { left }
  }

  pieces
}

// The link between the best nodes of two pieces.
fn best_ends(forest: Forest, a: Int, b: Int, preferences: Preferences) -> (Int, Int) {
  (preferences.best(forest.pieces.members(a)), preferences.best(forest.pieces.members(b)))
}

// The best link from one of `ends` to one of `targets` that doesn't run beside `bridge`.
fn best_link(
  ends: [Int],
  targets: [Int],
  bridge: (Int, Int),
  preferences: Preferences,
) -> (Int, Int)? {
  links = ends.flat_map(end => targets.map(target => (end, target)))
  distinct = links.filter(((a, b)) => (a, b) != bridge and (b, a) != bridge)
  distinct.max_by(link => preferences.link_score(link))
}
