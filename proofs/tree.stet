// Why the joined forest is one tree, whose leaves on either side of a link are a run.

part of tree

// A side that at most one link crosses has a leaf or an isolated piece. If the piece where that
// link arrives is neither, there's a smaller such side beyond another of its bridges.
proof fn thin_side_has_end(forest: Forest, flags: [Bool], node: Int) {
  require flags.size == forest.size(), is_set(flags, node)
  require cut_size(forest.links, other => is_set(flags, other)) <= 1
  decreases flags.count(flag => flag)
  claim any end in 0..forest.size() {
    flags[end] and forest.pieces.degree(forest.links, forest.pieces.label(end)) <= 1
  }

  (links, pieces) = (forest.links, forest.pieces)
  way_in = links.find_where(link => is_set(flags, link.0) != is_set(flags, link.1)) else -1
  near = if way_in == -1 {
    node
  } else if is_set(flags, links[way_in].0) {
    links[way_in].0
  } else {
    links[way_in].1
  }

  is_alone_in_cut(links, other => is_set(flags, other))
  pieces_stay_whole(forest, other => is_set(flags, other))
  if range_list(0, links.size).find_where(
    at => at != way_in and crosses(links[at], other => pieces.label(other) == pieces.label(near))
  ) is some(bridge) {
    bridge_makes_thin_cut(forest, bridge)
    beyond = range_list(0, flags.size).map(
      other => flags[other] and forest.is_under(bridge, other) != forest.is_under(bridge, near)
    )
    far = if pieces.label(links[bridge].0) == pieces.label(near) {
      links[bridge].1
    } else {
      links[bridge].0
    }

    prove flags[near] and not beyond[near] and beyond[far]
    fewer_flags(beyond, flags, near)
    cut_of_one(links, other => is_set(beyond, other), bridge)
    thin_side_has_end(forest, beyond, far)
  } else {
    cut_of_one(links, other => pieces.label(other) == pieces.label(near), way_in)
    prove flags[near] and pieces.degree(links, pieces.label(near)) <= 1
  }
}

spec fn is_set(flags: [Bool], node: Int) -> Bool { 0 <= node < flags.size and flags[node] }

proof fn fewer_flags(fewer: [Bool], flags: [Bool], missing: Int) {
  require fewer.size == flags.size,
    every at, flag in fewer {
      if flag { flags[at] }
    }

  decreases flags.size
  claim fewer.count(flag => flag) + Int(is_set(flags, missing) and not is_set(fewer, missing))
    <= flags.count(flag => flag)

  if flags.size > 0 {
    fewer_flags(fewer[..flags.size - 1], flags[..flags.size - 1], missing)
  }
}

proof fn side_has_end(forest: Forest, ends: [Int], side: fn(Int) -> Bool, node: Int) {
  require are_ends(forest, ends), 0 <= node < forest.size(), side(node)
  require cut_size(forest.links, side) <= 1
  claim any end in ends { side(end) }

  flags = range_list(0, forest.size()).map(other => side(other))
  prove every link in forest.links {
    is_set(flags, link.0) == side(link.0) and is_set(flags, link.1) == side(link.1)
  }

  thin_side_has_end(forest, flags, node)
  pieces_stay_whole(forest, side)
  prove every other in 0..forest.size() {
    if flags[other] and forest.pieces.degree(forest.links, forest.pieces.label(other)) <= 1 {
      any end in ends { side(end) }
    }
  } by {
    prove ends_in(forest.pieces, ends, forest.pieces.label(other)) >= 1
  }
}

// The part of a side that's in one tree has an end too.
proof fn tree_has_end(forest: Forest, ends: [Int], side: fn(Int) -> Bool, node: Int) {
  require are_ends(forest, ends), 0 <= node < forest.size(), side(node)
  require cut_size(forest.links, side) <= 1
  claim any end in ends { side(end) and forest.tree(end) == forest.tree(node) }

  side_has_end(forest, ends, other => side(other) and forest.tree(other) == forest.tree(node), node)
}

// A tree has at least two ends, so its first is never its last.
proof fn end_has_neighbor(forest: Forest, ends: [Int], at: Int) {
  require are_ends(forest, ends), 0 <= at < ends.size
  claim (at > 0 and not is_break(forest, ends, at))
    or (at + 1 < ends.size and not is_break(forest, ends, at + 1))

  (pieces, end) = (forest.pieces, ends[at])
  piece = pieces.label(end)
  pieces_stay_whole(forest, node => forest.tree(node) == forest.tree(end))
  prove ends_in(pieces, ends, piece) >= 1
  if forest.links.first_where(
    link => (pieces.label(link.0) == piece) != (pieces.label(link.1) == piece)
  ) is some(link) {
    far = if pieces.label(link.0) == piece { link.1 } else { link.0 }
    tree_has_end(forest, ends, node => pieces.label(node) != piece, far)
    prove any i, other in ends { i != at and forest.tree(other) == forest.tree(end) }
  } else {
    prove any i, other in ends { i != at and forest.tree(other) == forest.tree(end) }
  }
}

// The root, and then the ends.
spec fn Tree.stop(self, at: Int) -> Int { @ends.get(at) else @root() }

// The side changes just before the end at this index.
spec fn Tree.changes_at(self, side: fn(Int) -> Bool, at: Int) -> Bool {
  0 <= at < @ends.size and side(@stop(at - 1)) != side(@stop(at))
}

proof fn root_is_in_first_tree(tree: Tree) {
  claim tree.ends.size >= 2 and tree.forest.tree(tree.root()) == tree.forest.tree(tree.ends[0])
  claim tree.leaves.has(tree.ends[0]) and tree.leaves.has(tree.ends[tree.ends.size - 1])

  tree_has_end(tree.forest, tree.ends, _ => true, tree.root())
  end_has_neighbor(tree.forest, tree.ends, 0)
}

proof fn find_change(tree: Tree, side: fn(Int) -> Bool, low: Int, high: Int) {
  require -1 <= low <= high < tree.ends.size, side(tree.stop(low)) != side(tree.stop(high))
  decreases high - low
  claim any at in low + 1..=high { tree.changes_at(side, at) }

  if not tree.changes_at(side, high) { find_change(tree, side, low, high - 1) }
}

// Each change is due to the one link that crosses. A join makes one change, and a bridge makes at
// most two, inside its own tree.
proof fn changes_are_few(tree: Tree, side: fn(Int) -> Bool, first: Int, second: Int) {
  require cut_size(tree.links(), side) <= 1
  require first < second, tree.changes_at(side, first), tree.changes_at(side, second)
  claim tree.forest.tree(tree.stop(first - 1)) == tree.forest.tree(tree.stop(second))
  claim every third in second + 1..tree.ends.size { not tree.changes_at(side, third) }

  forest = tree.forest
  root_is_in_first_tree(tree)
  prove cut_size(tree.links(), side) == cut_size(forest.links, side) + cut_size(tree.joins, side)
  prove every at in 0..tree.ends.size {
    if tree.changes_at(side, at) {
      if is_break(forest, tree.ends, at) {
        tree.joins.has((tree.ends[at], tree.ends[at - 1]))
      } else {
        any link in forest.links {
          crosses(link, side) and forest.tree(link.0) == forest.tree(tree.stop(at - 1))
        }
      }
    }
  } by {
    if not is_break(forest, tree.ends, at) {
      tree_is_connected(forest, side, tree.stop(at - 1), tree.stop(at))
    }
  }

  if forest.links.find_where(link => crosses(link, side)) is some(bridge) {
    prove every join in tree.joins { not crosses(join, side) }
    prove every at in 0..tree.ends.size {
      if tree.changes_at(side, at) { not is_break(forest, tree.ends, at) }
    }

    is_alone_in_cut(forest.links, side)
    prove only_crosser(forest.links, side, bridge)
    pieces_stay_whole(forest, side)
    bridge_makes_thin_cut(forest, bridge)
    prove every at in 0..tree.ends.size {
      if tree.changes_at(side, at) {
        forest.is_under(bridge, tree.stop(at - 1)) != forest.is_under(bridge, tree.stop(at))
      }
    } by {
      prove every link in forest.links {
        not crosses(link, node => side(node) != forest.is_under(bridge, node))
      }

      tree_is_connected(
        forest,
        node => side(node) != forest.is_under(bridge, node),
        tree.stop(at - 1),
        tree.stop(at),
      )
    }

    prove every j in -1..tree.ends.size {
      every i in -1..j { forest.rank(tree.stop(i)) <= forest.rank(tree.stop(j)) }
    }
  } else {
    is_alone_in_cut(tree.joins, side)
    prove is_break(forest, tree.ends, first) and is_break(forest, tree.ends, second)
    prove forest.tree(tree.ends[first]) < forest.tree(tree.ends[second])
    prove tree.joins.has((tree.ends[first], tree.ends[first - 1]))
      and tree.joins.has((tree.ends[second], tree.ends[second - 1]))
  }
}

// A side that no link crosses has all the nodes or none.
pub proof fn is_connected(tree: Tree, side: fn(Int) -> Bool) {
  require every link in tree.links() { not crosses(link, side) }
  claim every node in 0..tree.forest.size() { side(node) == side(tree.root()) } by {
    root_is_in_first_tree(tree)
    prove every link in tree.forest.links { not crosses(link, side) }
    prove every link in tree.joins { not crosses(link, side) }
    prove every at in 0..tree.ends.size { not tree.changes_at(side, at) } by {
      if not is_break(tree.forest, tree.ends, at) {
        tree_is_connected(tree.forest, side, tree.stop(at - 1), tree.stop(at))
      }
    }

    side_has_end(tree.forest, tree.ends, other => side(other) == side(node), node)
    if tree.ends.find_where(end => side(end) == side(node)) is some(at) {
      find_change(tree, side, -1, at)
    }
  }
}

// Either side of a single link has a leaf. An end that went to a join has more beyond it.
pub proof fn side_has_leaf(tree: Tree, side: fn(Int) -> Bool, node: Int) {
  require cut_size(tree.links(), side) <= 1, 0 <= node < tree.forest.size()
  claim any leaf in tree.leaves { side(leaf) == side(node) }

  (forest, ends) = (tree.forest, tree.ends)
  root_is_in_first_tree(tree)
  prove cut_size(forest.links, other => side(other) == side(node)) == cut_size(forest.links, side)
  side_has_end(forest, ends, other => side(other) == side(node), node)
  if side(ends[0]) != side(node) and side(ends[ends.size - 1]) != side(node) {
    if ends.find_where(end => side(end) == side(node)) is some(first) {
      if ends.find_last_where(end => side(end) == side(node)) is some(last) {
        changes_are_few(tree, side, first, last + 1)
        prove forest.tree(ends[first - 1])
          <= forest.tree(ends[first])
          <= forest.tree(ends[first + 1])
          <= forest.tree(ends[last + 1])
        prove not is_break(forest, ends, first) and not is_break(forest, ends, first + 1)
        prove tree.leaves.has(ends[first])
      }
    }
  }
}

// The leaves that aren't on the root's side come one after another.
pub spec fn is_run(leaves: [Int], side: fn(Int) -> Bool, root: Int) -> Bool {
  every k, last in leaves {
    every j in 0..k {
      every i in 0..j {
        side(leaves[i]) == side(root) or side(leaves[j]) != side(root) or side(last) == side(root)
      }
    }
  }
}

pub proof fn side_is_run(tree: Tree, side: fn(Int) -> Bool) {
  require cut_size(tree.links(), side) <= 1
  claim is_run(tree.leaves, side, tree.root())

  prove every k in 0..tree.ends.size {
    every j in 0..k {
      every i in 0..j {
        side(tree.ends[i]) == side(tree.root())
          or side(tree.ends[j]) != side(tree.root())
          or side(tree.ends[k]) == side(tree.root())
      }
    }
  } by {
    find_change(tree, side, -1, i)
    find_change(tree, side, i, j)
    find_change(tree, side, j, k)
    prove every first in 0..=i {
      every second in i + 1..=j {
        not (tree.changes_at(side, first) and tree.changes_at(side, second))
      }
    } by {
      changes_are_few(tree, side, first, second)
    }
  }
}

// Some link leaves each piece, since there's another piece.
proof fn piece_is_linked(tree: Tree, piece: Int) {
  require 0 <= piece < tree.forest.pieces.count
  claim tree.forest.pieces.degree(tree.links(), piece) >= 1

  pieces = tree.forest.pieces
  prove any label in pieces.labels {
    label == if piece == 0 { 1 } else { 0 }
  }

  if pieces.degree(tree.links(), piece) == 0 {
    is_connected(tree, node => pieces.label(node) == piece)
  }
}

// The leaves are two or more different pieces, and each has just one link.
pub proof fn leaves_hang_by_one(tree: Tree) {
  spec pieces = tree.forest.pieces
  claim stand_for_pieces(tree.forest, tree.best, tree.leaves)
  claim every leaf in tree.leaves {
    pieces.degree(tree.links(), pieces.label(leaf)) == 1
      and ends_in(pieces, tree.leaves, pieces.label(leaf)) == 1
  } by {
    piece_is_linked(tree, pieces.label(leaf))
    prove ends_in(pieces, tree.leaves, pieces.label(leaf)) >= 1
  }

  claim every j, leaf in tree.leaves {
    every i in 0..j { pieces.label(tree.leaves[i]) != pieces.label(leaf) }
  } by {
    piece_is_linked(tree, pieces.label(leaf))
    prove ends_in(pieces, tree.leaves[..j], pieces.label(leaf)) >= 1
      and ends_in(pieces, tree.leaves[j..], pieces.label(leaf)) >= 1
    prove ends_in(pieces, tree.leaves, pieces.label(leaf)) >= 2
  }

  claim tree.leaves.size >= 2 by {
    root_is_in_first_tree(tree)
    first = pieces.label(tree.ends[0])
    prove ends_in(pieces, tree.leaves, first) >= 1
    prove any label in pieces.labels {
      label == if first == 0 { 1 } else { 0 }
    }

    if pieces.labels.find_where(label => label != first) is some(other) {
      side_has_leaf(tree, node => pieces.label(node) == first, other)
    }
  }
}

pub proof fn has_needed_ends(tree: Tree) {
  spec pieces = tree.forest.pieces
  claim every (a, b) in tree.joins { pieces.label(a) != pieces.label(b) }

  claim stand_for_pieces(tree.forest, tree.best, tree.needed_ends())
  claim every piece, count in tree.forest.bridge_counts {
    ends_in(pieces, tree.needed_ends(), piece) == max(2 - count, 0)
  }
}

// Each join is between two trees that nothing else links.
pub proof fn joins_are_new(tree: Tree) {
  claim join_real_nodes(tree.forest.size(), tree.joins)
    and are_all_new(tree.forest.links, tree.joins)
  claim every (a, b) in tree.joins {
    if a == tree.root() or b == tree.root() { tree.leaves.has(tree.root()) }
  }

  root_is_in_first_tree(tree)
  prove every (a, b) in tree.joins { tree.forest.tree(a) > tree.forest.tree(b) }
}

pub proof fn one_tree_has_no_joins(tree: Tree) {
  require every leaf in tree.leaves { tree.forest.tree(leaf) == tree.forest.tree(tree.root()) }
  claim tree.joins.is_empty()

  root_is_in_first_tree(tree)
  prove every end in tree.ends { tree.forest.tree(end) == tree.forest.tree(tree.root()) }
}
