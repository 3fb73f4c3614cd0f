// What the sides of a forest of bridges can be.

part of forest

// A cut of one link never splits a piece, since the piece's oriented links lead out and back in.
pub proof fn pieces_stay_whole(forest: Forest, side: fn(Int) -> Bool) {
  require cut_size(forest.links, side) <= 1
  claim forest.keeps_pieces(side) by {
    prove every a in 0..forest.size() {
      every b in 0..forest.size() {
        if forest.pieces.label(a) == forest.pieces.label(b) and side(a) { side(b) }
      }
    } by {
      routes.some_link_leaves(forest.oriented, side, a, b)
      routes.some_link_leaves(forest.oriented, node => not side(node), b, a)
      is_alone_in_cut(forest.links, side)
      prove every at, link in forest.oriented {
        crosses(link, side) == crosses(forest.links[at], side)
      }
    }
  }
}

// A side that splits a tree is crossed by a link of that tree.
pub proof fn tree_is_connected(forest: Forest, side: fn(Int) -> Bool, a: Int, b: Int) {
  require 0 <= a < forest.size(), 0 <= b < forest.size(), forest.tree(a) == forest.tree(b)
  require side(a) != side(b)
  claim any link in forest.links {
    crosses(link, side) and forest.tree(link.0) == forest.tree(a)
  }

  root = Int(forest.order[forest.trees[a]])
  other = if side(root) == side(a) { b } else { a }
  prove every at, link in forest.oriented {
    forest.tree(link.0) == forest.tree(link.1) == forest.tree(forest.links[at].0)
  }

  prove reaches(forest.oriented, root, a) and reaches(forest.oriented, root, b)
  routes.stays_inside(forest.oriented, node => forest.tree(node) != forest.tree(a))
  routes.some_link_leaves(
    forest.oriented,
    node => forest.tree(node) == forest.tree(a) and side(node) == side(root),
    root,
    other,
  )
}

// The link at this index is a bridge of `near`'s piece, and `far` is on its other side.
spec fn Forest.is_beyond(self, bridge: Int, near: Int, far: Int) -> Bool {
  0 <= bridge < @links.size
    and crosses(@links[bridge], node => @pieces.label(node) == @pieces.label(near))
    and @is_under(bridge, near) != @is_under(bridge, far)
}

// The piece and what's beyond its bridges make up a whole tree.
proof fn some_bridge_parts(forest: Forest, a: Int, b: Int) {
  require 0 <= a < forest.size(), 0 <= b < forest.size(), forest.tree(a) == forest.tree(b)
  require forest.pieces.label(a) != forest.pieces.label(b)
  claim forest.is_beyond_some(a, b)

  prove every link in forest.links {
    not crosses(
      link,
      node => forest.pieces.label(node) == forest.pieces.label(a) or forest.is_beyond_some(a, node),
    )
  } by {
    if forest.links.find_where(other => other == link) is some(at) {
      if crosses(link, node => forest.pieces.label(node) == forest.pieces.label(a)) {
        bridge_makes_thin_cut(forest, at)
      }
    }
  }

  if not forest.is_beyond_some(a, b) {
    tree_is_connected(
      forest,
      node => forest.pieces.label(node) == forest.pieces.label(a) or forest.is_beyond_some(a, node),
      a,
      b,
    )
  }
}

spec fn Forest.is_beyond_some(self, near: Int, far: Int) -> Bool {
  any bridge in 0..@links.size { @is_beyond(bridge, near, far) }
}

pub proof fn bridge_makes_thin_cut(forest: Forest, bridge: Int) {
  require 0 <= bridge < forest.links.size, forest.is_bridge(forest.links[bridge])
  claim crosses(forest.links[bridge], node => forest.is_under(bridge, node))
  claim only_crosser(forest.links, node => forest.is_under(bridge, node), bridge)
  claim cut_size(forest.links, node => forest.is_under(bridge, node)) <= 1
  claim forest.keeps_pieces(node => forest.is_under(bridge, node))

  pieces_stay_whole(forest, node => forest.is_under(bridge, node))
}

// Two nodes are in the same piece exactly when no single loss could part them.
pub proof fn pieces_are_exact(forest: Forest, a: Int, b: Int) {
  require 0 <= a < forest.size(), 0 <= b < forest.size()
  claim stay_connected(forest.links, a, b) == (forest.pieces.label(a) == forest.pieces.label(b))

  links = forest.links
  if forest.pieces.label(a) == forest.pieces.label(b) {
    prove every lost in -1..links.size { still_reaches(links, lost, a, b) } by {
      loss_leaves_thin_cut(links, lost, a)
      pieces_stay_whole(forest, node => still_reaches(links, lost, a, node))
    }
  } else if stay_connected(links, a, b) {
    if forest.tree(a) != forest.tree(b) {
      needs_two_across(links, node => forest.tree(node) == forest.tree(a), a, b)
    }

    some_bridge_parts(forest, a, b)
    prove every bridge in 0..links.size { not forest.is_beyond(bridge, a, b) } by {
      needs_two_across(links, node => forest.is_under(bridge, node), a, b)
    }
  }
}

pub proof fn groups_are_exact(forest: Forest, count: Int) {
  spec pieces = forest.pieces
  claim every group: List<Int> {
    hangs_by(forest.size(), forest.links, group, count)
      == (pieces.count > 1
        and pieces.has_members(group, forest.size())
        and pieces.degree(forest.links, pieces.label(group[0])) == count)
  } by {
    prove every a in 0..forest.size() {
      every b in 0..forest.size() {
        stay_connected(forest.links, a, b) == (pieces.label(a) == pieces.label(b))
      }
    } by {
      pieces_are_exact(forest, a, b)
    }
  }
}

pub proof fn one_piece_survives(forest: Forest) {
  require forest.pieces.count <= 1
  claim survives_any_loss(forest.size(), forest.links)

  prove every lost in -1..forest.links.size {
    every a in 0..forest.size() {
      every b in 0..forest.size() { still_reaches(forest.links, lost, a, b) }
    }
  } by {
    pieces_are_exact(forest, a, b)
  }
}
