// Which links can take the place of one in a shortest two-way repair.

import ../forest { Forest, pieces_are_exact, pieces_stay_whole }
import ../meaning { are_within, needs_two_way, stay_connected, survives_any_loss }
import ./cuts {
  crosses, cut_size, loss_leaves_thin_cut, needs_two_across, still_reaches,
  survives_if_all_still_reach,
}

pub proof fn one_piece_is_all(forest: Forest) {
  require survives_any_loss(forest.size(), forest.links)
  claim forest.pieces.count <= 1

  prove every a in 0..forest.size() {
    every b in 0..forest.size() { forest.pieces.labels[a] == forest.pieces.labels[b] }
  } by {
    pieces_are_exact(forest, a, b)
  }
}

// The repair with `link` at this index works.
spec fn serves(
  node_count: Int,
  links: [(Int, Int)],
  added: [(Int, Int)],
  at: Int,
  link: (Int, Int),
) -> Bool {
  0 <= at < added.size
    and are_within(node_count, [link])
    and survives_any_loss(node_count, links + added.with_item_at(at, link))
}

// A link that serves makes up for each cut that's thin without it.
proof fn crosses_thin_cut(
  node_count: Int,
  links: [(Int, Int)],
  added: [(Int, Int)],
  at: Int,
  link: (Int, Int),
  side: fn(Int) -> Bool,
  a: Int,
  b: Int,
) {
  require serves(node_count, links, added, at, link)
  require 0 <= a < node_count, 0 <= b < node_count, side(a) != side(b)
  claim crosses(link, side) or cut_size(links + added.without(at), side) >= 2

  needs_two_across(links + added.with_item_at(at, link), side, a, b)
}

proof fn corners_are_thin(links: [(Int, Int)], one: fn(Int) -> Bool, other: fn(Int) -> Bool) {
  claim cut_size(links, node => one(node) and other(node))
      + cut_size(links, node => one(node) or other(node))
    <= cut_size(links, one) + cut_size(links, other)
}

// If thin cuts parted `end` from each end of `other`, then what they share and what's outside both
// would each need two links of their own.
proof fn shares_a_piece(
  forest: Forest,
  links: [(Int, Int)],
  added: [(Int, Int)],
  at: Int,
  link: (Int, Int),
  other: (Int, Int),
  end: Int,
) {
  spec node_count = forest.size()

  require serves(node_count, links, added, at, link), serves(node_count, links, added, at, other)
  require forest.links == links + added.without(at), end == link.0 or end == link.1

  claim forest.pieces.label(end) == forest.pieces.label(other.0)
    or forest.pieces.label(end) == forest.pieces.label(other.1)

  rest = links + added.without(at)
  far = if end == link.0 { link.1 } else { link.0 }
  pieces_are_exact(forest, end, other.0)
  pieces_are_exact(forest, end, other.1)
  prove every one in -1..rest.size {
    every two in -1..rest.size {
      still_reaches(rest, one, end, other.0) or still_reaches(rest, two, end, other.1)
    }
  } by {
    if not still_reaches(rest, one, end, other.0) and not still_reaches(rest, two, end, other.1) {
      loss_leaves_thin_cut(rest, one, end)
      loss_leaves_thin_cut(rest, two, end)
      no_two_thin_cuts(
        node_count,
        links,
        added,
        at,
        link,
        other,
        end,
        far,
        node => still_reaches(rest, one, end, node),
        node => still_reaches(rest, two, end, node),
      )
    }
  }

  prove (every lost in -1..rest.size { still_reaches(rest, lost, end, other.0) })
    or every lost in -1..rest.size { still_reaches(rest, lost, end, other.1) }
}

proof fn no_two_thin_cuts(
  node_count: Int,
  links: [(Int, Int)],
  added: [(Int, Int)],
  at: Int,
  link: (Int, Int),
  other: (Int, Int),
  end: Int,
  far: Int,
  one: fn(Int) -> Bool,
  two: fn(Int) -> Bool,
) {
  require serves(node_count, links, added, at, link), serves(node_count, links, added, at, other)
  require link == (end, far) or link == (far, end)
  require one(end), two(end), not one(other.0), not two(other.1)
  claim cut_size(links + added.without(at), one) > 1 or cut_size(links + added.without(at), two) > 1

  crosses_thin_cut(node_count, links, added, at, link, one, end, other.0)
  crosses_thin_cut(node_count, links, added, at, link, two, end, other.1)
  crosses_thin_cut(node_count, links, added, at, other, one, end, other.0)
  crosses_thin_cut(node_count, links, added, at, other, two, end, other.1)
  crosses_thin_cut(
    node_count,
    links,
    added,
    at,
    other,
    node => one(node) and two(node),
    end,
    other.0,
  )
  if not one(far) and not two(far) {
    crosses_thin_cut(node_count, links, added, at, other, node => one(node) or two(node), end, far)
  }

  corners_are_thin(links + added.without(at), one, two)
}

// A thin cut keeps each piece whole, so two links between the same pieces cross the same ones.
proof fn twin_serves(
  forest: Forest,
  links: [(Int, Int)],
  added: [(Int, Int)],
  at: Int,
  other: (Int, Int),
) {
  spec node_count = forest.size()

  require 0 <= at < added.size, serves(node_count, links, added, at, added[at])
  require forest.links == links + added.without(at), are_within(node_count, [other])
  require joins_same_pieces(forest, other, added[at])

  claim serves(node_count, links, added, at, other)

  changed = links + added.with_item_at(at, other)
  prove every lost in -1..changed.size {
    every from in 0..node_count {
      every to in 0..node_count { still_reaches(changed, lost, from, to) }
    }
  } by {
    if not still_reaches(changed, lost, from, to) {
      loss_leaves_thin_cut(changed, lost, from)
      twin_fills_cut(
        forest,
        links,
        added,
        at,
        other,
        node => still_reaches(changed, lost, from, node),
        from,
        to,
      )
    }
  }

  survives_if_all_still_reach(node_count, changed)
}

proof fn twin_fills_cut(
  forest: Forest,
  links: [(Int, Int)],
  added: [(Int, Int)],
  at: Int,
  other: (Int, Int),
  side: fn(Int) -> Bool,
  a: Int,
  b: Int,
) {
  spec node_count = forest.size()

  require 0 <= at < added.size, serves(node_count, links, added, at, added[at])
  require forest.links == links + added.without(at), are_within(node_count, [other, (a, b)])
  require joins_same_pieces(forest, other, added[at]), side(a) != side(b)

  claim cut_size(links + added.with_item_at(at, other), side) >= 2

  needs_two_across(links + added.with_item_at(at, added[at]), side, a, b)
  if cut_size(forest.links, side) <= 1 { pieces_stay_whole(forest, side) }
}

pub spec fn joins_same_pieces(forest: Forest, one: (Int, Int), other: (Int, Int)) -> Bool {
  (a, b) = (forest.pieces.label(one.0), forest.pieces.label(one.1))
  (c, d) = (forest.pieces.label(other.0), forest.pieces.label(other.1))
  (a, b) == (c, d) or (a, b) == (d, c)
}

// A link inside a piece crosses no thin cut, so it could be left out.
proof fn ends_are_apart(forest: Forest, links: [(Int, Int)], added: [(Int, Int)], at: Int) {
  spec node_count = forest.size()

  require 0 <= at < added.size <= node_count, are_within(node_count, added)
  require serves(node_count, links, added, at, added[at]),
    needs_two_way(node_count, links, added.size)
  require forest.links == links + added.without(at)

  claim forest.pieces.label(added[at].0) != forest.pieces.label(added[at].1)

  rest = links + added.without(at)
  if forest.pieces.label(added[at].0) == forest.pieces.label(added[at].1) {
    prove every lost in -1..rest.size {
      every from in 0..node_count {
        every to in 0..node_count { still_reaches(rest, lost, from, to) }
      }
    } by {
      if not still_reaches(rest, lost, from, to) {
        loss_leaves_thin_cut(rest, lost, from)
        pieces_stay_whole(forest, node => still_reaches(rest, lost, from, node))
        crosses_thin_cut(
          node_count,
          links,
          added,
          at,
          added[at],
          node => still_reaches(rest, lost, from, node),
          from,
          to,
        )
      }
    }

    survives_if_all_still_reach(node_count, rest)
  }
}

// Another link can take the place of one just if it joins the same two pieces.
pub proof fn same_pieces_serve(forest: Forest, links: [(Int, Int)], added: [(Int, Int)], at: Int) {
  spec node_count = forest.size()

  require 0 <= at < added.size <= node_count, are_within(node_count, added)
  require survives_any_loss(node_count, links + added), needs_two_way(node_count, links, added.size)
  require forest.links == links + added.without(at)

  claim forest.pieces.label(added[at].0) != forest.pieces.label(added[at].1)
  claim every from in 0..node_count {
    every to in 0..node_count {
      survives_any_loss(node_count, links + added.with_item_at(at, (from, to)))
        == joins_same_pieces(forest, (from, to), added[at])
    }
  } by {
    if joins_same_pieces(forest, (from, to), added[at]) {
      twin_serves(forest, links, added, at, (from, to))
    } else if serves(node_count, links, added, at, (from, to)) {
      shares_a_piece(forest, links, added, at, added[at], (from, to), added[at].0)
      shares_a_piece(forest, links, added, at, added[at], (from, to), added[at].1)
    }
  }

  ends_are_apart(forest, links, added, at)
}
