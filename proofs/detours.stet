// Which small changes to a shortest one-way repair leave it working.

import ../meaning { all_reach_all, are_within, needs_one_way, reaches }
import ../pieces { Pieces, labels_are_exact }
import ./routes

// If there's a way from the start of each old link to its end, then no route is lost.
pub proof fn routes_remain(before: [(Int, Int)], after: [(Int, Int)], from: Int, to: Int) {
  require reaches(before, from, to)
  require every (a, b) in before { after.has((a, b)) or reaches(after, a, b) }
  claim reaches(after, from, to)

  routes.from_here(after, from)
  prove every (a, b) in before {
    if reaches(after, from, a) { reaches(after, from, b) }
  } by {
    if not after.has((a, b)) { routes.join_routes(after, from, a, b) }
  }

  if not reaches(after, from, to) {
    routes.some_link_leaves(before, node => reaches(after, from, node), from, to)
  }
}

pub proof fn one_piece_reaches_all(pieces: Pieces, links: [(Int, Int)]) {
  require pieces.fits(links)
  claim all_reach_all(pieces.labels.size, links) == (pieces.count <= 1)

  labels_are_exact(pieces, links)
}

// If one more link joins up all the pieces, it leads from the lowest to the highest.
proof fn spans_pieces(pieces: Pieces, rest: [(Int, Int)], link: (Int, Int), all: [(Int, Int)]) {
  require pieces.fits(rest), are_within(pieces.labels.size, [link])
  require all_reach_all(pieces.labels.size, all),
    every other in all { other == link or rest.has(other) }
  claim every node in 0..pieces.labels.size {
    pieces.label(link.0) <= pieces.label(node) <= pieces.label(link.1)
  } by {
    if pieces.label(node) < pieces.label(link.0) {
      routes.some_link_leaves(all, other => pieces.label(other) <= pieces.label(node), node, link.0)
    }

    if pieces.label(link.1) < pieces.label(node) {
      routes.some_link_leaves(all, other => pieces.label(other) < pieces.label(node), link.1, node)
    }
  }
}

// Another link can take the place of one just if it joins the same two pieces.
pub proof fn same_pieces_serve(links: [(Int, Int)], added: [(Int, Int)], at: Int, pieces: Pieces) {
  spec node_count = pieces.labels.size

  require 0 <= at < added.size <= node_count, are_within(node_count, added)
  require pieces.fits(links + added.without(at))
  require all_reach_all(node_count, links + added), needs_one_way(node_count, links, added.size)

  claim pieces.label(added[at].0) != pieces.label(added[at].1)
  claim every from in 0..node_count {
    every to in 0..node_count {
      all_reach_all(node_count, links + added.with_item_at(at, (from, to)))
        == (pieces.label(from) == pieces.label(added[at].0)
          and pieces.label(to) == pieces.label(added[at].1))
    }
  } by {
    changed = links + added.with_item_at(at, (from, to))
    if pieces.label(from) == pieces.label(added[at].0)
        and pieces.label(to) == pieces.label(added[at].1) {
      detour_serves(pieces, links, added, at, (from, to))
    } else if all_reach_all(node_count, changed) {
      spans_pieces(pieces, links + added.without(at), (from, to), changed)
    }
  }

  spans_pieces(pieces, links + added.without(at), added[at], links + added)
}

proof fn detour_serves(
  pieces: Pieces,
  links: [(Int, Int)],
  added: [(Int, Int)],
  at: Int,
  other: (Int, Int),
) {
  require 0 <= at < added.size, pieces.fits(links + added.without(at))
  require are_within(pieces.labels.size, added), are_within(pieces.labels.size, [other])
  require pieces.label(added[at].0) == pieces.label(other.0),
    pieces.label(added[at].1) == pieces.label(other.1)
  require all_reach_all(pieces.labels.size, links + added)
  claim all_reach_all(pieces.labels.size, links + added.with_item_at(at, other))

  link = added[at]
  rest = links + added.without(at)
  after = links + added.with_item_at(at, other)

  // The way round goes through one piece to the new link, and on through the other.
  routes_remain(rest, after, link.0, other.0)
  routes_remain(rest, after, other.1, link.1)
  routes.follow_link(after, link.0, other.0, other.1)
  routes.join_routes(after, link.0, other.1, link.1)
}
