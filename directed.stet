// Condenses a directed graph's loops, repairs what's left, and gives each end of a new link to the
// best node of its piece.

import ./meaning {
  all_reach_all, are_within, is_sink, is_source, lists_exactly, needs_one_way, reach_each_other,
  reaches,
}
import ./pieces { Pieces, labels_are_exact, members_are_pieces }
import ./preferences { Preferences }
import ./ring { Acyclic, is_entered, is_left }
import ./routes

pub data Plan {
  links: List<(Int, Int)> = [],
  sources: List<List<Int>> = [],
  sinks: List<List<Int>> = [],
}

pub fn plan(node_count: Size, links: [(Int, Int)], preferences: Preferences) -> Plan {
  claim all_reach_all(node_count, links + result.links)
  claim needs_one_way(node_count, links, result.links.size)
  claim result.links.size == max(result.sources.size, result.sinks.size)
  claim are_within(node_count, result.links)
  claim lists_exactly(result.sources, group => is_source(node_count, links, group))
  claim lists_exactly(result.sinks, group => is_sink(node_count, links, group))

  pieces = Pieces(node_count, links)
  proof labels_are_exact(pieces, links)
  proof members_are_pieces(pieces, (a, b) => reach_each_other(links, a, b))
  prove links + List<(Int, Int)>() == links
  if pieces.count <= 1 { return Plan {} }

  shape = Acyclic(pieces.count, pieces.condense(links))
  sources = pieces.select(piece => shape.is_source(piece))
  sinks = pieces.select(piece => shape.is_sink(piece))
  prove every group: List<Int> {
    is_source(node_count, links, group) == pieces.is_one_of(sources, group)
  }

  prove every group: List<Int> {
    is_sink(node_count, links, group) == pieces.is_one_of(sinks, group)
  }

  best = preferences.best_of_each(pieces)
  between = shape.repair(sources, sinks, pieces.piece_of(preferences.best(best)))
  added = between.map(((from, to)) => (Int(best[from]), Int(best[to])))
  proof nodes_follow_pieces(pieces, links, shape.links, between, added)
  prove every other: List<(Int, Int)> {
    if all_reach_all(node_count, links + other) { other.size >= added.size }
  } by {
    ends_need_links(pieces, links, shape.links, other)
    pigeonhole(sinks, piece => piece, other.map(link => pieces.label(link.0)))
    pigeonhole(sources, piece => piece, other.map(link => pieces.label(link.1)))
  }

  Plan { links: added, sources: pieces.groups(sources), sinks: pieces.groups(sinks) }
}

// If every piece reaches every other, so does every node, whichever nodes the new links join.
proof fn nodes_follow_pieces(
  pieces: Pieces,
  links: [(Int, Int)],
  old_between: [(Int, Int)],
  new_between: [(Int, Int)],
  added: [(Int, Int)],
) {
  require pieces.fits(links), pieces.condenses(links, old_between)
  require all_reach_all(pieces.count, old_between + new_between),
    are_within(pieces.labels.size, added)
  require added.size == new_between.size
  require every at, link in new_between {
    link == (pieces.label(added[at].0), pieces.label(added[at].1))
  }

  claim all_reach_all(pieces.labels.size, links + added)

  all = links + added
  prove every from in 0..pieces.labels.size {
    every to in 0..pieces.labels.size { reaches(all, from, to) }
  } by {
    routes.from_here(all, from)
    routes.stays_inside(links, node => reaches(all, from, node))
    prove every node in 0..pieces.labels.size {
      reaches(all, from, node) == reaches_piece(pieces, all, from, pieces.label(node))
    }

    prove routes.is_closed(old_between, piece => reaches_piece(pieces, all, from, piece))
    prove routes.is_closed(new_between, piece => reaches_piece(pieces, all, from, piece))
    routes.stays_inside(old_between + new_between, piece => reaches_piece(pieces, all, from, piece))
    prove reaches(old_between + new_between, pieces.label(from), pieces.label(to))
  }
}

spec fn reaches_piece(pieces: Pieces, links: [(Int, Int)], from: Int, piece: Int) -> Bool {
  any node in 0..pieces.labels.size { pieces.label(node) == piece and reaches(links, from, node) }
}

// Any repair has a link out of each sink, and a link into each source.
proof fn ends_need_links(
  pieces: Pieces,
  links: [(Int, Int)],
  between: [(Int, Int)],
  other: [(Int, Int)],
) {
  require pieces.count > 1, pieces.condenses(links, between)
  require all_reach_all(pieces.labels.size, links + other)
  claim every piece in 0..pieces.count {
    (is_left(between, piece) or other.map(link => pieces.label(link.0)).has(piece))
      and (is_entered(between, piece) or other.map(link => pieces.label(link.1)).has(piece))
  } by {
    prove any label in pieces.labels {
      label == if piece == 0 { 1 } else { 0 }
    }

    if pieces.labels.find_where(label => label == piece) is some(inside) {
      if pieces.labels.find_where(label => label != piece) is some(outside) {
        routes.some_link_leaves(links + other, node => pieces.label(node) == piece, inside, outside)
        routes.some_link_leaves(links + other, node => pieces.label(node) != piece, outside, inside)
      }
    }
  }
}

// A self-loop or a parallel link could be left out, so a shortest repair has neither.
pub proof fn shortest_wastes_nothing(node_count: Int, links: [(Int, Int)], added: [(Int, Int)]) {
  require all_reach_all(node_count, links + added), needs_one_way(node_count, links, added.size)
  claim every at, link in added { link.0 != link.1 and not (links + added[..at]).has(link) } by {
    shorter = links + added.without(at)
    prove every other in links + added { other.0 == other.1 or shorter.has(other) }
    prove every from in 0..node_count {
      every to in 0..node_count { reaches(shorter, from, to) }
    } by {
      routes.from_here(shorter, from)
      routes.some_link_leaves(links + added, node => reaches(shorter, from, node), from, to)
    }

    prove all_reach_all(node_count, shorter)
  }
}
