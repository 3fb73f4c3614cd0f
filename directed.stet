// Condenses a directed graph's loops, repairs what's left, and gives each end of a new link to the
// best node of its piece.

import ./meaning {
  all_reach_all, are_within, is_sink, is_source, lists_exactly, reach_each_other, reaches,
}
import ./pieces { Pieces, labels_are_exact, members_are_pieces }
import ./preferences { Preferences }
import ./ring { Acyclic }
import ./routes

pub data Plan {
  links: List<(Int, Int)> = [],
  sources: List<List<Int>> = [],
  sinks: List<List<Int>> = [],
}

pub fn plan(node_count: Size, links: [(Int, Int)], preferences: Preferences) -> Plan {
  claim all_reach_all(node_count, links + result.links)
  claim lists_exactly(result.sources, group => is_source(node_count, links, group))
  claim lists_exactly(result.sinks, group => is_sink(node_count, links, group))

  pieces = Pieces(node_count, links)
  proof labels_are_exact(pieces, links)
  proof members_are_pieces(pieces, (a, b) => reach_each_other(links, a, b))
  prove links + List<(Int, Int)>() == links
  if pieces.count <= 1 { return Plan {} }

  shape = Acyclic(pieces.count, pieces.condense(links))
  sources = pieces.select(piece => shape.is_source(piece))
  sinks = pieces.select(piece => shape.is_sink(piece))
  prove every group: List<Int> {
    is_source(node_count, links, group) == pieces.is_one_of(sources, group)
  }

  prove every group: List<Int> {
    is_sink(node_count, links, group) == pieces.is_one_of(sinks, group)
  }

  best = preferences.best_of_each(pieces)
  between = shape.repair(sources, sinks, pieces.piece_of(preferences.best(best)))
  added = between.map(((from, to)) => (Int(best[from]), Int(best[to])))
  proof nodes_follow_pieces(pieces, links, shape.links, between, added)
  Plan { links: added, sources: pieces.groups(sources), sinks: pieces.groups(sinks) }
}

// If every piece reaches every other, so does every node, whichever nodes the new links join.
proof fn nodes_follow_pieces(
  pieces: Pieces,
  links: [(Int, Int)],
  old_between: [(Int, Int)],
  new_between: [(Int, Int)],
  added: [(Int, Int)],
) {
  require pieces.fits(links), pieces.condenses(links, old_between)
  require all_reach_all(pieces.count, old_between + new_between),
    are_within(pieces.labels.size, added)
  require added.size == new_between.size
  require every at, link in new_between {
    link == (pieces.label(added[at].0), pieces.label(added[at].1))
  }

  claim all_reach_all(pieces.labels.size, links + added)

  all = links + added
  prove every from in 0..pieces.labels.size {
    every to in 0..pieces.labels.size { reaches(all, from, to) }
  } by {
    routes.from_here(all, from)
    routes.stays_inside(links, node => reaches(all, from, node))
    prove every node in 0..pieces.labels.size {
      reaches(all, from, node) == reaches_piece(pieces, all, from, pieces.label(node))
    }

    prove routes.is_closed(old_between, piece => reaches_piece(pieces, all, from, piece))
    prove routes.is_closed(new_between, piece => reaches_piece(pieces, all, from, piece))
    routes.stays_inside(old_between + new_between, piece => reaches_piece(pieces, all, from, piece))
    prove reaches(old_between + new_between, pieces.label(from), pieces.label(to))
  }
}

spec fn reaches_piece(pieces: Pieces, links: [(Int, Int)], from: Int, piece: Int) -> Bool {
  any node in 0..pieces.labels.size { pieces.label(node) == piece and reaches(links, from, node) }
}
