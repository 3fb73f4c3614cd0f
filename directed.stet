// Condenses a directed graph's loops, repairs what's left, and gives each end of a new link to the
// best node of its piece.

part proofs/directed

import ./adjacency { is_graph }
import ./meaning {
  all_reach_all, are_within, have_open_nodes, is_sink, is_source, keep_off, lists_exactly,
  needs_one_way, reach_each_other, reaches, score_of, scores_best_one_way, total_score,
}
import ./pieces { Pieces, labels_are_exact, members_are_pieces, reaches_piece }
import ./preferences { Preferences, are_best }
import ./proofs/costs { best_ends_weigh, cost_of, ends_weigh_at_most, needs_add_up }
import ./proofs/routes
import ./ring { Acyclic, are_needed, is_entered, is_left }

pub data Plan {
  links: List<(Int, Int)> = [],
  sources: List<List<Int>> = [],
  sinks: List<List<Int>> = [],
}

internal fn plan(node_count: Size, links: [(Int, Int)], preferences: Preferences) -> Plan {
  proved require is_graph(node_count, links) and preferences.covers(node_count)
  claim all_reach_all(node_count, links + result.links)
  claim needs_one_way(node_count, links, result.links.size)
  claim result.links.size == max(result.sources.size, result.sinks.size)
  claim are_within(node_count, result.links) and result.links.size <= node_count
  claim scores_best_one_way(node_count, links, preferences.weights(), result.links)
  claim lists_exactly(result.sources, group => is_source(node_count, links, group))
  claim lists_exactly(result.sinks, group => is_sink(node_count, links, group))
  claim if have_open_nodes(preferences.closed, result.sources)
      and have_open_nodes(preferences.closed, result.sinks) {
    keep_off(preferences.closed, result.links)
  }

  pieces = Pieces(node_count, links)

  // The labels say just which nodes reach each other.
  proof labels_are_exact(pieces, links)

  // So the groups that they make are the pieces that the claims speak of.
  proof members_are_pieces(pieces, (a, b) => reach_each_other(links, a, b))
  if pieces.count <= 1 { return Plan {} }

  shape = Acyclic(pieces.count, pieces.condense(links))
  sources = pieces.select(List.filled_by(pieces.count, piece => shape.is_source(piece)))
  sinks = pieces.select(List.filled_by(pieces.count, piece => shape.is_sink(piece)))
  proof ends_are_exact(pieces, links, shape, sources, sinks)

  best = preferences.best_of_each(pieces)
  hub = favorite_piece(pieces, preferences)
  between = shape.repair(sources, sinks, hub)
  added = at_best_nodes(between, best)
  proof nodes_follow_pieces(pieces, links, shape.links, between, added)
  proof is_shortest_and_best(
    preferences.weights(),
    pieces,
    links,
    shape,
    sources,
    sinks,
    best,
    hub,
    between,
    added,
  )
  found = Plan { links: added, sources: pieces.groups(sources), sinks: pieces.groups(sinks) }
  proof best_are_open(preferences, pieces, best, hub, sources, found.sources)
  proof best_are_open(preferences, pieces, best, hub, sinks, found.sinks)
  found
}

// The piece that has the best node of all.
fn favorite_piece(pieces: Pieces, preferences: Preferences) -> Int {
  proved require pieces.count > 0 and preferences.covers(pieces.labels.size)

  favorite = preferences.best_where(pieces.labels.size, _ => true) else panic("there's a piece")
  pieces.piece_of(favorite)
}

// Turns links between pieces into links between their best nodes.
fn at_best_nodes(between: [(Int, Int)], best: [u32]) -> List<(Int, Int)> {
  proved require are_within(best.size, between)

  between.map(((from, to)) => (Int(best[from]), Int(best[to])))
}
