// Why the directed plan is enough, and why no other is shorter or weighs more.

part of directed

// The sources and sinks among the pieces are those of the graph.
proof fn ends_are_exact(
  pieces: Pieces,
  links: [(Int, Int)],
  shape: Acyclic,
  sources: [Int],
  sinks: [Int],
) {
  require shape.count == pieces.count > 1, pieces.fits(links), pieces.condenses(links, shape.links)
  require shape.lists(sources, piece => not is_entered(shape.links, piece))
  require shape.lists(sinks, piece => not is_left(shape.links, piece))
  claim every group: List<Int> {
    is_source(pieces.labels.size, links, group) == pieces.is_one_of(sources, group)
      and is_sink(pieces.labels.size, links, group) == pieces.is_one_of(sinks, group)
  } by {
    labels_are_exact(pieces, links)
  }
}

// If every piece reaches every other, so does every node, whichever nodes the new links join.
proof fn nodes_follow_pieces(
  pieces: Pieces,
  links: [(Int, Int)],
  old_between: [(Int, Int)],
  new_between: [(Int, Int)],
  added: [(Int, Int)],
) {
  require pieces.fits(links), pieces.condenses(links, old_between)
  require all_reach_all(pieces.count, old_between + new_between),
    are_within(pieces.labels.size, added)
  require added.size == new_between.size
  require every at, link in new_between {
    link == (pieces.label(added[at].0), pieces.label(added[at].1))
  }

  claim all_reach_all(pieces.labels.size, links + added)

  all = links + added
  prove every from in 0..pieces.labels.size {
    every to in 0..pieces.labels.size { reaches(all, from, to) }
  } by {
    routes.from_here(all, from)
    routes.stays_inside(links, node => reaches(all, from, node))
    prove every node in 0..pieces.labels.size {
      reaches(all, from, node) == reaches_piece(pieces, all, from, pieces.label(node))
    }

    prove routes.none_leaves(new_between, piece => reaches_piece(pieces, all, from, piece))
    routes.stays_inside(old_between + new_between, piece => reaches_piece(pieces, all, from, piece))
  }
}

// Any repair has a link out of each sink, and a link into each source.
proof fn is_shortest_and_best(
  weights: [Int],
  pieces: Pieces,
  links: [(Int, Int)],
  shape: Acyclic,
  sources: [Int],
  sinks: [Int],
  best: [u32],
  hub: Int,
  between: [(Int, Int)],
  added: [(Int, Int)],
) {
  require shape.count == pieces.count > 1, pieces.condenses(links, shape.links)
  require shape.lists(sources, piece => not is_entered(shape.links, piece))
  require shape.lists(sinks, piece => not is_left(shape.links, piece))
  require are_best(weights, pieces, best), 0 <= hub < best.size
  require every node in best { score_of(weights, node) <= score_of(weights, best[hub]) }
  require added.size == between.size == max(sources.size, sinks.size),
    are_within(best.size, between)
  require are_needed(between.map(link => link.0), sinks, hub)
  require are_needed(between.map(link => link.1), sources, hub)
  require every at, (from, to) in between { added[at] == (Int(best[from]), Int(best[to])) }
  claim needs_one_way(pieces.labels.size, links, added.size)
  claim scores_best_one_way(pieces.labels.size, links, weights, added)

  tails = between.map(link => link.0)
  heads = between.map(link => link.1)
  prove every other: List<(Int, Int)> {
    if all_reach_all(pieces.labels.size, links + other) {
      other.size >= added.size
        and if other.size == added.size and are_within(pieces.labels.size, other) {
          total_score(weights, other) <= total_score(weights, added)
        }
    }
  } by {
    other_tails = other.map(link => link.0)
    other_heads = other.map(link => link.1)
    prove every piece in sinks { has_end_in(pieces, other_tails, piece) } by {
      needs_links(pieces, links, shape.links, other, piece)
    }

    prove every piece in sources { has_end_in(pieces, other_heads, piece) } by {
      needs_links(pieces, links, shape.links, other, piece)
    }

    pigeonhole(sinks, piece => piece, other_tails.map(end => pieces.label(end)))
    pigeonhole(sources, piece => piece, other_heads.map(end => pieces.label(end)))
    if other.size == added.size and are_within(pieces.labels.size, other) {
      needed_ends_are_best(weights, pieces, best, hub, sinks, tails, other_tails)
      needed_ends_are_best(weights, pieces, best, hub, sources, heads, other_heads)
    }
  }
}

spec fn has_end_in(pieces: Pieces, ends: [Int], piece: Int) -> Bool {
  ends.map(end => pieces.label(end)).has(piece)
}

proof fn needs_links(
  pieces: Pieces,
  links: [(Int, Int)],
  between: [(Int, Int)],
  other: [(Int, Int)],
  piece: Int,
) {
  require pieces.count > 1, 0 <= piece < pieces.count, pieces.condenses(links, between)
  require all_reach_all(pieces.labels.size, links + other)
  claim is_left(between, piece) or has_end_in(pieces, other.map(link => link.0), piece)
  claim is_entered(between, piece) or has_end_in(pieces, other.map(link => link.1), piece)

  if pieces.labels.find_where(label => label == piece) is some(inside) {
    if pieces.labels.find_where(label => label != piece) is some(outside) {
      routes.some_link_leaves(links + other, node => pieces.label(node) == piece, inside, outside)
      routes.some_link_leaves(links + other, node => pieces.label(node) != piece, outside, inside)
    }
  }
}

// Other ends have to serve the same pieces, and a spare one can't do better than the favorite.
proof fn needed_ends_are_best(
  weights: [Int],
  pieces: Pieces,
  best: [u32],
  hub: Int,
  needed: [Int],
  chosen: [Int],
  ends: [Int],
) {
  require are_best(weights, pieces, best), are_needed(chosen, needed, hub), 0 <= hub < best.size
  require every node in best { score_of(weights, node) <= score_of(weights, best[hub]) }
  require every piece in chosen { 0 <= piece < best.size }
  require ends.size == chosen.size, every end in ends { 0 <= end < pieces.labels.size }
  require every piece in needed { has_end_in(pieces, ends, piece) }

  claim ends.sum(end => score_of(weights, end))
    <= chosen.sum(piece => score_of(weights, best[piece]))

  top = score_of(weights, best[hub])
  given = ends.map(end => pieces.label(end))

  needs_add_up(chosen, given, piece => cost_of(weights, best, top, piece))
  ends_weigh_at_most(weights, pieces, best, top, ends)
  best_ends_weigh(weights, best, top, chosen)
}

// An open node outweighs every closed one, both in its own piece and as the favorite.
proof fn best_are_open(
  preferences: Preferences,
  pieces: Pieces,
  best: [u32],
  hub: Int,
  needed: [Int],
  groups: [List<Int>],
) {
  spec weights = preferences.weights()

  require are_best(weights, pieces, best), 0 <= hub < best.size, pieces.are_distinct(needed)
  require every node in best { score_of(weights, node) <= score_of(weights, best[hub]) }
  require every group in groups { pieces.has_members(group, pieces.labels.size) }
  require every piece in needed {
    any group in groups { pieces.label(group[0]) == piece }
  }

  claim every piece in needed {
    if have_open_nodes(preferences.closed, groups) {
      not preferences.closed.has(best[piece]) and not preferences.closed.has(best[hub])
    }
  } by {
    if groups.first_where(group => pieces.label(group[0]) == piece) is some(members) {
      if members.first_where(node => not preferences.closed.has(node)) is some(open) {
        prove pieces.label(open) == piece
      }
    }
  }
}

// A self-loop or a parallel link could be left out, so a shortest repair has neither.
pub proof fn shortest_wastes_nothing(node_count: Int, links: [(Int, Int)], added: [(Int, Int)]) {
  require all_reach_all(node_count, links + added), needs_one_way(node_count, links, added.size)

  // `needs_one_way` only speaks of lists that a program could hold.
  require is_graph(node_count, links), are_within(node_count, added), added.size <= node_count
  claim every at, link in added { link.0 != link.1 and not (links + added[..at]).has(link) } by {
    shorter = links + added.without(at)
    prove every from in 0..node_count {
      every to in 0..node_count { reaches(shorter, from, to) }
    } by {
      routes.from_here(shorter, from)
      routes.some_link_leaves(links + added, node => reaches(shorter, from, node), from, to)
    }
  }
}
