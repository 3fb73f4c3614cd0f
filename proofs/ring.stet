// Why the ring, with one link for each other source and sink, lets every piece reach every other.

part of ring

proof fn visited_leads_to_sink(shape: Acyclic, is_visited: [Bool], piece: Int) {
  require 0 <= piece < is_visited.size == shape.count, is_visited[piece], shape.leads_on(is_visited)
  decreases piece
  claim any sink in 0..shape.count {
    is_visited[sink] and not is_left(shape.links, sink) and reaches(shape.links, piece, sink)
  }

  routes.from_here(shape.links, piece)
  if shape.links.first_where(link => link.0 == piece and is_visited.get(link.1) == true)
      is some(link) {
    visited_leads_to_sink(shape, is_visited, link.1)
    routes.stays_inside(shape.links, other => reaches(shape.links, piece, other))
  }
}

// A set that no link leaves has a sink, if it has anything.
proof fn has_a_sink(shape: Acyclic, is_inside: fn(Int) -> Bool, piece: Int) {
  require routes.none_leaves(shape.links, is_inside), 0 <= piece < shape.count, is_inside(piece)
  decreases piece
  claim any sink in 0..shape.count { is_inside(sink) and not is_left(shape.links, sink) }

  if shape.links.first_where(link => link.0 == piece) is some(link) {
    has_a_sink(shape, is_inside, link.1)
  }
}

// If it has every source, it has every piece.
proof fn sources_lead_everywhere(shape: Acyclic, is_inside: fn(Int) -> Bool, piece: Int) {
  require routes.none_leaves(shape.links, is_inside), 0 <= piece < shape.count
  require every source in 0..shape.count { is_entered(shape.links, source) or is_inside(source) }
  decreases shape.count - piece
  claim is_inside(piece)

  if shape.earlier[piece] is some(above) { sources_lead_everywhere(shape, is_inside, above) }
}

// These are the facts that hold once each source has been searched from.
proof fn pairs_are_maximal(shape: Acyclic, pairs: [Pair], is_visited: [Bool]) {
  require is_visited.size == shape.count, shape.leads_on(is_visited), shape.are_pairs(pairs)
  require every piece in 0..shape.count {
    is_entered(shape.links, piece)
      or is_visited[piece]
      or any pair in pairs { pair.source == piece }
  }

  require every piece in 0..shape.count {
    if is_visited[piece] and not is_left(shape.links, piece) {
      any pair in pairs { pair.sink == piece }
    }
  }

  require every (from, to) in shape.links {
    if is_visited[from] and not is_visited[to] { shape.comes_from(pairs, from) }
  }

  claim every piece in 0..shape.count {
    is_entered(shape.links, piece) or shape.leads_to(pairs, piece)
  } by {
    if is_visited[piece] { visited_leads_to_sink(shape, is_visited, piece) }
  }

  claim every piece in 0..shape.count {
    is_left(shape.links, piece) or shape.comes_from(pairs, piece)
  } by {
    prove every pair in pairs {
      reaches(shape.links, pair.source, pair.source)
        and routes.none_leaves(shape.links, other => reaches(shape.links, pair.source, other))
    } by {
      routes.from_here(shape.links, pair.source)
    }

    sources_lead_everywhere(
      shape,
      other => is_visited.get(other) == true or shape.comes_from(pairs, other),
      piece,
    )
  }
}

// Whatever a piece reaches includes a sink, and so the ring, every sink, and then every source.
proof fn ring_connects(shape: Acyclic, ring: [Pair], hub: Int, added: [(Int, Int)]) {
  require shape.is_ring(ring, hub), are_within(shape.count, added)
  require every at, pair in ring {
    added.has((pair.sink, ring[if at + 1 == ring.size { 0 } else { at + 1 }].source))
  }

  require every piece in 0..shape.count { is_left(shape.links, piece) or is_left(added, piece) }
  require every piece in 0..shape.count {
    is_entered(shape.links, piece) or is_entered(added, piece)
  }

  require every (from, to) in added { shape.comes_from(ring, from) and shape.leads_to(ring, to) }
  claim all_reach_all(shape.count, shape.links + added)

  all = shape.links + added
  prove every from in 0..shape.count {
    every to in 0..shape.count { reaches(all, from, to) }
  } by {
    routes.from_here(all, from)
    prove routes.none_leaves(added, piece => reaches(all, from, piece))
    routes.stays_inside(shape.links, piece => reaches(all, from, piece))
    has_a_sink(shape, piece => reaches(all, from, piece), from)
    if ring.find_where(pair => reaches(all, from, pair.sink)) is some(entry) {
      goes_around(ring, piece => reaches(all, from, piece), entry)
    }

    sources_lead_everywhere(shape, piece => reaches(all, from, piece), to)
  }
}

proof fn goes_around(ring: [Pair], is_inside: fn(Int) -> Bool, entry: Int) {
  require 0 <= entry < ring.size, is_inside(ring[entry].sink)
  require every pair in ring {
    if is_inside(pair.source) { is_inside(pair.sink) }
  }

  require every at, pair in ring {
    if is_inside(pair.sink) {
      is_inside(ring[if at + 1 == ring.size { 0 } else { at + 1 }].source)
    }
  }

  claim every pair in ring { is_inside(pair.source) }

  if ring.find_where(pair => not is_inside(pair.source)) is some(at) {
    prove at > 0 and is_inside(ring[at - 1].sink)
  }
}
