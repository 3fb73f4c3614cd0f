// The Eswaran-Tarjan method. Some sources are paired with sinks that they reach, and those pairs
// are joined in a ring. Every other source already leads to the ring and every other sink is
// already reached from it, so each of them needs just one end of a new link.

import graph { Graph }
import ./adjacency { graph_of }
import ./meaning { is_sink, is_source, lists_exactly, reach_each_other }
import ./pieces { Pieces, labels_are_exact, members_are_pieces }
import ./preferences { Preferences }

pub data Plan {
  links: List<(Int, Int)> = [],
  sources: List<List<Int>> = [],
  sinks: List<List<Int>> = [],
}

// Two pieces, with a path from the first to the second. They're the same if it's isolated.
data Pair { source: Int, sink: Int }

pub fn plan(node_count: Size, links: [(Int, Int)], preferences: Preferences) -> Plan {
  claim lists_exactly(result.sources, group => is_source(node_count, links, group))
  claim lists_exactly(result.sinks, group => is_sink(node_count, links, group))

  pieces = Pieces(node_count, links)
  proof labels_are_exact(pieces, links)
  proof members_are_pieces(pieces, (a, b) => reach_each_other(links, a, b))
  if pieces.count <= 1 { return Plan {} }

  between = pieces.condense(links)
  forward = graph_of(pieces.count, between)
  earlier = predecessors(pieces.count, between)
  sources = pieces.select(piece => earlier[piece] is none)
  sinks = pieces.select(piece => forward.successors(piece).is_empty())
  prove every piece in 0..pieces.count { sources.has(piece) == not is_entered(between, piece) }
  prove every piece in 0..pieces.count { sinks.has(piece) == not is_left(between, piece) }
  prove every group: List<Int> {
    is_source(node_count, links, group) == pieces.is_one_of(sources, group)
  }

  prove every group: List<Int> {
    is_sink(node_count, links, group) == pieces.is_one_of(sinks, group)
  }

  favorite = preferences.best(pieces.all_nodes())
  ring = pair_up(forward, earlier, sources, pieces.piece_of(favorite))

  // New links run from tails to heads. The shorter list is made up with the favorite node.
  var tails = ring_first(ring.map(pair => pair.sink), sinks, pieces, preferences)
  var heads = ring_first(ring.map(pair => pair.source), sources, pieces, preferences)
  count = max(tails.size, heads.size)
  tails.grow_to(count, favorite)
  heads.grow_to(count, favorite)

  Plan {
    links: List.filled_by(count, at => {
      (tails[at], heads[if at < ring.size { (at + 1) % ring.size } else { at }])
    }),
    sources: pieces.groups(sources),
    sinks: pieces.groups(sinks),
  }
}

spec fn is_entered(links: [(Int, Int)], piece: Int) -> Bool {
  any link in links { link.1 == piece }
}

spec fn is_left(links: [(Int, Int)], piece: Int) -> Bool {
  any link in links { link.0 == piece }
}

// For each piece, the lowest one that has a link to it.
fn predecessors(count: Size, between: [(Int, Int)]) -> List<Int?> {
  claim result.size == count and are_predecessors(result, between)

  var earlier = List<Int?>.filled(count, none)
  for at, (from, to) in between {
    invariant are_predecessors(earlier, between[..at])

    earlier[to] = min(earlier[to] else from, from)
  }

  earlier
}

spec fn are_predecessors(earlier: [Int?], between: [(Int, Int)]) -> Bool {
  every piece, found in earlier {
    if found is some(from) { between.has((from, piece)) } else { not is_entered(between, piece) }
  }
}

// Pairs sources with sinks along paths that share no piece, until no such path is left. The first
// path goes through `hub`, which puts that piece on the ring.
fn pair_up(forward: Graph, earlier: [Int?], sources: [Int], hub: Int) -> List<Pair> {
  var is_visited = List.filled(forward.node_count, false), first_source = hub
  while earlier[first_source] is some(piece) { first_source = piece }
  first_sink =
    find_new_sink(forward, hub, edit is_visited) else panic("every piece leads to a sink")

  var pairs: List<Pair> = [Pair { source: first_source, sink: first_sink }]
  for source in sources {
    if source == first_source { continue }
    if find_new_sink(forward, source, edit is_visited) is some(sink) {
      pairs.push(Pair { source, sink })
    }
  }

  pairs
}

// This has to go depth first and stop at the first sink. Then each piece that it marks leads to a
// paired sink, and so does any source that a marked piece blocks later.
fn find_new_sink(forward: Graph, start: Int, edit is_visited: List<Bool>) -> Int? {
  var waiting: List<Int> = [start]
  while waiting.pop() is some(piece) {
    if is_visited[piece] { continue }
    is_visited[piece] = true
    if forward.successors(piece).is_empty() { return piece }
    for next in forward.successors(piece) { waiting.push(next) }
  }

  none
}

// The best node of each piece of `all`, beginning with those on the ring, in the ring's order.
fn ring_first(on_ring: [Int], all: [Int], pieces: Pieces, preferences: Preferences) -> List<Int> {
  var is_on_ring = List.filled(pieces.count, false)
  for piece in on_ring { is_on_ring[piece] = true }
  in_order = on_ring + all.filter(piece => not is_on_ring[piece])
  in_order.map(piece => preferences.best(pieces.members(piece)))
}
