// The Eswaran-Tarjan method. Some sources are paired with sinks that they reach, and those pairs
// are joined in a ring. Every other source already leads to the ring and every other sink is
// already reached from it, so each of them needs just one end of a new link.

import graph { Graph }
import ./adjacency { graph_of }
import ./pieces { Pieces }
import ./preferences { Preferences }

pub data Plan {
  links: List<(Int, Int)> = [],
  sources: List<List<Int>> = [],
  sinks: List<List<Int>> = [],
}

// Two pieces, with a path from the first to the second. They're the same if it's isolated.
data Pair { source: Int, sink: Int }

pub fn plan(node_count: Size, links: [(Int, Int)], preferences: Preferences) -> Plan {
  pieces = Pieces(node_count, links)
  if pieces.count <= 1 { return Plan {} }

  forward = graph_of(pieces.count, pieces.condense(links))
  backward = forward.reversed()
  sources = pieces.select(piece => backward.successors(piece).is_empty())
  sinks = pieces.select(piece => forward.successors(piece).is_empty())
  favorite = preferences.best(pieces.all_nodes())
  ring = pair_up(forward, backward, sources, pieces.piece_of(favorite))

  // New links run from tails to heads. The shorter list is made up with the favorite node.
  var tails = ring_first(ring.map(pair => pair.sink), sinks, pieces, preferences)
  var heads = ring_first(ring.map(pair => pair.source), sources, pieces, preferences)
  count = max(tails.size, heads.size)
  tails.grow_to(count, favorite)
  heads.grow_to(count, favorite)

  Plan {
    links: List.filled_by(count, at => {
      (tails[at], heads[if at < ring.size { (at + 1) % ring.size } else { at }])
    }),
    sources: pieces.groups(sources),
    sinks: pieces.groups(sinks),
  }
}

// Pairs sources with sinks along paths that share no piece, until no such path is left. The first
// path goes through `hub`, which puts that piece on the ring.
fn pair_up(forward: Graph, backward: Graph, sources: [Int], hub: Int) -> List<Pair> {
  var is_visited = List.filled(forward.node_count, false), first_source = hub
  while backward.successors(first_source).first() is some(earlier) { first_source = earlier }
  first_sink =
    find_new_sink(forward, hub, edit is_visited) else panic("every piece leads to a sink")

  var pairs: List<Pair> = [Pair { source: first_source, sink: first_sink }]
  for source in sources {
    if source == first_source { continue }
    if find_new_sink(forward, source, edit is_visited) is some(sink) {
      pairs.push(Pair { source, sink })
    }
  }

  pairs
}

// This has to go depth first and stop at the first sink. Then each piece that it marks leads to a
// paired sink, and so does any source that a marked piece blocks later.
fn find_new_sink(forward: Graph, start: Int, edit is_visited: List<Bool>) -> Int? {
  var waiting: List<Int> = [start]
  while waiting.pop() is some(piece) {
    if is_visited[piece] { continue }
    is_visited[piece] = true
    if forward.successors(piece).is_empty() { return piece }
    for next in forward.successors(piece) { waiting.push(next) }
  }

  none
}

// The best node of each piece of `all`, beginning with those on the ring, in the ring's order.
fn ring_first(on_ring: [Int], all: [Int], pieces: Pieces, preferences: Preferences) -> List<Int> {
  var is_on_ring = List.filled(pieces.count, false)
  for piece in on_ring { is_on_ring[piece] = true }
  in_order = on_ring + all.filter(piece => not is_on_ring[piece])
  in_order.map(piece => preferences.best(pieces.members(piece)))
}
