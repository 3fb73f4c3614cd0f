// The Eswaran-Tarjan method. Some sources are paired with sinks that they reach, and those pairs
// are joined in a ring. Every other source already leads to the ring and every other sink is
// already reached from it, so each of them needs just one end of a new link.

import graph { Graph }
import ./pieces { Pieces, graph_of }

pub data Plan {
  links: List<(Int, Int)> = [],
  sources: List<List<Int>> = [],
  sinks: List<List<Int>> = [],
}

// Two pieces, with a path from the first to the second. They're the same if it's isolated.
data Pair { source: Int, sink: Int }

pub fn plan(node_count: Size, links: [(Int, Int)]) -> Plan {
  pieces = Pieces(node_count, links)
  if pieces.count() <= 1 { return Plan {} }

  forward = graph_of(pieces.count(), pieces.condense(links))
  backward = forward.reversed()
  sources = pieces.select(piece => backward.successors(piece).is_empty())
  sinks = pieces.select(piece => forward.successors(piece).is_empty())
  ring = pair_up(forward, sources)

  // New links run from tails to heads. The shorter list is made up with a node on the ring.
  var tails = ring_first(ring.map(pair => pair.sink), sinks, pieces)
  var heads = ring_first(ring.map(pair => pair.source), sources, pieces)
  hub = pieces.endpoint(ring[0].source)
  count = max(tails.size, heads.size)
  tails.grow_to(count, hub)
  heads.grow_to(count, hub)

  Plan {
    links: List.filled_by(count, at => {
      (tails[at], heads[if at < ring.size { (at + 1) % ring.size } else { at }])
    }),
    sources: pieces.groups(sources),
    sinks: pieces.groups(sinks),
  }
}

// Pairs sources with sinks along paths that share no piece, until no such path is left.
fn pair_up(forward: Graph, sources: [Int]) -> List<Pair> {
  var is_visited = List.filled(forward.node_count, false), pairs = List<Pair>()
  for source in sources {
    if find_new_sink(forward, source, edit is_visited) is some(sink) {
      pairs.push(Pair { source, sink })
    }
  }

  pairs
}

// This has to go depth first and stop at the first sink. Then each piece that it marks leads to a
// paired sink, and so does any source that a marked piece blocks later.
fn find_new_sink(forward: Graph, start: Int, edit is_visited: List<Bool>) -> Int? {
  var waiting: List<Int> = [start]
  while waiting.pop() is some(piece) {
    if is_visited[piece] { continue }
    is_visited[piece] = true
    if forward.successors(piece).is_empty() { return piece }
    for next in forward.successors(piece) { waiting.push(next) }
  }

  none
}

// An endpoint for each piece of `all`, beginning with those on the ring, in the ring's order.
fn ring_first(on_ring: [Int], all: [Int], pieces: Pieces) -> List<Int> {
  var is_on_ring = List.filled(pieces.count(), false)
  for piece in on_ring { is_on_ring[piece] = true }
  (on_ring + all.filter(piece => not is_on_ring[piece])).map(piece => pieces.endpoint(piece))
}
