// The Eswaran-Tarjan method. Some sources are paired with sinks that they reach, and those pairs
// are joined in a ring. Every other source already leads to the ring and every other sink is
// already reached from it, so each of them needs just one end of a new link.

part proofs/ring

import graph { Graph }
import ./adjacency { graph_of, holds_links, is_graph }
import ./meaning { all_reach_all, are_within, reaches }
import ./proofs/routes

// The links between a graph's pieces. Each leads to a lower piece, so there's no loop.
pub type Acyclic {
  pub readonly count: Size,
  pub readonly links: List<(Int, Int)>,
  graph: Graph,
  earlier: List<Int?>,  // For each piece, the lowest one that has a link to it.
} where graph.node_count == earlier.size == count
  claim holds_links(@graph, @links) and are_predecessors(@earlier, @links)
  claim every (from, to) in @links { from > to }

pub spec fn is_entered(links: [(Int, Int)], piece: Int) -> Bool {
  any link in links { link.1 == piece }
}

pub spec fn is_left(links: [(Int, Int)], piece: Int) -> Bool {
  any link in links { link.0 == piece }
}

spec fn are_predecessors(earlier: [Int?], links: [(Int, Int)]) -> Bool {
  every piece, found in earlier {
    if found is some(from) { links.has((from, piece)) } else { not is_entered(links, piece) }
  }
}

internal fn Acyclic.new(count: Size, take links: List<(Int, Int)>) -> Acyclic {
  proved require is_graph(count, links)
  proved require every (from, to) in links { count > from > to >= 0 }
  claim result.count == count and result.links == old links

  var earlier = List<Int?>.filled(count, none)
  for (from, to) in links { earlier[to] = min(earlier[to] else from, from) }

  Acyclic { count, graph: graph_of(count, links), links, earlier }
}

internal fn Acyclic.is_source(self, piece: Int) -> Bool {
  proved require 0 <= piece < @count
  claim result == not is_entered(@links, piece)

  @earlier[piece] is none
}

internal fn Acyclic.is_sink(self, piece: Int) -> Bool {
  proved require 0 <= piece < @count
  claim result == not is_left(@links, piece)

  @graph.successors(piece).is_empty()
}

// The list has each piece that passes the test, once, and nothing else.
pub spec fn Acyclic.lists(self, pieces: [Int], is_wanted: fn(Int) -> Bool) -> Bool {
  pieces.all_distinct(piece => piece)
    and (every piece in pieces { 0 <= piece < @count })
    and every piece in 0..@count { pieces.has(piece) == is_wanted(piece) }
}

// Apart from `spare`, the ends are among the needed pieces, and none is there twice.
pub spec fn are_needed(ends: [Int], needed: [Int], spare: Int) -> Bool {
  every j, end in ends {
    end == spare or (needed.has(end) and every i in 0..j { ends[i] != end })
  }
}

// New links run from the sinks to the sources. The shorter list is made up with `hub`.
internal fn Acyclic.repair(self, sources: [Int], sinks: [Int], hub: Int) -> List<(Int, Int)> {
  proved require 0 <= hub < @count
  proved require @lists(sources, piece => not is_entered(@links, piece))
  proved require @lists(sinks, piece => not is_left(@links, piece))
  claim result.size == max(sources.size, sinks.size) and are_within(@count, result)
  claim all_reach_all(@count, @links + result)
  claim are_needed(result.map(link => link.0), sinks, hub)
  claim are_needed(result.map(link => link.1), sources, hub)

  ring = @pair_up(sources, hub)
  var tails = ring_first(@count, ring.map(pair => pair.sink), sinks)
  var heads = ring_first(@count, ring.map(pair => pair.source), sources)
  count = max(tails.size, heads.size)
  tails.grow_to(count, hub)
  heads.grow_to(count, hub)
  added = List.filled_by(
    count,
    at => (
      tails[at],
      heads[if at + 1 == ring.size { 0 } else if at < ring.size { at + 1 } else { at }],
    ),
  )

  // Each pair's sink is linked to the next pair's source, which makes the ring.
  prove every at, pair in ring {
    added[at] == (pair.sink, ring[if at + 1 == ring.size { 0 } else { at + 1 }].source)
  }

  prove every at, head in heads {
    added[if at == 0 { ring.size - 1 } else if at < ring.size { at - 1 } else { at }].1 == head
  }

  prove every at, tail in tails { added[at].0 == tail }
  prove every piece in sinks { is_left(added, piece) }
  prove every piece in sources { is_entered(added, piece) }
  proof ring_connects(self, ring, hub, added)
  added
}

// Two pieces, with a path from the first to the second. They're the same if it's isolated.
data Pair { source: Int, sink: Int }

spec fn Acyclic.are_pairs(self, pairs: [Pair]) -> Bool {
  pairs.all_distinct(pair => pair.source)
    and pairs.all_distinct(pair => pair.sink)
    and every pair in pairs {
      0 <= pair.source < @count
        and 0 <= pair.sink < @count
        and not is_entered(@links, pair.source)
        and not is_left(@links, pair.sink)
        and reaches(@links, pair.source, pair.sink)
    }
}

spec fn Acyclic.leads_to(self, ring: [Pair], piece: Int) -> Bool {
  any pair in ring { reaches(@links, piece, pair.sink) }
}

spec fn Acyclic.comes_from(self, ring: [Pair], piece: Int) -> Bool {
  any pair in ring { reaches(@links, pair.source, piece) }
}

spec fn Acyclic.is_ring(self, ring: [Pair], hub: Int) -> Bool {
  @are_pairs(ring)
    and @leads_to(ring, hub)
    and @comes_from(ring, hub)
    and (every piece in 0..@count { is_entered(@links, piece) or @leads_to(ring, piece) })
    and every piece in 0..@count { is_left(@links, piece) or @comes_from(ring, piece) }
}

// Pairs sources with sinks along paths that share no piece, until no such path is left. The first
// path goes through `hub`, which puts that piece on the ring.
fn Acyclic.pair_up(self, sources: [Int], hub: Int) -> List<Pair> {
  proved require 0 <= hub < @count and @lists(sources, piece => not is_entered(@links, piece))
  claim @is_ring(result, hub)

  first_source = @source_above(hub)
  var is_visited = List.filled(@count, false)
  found = @find_new_sink(hub, edit is_visited)
  proof visited_leads_to_sink(self, is_visited, hub)
  first_sink = found else panic("every piece leads to a sink")
  prove every piece in 0..@count {
    if is_visited[piece] { reaches(@links, first_source, piece) }
  } by {
    routes.join_routes(@links, first_source, hub, piece)
  }

  var pairs: List<Pair> = [Pair { source: first_source, sink: first_sink }]
  for at, source in sources {
    invariant every pair in pairs {
      is_visited[pair.sink] and (pair.source == first_source or sources[..at].has(pair.source))
    }

    invariant every done in sources[..at] { done == first_source or is_visited[done] }

    // Every sink that a search has marked is paired.
    invariant every piece in 0..@count {
      if is_visited[piece] and not is_left(@links, piece) {
        any pair in pairs { pair.sink == piece }
      }
    }

    // A search only leaves a link untried once it has found a sink.
    invariant every (from, to) in @links {
      if is_visited[from] and not is_visited[to] { @comes_from(pairs, from) }
    }

    if source == first_source { continue }
    if @find_new_sink(source, edit is_visited) is some(sink) { pairs.push(Pair { source, sink }) }
  }

  proof pairs_are_maximal(self, pairs, is_visited)
  pairs
}

fn Acyclic.source_above(self, start: Int) -> Int {
  proved require 0 <= start < @count
  claim 0 <= result < @count and not is_entered(@links, result) and reaches(@links, result, start)

  var piece = start
  proof routes.reaches_itself(@links, start)
  while @earlier[piece] is some(above) {
    decreases @count - piece

    proof {
      routes.follow_link(@links, above, above, piece)
      routes.join_routes(@links, above, piece, start)
    }

    piece = above
  }

  piece
}

// Each visited piece is a sink, or has a link to another visited piece.
spec fn Acyclic.leads_on(self, is_visited: [Bool]) -> Bool {
  every piece, flag in is_visited {
    if flag and is_left(@links, piece) {
      any (from, to) in @links { from == piece and is_visited.get(to) == true }
    }
  }
}

// This has to go depth first and stop at the first sink. Then each piece that it marks leads to a
// paired sink, and so does any source that a marked piece blocks later.
fn Acyclic.find_new_sink(self, start: Int, edit is_visited: List<Bool>) -> Int? {
  spec before = old is_visited
  proved require 0 <= start < is_visited.size == @count and @leads_on(is_visited)
  claim is_visited.size == @count and is_visited[start] and @leads_on(is_visited)
  claim every piece in 0..@count {
    if before[piece] { is_visited[piece] }
  }

  claim every piece in 0..@count {
    if is_visited[piece] and not before[piece] {
      reaches(@links, start, piece) and (is_left(@links, piece) or result == piece)
    }
  }

  claim if result is some(sink) {
    0 <= sink < @count and is_visited[sink] and not before[sink] and not is_left(@links, sink)
  } else {
    every (from, to) in @links {
      if is_visited[from] and not before[from] { is_visited[to] }
    }
  }

  var waiting: List<Int> = [start]
  proof routes.from_here(@links, start)
  while waiting.pop() is some(piece) {
    invariant is_visited.size == @count and (is_visited[start] or waiting == [start])
    invariant every next in waiting { 0 <= next < @count and reaches(@links, start, next) }

    invariant every other in 0..@count {
      if is_visited[other] and not before[other] {
        reaches(@links, start, other) and is_left(@links, other)
      }
    }

    invariant every (from, to) in @links {
      if is_visited[from] and not before[from] { is_visited[to] or waiting.has(to) }
    }

    invariant every other in 0..@count {
      if is_visited[other] and is_left(@links, other) {
        any (from, to) in @links { from == other and (is_visited[to] or waiting.last() == to) }
      }
    }

    decreases (is_visited.count(flag => not flag), waiting.size)

    if is_visited[piece] { continue }
    is_visited[piece] = true
    if @is_sink(piece) { return piece }

    spec rest = waiting
    successors = @graph.successors(piece)
    for at, next in successors {
      invariant waiting.size == rest.size + at and rest.is_prefix_of(waiting)
      invariant every i in 0..at { waiting[rest.size + i] == successors[i] }

      waiting.push(next)
    }
  }

  none
}

// The pieces of `all`, beginning with those on the ring, in the ring's order.
fn ring_first(count: Size, on_ring: [Int], all: [Int]) -> List<Int> {
  proved require on_ring.all_distinct(piece => piece) and all.all_distinct(piece => piece)
  proved require every piece in on_ring { all.has(piece) }
  proved require every piece in all { 0 <= piece < count }
  claim on_ring.is_prefix_of(result) and result.size == all.size
  claim result.all_distinct(piece => piece)
  claim every piece in all { result.has(piece) }
  claim every piece in result { all.has(piece) }

  var is_on_ring = List.filled(count, false)
  for at, piece in on_ring {
    invariant every other, flag in is_on_ring { flag == on_ring[..at].has(other) }

    is_on_ring[piece] = true
  }

  in_order = on_ring + all.filter(piece => not is_on_ring[piece])
  proof pigeonhole(in_order, piece => piece, all)
  proof pigeonhole(all, piece => piece, in_order)
  in_order
}
