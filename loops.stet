// Finds a graph's pieces by Gabow's path-based search. The graph
// library has such a search too, but it makes no claim that the pieces are right.

part of pieces

internal fn Pieces.new(node_count: Size, links: [(Int, Int)]) -> Pieces {
  proved require is_graph(node_count, links)
  claim result.labels.size == node_count and result.fits(links)
  claim never panics
  claim terminates

  graph = graph_of(node_count, links)
  var search = Search {
    places: List.filled(node_count, i32(unseen)),
    links_left: List.filled_by(node_count, node => graph.successors(node).size),
    labels: List.filled(node_count, u32(0)),
    graph,
    links: proof_only(links),
  }

  for root in 0..node_count {
    invariant search.links == links
      and search.places.size == node_count
      and search.pending.is_empty()
    invariant every node in 0..root { search.places[node] != unseen }

    if search.places[root] != unseen { continue }
    search.enter(root)
    while search.starts.last() is some(start) {
      invariant search.links == links and search.places.size == node_count
      decreases (search.links_left.sum(), search.path.size + search.starts.size)

      if search.path.last() is some(node) and search.places[node] >= start {
        if search.links_left[node] > 0 { search.follow_link(node) } else { search.back_up() }
      } else {
        search.finish_last_run()
      }
    }
  }

  Pieces { count: search.count, labels: search.labels }
}

const unseen = -1
const finished = 2 * max_size  // This is above any place in `pending`.

// A node is pending from when it's entered until its piece is complete.
type Search {
  graph: Graph,
  links: ProofOnly<List<(Int, Int)>>,
  pending: List<Size> = [],  // The pending nodes, in the order that they were entered.
  starts: List<Size> = [],   // Splits `pending` into runs of nodes known to reach each other.
  path: List<Size> = [],     // The pending nodes that may have links left to follow.
  places: List<i32>,         // Each node's place in `pending`, or else `unseen` or `finished`.
  links_left: List<Size>,    // How many of each node's links haven't been followed.
  labels: List<u32>,         // Each finished node's piece.
  count: Size = 0,           // How many pieces are complete.
} where places.size == links_left.size == labels.size == graph.node_count
  claim holds_links(@graph, @links)
  claim @count + @pending.size + @places.count(place => place == unseen) <= @places.size
  claim every at, node in @pending { node < @places.size and @places[node] == at }
  claim every node, place in @places {
    place == unseen or place == finished or (0 <= place < @pending.size and @pending[place] == node)
  }
  claim @pending.is_empty() == @starts.is_empty() and (@starts.is_empty() or @starts[0] == 0)
  claim every j, start in @starts {
    start < @pending.size and every i in 0..j { @starts[i] < start }
  }
  claim every node in @path { node < @places.size and 0 <= @places[node] < @pending.size }
  claim every j, node in @path {
    every i in 0..j { @places[@path[i]] < @places[node] }
  }
  claim every node, left in @links_left {
    left <= @graph.successors(node).size
      and if @places[node] == unseen {
        left == @graph.successors(node).size
      } else {
        left == 0 or @path.has(node)
      }
  }

  // A pending node reaches its own run and the later ones.
  claim every j, from in @pending {
    every i, to in @pending {
      if not is_split(@starts, i, j) { reaches(@links, from, to) }
    }
  }

  // No link that has been followed leads to an earlier run, or from a finished node to a pending
  // one.
  claim every from, left in @links_left {
    every at, to in @graph.successors(from) {
      if at < @graph.successors(from).size - left {
        to < @places.size
          and @places[to] != unseen
          and if @places[from] == finished {
            @places[to] == finished and @labels[to] <= @labels[from]
          } else {
            not is_split(@starts, @places[to], @places[from])
          }
      }
    }
  }

  claim every node, label in @labels {
    if @places[node] == finished { label < @count }
  }
  claim every piece in 0..@count {
    any node, label in @labels { label == piece and @places[node] == finished }
  }
  claim every a in 0..@labels.size {
    every b in 0..@labels.size {
      if @places[a] == finished and @places[b] == finished and @labels[a] == @labels[b] {
        reaches(@links, a, b)
      }
    }
  }

// Whether the place `low` is in an earlier run than `high`.
spec fn is_split(starts: [Size], low: Int, high: Int) -> Bool {
  any start in starts { low < start <= high }
}

fn Search.enter(edit self, node: Size) {
  proved require node < @places.size and @places[node] == unseen
  proved require every earlier in @pending { reaches(@links, earlier, node) }
  claim @places == (old @places).with_item_at(node, i32.wrap(old @pending.size))
  claim @starts == old @starts + [old @pending.size] and @path == old @path + [node]
  claim never panics

  proof routes.reaches_itself(@links, node)
  @places[node] = i32(@pending.size)
  @starts.push(@pending.size)
  @pending.push(node)
  @path.push(node)
}

// A link back to an earlier run makes a loop, so all the runs from that one on become one.
fn Search.follow_link(edit self, from: Size) {
  proved require from < @places.size and @links_left[from] > 0 and @path.has(from)
  proved require @starts.last() is some(start) and start <= @places[from] < @pending.size
  claim @links_left.sum() < old @links_left.sum()
  claim every node, place in old @places { place == unseen or @places[node] == place }
  claim never panics
  claim terminates

  next = @graph.successors(from)
  to = Int(next[next.size - @links_left[from]])
  prove every node in @pending { reaches(@links, node, to) } by {
    routes.follow_link(@links, node, from, to)
  }

  if @places[to] == unseen { @enter(to) } else { @merge_runs(to) }
  @links_left[from] -= 1
}

fn Search.merge_runs(edit self, to: Size) {
  proved require to < @places.size and @places[to] != unseen
  proved require every node in @pending { reaches(@links, node, to) }
  claim every start in @starts { start <= @places[to] }
  claim never panics
  claim terminates

  place = @places[to]
  while @starts.last() is some(start) and start > place {
    invariant @starts.is_prefix_of(old @starts)

    _ = @starts.pop()
  }

  prove every j, a in @pending {
    every i, b in @pending {
      if not is_split(@starts, i, j) { reaches(@links, a, b) }
    }
  } by {
    if is_split(old @starts, i, j) { routes.join_routes(@links, a, to, b) }
  }
}

fn Search.back_up(edit self) {
  proved require @path.last() is some(node) and @links_left[node] == 0
  claim @path.size < old @path.size

  _ = @path.pop()
}

// No link leaves the last run but for a finished piece, so that run is a whole piece.
fn Search.finish_last_run(edit self) {
  proved require @starts.last() is some(start) and every node in @path { @places[node] < start }
  claim @starts.size < old @starts.size
  claim every node, place in old @places { place == unseen or @places[node] != unseen }
  claim never panics

  start = @starts.pop() else panic("there's a run")
  for at in start..@pending.size {
    invariant every node, place in old @places {
      if start <= place < at {
        @places[node] == finished and @labels[node] == @count
      } else {
        @places[node] == place and @labels[node] == (old @labels)[node]
      }
    }

    prove @pending[at] < @places.size and (old @places)[@pending[at]] == at < finished
    @places[@pending[at]] = finished
    @labels[@pending[at]] = u32(@count)
  }

  prove @labels[@pending[start]] == @count and @places[@pending[start]] == finished
  @pending.truncate(start)
  @count += 1
}
