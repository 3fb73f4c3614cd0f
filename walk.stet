// Points each two-way link the way that a depth-first search first follows it. By Robbins' theorem,
// two nodes then reach each other exactly when no single loss could part them.

import graph { Network }
import ./adjacency { is_graph }
import ./meaning { are_within, reaches }
import ./proofs/routes

const unseen = -1
const still_open = 1 << 31

// A node's rank is its place in `order`. The nodes below it are those that were entered before the
// search backed out of it, so their ranks run from its own up to its exit.
pub type Walk {
  pub readonly oriented: List<(Int, Int)>,
  pub readonly order: List<u32> = [],  // The nodes, in the order that they were entered.
  pub readonly trees: List<i32>,       // The rank of each node's root, or `unseen`.
  pub readonly links: ProofOnly<List<(Int, Int)>>,
  pub readonly ranks: ProofOnly<List<Int>>,
  pub readonly exits: ProofOnly<List<Int>>,
  entries: ProofOnly<List<Int>>,  // The link by which each node was entered, or -1 for a root.
  network: Network,
  is_followed: List<Bool>,
  links_left: List<Size>,
  path: List<Size> = [],
} where trees.size == links_left.size == network.graph.node_count, is_followed.size == oriented.size
  claim @ranks.size == @exits.size == @entries.size == @trees.size
  claim orients(@links, @oriented) and are_within(@trees.size, @oriented)
  claim has_links_at_both_ends(@network, @links)
  claim @order.size + @trees.count(tree => tree == unseen) == @trees.size
  claim every rank, node in @order { node < @trees.size and @ranks[node] == rank }
  claim every node, rank in @ranks {
    if @trees[node] == unseen {
      rank == unseen
        and @exits[node] == unseen
        and @entries[node] == -1
        and @links_left[node] == @network.out_edges(node).size
    } else {
      0 <= @trees[node] <= rank < @order.size
        and @order[rank] == node
        and rank < @exits[node]
        and (@exits[node] == still_open or (@exits[node] <= @order.size and @links_left[node] == 0))
    }
  }

  // The path has the open nodes, and they're in the latest tree.
  claim every node in @path { node < @trees.size and @exits[node] == still_open }
  claim every j, node in @path {
    every i in 0..j { @ranks[@path[i]] < @ranks[node] }
  }
  claim every node, exit in @exits {
    if exit == still_open {
      @path.has(node) and every tree in @trees { tree <= @trees[node] }
    }
  }

  claim every node, left in @links_left {
    left <= @network.out_edges(node).size and every at, link in @network.out_edges(node) {
      at >= @network.out_edges(node).size - left or @is_followed.get(link) == true
    }
  }

  // Subtrees are nested, and the trees come one after another.
  claim every a in 0..@trees.size {
    every b in 0..@trees.size {
      (if is_below(@ranks, @exits, a, b) { @exits[b] <= @exits[a] })
        and if @ranks[a] <= @ranks[b] { @trees[a] <= @trees[b] }
    }
  }
  claim every node, tree in @trees {
    tree == unseen or is_below(@ranks, @exits, @order[tree], node)
  }

  // Above a node are just its parent and the nodes above that.
  claim every node, entry in @entries {
    entry == -1
      or (0 <= entry < @oriented.size
        and @is_followed[entry]
        and @oriented[entry].1 == node
        and @oriented[entry].0 != node
        and is_below(@ranks, @exits, @oriented[entry].0, node))
  }
  claim every node, entry in @entries {
    every above in 0..@trees.size {
      if above != node and is_below(@ranks, @exits, above, node) {
        entry != -1 and is_below(@ranks, @exits, above, @oriented[entry].0)
      }
    }
  }

  // A link leads down to a child or back up, and never across.
  claim every link, (from, to) in @oriented {
    if @is_followed[link] {
      @trees[from] == @trees[to]
        and @trees[to] != unseen
        and (@entries[to] == link or is_below(@ranks, @exits, to, from))
    }
  }

pub spec fn orients(links: [(Int, Int)], oriented: [(Int, Int)]) -> Bool {
  oriented.size == links.size
    and every at, (a, b) in links { oriented[at] == (a, b) or oriented[at] == (b, a) }
}

// Whether `node` is in the subtree of `top`, which includes `top` itself.
pub spec fn is_below(ranks: [Int], exits: [Int], top: Int, node: Int) -> Bool {
  0 <= top < ranks.size
    and top < exits.size
    and 0 <= node < ranks.size
    and ranks[top] <= ranks[node] < exits[top]
}

spec fn has_links_at_both_ends(network: Network, links: [(Int, Int)]) -> Bool {
  are_within(network.graph.node_count, links)
    and (every at, (a, b) in links {
      (any link in network.out_edges(a) { link == at })
        and any link in network.out_edges(b) { link == at }
    })
    and every node in 0..network.graph.node_count {
      every link in network.out_edges(node) {
        link < links.size and (links[link].0 == node or links[link].1 == node)
      }
    }
}

pub spec fn Walk.is_done(self) -> Bool {
  @path.is_empty() and every tree in @trees { tree != unseen }
}

// The search starts from `first`, if there's such a node.
internal fn Walk.new(node_count: Size, links: [(Int, Int)], first: Size = 0) -> Walk {
  proved require is_graph(node_count, links)
  claim result.links == links and result.trees.size == node_count and result.is_done()
  claim if first < node_count { result.ranks[first] == 0 }
  claim terminates

  network =
    Network.undirected(node_count, links) else panic("the links were checked as they came in")
  var walk = Walk {
    oriented: copy links,
    trees: List.filled(node_count, i32(unseen)),
    links: proof_only(links),
    ranks: proof_only(range_list(0, node_count).map(_ => unseen)),
    exits: proof_only(range_list(0, node_count).map(_ => unseen)),
    entries: proof_only(range_list(0, node_count).map(_ => -1)),
    is_followed: List.filled(links.size, false),
    links_left: List.filled_by(node_count, node => network.out_edges(node).size),
    network,
  }

  if first < node_count { walk.explore(first) }
  for root in 0..node_count {
    invariant every node in 0..root { walk.ranks[node] != unseen }

    if walk.trees[root] == unseen { walk.explore(root) }
  }

  walk
}

fn Walk.explore(edit self, root: Size) {
  proved require root < @trees.size and @trees[root] == unseen and @path.is_empty()
  claim @path.is_empty() and @ranks[root] == old @order.size and @trees.size == old @trees.size
  claim every node, rank in old @ranks { rank == unseen or @ranks[node] == rank }
  claim terminates

  @start_tree(root)
  while @path.last() is some(node) {
    invariant @trees.size == old @trees.size and @ranks[root] == old @order.size
    decreases (@links_left.sum(), @path.size)

    if @links_left[node] == 0 {
      @back_out()
    } else {
      links = @network.out_edges(node)
      link = Int(links[links.size - @links_left[node]])
      if not @is_followed[link] { @follow(node, link) }
      @links_left[node] -= 1
    }
  }
}

fn Walk.start_tree(edit self, root: Size) {
  proved require root < @trees.size and @trees[root] == unseen and @path.is_empty()
  claim @ranks == (old @ranks).with_item_at(root, old @order.size)

  @trees[root] = i32(@order.size)
  @ranks = proof_only(@ranks.with_item_at(root, @order.size))
  @exits = proof_only(@exits.with_item_at(root, still_open))
  @order.push(u32(root))
  @path.push(root)
}

fn Walk.follow(edit self, from: Size, link: Size) {
  proved require @path.last() == from and link < @oriented.size and not @is_followed[link]
  proved require @links[link].0 == from or @links[link].1 == from
  claim @is_followed[link] and @trees.size == old @trees.size and @exits[from] == still_open
  claim every node, rank in old @ranks { rank == unseen or @ranks[node] == rank }

  (a, b) = @oriented[link]
  to = if a == from { b } else { a }
  prove @exits[from] == still_open and every node, exit in @exits {
    if exit == still_open { is_below(@ranks, @exits, node, from) }
  }

  prove @trees[to] == unseen or @exits[to] == still_open
  @is_followed[link] = true
  @oriented[link] = (from, to)
  if @trees[to] == unseen {
    @trees[to] = @trees[from]
    @ranks = proof_only(@ranks.with_item_at(to, @order.size))
    @exits = proof_only(@exits.with_item_at(to, still_open))
    @entries = proof_only(@entries.with_item_at(to, link))
    @order.push(u32(to))
    @path.push(to)
  }
}

fn Walk.back_out(edit self) {
  proved require @path.last() is some(node) and @links_left[node] == 0
  claim @path.size < old @path.size

  node = @path.pop() else panic("the path has a node")
  @exits = proof_only(@exits.with_item_at(node, @order.size))
}

pub proof fn top_reaches_below(walk: Walk, top: Int, node: Int) {
  require is_below(walk.ranks, walk.exits, top, node)
  decreases walk.ranks[node]
  claim reaches(walk.oriented, top, node)

  routes.from_here(walk.oriented, top)
  if node != top {
    top_reaches_below(walk, top, walk.oriented[walk.entries[node]].0)
  }
}

pub proof fn links_stay_in_their_trees(walk: Walk) {
  require walk.is_done()
  claim every flag in walk.is_followed { flag }
  claim every (from, to) in walk.links { walk.trees[from] == walk.trees[to] }
}

// A link that's on no loop leads down to a subtree, which no other link enters or leaves.
pub proof fn bridge_is_alone(walk: Walk, bridge: Int) {
  require walk.is_done(), 0 <= bridge < walk.oriented.size
  require not reaches(walk.oriented, walk.oriented[bridge].1, walk.oriented[bridge].0)

  spec top = walk.oriented[bridge].1
  claim every at, (a, b) in walk.oriented {
    (is_below(walk.ranks, walk.exits, top, a) != is_below(walk.ranks, walk.exits, top, b))
      == (at == bridge)
  }

  parent = walk.oriented[bridge].0
  links_stay_in_their_trees(walk)
  routes.from_here(walk.oriented, top)
  if is_below(walk.ranks, walk.exits, top, parent) { top_reaches_below(walk, top, parent) }
  prove every (a, b) in walk.oriented {
    if is_below(walk.ranks, walk.exits, top, a) { is_below(walk.ranks, walk.exits, top, b) }
  } by {
    // A link out of the subtree would lead back up, and so close a loop through the bridge.
    top_reaches_below(walk, top, a)

    // The link's far end is above the bridge, so it reaches the bridge's near end.
    top_reaches_below(walk, b, parent)
    routes.join_routes(walk.oriented, top, b, parent)
  }
}
