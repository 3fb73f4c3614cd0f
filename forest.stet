// Condenses an undirected graph to a forest. Its vertices are the pieces that survive the loss of
// any one link, and its edges are the bridges: the fragile links, whose loss parts their ends.

part proofs/forest

import ./adjacency { is_graph }
import ./meaning {
  are_within, both_ways, hangs_by, has_either_way, lists_exactly, reach_each_other, reaches,
  stay_connected, survives_any_loss,
}
import ./pieces { Pieces, labels_are_exact }
import ./proofs/cuts {
  crosses, cut_of_one, cut_size, is_alone_in_cut, loss_leaves_thin_cut, needs_two_across,
  only_crosser, still_reaches, survives_if_all_still_reach,
}
import ./proofs/routes
import ./walk {
  Walk, bridge_is_alone, is_below, links_stay_in_their_trees, orients, top_reaches_below,
}

// `order`, `trees` and the proofs' fields are those of the Walk that found it.
pub type Forest {
  pub readonly pieces: Pieces,
  pub readonly bridges: List<(Int, Int)>,
  pub readonly bridge_counts: List<Size>,  // How many bridges each piece has.
  pub readonly order: List<u32>,
  pub readonly trees: List<i32>,
  pub readonly links: ProofOnly<List<(Int, Int)>>,
  pub readonly ranks: ProofOnly<List<Int>>,
  oriented: ProofOnly<List<(Int, Int)>>,
  exits: ProofOnly<List<Int>>,
} where order.size == trees.size == pieces.labels.size, bridge_counts.size == pieces.count
  claim @ranks.size == @exits.size == @order.size and are_within(@order.size, @links)
  claim orients(@links, @oriented) and @pieces.fits(@oriented)
  claim @bridges == @links.filter(link => @pieces.label(link.0) != @pieces.label(link.1))
  claim every piece, count in @bridge_counts { count == @pieces.degree(@links, piece) }
  claim every rank, node in @order { node < @order.size and @ranks[node] == rank }
  claim every node, rank in @ranks { 0 <= rank < @order.size and @order[rank] == node }

  // Each tree is connected, and they come one after another.
  claim every node, tree in @trees {
    0 <= tree < @order.size and reaches(@oriented, @order[tree], node)
  }
  claim every (a, b) in @links { @trees[a] == @trees[b] }
  claim every a in 0..@order.size {
    every b in 0..@order.size {
      if @ranks[a] <= @ranks[b] { @trees[a] <= @trees[b] }
    }
  }

  // A bridge is the only link into a run of nodes.
  claim every bridge, (from, to) in @oriented {
    @pieces.label(from) == @pieces.label(to) or every at, (a, b) in @links {
      (is_below(@ranks, @exits, to, a) != is_below(@ranks, @exits, to, b)) == (at == bridge)
    }
  }

pub spec fn Forest.size(self) -> Int { @order.size }

pub spec fn Forest.rank(self, node: Int) -> Int { @ranks.get(node) else -1 }

pub spec fn Forest.tree(self, node: Int) -> Int {
  if 0 <= node < @trees.size { @trees[node] } else { -1 }
}

pub spec fn Forest.is_bridge(self, link: (Int, Int)) -> Bool {
  @pieces.label(link.0) != @pieces.label(link.1)
}

// Whether the node is in the subtree that the link at this index leads down to.
pub spec fn Forest.is_under(self, bridge: Int, node: Int) -> Bool {
  @oriented.get(bridge) is some(link) and is_below(@ranks, @exits, link.1, node)
}

// Each piece is all on one side.
pub spec fn Forest.keeps_pieces(self, side: fn(Int) -> Bool) -> Bool {
  every a in 0..@size() {
    every b in 0..@size() {
      if @pieces.label(a) == @pieces.label(b) { side(a) == side(b) }
    }
  }
}

// The order begins with the node `first`.
internal fn Forest.new(node_count: Size, links: [(Int, Int)], first: Size = 0) -> Forest {
  proved require is_graph(node_count, links)
  claim result.links == links and result.size() == node_count
  claim if first < node_count { result.rank(first) == 0 }

  walk = Walk(node_count, links, first)
  pieces = Pieces(node_count, walk.oriented)
  proof links_stay_in_their_trees(walk)
  prove every node, tree in walk.trees { reaches(walk.oriented, walk.order[tree], node) } by {
    top_reaches_below(walk, walk.order[tree], node)
  }

  prove every bridge, (from, to) in walk.oriented {
    pieces.label(from) == pieces.label(to) or every at, (a, b) in links {
      (is_below(walk.ranks, walk.exits, to, a) != is_below(walk.ranks, walk.exits, to, b))
        == (at == bridge)
    }
  } by {
    labels_are_exact(pieces, walk.oriented)
    routes.from_here(walk.oriented, from)
    prove not reach_each_other(walk.oriented, from, to)
    bridge_is_alone(walk, bridge)
  }

  bridges = links.filter(((a, b)) => pieces.piece_of(a) != pieces.piece_of(b))
  var bridge_counts = List<Size>.filled(pieces.count, 0)
  for at, (a, b) in bridges {
    invariant every piece, count in bridge_counts { count == pieces.degree(bridges[..at], piece) }

    bridge_counts[pieces.piece_of(a)] += 1
    bridge_counts[pieces.piece_of(b)] += 1
  }

  prove every piece in 0..pieces.count {
    pieces.degree(bridges, piece) == pieces.degree(links, piece)
  }

  Forest {
    pieces,
    bridges,
    bridge_counts,
    links: proof_only(links),
    ranks: proof_only(walk.ranks),
    oriented: proof_only(walk.oriented),
    exits: proof_only(walk.exits),
    order: walk.order,
    trees: walk.trees,
  }
}

// The pieces that have just this many bridges. Leaves have one, and isolated pieces have none.
internal fn Forest.groups_with_bridges(self, count: Int) -> List<List<Int>> {
  proved require @pieces.count > 1
  claim lists_exactly(result, group => hangs_by(@size(), @links, group, count))
  claim result.size == @bridge_counts.count(found => found == count)

  wanted = @pieces.select(@bridge_counts.map(found => found == count))
  proof groups_are_exact(self, count)
  prove every group: List<Int> {
    hangs_by(@size(), @links, group, count) == @pieces.is_one_of(wanted, group)
  }

  @pieces.groups(wanted)
}

// For each node, whether a bridge joins it to this one.
pub fn Forest.bridged_to(self, node: Int) -> List<Bool> {
  claim result.size == @size()
  claim every other, flag in result { flag == has_either_way(@bridges, other, node) }

  var is_neighbor = List.filled(@order.size, false)
  for (a, b) in @bridges {
    if a == node { is_neighbor[b] = true }
    if b == node { is_neighbor[a] = true }
  }

  is_neighbor
}
