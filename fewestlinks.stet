// Proposes the fewest new links that let every node reach every other, or that let an undirected
// network survive the loss of any one link.
//
// This file has the four unpriced calls. Their priced forms are in priced_repairs.stet, and
// input.stet says which input is valid.

pub module

part input, older_terms, priced_repairs

import ./additions { are_flagged_exactly, flag_parallel, pairs, sum_prices }
import ./changes { is_priced_repair, is_repair, prices_of }
import ./cheaper
import ./directed
import ./meaning {
  all_reach_all, are_nodes, are_within, hangs_by, has_best_ends_one_way, has_best_ends_two_way,
  have_open_nodes, is_sink, is_source, join_real_nodes, keep_off, lists_exactly, needs_one_way,
  needs_two_way, survives_any_loss,
}
import ./names {
  are_distinct, are_same_groups, are_same_links, name_groups, name_links, name_priced_links,
  numbered, numbered_additions, numbers_of, own_numbers,
}
import ./preferences { Preferences }
import ./proofs/weights {
  heaviest_is_best_one_way, heaviest_is_best_two_way, keeping_off_counts_none,
}
import ./size_limit
import ./undirected

// A graph may have this many nodes and links together, which is 2^29.
pub const max_size = size_limit.max_size

// Why a graph was refused.
pub type Problem =
  | too_large                        // The nodes and links together number more than `max_size`.
  | unknown_node(link: Int)          // The link at this index has an end that isn't a node.
  | wrong_score_count                // There are scores, but not one for each node.
  | repeated_node(node: Int)         // The name at this index is also an earlier node's.
  | unknown_closed_node(entry: Int)  // The closed list's entry at this index isn't a node.

Problem is Shown {
  fn text(self) -> Text {
    match self {
      :too_large => "the graph has more than {max_size} nodes and links"
      :unknown_node(link) => "the link at index {link} has an end that isn't a node"
      :wrong_score_count => "there has to be one score for each node, or none at all"
      :repeated_node(node) => "the node at index {node} has the same name as an earlier one"
      :unknown_closed_node(entry) => "the entry at index {entry} of the closed list isn't a node"
    }
  }
}

// A link to add. It has `from`, `to` and `is_parallel`.
pub type NewLink<Node> = additions.NewLink<Node>

// A piece is a largest group of nodes that can all reach each other. One that's cut off from the
// rest is both a source and a sink, and a graph that's all one piece has neither.
pub data DirectedRepair<Node> {
  additions: List<NewLink<Node>>,
  sources: List<List<Node>>,  // The pieces that no link enters.
  sinks: List<List<Node>>,    // The pieces that no link leaves.
}

// Each source needs a new link in and each sink a new link out, and a link serves one of each.
pub fn DirectedRepair.lower_bound(self) -> Int {
  claim never panics

  max(@sources.size, @sinks.size)
}

// Proposes the fewest one-way links that let every node reach every other. The nodes are
// `0..node_count`, and each link is a `(from, to)` pair. `scores` has a number for each node, and
// no repair of the same size has a higher total score at its links' ends.
//
// Keeping off the `closed` nodes comes before the scores. They only get a link if some source or
// sink has no open node, and then as few ends as there can be.
pub fn repair_directed(
  node_count: Size,
  links: [(Int, Int)],
  scores: [Int] = [],
  closed: [Int] = [],
) -> DirectedRepair<Int> fails Problem {
  claim never panics
  claim terminates
  claim succeeds == is_acceptable(node_count, links, scores, closed)
  claim if fails Problem(problem) { problem.describes(node_count, links, scores, closed) }

  claim if succeeds { all_reach_all(node_count, links + pairs(result.additions)) }
  claim if succeeds { needs_one_way(node_count, links, result.additions.size) }
  claim if succeeds { result.additions.size <= node_count }
  claim if succeeds { result.additions.size == result.lower_bound() }
  claim if succeeds {
    result.additions.size == max(result.sources.size, result.sinks.size)
  }

  claim if succeeds and all_reach_all(node_count, links) { result.additions.is_empty() }
  claim if succeeds {
    has_best_ends_one_way(node_count, links, scores, closed, pairs(result.additions))
  }

  // A frozen page is never touched, unless a source or a sink has no other kind.
  claim if succeeds
      and have_open_nodes(closed, result.sources)
      and have_open_nodes(closed, result.sinks) {
    keep_off(closed, pairs(result.additions))
  }

  claim if succeeds { join_real_nodes(node_count, pairs(result.additions)) }
  claim if succeeds { are_flagged_exactly(links, result.additions, :one_way) }
  claim if succeeds {
    every link in result.additions { not link.is_parallel }
  }

  claim if succeeds {
    lists_exactly(result.sources, group => is_source(node_count, links, group))
  }

  claim if succeeds {
    lists_exactly(result.sinks, group => is_sink(node_count, links, group))
  }

  check_input(node_count, links, scores, closed)
  preferences = Preferences(node_count, scores, closed)
  plan = directed.plan(node_count, links, preferences)
  proof heaviest_is_best_one_way(node_count, links, preferences, plan.links)
  proof directed.shortest_wastes_nothing(node_count, links, plan.links)
  flagged = flag_parallel(node_count, links, plan.links, :one_way)

  // If the graph already qualifies, the empty list is a repair, and none is shorter than ours.
  spec nothing_more: List<(Int, Int)> = []
  prove links + nothing_more == links
  DirectedRepair { additions: flagged, sources: plan.sources, sinks: plan.sinks }
}

// Here a piece is a largest group of nodes that stay connected whichever link is lost. A graph
// that's all one piece has no leaves, and that piece doesn't count as isolated.
pub data UndirectedRepair<Node> {
  additions: List<NewLink<Node>>,
  leaves: List<List<Node>>,    // The pieces that have just one link to the rest.
  isolated: List<List<Node>>,  // The pieces that have none.
}

// Each leaf needs one end of a new link and each isolated piece needs two, and a link has two ends.
pub fn UndirectedRepair.lower_bound(self) -> Int {
  claim never panics

  @leaves.size.ceil_div(2) + @isolated.size
}

// Proposes the fewest two-way links that keep all the nodes connected whichever link is lost. The
// nodes are `0..node_count`. List each link once, since a repeat counts as a second link.
//
// Unless there are just two nodes, no parallel link is proposed. `scores` has a number for each
// node, and no such repair of the same size has a higher total score at its links' ends.
//
// Keeping off the `closed` nodes comes before the scores. They only get a link if no such repair
// keeps off them, and then as few ends as there can be.
pub fn repair_undirected(
  node_count: Size,
  links: [(Int, Int)],
  scores: [Int] = [],
  closed: [Int] = [],
) -> UndirectedRepair<Int> fails Problem {
  claim never panics
  claim terminates
  claim succeeds == is_acceptable(node_count, links, scores, closed)
  claim if fails Problem(problem) { problem.describes(node_count, links, scores, closed) }

  claim if succeeds {
    survives_any_loss(node_count, links + pairs(result.additions))
  }

  claim if succeeds { needs_two_way(node_count, links, result.additions.size) }
  claim if succeeds { result.additions.size <= node_count }
  claim if succeeds { result.additions.size == result.lower_bound() }
  claim if succeeds {
    result.additions.size == (result.leaves.size + 1) / 2 + result.isolated.size
  }

  claim if succeeds and survives_any_loss(node_count, links) { result.additions.is_empty() }
  claim if succeeds {
    has_best_ends_two_way(node_count, links, scores, closed, pairs(result.additions))
  }

  // A full switch never gets a cable if as few cables, none of them parallel, could do without it.
  claim if succeeds and not keep_off(closed, pairs(result.additions)) {
    every other: List<(Int, Int)> {
      if other.size == result.additions.size and is_repair(node_count, links, other, :two_way) {
        not keep_off(closed, other)
      }
    }
  }

  claim if succeeds { join_real_nodes(node_count, pairs(result.additions)) }
  claim if succeeds { are_flagged_exactly(links, result.additions, :two_way) }
  claim if succeeds and node_count != 2 {
    every link in result.additions { not link.is_parallel }
  }

  claim if succeeds {
    lists_exactly(result.leaves, group => hangs_by(node_count, links, group, 1))
  }

  claim if succeeds {
    lists_exactly(result.isolated, group => hangs_by(node_count, links, group, 0))
  }

  check_input(node_count, links, scores, closed)
  preferences = Preferences(node_count, scores, closed)
  plan = undirected.plan(node_count, links, preferences)
  proof heaviest_is_best_two_way(node_count, links, preferences, plan.links)
  proof keeping_off_counts_none(closed)
  flagged = flag_parallel(node_count, links, plan.links, :two_way)

  // If the graph already qualifies, the empty list is a repair, and none is shorter than ours.
  spec nothing_more: List<(Int, Int)> = []
  prove links + nothing_more == links
  UndirectedRepair { additions: flagged, leaves: plan.leaves, isolated: plan.isolated }
}

// Like `repair_directed`, for nodes that have names. `scores` is in the same order as `nodes`,
// and `closed` lists names.
pub fn repair_directed_named<Node: Key + Copy + Owned>(
  nodes: [Node],
  links: [(Node, Node)],
  scores: [Int] = [],
  closed: [Node] = [],
) -> DirectedRepair<Node> fails Problem {
  claim never panics
  claim terminates
  claim succeeds == is_acceptable_named(nodes, links, scores, closed)
  claim if fails Problem(problem) { problem.describes_named(nodes, links, scores, closed) }

  claim if succeeds { result.additions.size == result.lower_bound() }

  // It's the repair of the same graph in numbers, so it keeps all of that one's promises.
  claim if succeeds {
    spec in_numbers =
      repair_directed(nodes.size, numbered(nodes, links), scores, numbers_of(nodes, closed))
    are_same_links(nodes, result.additions, in_numbers.additions)
      and are_same_groups(nodes, result.sources, in_numbers.sources)
      and are_same_groups(nodes, result.sinks, in_numbers.sinks)
  }

  claim if succeeds {
    every link in result.additions {
      nodes.has(link.from) and nodes.has(link.to) and link.from != link.to
    }
  }

  input = number_input(nodes, links, closed)
  repair = repair_directed(nodes.size, input.links, scores, input.closed)
  DirectedRepair {
    additions: name_links(nodes, repair.additions),
    sources: name_groups(nodes, repair.sources),
    sinks: name_groups(nodes, repair.sinks),
  }
}

// Like `repair_undirected`, for nodes that have names. `scores` is in the same order as `nodes`,
// and `closed` lists names.
pub fn repair_undirected_named<Node: Key + Copy + Owned>(
  nodes: [Node],
  links: [(Node, Node)],
  scores: [Int] = [],
  closed: [Node] = [],
) -> UndirectedRepair<Node> fails Problem {
  claim never panics
  claim terminates
  claim succeeds == is_acceptable_named(nodes, links, scores, closed)
  claim if fails Problem(problem) { problem.describes_named(nodes, links, scores, closed) }

  claim if succeeds { result.additions.size == result.lower_bound() }

  // It's the repair of the same graph in numbers, so it keeps all of that one's promises.
  claim if succeeds {
    spec in_numbers =
      repair_undirected(nodes.size, numbered(nodes, links), scores, numbers_of(nodes, closed))
    are_same_links(nodes, result.additions, in_numbers.additions)
      and are_same_groups(nodes, result.leaves, in_numbers.leaves)
      and are_same_groups(nodes, result.isolated, in_numbers.isolated)
  }

  claim if succeeds {
    every link in result.additions {
      nodes.has(link.from) and nodes.has(link.to) and link.from != link.to
    }
  }

  input = number_input(nodes, links, closed)
  repair = repair_undirected(nodes.size, input.links, scores, input.closed)
  UndirectedRepair {
    additions: name_links(nodes, repair.additions),
    leaves: name_groups(nodes, repair.leaves),
    isolated: name_groups(nodes, repair.isolated),
  }
}
