// What the package's promises mean. Claims are stated in these terms, and none of this is built.

pub module

pub spec data Route { nodes: List<Int> }

pub spec fn Route.leads(self, links: [(Int, Int)], from: Int, to: Int) -> Bool {
  @nodes.size > 0
    and @nodes[0] == from
    and @nodes[@nodes.size - 1] == to
    and every at in 1..@nodes.size { links.has((@nodes[at - 1], @nodes[at])) }
}

pub spec fn reaches(links: [(Int, Int)], from: Int, to: Int) -> Bool {
  opaque
  any route: Route { route.leads(links, from, to) }
}

pub spec fn all_reach_all(node_count: Int, links: [(Int, Int)]) -> Bool {
  every from in 0..node_count {
    every to in 0..node_count { reaches(links, from, to) }
  }
}

pub spec fn flipped(links: [(Int, Int)]) -> List<(Int, Int)> {
  links.map(((from, to)) => (to, from))
}

pub spec fn both_ways(links: [(Int, Int)]) -> List<(Int, Int)> { links + flipped(links) }

pub spec fn has_either_way(links: [(Int, Int)], a: Int, b: Int) -> Bool {
  links.has((a, b)) or links.has((b, a))
}

// The two-way links connect all the nodes, and still do without any one of them.
pub spec fn survives_any_loss(node_count: Int, links: [(Int, Int)]) -> Bool {
  all_reach_all(node_count, both_ways(links))
    and every lost in 0..links.size { all_reach_all(node_count, both_ways(links.without(lost))) }
}

// No list of fewer than `count` new one-way links lets every node reach every other.
pub spec fn needs_one_way(node_count: Int, links: [(Int, Int)], count: Int) -> Bool {
  every other: List<(Int, Int)> {
    if all_reach_all(node_count, links + other) { other.size >= count }
  }
}

// No list of fewer than `count` new two-way links lets the network survive any one loss.
pub spec fn needs_two_way(node_count: Int, links: [(Int, Int)], count: Int) -> Bool {
  every other: List<(Int, Int)> {
    if survives_any_loss(node_count, links + other) { other.size >= count }
  }
}

// Both ends of each link are nodes of the graph.
pub spec fn are_within(node_count: Int, links: [(Int, Int)]) -> Bool {
  every (from, to) in links { 0 <= from < node_count and 0 <= to < node_count }
}

pub spec fn are_nodes(node_count: Int, entries: [Int]) -> Bool {
  every node in entries { 0 <= node < node_count }
}

// Each link joins two different nodes of the graph.
pub spec fn join_real_nodes(node_count: Int, links: [(Int, Int)]) -> Bool {
  every (from, to) in links {
    0 <= from < node_count and 0 <= to < node_count and from != to
  }
}

// No added two-way link runs beside an old one, or beside another that's added.
pub spec fn are_all_new(links: [(Int, Int)], added: [(Int, Int)]) -> Bool {
  every j, (a, b) in added {
    not has_either_way(links, a, b)
      and every i in 0..j { added[i] != (a, b) and added[i] != (b, a) }
  }
}

// The group is one of several pieces. It lists, in order, all the nodes that go with its first.
pub spec fn is_piece(node_count: Int, group: [Int], go_together: fn(Int, Int) -> Bool) -> Bool {
  group.size > 0
    and (every j, node in group {
      0 <= node < node_count and every i in 0..j { group[i] < node }
    })
    and (every node in 0..node_count { group.has(node) == go_together(group[0], node) })
    and any node in 0..node_count { not group.has(node) }
}

pub spec fn reach_each_other(links: [(Int, Int)], a: Int, b: Int) -> Bool {
  reaches(links, a, b) and reaches(links, b, a)
}

pub spec fn is_source(node_count: Int, links: [(Int, Int)], group: [Int]) -> Bool {
  is_piece(node_count, group, (a, b) => reach_each_other(links, a, b))
    and every (from, to) in links { group.has(from) or not group.has(to) }
}

pub spec fn is_sink(node_count: Int, links: [(Int, Int)], group: [Int]) -> Bool {
  is_piece(node_count, group, (a, b) => reach_each_other(links, a, b))
    and every (from, to) in links { group.has(to) or not group.has(from) }
}

// The two-way links connect the two nodes, and still do without any one of them.
pub spec fn stay_connected(links: [(Int, Int)], a: Int, b: Int) -> Bool {
  reaches(both_ways(links), a, b)
    and every lost in 0..links.size { reaches(both_ways(links.without(lost)), a, b) }
}

// The group is a piece that has just `count` two-way links to the rest.
pub spec fn hangs_by(node_count: Int, links: [(Int, Int)], group: [Int], count: Int) -> Bool {
  is_piece(node_count, group, (a, b) => stay_connected(links, a, b))
    and links.count(link => group.has(link.0) != group.has(link.1)) == count
}

// Every wanted group is listed and no other is. Each is there once, in order of their first nodes.
pub spec fn lists_exactly(groups: [List<Int>], is_wanted: fn([Int]) -> Bool) -> Bool {
  (every group: List<Int> { groups.has(group) == is_wanted(group) }) and every j, group in groups {
    group.size > 0 and every i in 0..j { groups[i].size > 0 and groups[i][0] < group[0] }
  }
}

// With no scores, every node's is 0.
pub spec fn score_of(scores: [Int], node: Int) -> Int { scores.get(node) else 0 }

pub spec fn total_score(scores: [Int], links: [(Int, Int)]) -> Int {
  links.sum(link => score_of(scores, link.0)) + links.sum(link => score_of(scores, link.1))
}

// No list of as many one-way links lets every node reach every other, and scores higher. This is
// `has_best_ends_one_way` with no node closed. It stays for users' programs, and the plan claims it
// of its weights.
pub spec fn scores_best_one_way(
  node_count: Int,
  links: [(Int, Int)],
  scores: [Int],
  added: [(Int, Int)],
) -> Bool {
  every other: List<(Int, Int)> {
    if other.size == added.size
        and are_within(node_count, other)
        and all_reach_all(node_count, links + other) {
      total_score(scores, other) <= total_score(scores, added)
    }
  }
}

// No list of as many two-way links lets the network survive any one loss, and scores higher. Unless
// there are just two nodes, the lists that have a parallel link don't count. This is
// `has_best_ends_two_way` with no node closed, and stays for the same reasons.
pub spec fn scores_best_two_way(
  node_count: Int,
  links: [(Int, Int)],
  scores: [Int],
  added: [(Int, Int)],
) -> Bool {
  every other: List<(Int, Int)> {
    if other.size == added.size
        and are_within(node_count, other)
        and survives_any_loss(node_count, links + other)
        and (node_count == 2 or are_all_new(links, other)) {
      total_score(scores, other) <= total_score(scores, added)
    }
  }
}

pub spec fn keep_off(closed: [Int], links: [(Int, Int)]) -> Bool {
  every (from, to) in links { not closed.has(from) and not closed.has(to) }
}

// No group is all closed.
pub spec fn have_open_nodes(closed: [Int], groups: [List<Int>]) -> Bool {
  every group in groups {
    any node in group { not closed.has(node) }
  }
}

// How many of the links' ends are at closed nodes.
pub spec fn closed_ends(closed: [Int], links: [(Int, Int)]) -> Int {
  links.count(link => closed.has(link.0)) + links.count(link => closed.has(link.1))
}

// `other` has fewer ends at closed nodes than `added`, or has as many and scores higher.
pub spec fn has_better_ends(
  other: [(Int, Int)],
  added: [(Int, Int)],
  scores: [Int],
  closed: [Int],
) -> Bool {
  closed_ends(closed, other) < closed_ends(closed, added)
    or (closed_ends(closed, other) == closed_ends(closed, added)
      and total_score(scores, other) > total_score(scores, added))
}

// No list of as many one-way links lets every node reach every other, and has better ends.
pub spec fn has_best_ends_one_way(
  node_count: Int,
  links: [(Int, Int)],
  scores: [Int],
  closed: [Int],
  added: [(Int, Int)],
) -> Bool {
  every other: List<(Int, Int)> {
    if other.size == added.size
        and are_within(node_count, other)
        and all_reach_all(node_count, links + other) {
      not has_better_ends(other, added, scores, closed)
    }
  }
}

// No list of as many two-way links lets the network survive any one loss, and has better ends.
// Unless there are just two nodes, the lists that have a parallel link don't count.
pub spec fn has_best_ends_two_way(
  node_count: Int,
  links: [(Int, Int)],
  scores: [Int],
  closed: [Int],
  added: [(Int, Int)],
) -> Bool {
  every other: List<(Int, Int)> {
    if other.size == added.size
        and are_within(node_count, other)
        and survives_any_loss(node_count, links + other)
        and (node_count == 2 or are_all_new(links, other)) {
      not has_better_ends(other, added, scores, closed)
    }
  }
}
