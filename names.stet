// Translates between nodes' names and their numbers. A node's number is its place in the list.

pub module

import ./additions { NewLink, PricedLink }

// It's -1 for a name that isn't a node's.
pub spec fn number_of<Node: Key + Copy + Owned>(nodes: [Node], name: Node) -> Int {
  nodes.find_where(node => node == name) else -1
}

pub spec fn numbers_of<Node: Key + Copy + Owned>(nodes: [Node], names: [Node]) -> List<Int> {
  names.map(name => number_of(nodes, name))
}

pub spec fn numbered<Node: Key + Copy + Owned>(
  nodes: [Node],
  links: [(Node, Node)],
) -> List<(Int, Int)> {
  links.map(((from, to)) => (number_of(nodes, from), number_of(nodes, to)))
}

pub spec fn numbered_additions<Node: Key + Copy + Owned>(
  nodes: [Node],
  additions: [PricedLink<Node>],
) -> List<PricedLink<Int>> {
  additions.map(link => PricedLink {
    from: number_of(nodes, link.from),
    to: number_of(nodes, link.to),
    is_parallel: link.is_parallel,
    price: link.price,
  })
}

// Numbered nodes have their numbers as their names.
pub fn own_numbers(node_count: Size) -> List<Int> {
  claim result.size == node_count and every at, name in result { name == at }

  List.filled_by(node_count, node => node)
}

// None of the first `count` names is an earlier node's too.
pub spec fn are_distinct<Node: Key + Copy + Owned>(nodes: [Node], count: Int) -> Bool {
  every at, name in nodes { at >= count or number_of(nodes, name) == at }
}

// The two lists have the same links with the same flags, in the same order.
pub spec fn are_same_links<Node: Key + Copy + Owned>(
  nodes: [Node],
  named: [NewLink<Node>],
  links: [NewLink<Int>],
) -> Bool {
  named.size == links.size and every at, link in links {
    number_of(nodes, named[at].from) == link.from
      and number_of(nodes, named[at].to) == link.to
      and named[at].is_parallel == link.is_parallel
  }
}

// The two lists have the same groups of nodes, in the same order.
pub spec fn are_same_groups<Node: Key + Copy + Owned>(
  nodes: [Node],
  named: [List<Node>],
  groups: [List<Int>],
) -> Bool {
  named.size == groups.size and every at, group in groups {
    named[at].size == group.size
      and every i, node in group { number_of(nodes, named[at][i]) == node }
  }
}

internal fn name_links<Node: Copy + Owned>(
  nodes: [Node],
  links: [NewLink<Int>],
) -> List<NewLink<Node>> {
  proved require every link in links { 0 <= link.from < nodes.size and 0 <= link.to < nodes.size }

  links.map(link => NewLink {
    from: nodes[link.from],
    to: nodes[link.to],
    is_parallel: link.is_parallel,
  })
}

internal fn name_priced_links<Node: Copy + Owned>(
  nodes: [Node],
  links: [PricedLink<Int>],
) -> List<PricedLink<Node>> {
  proved require every link in links { 0 <= link.from < nodes.size and 0 <= link.to < nodes.size }

  links.map(link => PricedLink {
    from: nodes[link.from],
    to: nodes[link.to],
    is_parallel: link.is_parallel,
    price: link.price,
  })
}

internal fn name_groups<Node: Copy + Owned>(
  nodes: [Node],
  groups: [List<Int>],
) -> List<List<Node>> {
  proved require every group in groups {
    every node in group { 0 <= node < nodes.size }
  }

  groups.map(group => group.map(node => nodes[node]))
}
