// Turns the links of a plan into the ones that the user is given.

pub module

import ./changes { price_of, prices_of }
import ./meaning { are_within, join_real_nodes }
import ./size_limit { max_size }

pub data NewLink<Node> {
  from: Node,
  to: Node,
  is_parallel: Bool,  // It repeats one of the graph's links, or an earlier addition.
}

pub data PricedLink<Node> { from: Node, to: Node, is_parallel: Bool, price: u32 }

pub type Direction = one_way | two_way

pub spec fn pairs(additions: [NewLink<Int>]) -> List<(Int, Int)> {
  additions.map(link => (link.from, link.to))
}

pub spec fn without_prices<Node: Copy + Owned>(
  additions: [PricedLink<Node>],
) -> List<NewLink<Node>> {
  additions.map(link => NewLink { from: link.from, to: link.to, is_parallel: link.is_parallel })
}

pub spec fn priced_pairs(additions: [PricedLink<Int>]) -> List<(Int, Int)> {
  additions.map(link => (link.from, link.to))
}

// An addition is flagged exactly when the graph, with the additions before it, has that link.
pub spec fn are_flagged_exactly(
  links: [(Int, Int)],
  additions: [NewLink<Int>],
  direction: Direction,
) -> Bool {
  every at, link in additions {
    link.is_parallel == has_link(links + pairs(additions)[..at], link.from, link.to, direction)
  }
}

pub spec fn has_link(links: [(Int, Int)], from: Int, to: Int, direction: Direction) -> Bool {
  links.has((from, to)) or (direction == :two_way and links.has((to, from)))
}

internal fn flag_parallel(
  node_count: Size,
  links: [(Int, Int)],
  proposed: [(Int, Int)],
  direction: Direction,
) -> List<NewLink<Int>> {
  proved require are_within(node_count, links) and are_within(node_count, proposed)
  claim pairs(result) == proposed
  claim are_flagged_exactly(links, result, direction)

  var present = links_among_ends(node_count, links, proposed), additions = List<NewLink<Int>>()
  for at, (from, to) in proposed {
    invariant additions.size == at
    invariant every i, link in additions {
      (link.from, link.to) == proposed[i]
        and link.is_parallel == has_link(links + proposed[..i], link.from, link.to, direction)
    }

    invariant every (a, b) in proposed {
      present.has((a, b)) == (links.has((a, b)) or proposed[..at].has((a, b)))
        and present.has((b, a)) == (links.has((b, a)) or proposed[..at].has((b, a)))
    }

    is_parallel = present.has((from, to)) or (direction == :two_way and present.has((to, from)))
    additions.push(NewLink { from, to, is_parallel })
    present.add((from, to))
  }

  additions
}

// The user's function is given the ends' names, and a two-way link's earlier node comes first.
internal fn ask_price<Node: Copy + Owned>(
  link: (Int, Int),
  direction: Direction,
  nodes: [Node],
  price: fn(Node, Node) -> u32,
) -> u32 {
  proved require join_real_nodes(nodes.size, [link])
  claim result == price_of(link, direction, prices_of(nodes, price))

  (from, to) = if direction == :two_way and link.1 < link.0 { (link.1, link.0) } else { link }
  call_price(price, nodes[from], nodes[to])
}

// A claim can't ask whether a parameter's call returns, but it can ask that of this.
internal fn call_price<Node: Copy + Owned>(
  price: fn(Node, Node) -> u32,
  from: Node,
  to: Node,
) -> u32 {
  price(from, to)
}

internal fn with_prices<Node: Copy + Owned>(
  additions: [NewLink<Int>],
  direction: Direction,
  nodes: [Node],
  price: fn(Node, Node) -> u32,
) -> List<PricedLink<Int>> {
  proved require join_real_nodes(nodes.size, pairs(additions))
  claim without_prices(result) == additions and priced_pairs(result) == pairs(additions)
  claim every link in result {
    link.price == price_of((link.from, link.to), direction, prices_of(nodes, price))
  }

  additions.map(link => PricedLink {
    from: link.from,
    to: link.to,
    is_parallel: link.is_parallel,
    price: ask_price((link.from, link.to), direction, nodes, price),
  })
}

internal fn sum_prices<Node: Copy + Owned>(additions: [PricedLink<Node>]) -> Int {
  proved require additions.size <= max_size
  claim result == additions.sum(link => link.price)

  var total = 0
  for link in additions { total += link.price }

  total
}

// The only links that a proposal could repeat. A large graph's other links are never hashed.
fn links_among_ends(
  node_count: Size,
  links: [(Int, Int)],
  proposed: [(Int, Int)],
) -> Set<(Int, Int)> {
  proved require are_within(node_count, links) and are_within(node_count, proposed)
  claim every (a, b) in proposed {
    result.has((a, b)) == links.has((a, b)) and result.has((b, a)) == links.has((b, a))
  }

  var is_end = List.filled(node_count, false), found = Set<(Int, Int)>()
  for at, (a, b) in proposed {
    invariant every (c, d) in proposed[..at] { is_end.get(c) == true and is_end.get(d) == true }

    is_end[a] = true
    is_end[b] = true
  }

  for at, (a, b) in links {
    invariant every (c, d) in proposed {
      found.has((c, d)) == links[..at].has((c, d)) and found.has((d, c)) == links[..at].has((d, c))
    }

    if is_end[a] and is_end[b] { found.add((a, b)) }
  }

  found
}
