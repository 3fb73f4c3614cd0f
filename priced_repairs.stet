// The four calls that take prices. Each starts from the unpriced repair, and makes it cheaper.

part of fewestlinks

// A link to add. It has `from`, `to`, `is_parallel` and `price`.
pub type PricedLink<Node> = additions.PricedLink<Node>

// A DirectedRepair, with prices.
pub data PricedDirectedRepair<Node> {
  additions: List<PricedLink<Node>>,
  total_price: Int,
  sources: List<List<Node>>,
  sinks: List<List<Node>>,
}

pub fn PricedDirectedRepair.lower_bound(self) -> Int {
  claim never panics

  max(@sources.size, @sinks.size)
}

// Like `repair_directed`, but a low total price comes before the scores. `price(from, to)` is what
// a new link would cost. It's only asked about two different nodes, and has to give the same answer
// each time. No price gets the `closed` nodes more ends than they have without prices.
//
// A cheaper repair may exist, but not one that replaces a single link, or hands round the
// destinations of two or three.
pub fn repair_directed_priced(
  node_count: Size,
  links: [(Int, Int)],
  price: fn(Int, Int) -> u32,
  scores: [Int] = [],
  closed: [Int] = [],
) -> PricedDirectedRepair<Int> fails Problem {
  claim succeeds == is_acceptable(node_count, links, scores, closed)
  claim if fails Problem(problem) { problem.describes(node_count, links, scores, closed) }

  claim if succeeds { needs_one_way(node_count, links, result.additions.size) }
  claim if succeeds { result.additions.size == result.lower_bound() }
  claim if succeeds {
    result.total_price == result.additions.sum(link => link.price)
  }

  claim if succeeds {
    spec plain = repair_directed(node_count, links, scores, closed)
    result.sources == plain.sources
      and result.sinks == plain.sinks
      and is_priced_repair(
        node_count,
        links,
        scores,
        plain.additions,
        result.additions,
        :one_way,
        prices_of(own_numbers(node_count), price).closing(closed),
      )
  }

  unpriced = repair_directed(node_count, links, scores, closed)
  nodes = own_numbers(node_count)
  priced =
    cheaper.priced_additions(links, unpriced.additions, scores, closed, :one_way, nodes, price)
  PricedDirectedRepair {
    total_price: sum_prices(priced),
    additions: priced,
    sources: unpriced.sources,
    sinks: unpriced.sinks,
  }
}

// An UndirectedRepair, with prices.
pub data PricedUndirectedRepair<Node> {
  additions: List<PricedLink<Node>>,
  total_price: Int,
  leaves: List<List<Node>>,
  isolated: List<List<Node>>,
}

pub fn PricedUndirectedRepair.lower_bound(self) -> Int {
  claim never panics

  @leaves.size.ceil_div(2) + @isolated.size
}

// Like `repair_undirected`, but a low total price comes before the scores. `price(a, b)` is what a
// new link would cost. It's only asked with `a < b`, and has to give the same answer each time. No
// price gets the `closed` nodes more ends than they have without prices.
//
// A cheaper repair may exist, but not one that replaces a single link, or pairs up the ends of two
// differently, unless that takes a parallel link.
pub fn repair_undirected_priced(
  node_count: Size,
  links: [(Int, Int)],
  price: fn(Int, Int) -> u32,
  scores: [Int] = [],
  closed: [Int] = [],
) -> PricedUndirectedRepair<Int> fails Problem {
  claim succeeds == is_acceptable(node_count, links, scores, closed)
  claim if fails Problem(problem) { problem.describes(node_count, links, scores, closed) }

  claim if succeeds { needs_two_way(node_count, links, result.additions.size) }
  claim if succeeds { result.additions.size == result.lower_bound() }
  claim if succeeds {
    result.total_price == result.additions.sum(link => link.price)
  }

  claim if succeeds {
    spec plain = repair_undirected(node_count, links, scores, closed)
    result.leaves == plain.leaves
      and result.isolated == plain.isolated
      and is_priced_repair(
        node_count,
        links,
        scores,
        plain.additions,
        result.additions,
        :two_way,
        prices_of(own_numbers(node_count), price).closing(closed),
      )
  }

  unpriced = repair_undirected(node_count, links, scores, closed)
  nodes = own_numbers(node_count)
  priced =
    cheaper.priced_additions(links, unpriced.additions, scores, closed, :two_way, nodes, price)
  PricedUndirectedRepair {
    total_price: sum_prices(priced),
    additions: priced,
    leaves: unpriced.leaves,
    isolated: unpriced.isolated,
  }
}

// Like `repair_directed_priced`, for nodes that have names. `price` is given the names.
pub fn repair_directed_named_priced<Node: Key + Copy + Owned>(
  nodes: [Node],
  links: [(Node, Node)],
  price: fn(Node, Node) -> u32,
  scores: [Int] = [],
  closed: [Node] = [],
) -> PricedDirectedRepair<Node> fails Problem {
  claim succeeds == is_acceptable_named(nodes, links, scores, closed)
  claim if fails Problem(problem) { problem.describes_named(nodes, links, scores, closed) }

  claim if succeeds { result.additions.size == result.lower_bound() }
  claim if succeeds {
    result.total_price == result.additions.sum(link => link.price)
  }

  claim if succeeds {
    spec plain =
      repair_directed(nodes.size, numbered(nodes, links), scores, numbers_of(nodes, closed))
    are_same_groups(nodes, result.sources, plain.sources)
      and are_same_groups(nodes, result.sinks, plain.sinks)
      and is_priced_repair(
        nodes.size,
        numbered(nodes, links),
        scores,
        plain.additions,
        numbered_additions(nodes, result.additions),
        :one_way,
        prices_of(nodes, price).closing(numbers_of(nodes, closed)),
      )
  }

  input = number_input(nodes, links, closed)
  unpriced = repair_directed(nodes.size, input.links, scores, input.closed)

  // The groups hold only nodes, so they can be named. A user's release needs to be told that.
  prove every group in unpriced.sources { are_nodes(nodes.size, group) }
  prove every group in unpriced.sinks { are_nodes(nodes.size, group) }
  priced = cheaper.priced_additions(
    input.links, unpriced.additions, scores, input.closed, :one_way, nodes, price,
  )
  named = name_priced_links(nodes, priced)
  prove numbered_additions(nodes, named) == priced
  PricedDirectedRepair {
    total_price: sum_prices(named),
    additions: named,
    sources: name_groups(nodes, unpriced.sources),
    sinks: name_groups(nodes, unpriced.sinks),
  }
}

// Like `repair_undirected_priced`, for nodes that have names. `price` is given the names, and the
// one that comes earlier in `nodes` is first.
pub fn repair_undirected_named_priced<Node: Key + Copy + Owned>(
  nodes: [Node],
  links: [(Node, Node)],
  price: fn(Node, Node) -> u32,
  scores: [Int] = [],
  closed: [Node] = [],
) -> PricedUndirectedRepair<Node> fails Problem {
  claim succeeds == is_acceptable_named(nodes, links, scores, closed)
  claim if fails Problem(problem) { problem.describes_named(nodes, links, scores, closed) }

  claim if succeeds { result.additions.size == result.lower_bound() }
  claim if succeeds {
    result.total_price == result.additions.sum(link => link.price)
  }

  claim if succeeds {
    spec plain =
      repair_undirected(nodes.size, numbered(nodes, links), scores, numbers_of(nodes, closed))
    are_same_groups(nodes, result.leaves, plain.leaves)
      and are_same_groups(nodes, result.isolated, plain.isolated)
      and is_priced_repair(
        nodes.size,
        numbered(nodes, links),
        scores,
        plain.additions,
        numbered_additions(nodes, result.additions),
        :two_way,
        prices_of(nodes, price).closing(numbers_of(nodes, closed)),
      )
  }

  input = number_input(nodes, links, closed)
  unpriced = repair_undirected(nodes.size, input.links, scores, input.closed)

  // The groups hold only nodes, so they can be named. A user's release needs to be told that.
  prove every group in unpriced.leaves { are_nodes(nodes.size, group) }
  prove every group in unpriced.isolated { are_nodes(nodes.size, group) }
  priced = cheaper.priced_additions(
    input.links, unpriced.additions, scores, input.closed, :two_way, nodes, price,
  )
  named = name_priced_links(nodes, priced)
  prove numbered_additions(nodes, named) == priced
  PricedUndirectedRepair {
    total_price: sum_prices(named),
    additions: named,
    leaves: name_groups(nodes, unpriced.leaves),
    isolated: name_groups(nodes, unpriced.isolated),
  }
}
