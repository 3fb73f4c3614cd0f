import fewestlinks { PricedLink, repair_directed_named_priced, repair_undirected_named_priced }
import random
import ./model { Link }
import ./prices { never_asked, random_table }

test "a one-way price is given the names, in the link's direction" {
  pages: List<Text> = ["home", "shop", "blog", "item", "post"]
  links: List<(Text, Text)> = [
    ("home", "shop"),
    ("shop", "home"),
    ("home", "blog"),
    ("blog", "home"),
    ("item", "shop"),
    ("post", "blog"),
  ]

  repair = repair_directed_named_priced(
    pages,
    links,
    (from, to) => if "{from} {to}" is "shop item" | "blog post" { 1 } else { 10 },
    [900, 400, 300, 5, 5],
  )

  expect repair.additions.sorted_by(link => link.from[..]) == [
    PricedLink<Text> { from: "blog", to: "post", is_parallel: false, price: 1 },
    PricedLink<Text> { from: "shop", to: "item", is_parallel: false, price: 1 },
  ]
  expect repair.total_price == 2 and repair.sources == [["item"], ["post"]]
}

test "a two-way price is asked for with the earlier-listed name first" {
  repair = repair_undirected_named_priced(
    ['z', 'm', 'a'],
    [('z', 'm'), ('m', 'a')],
    (first, second) => if (first, second) == ('z', 'a') { 100 } else { 1 },
    each([0, 0, 0], [0, 0, 9]),
  )

  expect repair.additions.map(link => (min(link.from, link.to), max(link.from, link.to)))
    == [('a', 'z')]
  expect repair.total_price == 100
}

test "no price is asked for if a named graph qualifies or is refused" {
  nodes = ['a', 'b', 'c']
  ring: List<(Char, Char)> = [('a', 'b'), ('b', 'c'), ('c', 'a')]
  repair = repair_undirected_named_priced(nodes, ring, (_, _) => panic("asked"))
  expect repair.additions.is_empty() and repair.total_price == 0
  expect repair_undirected_named_priced(
    nodes,
    ring + [('c', 'q')],
    (_, _) => panic("asked"),
  ) fails :unknown_node(3)
  expect repair_directed_named_priced([7, 8, 7], [], (_, _) => panic("asked")) fails :repeated_node(
    2
  )
}

test "no price is asked for if a closed name is refused" {
  nodes = ['a', 'b', 'c']
  ring: List<(Char, Char)> = [('a', 'b'), ('b', 'c'), ('c', 'a')]
  expect repair_undirected_named_priced(nodes, ring, never_asked, closed: nodes).additions
    .is_empty()
  (links, closed) = (ring[..each(1, 3)], ['b', 'b', 'q', 'r'])
  expect repair_undirected_named_priced(
    nodes,
    links,
    never_asked,
    [],
    closed,
  ) fails :unknown_closed_node(2)
  expect repair_directed_named_priced(
    nodes,
    links,
    never_asked,
    [],
    closed,
  ) fails :unknown_closed_node(2)
}

test "a price can be worked out by code that keeps what it finds" {
  var known = Map<(Int, Int), u32>()
  repair = repair_directed_named_priced(
    [30, 10, 20],
    [],
    (from, to) => known.get_or_insert((from, to), u32(max(to - from, 0))),
  )

  expect repair.total_price == 20 and known.size == 6
}

test "a graph with shuffled names gets the same priced repair as it does with numbers" (seed: Int) {
  var rng = random.new(seed)
  count = 1 + rng.below(12)
  links: List<Link> =
    List.filled_by(rng.below(2 * count), _ => (rng.below(count), rng.below(count)))
  scores = List.filled_by(count, _ => rng.below(9))
  prices = random_table(edit rng, count)
  var names = model.numbers(count).map(number => "node {number}")
  rng.shuffle(edit names)
  named_links = links.map(((from, to)) => (names[from], names[to]))
  var by_name = Map<(Text, Text), u32>()
  for (from, to) in model.one_way_links(count) {
    by_name[(names[from], names[to])] = prices[from][to]
  }

  closed = model.members(count, each(0, rng.below(1 << count)))
  closed_names = (closed.reversed() + closed).map(node => names[node])
  one_way = fewestlinks.repair_directed_priced(count, links, (a, b) => prices[a][b], scores, closed)
  expect repair_directed_named_priced(
    names,
    named_links,
    (a, b) => by_name[(a, b)],
    scores,
    closed_names,
  )
    == fewestlinks.PricedDirectedRepair {
      additions: links_by_name(names, one_way.additions),
      total_price: one_way.total_price,
      sources: one_way.sources.map(group => group.map(node => names[node])),
      sinks: one_way.sinks.map(group => group.map(node => names[node])),
    }

  two_way =
    fewestlinks.repair_undirected_priced(count, links, (a, b) => prices[a][b], scores, closed)
  expect repair_undirected_named_priced(
    names,
    named_links,
    (a, b) => by_name[(a, b)],
    scores,
    closed_names,
  )
    == fewestlinks.PricedUndirectedRepair {
      additions: links_by_name(names, two_way.additions),
      total_price: two_way.total_price,
      leaves: two_way.leaves.map(group => group.map(node => names[node])),
      isolated: two_way.isolated.map(group => group.map(node => names[node])),
    }
}

fn links_by_name(names: [Text], links: [PricedLink<Int>]) -> List<PricedLink<Text>> {
  links.map(link => PricedLink {
    from: names[link.from],
    to: names[link.to],
    is_parallel: link.is_parallel,
    price: link.price,
  })
}
