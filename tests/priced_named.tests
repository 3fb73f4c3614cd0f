import fewestlinks { PricedLink, repair_directed_named_priced, repair_undirected_named_priced }
import random
import ./graphs { random_links }
import ./model
import ./naming { Naming }
import ./prices { never_asked, random_table }

test "a one-way price is given the names, in the link's direction" {
  pages: List<Text> = ["home", "shop", "blog", "item", "post"]
  links: List<(Text, Text)> = [
    ("home", "shop"),
    ("shop", "home"),
    ("home", "blog"),
    ("blog", "home"),
    ("item", "shop"),
    ("post", "blog"),
  ]

  repair = repair_directed_named_priced(
    pages,
    links,
    (from, to) => if "{from} {to}" is "shop item" | "blog post" { 1 } else { 10 },
    [900, 400, 300, 5, 5],
  )

  expect repair.additions.sorted_by(link => link.from[..]) == [
    PricedLink<Text> { from: "blog", to: "post", is_parallel: false, price: 1 },
    PricedLink<Text> { from: "shop", to: "item", is_parallel: false, price: 1 },
  ]
  expect repair.total_price == 2 and repair.sources == [["item"], ["post"]]
}

test "a two-way price is asked for with the earlier-listed name first" {
  repair = repair_undirected_named_priced(
    ['z', 'm', 'a'],
    [('z', 'm'), ('m', 'a')],
    (first, second) => if (first, second) == ('z', 'a') { 100 } else { 1 },
    each([0, 0, 0], [0, 0, 9]),
  )

  expect repair.additions.map(link => (min(link.from, link.to), max(link.from, link.to)))
    == [('a', 'z')]
  expect repair.total_price == 100
}

test "no price is asked for if a named graph qualifies or is refused" {
  nodes = ['a', 'b', 'c']
  ring: List<(Char, Char)> = [('a', 'b'), ('b', 'c'), ('c', 'a')]
  repair = repair_undirected_named_priced(nodes, ring, never_asked)
  expect repair.additions.is_empty() and repair.total_price == 0
  expect repair_undirected_named_priced(
    nodes,
    ring + [('c', 'q')],
    never_asked,
  ) fails :unknown_node(3)
  expect repair_directed_named_priced([7, 8, 7], [], never_asked) fails :repeated_node(2)
}

test "no price is asked for if a closed name is refused" {
  nodes = ['a', 'b', 'c']
  ring: List<(Char, Char)> = [('a', 'b'), ('b', 'c'), ('c', 'a')]
  expect repair_undirected_named_priced(nodes, ring, never_asked, closed: nodes).additions
    .is_empty()
  (links, closed) = (ring[..each(1, 3)], ['b', 'b', 'q', 'r'])
  expect repair_undirected_named_priced(
    nodes,
    links,
    never_asked,
    [],
    closed,
  ) fails :unknown_closed_node(2)
  expect repair_directed_named_priced(
    nodes,
    links,
    never_asked,
    [],
    closed,
  ) fails :unknown_closed_node(2)
}

test "a price can be worked out by code that keeps what it finds" {
  var known = Map<(Int, Int), u32>()
  repair = repair_directed_named_priced(
    [30, 10, 20],
    [],
    (from, to) => known.get_or_insert((from, to), u32(max(to - from, 0))),
  )

  expect repair.total_price == 20 and known.size == 6
}

test "a graph with shuffled names gets the same priced repair as it does with numbers" (seed: Int) {
  var rng = random.new(seed)
  count = 1 + rng.below(12)
  links = random_links(edit rng, count, 2 * count)
  scores = List.filled_by(count, _ => rng.below(9))
  prices = random_table(edit rng, count)
  naming = Naming.random(edit rng, count)
  (names, named_links) = (naming.names, naming.links(links))
  var by_name = Map<(Text, Text), u32>()
  for (from, to) in model.one_way_links(count) {
    by_name[(names[from], names[to])] = prices[from][to]
  }

  closed = model.members(count, each(0, rng.below(1 << count)))
  closed_names = naming.nodes(closed.reversed() + closed)
  one_way = fewestlinks.repair_directed_priced(count, links, (a, b) => prices[a][b], scores, closed)
  expect repair_directed_named_priced(
    names,
    named_links,
    (a, b) => by_name[(a, b)],
    scores,
    closed_names,
  )
    == fewestlinks.PricedDirectedRepair {
      additions: naming.priced_additions(one_way.additions),
      total_price: one_way.total_price,
      sources: naming.groups(one_way.sources),
      sinks: naming.groups(one_way.sinks),
    }

  two_way =
    fewestlinks.repair_undirected_priced(count, links, (a, b) => prices[a][b], scores, closed)
  expect repair_undirected_named_priced(
    names,
    named_links,
    (a, b) => by_name[(a, b)],
    scores,
    closed_names,
  )
    == fewestlinks.PricedUndirectedRepair {
      additions: naming.priced_additions(two_way.additions),
      total_price: two_way.total_price,
      leaves: naming.groups(two_way.leaves),
      isolated: naming.groups(two_way.isolated),
    }
}
