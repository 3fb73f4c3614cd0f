import fewestlinks { PricedUndirectedRepair, repair_undirected, repair_undirected_priced }
import random
import ./graphs { random_network }
import ./model { Link }
import ./prices { never_asked, random_table, table_of }

fn repair_by(
  prices: [List<u32>],
  links: [Link],
  scores: [Int] = [],
  closed: [Int] = [],
) -> PricedUndirectedRepair<Int> {
  repair_undirected_priced(
    prices.size,
    links,
    (a, b) => if a < b { prices[a][b] } else { panic("asked without the earlier node first") },
    scores,
    closed,
  )
}

fn added(repair: PricedUndirectedRepair<Int>) -> List<Link> {
  model.rising(repair.additions.map(link => (link.from, link.to)))
}

fn check_repair(prices: [List<u32>], links: [Link], scores: [Int], closed: [Int] = []) {
  node_count = prices.size
  repair = repair_by(prices, links, scores, closed)
  unpriced = repair_undirected(node_count, links, scores, closed)
  proposed = added(repair)
  parallel_count = model.parallel_count(links, proposed)
  expect model.survives_any_loss(node_count, links + proposed)
  expect repair.leaves == unpriced.leaves and repair.isolated == unpriced.isolated
  expect proposed.size == unpriced.lower_bound() and proposed.size == repair.lower_bound()
  expect node_count == 2 or parallel_count == 0
  expect repair.additions.count(link => link.is_parallel) == parallel_count
  for link in repair.additions {
    expect link.price == prices[min(link.from, link.to)][max(link.from, link.to)]
  }

  expect repair.total_price == model.total_price(proposed, prices)
  start = model.rising(unpriced.additions.map(link => (link.from, link.to)))
  expect repair.total_price <= model.total_price(start, prices)
  expect model.closed_ends(proposed, closed) == model.closed_ends(start, closed)
  replaced = model.replacements(proposed, model.rising_links(node_count))
  for other in replaced + model.pairings(proposed) {
    if model.improves(model.rising(other), proposed, prices, scores, closed)
        and model.parallel_count(links, other) <= parallel_count {
      expect not model.survives_any_loss(node_count, links + other)
    }
  }
}

test "the cheapest pairs are passed over if they'd leave a link fragile" {
  prices = table_of(6, 30, [((2, 3), 1), ((4, 5), 1), ((2, 5), 10), ((3, 4), 12)])
  repair = repair_by(prices, [(0, 1), (0, 2), (0, 3), (1, 4), (1, 5)])
  expect added(repair) == [(2, 5), (3, 4)] and repair.total_price == 22
  expect repair.additions.map(link => (min(link.from, link.to), Int(link.price))).sorted()
    == [(2, 10), (3, 12)]
}

test "a parallel link is passed over however cheap, and the scores decide a tie" {
  links: List<Link> = [(0, 1), (1, 2), (0, 2), (3, 4), (4, 5), (3, 5), (2, 3)]
  prices = table_of(6, 9, [((2, 3), 1), ((0, 4), 5), ((1, 5), 5)])
  repair = repair_by(prices, links, [0, 3, 0, 0, 1, 0])
  expect added(repair) == [(1, 5)] and repair.total_price == 5
  expect not repair.additions[0].is_parallel
}

test "ends aren't paired differently if that doubles a link" {
  prices = table_of(4, 9, [((0, 1), 0), ((2, 3), 0)])
  expect repair_by(prices, [(0, 1), (2, 3)]).total_price == 18
}

test "two nodes get a parallel link at any price, and the total is exact" {
  repair = repair_by(table_of(2, 4_000_000_000), [])
  expect added(repair) == [(0, 1), (0, 1)] and repair.total_price == 8_000_000_000
  expect repair.additions.map(link => link.is_parallel) == [false, true]
}

test "no two-way price is asked for if the graph qualifies or is refused" {
  ring: List<Link> = [(0, 1), (1, 2), (2, 0)]
  nothing = PricedUndirectedRepair<Int> { additions: [], total_price: 0, leaves: [], isolated: [] }
  expect repair_undirected_priced(3, ring, never_asked) == nothing
  expect repair_undirected_priced(each(0, 1), [], never_asked) == nothing
  expect repair_undirected_priced(3, ring + [(2, 3)], never_asked) fails :unknown_node(3)
  expect repair_undirected_priced(2, [], never_asked, [1]) fails :wrong_score_count
}

test "no small change improves the priced repair of any undirected graph of up to five nodes" {
  var rng = random.new(1)
  for node_count in 0..=5 {
    possible = model.rising_links(node_count)
    for set in 0..1 << possible.size {
      scores = List.filled_by(node_count, _ => rng.below(3))
      check_repair(random_table(edit rng, node_count), model.subset(possible, set), scores)
    }
  }
}

test "no small change improves the priced repair of a random undirected graph" (seed: Int) {
  var rng = random.new(seed)
  node_count = 2 + rng.below(13)
  tree_size = 2 + rng.below(8)
  links = random_network(edit rng, node_count, tree_size)
  scores = List.filled_by(node_count, _ => rng.below(9) - 4)
  prices = random_table(edit rng, node_count)
  check_repair(prices, links, scores)
  check_repair(prices, links, scores, model.members(node_count, rng.below(1 << node_count)))
}

test "with equal two-way prices, the repair is the unpriced one" (seed: Int, price: u32) {
  var rng = random.new(seed)
  node_count = 1 + rng.below(30)
  tree_size = 2 + rng.below(8)
  links = random_network(edit rng, node_count, tree_size)
  scores = List.filled_by(each(0, node_count), _ => rng.below(4))
  closed = model.members(node_count, each(0, rng.below(1 << node_count)))
  priced = repair_by(table_of(node_count, price), links, scores, closed)
  unpriced = repair_undirected(node_count, links, scores, closed)
  expect priced.additions.map(link => (link.from, link.to, link.is_parallel))
    == unpriced.additions.map(link => (link.from, link.to, link.is_parallel))
}

test "a cheap cable to a closed node is passed over" {
  links: List<Link> = [(0, 1), (1, 2), (0, 2), (3, 4), (4, 5), (3, 5), (2, 3)]
  scores = [1, 4, 0, 0, 2, 0]
  near = repair_by(table_of(6, 9, [((1, 5), 1), ((2, 5), 5)]), links, scores, [1])
  expect added(near) == [(2, 5)] and near.total_price == 5
  flat = repair_by(table_of(6, 9), links, scores, [1])
  expect added(flat) == [(0, 4)] and flat.total_price == 9
  unpriced = repair_undirected(6, links, scores, [1])
  expect model.rising(unpriced.additions.map(link => (link.from, link.to))) == [(0, 4)]
}

test "where one closed end avoids a parallel link, a low price doesn't win a second" {
  links: List<Link> = [(0, 1), (1, 2), (0, 2), (3, 4), (4, 5), (3, 5), (2, 3)]
  prices = table_of(6, 9, [((2, 3), 0), ((1, 5), 1), ((2, 5), 5)])
  expect added(repair_by(prices, links, closed: [0, 1, 4, 5])) == [(2, 5)]
}

test "no two-way price is asked for if a closed entry is refused, or a closed network qualifies" {
  ring: List<Link> = [(0, 1), (1, 2), (2, 0)]
  expect repair_undirected_priced(3, ring, never_asked, closed: [0, 1, 2]).additions.is_empty()
  links = ring[..each(1, 3)]
  expect repair_undirected_priced(3, links, never_asked, [], [0, 3]) fails :unknown_closed_node(1)
  expect repair_undirected_priced(3, links, never_asked, [], [-1]) fails :unknown_closed_node(0)
}

test "no small change improves the priced repair of four nodes, whichever are closed" {
  var rng = random.new(1)
  possible = model.rising_links(4)
  for set in 0..1 << possible.size {
    for closed in 0..16 {
      (prices, scores) = (random_table(edit rng, 4), List.filled_by(4, _ => rng.below(3)))
      check_repair(prices, model.subset(possible, set), scores, model.members(4, closed))
    }
  }
}

test "a price that wavers can be used if each pair's first is remembered" (seed: Int) {
  var rng = random.new(seed), remembered = Map<Link, u32>()
  repair = repair_undirected_priced(20, List.filled_by(19, at => (0, at + 1)), (a, b) => {
    remembered.get_or_insert_by((a, b), () => u32(100 + rng.below(2)))
  })

  expect repair.additions.size == 10 and 1000 <= repair.total_price <= 1010
  for link in repair.additions {
    expect link.price == remembered[(min(link.from, link.to), max(link.from, link.to))]
  }
}

test "an odd leaf's cable goes to the cheapest node, or to the best open one if that's closed" {
  links: List<Link> = [(0, 1), (1, 2), (0, 3), (0, 4)]
  prices = table_of(5, 9, [((0, 3), 0), ((1, 3), 2), ((2, 4), 3)])
  open = repair_by(prices, links)
  expect added(open) == [(1, 3), (2, 4)] and open.total_price == 5
  one_closed = repair_by(prices, links, [-9, -9, -5, -3, -1], [1])
  expect added(one_closed) == [(2, 4), (3, 4)] and one_closed.total_price == 12
}

test "two closed nodes with self-loops get a parallel link, which is flagged and priced" {
  repair = repair_by(table_of(2, 7), [(0, 0), (0, 1), (1, 1)], closed: [0, 1])
  expect repair.leaves == [[0], [1]]
  expect added(repair) == [(0, 1)] and repair.total_price == 7
  expect repair.additions[0].is_parallel
}

test "a closed node of a doubled cable is used before a cheap parallel link" {
  repair = repair_by(table_of(3, 6, [((1, 2), 1)]), [(0, 1), (1, 0), (1, 2)], closed: [0])
  expect repair.leaves == [[0, 1], [2]]
  expect added(repair) == [(0, 2)] and repair.total_price == 6
  expect not repair.additions[0].is_parallel
}
