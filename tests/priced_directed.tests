import fewestlinks { PricedDirectedRepair, repair_directed, repair_directed_priced }
import random
import ./model { Link }
import ./prices { never_asked, random_table, table_of }

fn repair_by(
  prices: [List<u32>],
  links: [Link],
  scores: [Int] = [],
  closed: [Int] = [],
) -> PricedDirectedRepair<Int> {
  repair_directed_priced(
    prices.size,
    links,
    (from, to) => if from == to { panic("asked about a self-loop") } else { prices[from][to] },
    scores,
    closed,
  )
}

fn added(repair: PricedDirectedRepair<Int>) -> List<Link> {
  repair.additions.map(link => (link.from, link.to)).sorted()
}

fn check_repair(prices: [List<u32>], links: [Link], scores: [Int], closed: [Int] = []) {
  node_count = prices.size
  repair = repair_by(prices, links, scores, closed)
  unpriced = repair_directed(node_count, links, scores, closed)
  proposed = added(repair)
  expect model.all_reach_all(node_count, links + proposed)
  expect repair.sources == unpriced.sources and repair.sinks == unpriced.sinks
  expect proposed.size == unpriced.lower_bound() and proposed.size == repair.lower_bound()
  for at, link in proposed { expect not (links + proposed[..at]).has(link) }
  expect repair.additions.all(link => not link.is_parallel)
  expect repair.additions.all(link => link.price == prices[link.from][link.to])
  expect repair.total_price == model.total_price(proposed, prices)
  expect repair.total_price <= unpriced.additions.sum(link => Int(prices[link.from][link.to]))
  expect model.closed_ends(proposed, closed)
    == model.closed_ends(unpriced.additions.map(link => (link.from, link.to)), closed)
  replaced = model.replacements(proposed, model.one_way_links(node_count))
  for other in replaced + model.handings_round(proposed) {
    if model.improves(other, proposed, prices, scores, closed) {
      expect not model.all_reach_all(node_count, links + other)
    }
  }
}

test "a repair of one link is the cheapest there is, whatever the scores" {
  links: List<Link> = [(0, 1), (1, 0), (1, 2), (2, 3), (3, 2)]
  prices = table_of(4, 1, [((2, 0), 9), ((2, 1), 4), ((3, 0), 2), ((3, 1), 7)])
  repair = repair_by(prices, links, [0, 50, 50, 0])
  expect added(repair) == [(3, 0)] and repair.total_price == 2
  unpriced = repair_directed(4, links, [0, 50, 50, 0])
  expect unpriced.additions.map(link => (link.from, link.to)) == [(2, 1)]
}

test "an orphan is linked from its own section, or from home if that costs the same" {
  links: List<Link> = [(0, 1), (1, 0), (0, 2), (2, 0), (3, 1), (4, 2)]
  scores = [900, 400, 300, 5, 5]
  near = repair_by(table_of(5, 10, [((1, 3), 1), ((2, 4), 1)]), links, scores)
  expect added(near) == [(1, 3), (2, 4)] and near.total_price == 2
  flat = repair_by(table_of(5, 10), links, scores)
  expect added(flat) == [(0, 3), (0, 4)] and flat.total_price == 20
}

test "a ring of three runs whichever way is cheaper" {
  ring: List<Link> = each([(0, 2), (1, 0), (2, 1)], [(0, 1), (1, 2), (2, 0)])
  repair = repair_by(table_of(3, 5, ring.map(link => (link, u32(1)))), [])
  expect added(repair) == ring and repair.total_price == 3
}

test "two dead ends trade destinations, unless that would cut one off" {
  // Pages 1 and 2 are orphans, and 3 and 4 are dead ends.
  cheap: List<Link> = each([(3, 1), (4, 2)], [(3, 2), (4, 1)])
  prices = table_of(5, 5, cheap.map(link => (link, u32(1))))
  expect added(repair_by(prices, [(1, 0), (2, 0), (0, 3), (0, 4)])) == cheap
  expect added(repair_by(prices, [(1, 0), (0, 3), (2, 4)])) == [(3, 2), (4, 1)]
}

test "scores at the ends of Int's range decide exactly between links of the same price" {
  (low, high) = (Int.min_value(), Int.max_value())
  links: List<Link> = [(0, 1), (1, 0), (1, 2), (2, 3), (3, 2)]
  prices = table_of(4, 1, [((2, 0), 2)])
  expect added(repair_by(prices, links, [high, low, high, low + 1])) == [(3, 0)]
  expect added(repair_by(prices, links, [high, low + 1, high, low])) == [(2, 1)]
}

test "no one-way price is asked for if the graph qualifies or is refused" {
  ring: List<Link> = [(0, 1), (1, 2), (2, 0)]
  nothing = PricedDirectedRepair<Int> { additions: [], total_price: 0, sources: [], sinks: [] }
  expect repair_directed_priced(3, ring, never_asked) == nothing
  expect repair_directed_priced(each(0, 1), [], never_asked) == nothing
  expect repair_directed_priced(2, ring, never_asked) fails :unknown_node(1)
  expect repair_directed_priced(2, [], never_asked, [1]) fails :wrong_score_count
  expect repair_directed_priced(fewestlinks.max_size, ring, never_asked) fails :too_large
}

test "no small change improves the priced repair of any directed graph of up to four nodes" {
  var rng = random.new(1)
  for node_count in 0..=4 {
    possible = model.one_way_links(node_count)
    for set in 0..1 << possible.size {
      scores = List.filled_by(node_count, _ => rng.below(3))
      check_repair(random_table(edit rng, node_count), model.subset(possible, set), scores)
    }
  }
}

// Most links rise, and some run both ways, which makes larger pieces.
fn random_site(edit rng: random.Rng, node_count: Int) -> List<Link> {
  var links = List<Link>()
  for _ in 0..rng.below(2 * node_count) {
    (a, b) = (rng.below(node_count), rng.below(node_count))
    links.push((min(a, b), max(a, b)))
    if rng.below(4) == 0 { links.push((max(a, b), min(a, b))) }
  }

  links
}

test "no small change improves the priced repair of a random directed graph" (seed: Int) {
  var rng = random.new(seed)
  node_count = 2 + rng.below(13)
  links = random_site(edit rng, node_count)
  scores = List.filled_by(node_count, _ => rng.below(9) - 4)
  prices = random_table(edit rng, node_count)
  check_repair(prices, links, scores)
  check_repair(prices, links, scores, model.members(node_count, rng.below(1 << node_count)))
}

test "with equal one-way prices, the repair is the unpriced one" (seed: Int, price: u32) {
  var rng = random.new(seed)
  node_count = 1 + rng.below(30)
  links = random_site(edit rng, node_count)
  scores = List.filled_by(each(0, node_count), _ => rng.below(4))
  closed = model.members(node_count, each(0, rng.below(1 << node_count)))
  expect repair_by(table_of(node_count, price), links, scores, closed).additions
      .map(l => (l.from, l.to))
    == repair_directed(node_count, links, scores, closed).additions.map(l => (l.from, l.to))
}

test "a link goes to the cheapest open nodes, or to the cheapest of a group that's all closed" {
  links: List<Link> = [(0, 1), (1, 0), (1, 2), (2, 3), (3, 2)]
  prices = table_of(4, 1, [((2, 0), 9), ((2, 1), 4), ((3, 0), 2), ((3, 1), 7)])
  one_closed = repair_by(prices, links, closed: [0])
  expect added(one_closed) == [(2, 1)] and one_closed.total_price == 4
  two_closed = repair_by(prices, links, closed: [0, 2])
  expect added(two_closed) == [(3, 1)] and two_closed.total_price == 7
  expect added(repair_by(prices, links, [0, 0, 0, 9], [0, 2, 3])) == [(2, 1)]
}

test "the highest score and the lowest price together win a closed node nothing" {
  prices = table_of(3, 4_294_967_295, [((2, 0), 0)])
  repair = repair_by(prices, [(0, 1), (1, 0), (1, 2)], [Int.max_value(), Int.min_value(), 0], [0])
  expect added(repair) == [(2, 1)] and repair.total_price == 4_294_967_295
}

test "no one-way price is asked for if a closed entry is refused" {
  expect repair_directed_priced(3, [], never_asked, closed: [0, 3]) fails :unknown_closed_node(1)
}

test "a node can be closed many times over" {
  prices = table_of(3, 5, [((2, 0), 1)])
  repair = repair_by(prices, [(0, 1), (1, 0), (1, 2)], closed: List.filled(777, 0))
  expect added(repair) == [(2, 1)] and repair.total_price == 5
}

// The search keeps its prices for up to 1,024 new links, and works another way above that.
test "each of a hub's 1,024 or 1,025 dead ends is linked to its one cheap orphan" {
  count = each(1024, 1025)
  node_count = 2 * count + 1
  links =
    List.filled_by(count, at => (at + 1, 0)) + List.filled_by(count, at => (0, count + 1 + at))
  repair =
    repair_directed_priced(node_count, links, (a, b) => if a + b == node_count { 1 } else { 5 })
  expect added(repair) == List.filled_by(count, at => (count + 1 + at, count - at))
  expect repair.total_price == count
}

test "self-loops and repeats don't change a priced repair, and nor does closing every node" {
  links: List<Link> = [(0, 1), (1, 0), (1, 2), (1, 2), (2, 2), (3, 3)]
  prices = table_of(4, 9, [((2, 0), 0), ((2, 3), 2), ((3, 1), 3)])
  repair = repair_by(prices, links, closed: model.numbers(each(0, 4)))
  expect repair.sources == [[0, 1], [3]] and repair.sinks == [[2], [3]]
  expect added(repair) == [(2, 3), (3, 1)] and repair.total_price == 5
}
