import fewestlinks { DirectedRepair, repair_directed }
import random
import ./model { Link }

fn added(repair: DirectedRepair<Int>) -> List<Link> {
  repair.additions.map(link => (link.from, link.to))
}

fn check_repair(node_count: Int, links: [Link]) {
  repair = repair_directed(node_count, links)
  expect model.all_reach_all(node_count, links + added(repair))
  expect repair.sources == model.sources(node_count, links)
  expect repair.sinks == model.sinks(node_count, links)
  expect repair.additions.size == max(repair.sources.size, repair.sinks.size)
  expect repair.lower_bound() == repair.additions.size
  expect added(repair).all(((from, to)) => from != to)
}

test "a chain gets one link from its end to its start" {
  repair = repair_directed(3, [(0, 1), (1, 2)])
  expect added(repair) == [(2, 0)]
  expect repair.sources == [[0]] and repair.sinks == [[2]]
}

test "a loop counts as one dead end" {
  repair = repair_directed(4, [(0, 1), (1, 2), (2, 3), (3, 1)])
  expect added(repair) == [(1, 0)]
  expect repair.sinks == [[1, 2, 3]]
}

test "a graph that already qualifies gets nothing" {
  nothing_to_add = DirectedRepair<Int> { additions: [], sources: [], sinks: [] }
  expect repair_directed(0, []) == nothing_to_add
  expect repair_directed(1, []) == nothing_to_add
  expect repair_directed(1, [(0, 0)]) == nothing_to_add
  expect repair_directed(3, [(0, 1), (1, 2), (2, 0)]) == nothing_to_add
}

test "a link to a node that doesn't exist is refused" {
  bad = each(-1, 2, Int.min_value(), Int.max_value())
  expect repair_directed(2, [(0, 1), each((0, bad), (bad, 0))]) fails :unknown_node(1)
}

test "a graph that's too large is refused" {
  expect repair_directed(fewestlinks.max_size, [(0, 0)]) fails :too_large
}

test "every directed graph of up to four nodes is repaired" {
  for node_count in 0..=4 {
    possible = model.one_way_links(node_count)
    for set in 0..1 << possible.size { check_repair(node_count, model.subset(possible, set)) }
  }
}

test "every way for three sources to lead to four sinks is repaired" {
  possible = model.rising_links(7).filter(((from, to)) => from < 3 and to >= 3)
  for set in 0..1 << possible.size { check_repair(7, model.subset(possible, set)) }
}

test "random directed graphs are repaired" (seed: Int) {
  var rng = random.new(seed)
  node_count = 1 + rng.below(40)

  // Most links rise, since random directions would condense into a few pieces.
  links = List.filled_by(rng.below(2 * node_count), _ => {
    (a, b) = (rng.below(node_count), rng.below(node_count))
    if rng.below(4) == 0 { (a, b) } else { (min(a, b), max(a, b)) }
  })

  check_repair(node_count, links)
}
