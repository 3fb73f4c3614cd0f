import fewestlinks { DirectedRepair, repair_directed }
import random
import ./model { Link }

fn added(repair: DirectedRepair<Int>) -> List<Link> {
  repair.additions.map(link => (link.from, link.to))
}

fn check_repair(node_count: Int, links: [Link], scores: [Int] = [], closed: [Int] = []) {
  repair = repair_directed(node_count, links, scores, closed)
  expect model.all_reach_all(node_count, links + added(repair))
  expect repair.sources == model.sources(node_count, links)
  expect repair.sinks == model.sinks(node_count, links)
  expect repair.additions.size == max(repair.sources.size, repair.sinks.size)
  expect repair.lower_bound() == repair.additions.size
  expect added(repair).all(((from, to)) => from != to)
  expect repair.additions.all(link => not link.is_parallel)
}

// Tries every list of links that's as short as the repair, or one shorter.
fn check_against_search(node_count: Int, links: [Link], scores: [Int], closed: [Int] = []) {
  proposed = added(repair_directed(node_count, links, scores, closed))
  if proposed.is_empty() { return }
  possible = model.one_way_links(node_count)
  for other in model.choices(possible, proposed.size - 1) {
    expect not model.all_reach_all(node_count, links + other)
  }

  for other in model.choices(possible, proposed.size) {
    if model.has_better_ends(other, proposed, scores, closed) {
      expect not model.all_reach_all(node_count, links + other)
    }
  }
}

test "a chain gets one link from its end to its start" {
  repair = repair_directed(3, [(0, 1), (1, 2)])
  expect added(repair) == [(2, 0)]
  expect repair.sources == [[0]] and repair.sinks == [[2]]
}

test "a loop counts as one dead end" {
  repair = repair_directed(4, [(0, 1), (1, 2), (2, 3), (3, 1)])
  expect added(repair) == [(1, 0)]
  expect repair.sinks == [[1, 2, 3]]
}

test "a graph that already qualifies gets nothing" {
  nothing_to_add = DirectedRepair<Int> { additions: [], sources: [], sinks: [] }
  expect repair_directed(0, []) == nothing_to_add
  expect repair_directed(1, []) == nothing_to_add
  expect repair_directed(1, [(0, 0)]) == nothing_to_add
  expect repair_directed(3, [(0, 1), (1, 2), (2, 0)]) == nothing_to_add
}

test "the best node of a loop is its endpoint" {
  expect added(repair_directed(4, [(0, 1), (1, 2), (2, 3), (3, 1)], [0, 1, 5, 2])) == [(2, 0)]
}

test "a tie within a loop, or for the favorite, goes to the first node" {
  scores = List.filled(each(0, 4), 7)
  expect added(repair_directed(4, [(0, 3), (3, 2), (2, 1), (1, 3)], scores)) == [(1, 0)]
  expect added(repair_directed(4, [(3, 0), (0, 1), (0, 2)], scores)).sorted() == [(1, 0), (2, 3)]
}

test "a spare end goes to the favorite node, wherever that is" {
  links: List<Link> = [(0, 1), (0, 2), (2, 3), (0, 4)]
  expect added(repair_directed(5, links, [0, 0, 9, 0, 0])).sorted() == [(1, 2), (3, 0), (4, 2)]
}

test "scores that don't match the nodes are refused" {
  expect repair_directed(2, [], List.filled(each(1, 3), 0)) fails :wrong_score_count
}

test "a link to a node that doesn't exist is refused" {
  bad = each(-1, 2, Int.min_value(), Int.max_value())
  expect repair_directed(2, [(0, 1), each((0, bad), (bad, 0))]) fails :unknown_node(1)
}

test "the first of several bad links is the one that's reported" {
  expect repair_directed(2, [(0, 1), (1, 0), (2, 0), (0, 1), (0, 3)]) fails :unknown_node(2)
  expect repair_directed(0, [(0, 0), (0, 0)]) fails :unknown_node(0)
}

test "a graph that's too large is refused" {
  expect repair_directed(fewestlinks.max_size, [(0, 0)]) fails :too_large
}

test "every directed graph of up to four nodes is repaired" {
  for node_count in 0..=4 {
    possible = model.one_way_links(node_count)
    for set in 0..1 << possible.size { check_repair(node_count, model.subset(possible, set)) }
  }
}

test "every way for three sources to lead to four sinks is repaired" {
  possible = model.rising_links(7).filter(((from, to)) => from < 3 and to >= 3)
  for set in 0..1 << possible.size {
    check_repair(7, model.subset(possible, set), model.numbers(7).map(node => Int(node == set % 7)))
  }
}

test "no other directed repair is shorter or scores higher" (seed: Int) {
  var rng = random.new(seed)
  node_count = 2 + rng.below(4)
  possible = model.one_way_links(node_count)
  links = List.filled_by(1 + rng.below(6), _ => possible[rng.below(possible.size)])
  scores = List.filled_by(node_count, _ => rng.below(9) - 4)
  check_repair(node_count, links, scores)
  check_against_search(node_count, links, scores)
}

test "random directed graphs are repaired" (seed: Int) {
  var rng = random.new(seed)
  node_count = 1 + rng.below(40)

  // Most links rise, since random directions would condense into a few pieces.
  links = List.filled_by(rng.below(2 * node_count), _ => {
    (a, b) = (rng.below(node_count), rng.below(node_count))
    if rng.below(4) == 0 { (a, b) } else { (min(a, b), max(a, b)) }
  })

  check_repair(node_count, links, List.filled_by(node_count, _ => rng.below(9)))
}

test "no repair of a larger graph with loops scores higher" (seed: Int) {
  var rng = random.new(seed)
  node_count = 7 + rng.below(6)

  // The links of a tree point either way, and some point both ways, which makes larger pieces.
  var links = List<Link>()
  for node in 1..node_count {
    (earlier, kind) = (rng.below(node), rng.below(8))
    if kind <= 4 { links.push((earlier, node)) }
    if kind >= 3 { links.push((node, earlier)) }
  }

  scores = List.filled_by(node_count, _ => rng.below(41) - 20)
  check_repair(node_count, links, scores)
  proposed = added(repair_directed(node_count, links, scores))
  if proposed.size <= 3 {
    best = model.best_one_way_score(node_count, links, scores, proposed.size)
    expect best == model.total_score(proposed, scores)
  }
}

test "a closed favorite gets no link, and is still listed in its group" {
  links: List<Link> = [(0, 1), (1, 0), (0, 2), (1, 3)]
  repair = repair_directed(4, links, [900, 400, 50, 30], [0])
  expect added(repair).sorted() == [(2, 1), (3, 1)] and repair.sources == [[0, 1]]
  expect added(repair_directed(4, links, closed: [0])).sorted() == [(2, 1), (3, 1)]
}

test "an open node with the lowest score beats a closed one with the highest" {
  scores = [Int.max_value(), Int.min_value(), 0]
  expect added(repair_directed(3, [(0, 1), (1, 0), (1, 2)], scores, [0])) == [(2, 1)]
}

test "a dead end that's all closed still gets its link, from its best node" {
  links: List<Link> = [(0, 1), (1, 0), (1, 2), (2, 3), (3, 2)]
  expect added(repair_directed(4, links, [9, 0, 1, 2], [0, 2, 3])) == [(3, 1)]
}

test "the first closed entry that isn't a node is refused, even if the site qualifies" {
  bad = each(-1, 2, Int.min_value(), Int.max_value())
  expect repair_directed(2, [(0, 1), (1, 0)], closed: [1, 1, bad, 5]) fails :unknown_closed_node(2)
  expect repair_directed(0, [], closed: [0]) fails :unknown_closed_node(0)
}

test "whichever nodes are closed, no other directed repair has better ends" (seed: Int) {
  var rng = random.new(seed)
  node_count = 2 + rng.below(4)
  possible = model.one_way_links(node_count)
  links = List.filled_by(2 + rng.below(6), _ => possible[rng.below(possible.size)])
  scores = List.filled_by(node_count, _ => rng.below(9) - 4)
  for set in 0..1 << node_count {
    check_repair(node_count, links, scores, model.members(node_count, set))
    check_against_search(node_count, links, scores, model.members(node_count, set))
  }
}
