import fewestlinks { UndirectedRepair, repair_undirected }
import random
import ./graphs { random_network }
import ./model { Link }

// The proposed links, each from its lower node, in ascending order.
fn added(repair: UndirectedRepair<Int>) -> List<Link> {
  repair.additions.map(link => (min(link.from, link.to), max(link.from, link.to))).sorted()
}

fn is_linked(links: [Link], a: Int, b: Int) -> Bool { links.has((a, b)) or links.has((b, a)) }

fn check_repair(node_count: Int, links: [Link], scores: [Int] = [], closed: [Int] = []) {
  repair = repair_undirected(node_count, links, scores, closed)
  proposed = added(repair)
  expect model.survives_any_loss(node_count, links + proposed)
  expect repair.leaves == model.pieces_with_bridges(node_count, links, 1)
  expect repair.isolated == model.pieces_with_bridges(node_count, links, 0)
  expect proposed.size == (repair.leaves.size + 1) / 2 + repair.isolated.size
  expect repair.lower_bound() == proposed.size
  for at, (a, b) in proposed {
    expect a != b
    expect node_count == 2 or not is_linked(links + proposed[..at], a, b)
  }

  expect node_count == 2 or repair.additions.all(link => not link.is_parallel)
}

// Tries every list of links that's as short as the repair, or one shorter.
fn check_against_search(node_count: Int, links: [Link], scores: [Int], closed: [Int] = []) {
  proposed = added(repair_undirected(node_count, links, scores, closed))
  if proposed.is_empty() { return }
  possible = model.rising_links(node_count)
  for other in model.choices(possible, proposed.size - 1) {
    expect not model.survives_any_loss(node_count, links + other)
  }

  unused = possible.filter(((a, b)) => not is_linked(links, a, b))
  for other in model.choices(unused, proposed.size) {
    if model.has_better_ends(other, proposed, scores, closed) {
      expect not model.survives_any_loss(node_count, links + other)
    }
  }
}

test "a line of cables is closed into a ring" {
  repair = repair_undirected(4, [(0, 1), (1, 2), (2, 3)])
  expect added(repair) == [(0, 3)]
  expect repair.leaves == [[0], [3]] and repair.isolated.is_empty()
}

test "leaves are paired across the middle, and not with their siblings" {
  proposed = added(repair_undirected(6, [(0, 1), (0, 2), (0, 3), (1, 4), (1, 5)]))
  expect proposed == [(2, 4), (3, 5)] or proposed == [(2, 5), (3, 4)]
}

test "a network that already qualifies gets nothing" {
  nothing_to_add = UndirectedRepair<Int> { additions: [], leaves: [], isolated: [] }
  expect repair_undirected(0, []) == nothing_to_add
  expect repair_undirected(1, [(0, 0)]) == nothing_to_add
  expect repair_undirected(2, [(0, 1), (1, 0)]) == nothing_to_add
  expect repair_undirected(3, [(0, 1), (1, 2), (2, 0)]) == nothing_to_add
}

test "two nodes need a parallel link, and it's flagged" {
  expect repair_undirected(2, [(0, 1)]).additions.map(link => link.is_parallel) == [true]
  expect repair_undirected(2, []).additions.map(link => link.is_parallel) == [false, true]
}

test "bad input is refused" {
  expect repair_undirected(2, [(0, 1), (1, 2)]) fails :unknown_node(1)
  expect repair_undirected(2, [], [1]) fails :wrong_score_count
  expect repair_undirected(fewestlinks.max_size + 1, []) fails :too_large
}

test "the favorite is passed over where it would double a link" {
  two_loops: List<Link> = [(0, 1), (1, 2), (2, 0), (2, 3), (3, 4), (4, 5), (5, 3)]
  expect added(repair_undirected(6, two_loops, [0, 1, 9, 9, 5, 0])) == [(2, 4)]

  star: List<Link> = [(0, 1), (0, 2), (0, 3)]
  expect added(repair_undirected(4, star, [9, 0, 5, 0])) == [(1, 2), (2, 3)]
}

test "a tie within a loop goes to the first node that doesn't double a link" {
  scores = List.filled(each(0, 4), 7)
  loop_links: List<Link> = [(3, 2), (2, 1), (1, 3)]
  expect added(repair_undirected(4, loop_links + [(0, 3)], scores)) == [(0, 1)]
  expect added(repair_undirected(4, loop_links + [(0, 1)], scores)) == [(0, 2)]
}

test "a star gives up whichever costs less: its center, or a leaf's best node" {
  links: List<Link> = [(0, 1), (0, 2), (0, 3), (3, 4), (4, 5), (5, 3)]
  expect added(repair_undirected(6, links, [9, 0, 0, 5, 4, 0])) == [(0, 4), (1, 2)]
  expect added(repair_undirected(6, links, [9, 0, 0, 8, 1, 0])) == [(1, 3), (2, 3)]
  check_against_search(6, links, [9, each(0, 6), 0, each(1, 5, 10), each(0, 4, 8), 2])
}

test "scores at the ends of Int's range are compared exactly" {
  (low, high) = (Int.min_value(), Int.max_value())
  links: List<Link> = [(0, 1), (0, 2), (0, 3), (3, 4)]
  expect added(repair_undirected(5, links, [high, low, low, high - 1, low])) == [(0, 4), (1, 2)]
}

test "every undirected graph of up to five nodes is repaired" {
  for node_count in 0..=5 {
    possible = model.rising_links(node_count)
    for set in 0..1 << possible.size { check_repair(node_count, model.subset(possible, set)) }
  }
}

test "every forest of six nodes gets the best repair" {
  scores = each([0, 1, 2, 3, 4, 5], [9, 7, 4, 3, 1, 0], [2, 9, 0, 4, 4, 1])

  // Each node hangs from an earlier one, or from none if the choice is itself.
  for code in 0..720 {
    var links = List<Link>(), rest = code
    for node in 1..6 {
      if rest % (node + 1) < node { links.push((rest % (node + 1), node)) }
      rest /= node + 1
    }

    check_repair(6, links, scores)
    if links.size >= 4 { check_against_search(6, links, scores) }
  }
}

test "no other undirected repair is shorter or scores higher" (seed: Int) {
  var rng = random.new(seed)
  node_count = 3 + rng.below(4)
  links = random_network(edit rng, node_count)
  scores = List.filled_by(node_count, _ => rng.below(9) - 4)
  check_repair(node_count, links, scores)
  check_against_search(node_count, links, scores)
}

test "random undirected graphs are repaired" (seed: Int) {
  var rng = random.new(seed)
  node_count = 1 + rng.below(24)
  links = random_network(edit rng, node_count)
  check_repair(node_count, links, List.filled_by(node_count, _ => rng.below(9)))
}

fn check_best_score(node_count: Int, links: [Link], scores: [Int]) {
  check_repair(node_count, links, scores)
  proposed = added(repair_undirected(node_count, links, scores))
  best = model.best_two_way_score(node_count, links, scores, proposed.size)
  expect best == model.total_score(proposed, scores)
}

test "a tree with forks, long branches and loops at its leaves gets the best repair" {
  // The forks are 0, 1 and 2. Two of the five leaves are loops.
  trunk: List<Link> = [(0, 1), (1, 2), (0, 3), (1, 4), (2, 5)]
  long_branch: List<Link> = [(0, 6), (6, 7), (7, 8), (8, 9), (9, 8)]
  loop_at_leaf: List<Link> = [(2, 10), (10, 11), (11, 12), (12, 10)]
  var scores: List<Int> = [3, 1, 4, 1, 5, 9, 2, 6, 5, 3, 5, 2, 1]
  scores[each(0..13)] = 20
  check_best_score(13, trunk + long_branch + loop_at_leaf, scores)
}

test "no repair of a larger network with loops scores higher" (seed: Int) {
  var rng = random.new(seed)

  // Arms of one or two links grow from the first few nodes, or are cut off. Some end in a loop.
  var links = List<Link>(), node_count = 1
  fork_limit = 1 + rng.below(3)
  for _ in 0..2 + rng.below(4) {
    if rng.below(12) > 0 {
      links.push((rng.below(min(fork_limit, node_count)), node_count))
    }

    for copies in [rng.below(4) / 3, 2 * (rng.below(3) / 2)] {
      if copies == 0 { continue }
      links.grow_by(copies, (node_count, node_count + 1))
      node_count += 1
    }

    node_count += 1
  }

  // The first node is often the favorite, since a favorite at the center is the hard case.
  var names = model.numbers(node_count)
  rng.shuffle(edit names)
  rng.shuffle(edit links)
  scores = List.filled_by(node_count, node => rng.below(20) + if node == names[0] { 12 } else { 0 })
  check_best_score(node_count, links.map(((a, b)) => (names[a], names[b])), scores)
}

test "a favorite on the branch of an odd leaf gets another leaf's link" {
  // Node 0 is on the branch of 1, and the other leaves are 3 and 4.
  links: List<Link> = [(0, 1), (0, 2), (2, 3), (2, 4)]
  cut_off: List<Link> = [(5, 6), (6, 5)]
  var scores = List.filled(7, 0)
  scores[each(0..7)] = 9
  check_best_score(7, cut_off + links, scores)
  check_best_score(5, links, scores[..5])
}

test "closed nodes get no cable, whatever the list's order and repeats" {
  links: List<Link> = [(0, 1), (1, 2), (0, 3), (0, 4)]
  closed: List<Int> = each([1, 0, 1], [0, 1])
  expect added(repair_undirected(5, links, [9, 5, 3, 2, 1], closed)) == [(2, 3), (2, 4)]
  expect added(repair_undirected(5, links, [9, 5, 3, 2, 1], [])) == [(0, 2), (3, 4)]
}

test "a closed node is used if the only other way is a parallel link" {
  two_loops: List<Link> = [(0, 1), (1, 2), (2, 0), (3, 4), (4, 5), (5, 3)]
  (scores, closed) = ([1, 4, 0, 0, 2, 0], [0, 1, 4, 5])
  expect added(repair_undirected(6, two_loops + [(2, 3)], scores, closed)) == [(1, 3)]
  expect added(repair_undirected(6, two_loops, scores, closed)) == [(1, 3), (2, 3)]
}

test "a closed leaf gets the one end that it needs, and not the spare one" {
  scores = [0, Int.max_value(), Int.max_value(), Int.min_value()]
  expect added(repair_undirected(4, [(0, 1), (0, 2), (0, 3)], scores, [1, 2])) == [(1, 3), (2, 3)]
}

test "a network that qualifies may be all closed, but each entry has to be a node" {
  ring: List<Link> = [(0, 1), (1, 2), (2, 0)]
  expect repair_undirected(3, ring, closed: [0, 1, 2]).additions.is_empty()
  expect repair_undirected(3, ring, closed: [0, 3]) fails :unknown_closed_node(1)
  expect repair_undirected(3, ring, closed: [-1]) fails :unknown_closed_node(0)
}

test "whichever nodes are closed, no other undirected repair has better ends" (seed: Int) {
  var rng = random.new(seed)
  node_count = 2 + rng.below(5)
  links = random_network(edit rng, node_count)
  scores = List.filled_by(node_count, _ => rng.below(9) - 4)
  for _ in 0..4 {
    closed = model.members(node_count, rng.below(1 << node_count))
    check_repair(node_count, links, scores, closed)
    check_against_search(node_count, links, scores, closed)
  }
}

test "one open node in each listed group is enough, unless it would double a link" (seed: Int) {
  var rng = random.new(seed)
  node_count = 3 + rng.below(22)
  links = random_network(edit rng, node_count)
  groups = [0, 1].flat_map(count => model.pieces_with_bridges(node_count, links, count))
  open = groups.map(group => group[rng.below(group.size)])
  closed = model.numbers(node_count).filter(node => not open.has(node))
  scores = List.filled_by(node_count, node => if open.has(node) { -rng.below(9) } else { 9 })
  check_repair(node_count, links, scores, closed)
  is_doubled = model.two_way_pieces(node_count, links).size == 2
    and (is_linked(links, open[0], open[1])
      or groups == model.pieces_with_bridges(node_count, links, 0))
  proposed = added(repair_undirected(node_count, links, scores, closed))
  expect model.closed_ends(proposed, closed) == Int(is_doubled)
}
