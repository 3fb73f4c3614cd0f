// Says which input is valid, refuses the rest, and gives named nodes their numbers.

part of fewestlinks

// The limit that README.md promises. The claims have this in place of the code's `max_size`, so
// that a slip in that fails a proof.
spec fn promised_size() -> Int { 536_870_912 }

// A call succeeds on just this input.
pub spec fn is_acceptable(
  node_count: Int,
  links: [(Int, Int)],
  scores: [Int],
  closed: [Int],
) -> Bool {
  node_count + links.size <= promised_size()
    and (scores.size == 0 or scores.size == node_count)
    and are_within(node_count, links)
    and are_nodes(node_count, closed)
}

pub spec fn is_acceptable_named<Node: Key + Copy + Owned>(
  nodes: [Node],
  links: [(Node, Node)],
  scores: [Int],
  closed: [Node],
) -> Bool {
  are_distinct(nodes, nodes.size)
    and is_acceptable(nodes.size, numbered(nodes, links), scores, numbers_of(nodes, closed))
}

// The input has the fault that's reported, and an index points at the first bad link or closed
// entry.
pub spec fn Problem.describes(
  self,
  node_count: Int,
  links: [(Int, Int)],
  scores: [Int],
  closed: [Int],
) -> Bool {
  match self {
    :too_large => node_count + links.size > promised_size()
    :wrong_score_count => scores.size != 0 and scores.size != node_count
    :unknown_node(at) => 0 <= at < links.size
      and are_within(node_count, links[..at])
      and not are_within(node_count, [links[at]])
    :unknown_closed_node(at) => 0 <= at < closed.size
      and are_nodes(node_count, closed[..at])
      and not (0 <= closed[at] < node_count)
    :repeated_node(_) => false
  }
}

// The same, and the index of a repeated name is that of the first repeat.
pub spec fn Problem.describes_named<Node: Key + Copy + Owned>(
  self,
  nodes: [Node],
  links: [(Node, Node)],
  scores: [Int],
  closed: [Node],
) -> Bool {
  if self is :repeated_node(at) {
    0 <= at < nodes.size and are_distinct(nodes, at) and nodes[..at].has(nodes[at])
  } else {
    @describes(nodes.size, numbered(nodes, links), scores, numbers_of(nodes, closed))
  }
}

fn check_input(node_count: Size, links: [(Int, Int)], scores: [Int], closed: [Int]) fails Problem {
  if node_count + links.size > max_size { fail :too_large }
  if not scores.is_empty() and scores.size != node_count { fail :wrong_score_count }
  for at, (from, to) in links {
    if not (0 <= from < node_count and 0 <= to < node_count) { fail :unknown_node(at) }
  }

  for at, node in closed {
    if not (0 <= node < node_count) { fail :unknown_closed_node(at) }
  }
}

data NumberedInput { links: List<(Int, Int)>, closed: List<Int> }

// An unknown name is refused and not added, or a misspelling would look like a dead end to repair.
fn number_input<Node: Key + Copy + Owned>(
  nodes: [Node],
  links: [(Node, Node)],
  closed: [Node],
) -> NumberedInput fails Problem {
  claim succeeds
    == (are_distinct(nodes, nodes.size)
      and are_within(nodes.size, numbered(nodes, links))
      and are_nodes(nodes.size, numbers_of(nodes, closed)))
  claim if fails Problem(problem) { problem.describes_named(nodes, links, [], closed) }

  claim never fails :wrong_score_count
  claim if succeeds {
    result.links == numbered(nodes, links) and result.closed == numbers_of(nodes, closed)
  }

  var numbers = Map<Node, Int>()
  for number, node in nodes {
    invariant are_distinct(nodes, number)
    invariant every name, known in numbers { 0 <= known < number and nodes[known] == name }
    invariant every at in 0..number { numbers.get(nodes[at]) == at }

    if numbers.get_or_insert(node, number) != number { fail :repeated_node(number) }
  }

  var found = List<(Int, Int)>()
  for at, (from_name, to_name) in links {
    invariant found == numbered(nodes, links)[..at] and are_within(nodes.size, found)

    from = numbers.get(from_name) else fail :unknown_node(at)
    to = numbers.get(to_name) else fail :unknown_node(at)
    found.push((from, to))
  }

  var closed_numbers = List<Int>()
  for at, name in closed {
    invariant closed_numbers == numbers_of(nodes, closed)[..at]
      and are_nodes(nodes.size, closed_numbers)

    number = numbers.get(name) else fail :unknown_closed_node(at)
    closed_numbers.push(number)
  }

  NumberedInput { links: found, closed: closed_numbers }
}
