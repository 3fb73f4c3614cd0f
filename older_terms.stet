// These terms only stay because users' programs state their claims in them. Each is a special case
// of one in input.stet, which also covers the closed list, so use those in a new claim.

part of fewestlinks

// The input is acceptable if no node is closed. For any closed list, use `is_acceptable`.
pub spec fn is_valid_input(node_count: Int, links: [(Int, Int)], scores: [Int]) -> Bool {
  is_acceptable(node_count, links, scores, [])
}

// The input is acceptable if no node is closed. For any closed list, use `is_acceptable_named`.
pub spec fn is_valid_named_input<Node: Key + Copy + Owned>(
  nodes: [Node],
  links: [(Node, Node)],
  scores: [Int],
) -> Bool {
  is_acceptable_named(nodes, links, scores, [])
}

// The input has this fault, which isn't in the closed list. For any fault, use `describes`.
pub spec fn Problem.is_true_of(self, node_count: Int, links: [(Int, Int)], scores: [Int]) -> Bool {
  @describes(node_count, links, scores, [])
}

// The input has this fault, which isn't in the closed list. For any fault, use `describes_named`.
pub spec fn Problem.is_true_of_named<Node: Key + Copy + Owned>(
  self,
  nodes: [Node],
  links: [(Node, Node)],
  scores: [Int],
) -> Bool {
  @describes_named(nodes, links, scores, [])
}

// The closed list has this fault. For any fault, use `describes`.
pub spec fn Problem.is_true_of_closed(self, node_count: Int, closed: [Int]) -> Bool {
  self is :unknown_closed_node(_) and @describes(node_count, [], [], closed)
}
