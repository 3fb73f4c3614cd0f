// How much the user would like each node to be an endpoint.

// `scores` has a number for each node, or is empty if the user likes them all the same.
pub data Preferences { scores: [Int] }

pub fn Preferences.score(self, node: Int) -> Int {
  if @scores.is_empty() { 0 } else { @scores[node] }
}

// Whether node `a` should be chosen before `b`. A tie goes to the lower node.
pub fn Preferences.prefers(self, a: Int, b: Int) -> Bool { (@score(a), b) > (@score(b), a) }

pub fn Preferences.best(self, nodes: [u32]) -> Int {
  var best = Int(nodes[0])
  for node in nodes {
    if @prefers(node, best) { best = node }
  }

  best
}
