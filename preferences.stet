// How much the user would like each node to be an endpoint.

// `scores` has a number for each node, or is empty if the user likes them all the same.
pub data Preferences { scores: [Int] }

pub fn Preferences.score(self, node: Int) -> Int {
  if @scores.is_empty() { 0 } else { @scores[node] }
}

// Whether node `a` should be chosen before `b`. A tie goes to the lower node.
pub fn Preferences.prefers(self, a: Int, b: Int) -> Bool { (@score(a), b) > (@score(b), a) }

pub fn Preferences.best(self, nodes: [u32]) -> Int {
  var best = Int(nodes[0])
  for node in nodes {
    if @prefers(node, best) { best = node }
  }

  best
}

// The best node, and then the next best if there is one.
pub fn Preferences.best_two(self, nodes: [u32]) -> List<Int> {
  best = @best(nodes)
  others = nodes.filter(node => node != best)
  if others.is_empty() { [best] } else { [best, @best(others)] }
}

pub fn Preferences.link_score(self, link: (Int, Int)) -> i128 {
  i128(@score(link.0)) + @score(link.1)
}
