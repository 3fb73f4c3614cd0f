// How much the user would like each node to be an endpoint.

import ./meaning { score_of }
import ./pieces { Pieces }

// `scores` has a number for each node, or is empty if the user likes them all the same.
pub data Preferences { scores: [Int] }

pub fn Preferences.score(self, node: Int) -> Int {
  claim result == score_of(@scores, node)

  if @scores.is_empty() { 0 } else { @scores[node] }
}

// Whether node `a` should be chosen before `b`. A tie goes to the lower node.
pub fn Preferences.prefers(self, a: Int, b: Int) -> Bool { (@score(a), b) > (@score(b), a) }

pub fn Preferences.best(self, nodes: [u32]) -> Int {
  claim any node in nodes { node == result }
  claim every node in nodes { score_of(@scores, node) <= score_of(@scores, result) }

  var best = Int(nodes[0])
  for at, node in nodes {
    invariant any other in nodes { other == best }
    invariant every other in nodes[..at] { score_of(@scores, other) <= score_of(@scores, best) }

    if @prefers(node, best) { best = node }
  }

  best
}

// `best` has a node of each piece, and no node of that piece scores higher.
pub spec fn are_best(scores: [Int], pieces: Pieces, best: [u32]) -> Bool {
  best.size == pieces.count
    and (every piece, node in best { pieces.label(node) == piece })
    and every node, piece in pieces.labels {
      score_of(scores, node) <= score_of(scores, best[piece])
    }
}

pub fn Preferences.best_of_each(self, pieces: Pieces) -> List<u32> {
  claim are_best(@scores, pieces, result)

  no_node = u32(pieces.labels.size)
  var best = List.filled(pieces.count, no_node)
  for node, piece in pieces.labels {
    invariant every other, found in best { found == no_node or pieces.label(found) == other }
    invariant every earlier in 0..node {
      best[pieces.labels[earlier]] != no_node
        and score_of(@scores, earlier) <= score_of(@scores, best[pieces.labels[earlier]])
    }

    if best[piece] == no_node or @prefers(node, best[piece]) { best[piece] = u32(node) }
  }

  best
}

// The best node, and then the next best if there is one.
pub fn Preferences.best_two(self, nodes: [u32]) -> List<Int> {
  best = @best(nodes)
  others = nodes.filter(node => node != best)
  if others.is_empty() { [best] } else { [best, @best(others)] }
}

pub fn Preferences.link_score(self, link: (Int, Int)) -> i128 {
  i128(@score(link.0)) + @score(link.1)
}
