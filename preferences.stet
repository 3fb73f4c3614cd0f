// How much the user would like each node to be an endpoint.

import ./meaning { score_of }
import ./pieces { Pieces }

// `scores` has a number for each node, or is empty if the user likes them all the same.
pub data Preferences { scores: [Int] }

pub spec fn Preferences.covers(self, node_count: Int) -> Bool {
  @scores.size == 0 or @scores.size >= node_count
}

internal fn Preferences.score(self, node: Int) -> Int {
  proved require node >= 0 and @covers(node + 1)
  claim result == score_of(@scores, node)

  if @scores.is_empty() { 0 } else { @scores[node] }
}

// Whether node `a` should be chosen before `b`. A tie goes to the lower node.
internal fn Preferences.prefers(self, a: Int, b: Int) -> Bool {
  proved require a >= 0 and b >= 0 and @covers(max(a, b) + 1)

  (@score(a), b) > (@score(b), a)
}

// The best of the nodes that pass a test.
internal fn Preferences.best_where(self, node_count: Size, is_allowed: fn(Int) -> Bool) -> Size? {
  proved require @covers(node_count)
  claim if result is some(best) { best < node_count and is_allowed(best) }
  claim every node in 0..node_count {
    if is_allowed(node) {
      result is some(best) and score_of(@scores, node) <= score_of(@scores, best)
    }
  }

  var found: Size? = none
  for node in 0..node_count {
    if not is_allowed(node) { continue }
    if found is some(best) and @prefers(best, node) { continue }
    found = node
  }

  found
}

// `best` has a node of each piece, and no node of that piece scores higher.
pub spec fn are_best(scores: [Int], pieces: Pieces, best: [u32]) -> Bool {
  best.size == pieces.count
    and (every piece, node in best { pieces.label(node) == piece })
    and every node, piece in pieces.labels {
      score_of(scores, node) <= score_of(scores, best[piece])
    }
}

internal fn Preferences.best_of_each(self, pieces: Pieces) -> List<u32> {
  proved require @covers(pieces.labels.size)
  claim are_best(@scores, pieces, result)

  no_node = u32(pieces.labels.size)
  var best = List.filled(pieces.count, no_node)
  for node, piece in pieces.labels {
    invariant every other, found in best { found == no_node or pieces.label(found) == other }
    invariant every earlier in 0..node {
      best[pieces.labels[earlier]] != no_node
        and score_of(@scores, earlier) <= score_of(@scores, best[pieces.labels[earlier]])
    }

    if best[piece] == no_node or @prefers(node, best[piece]) { best[piece] = u32(node) }
  }

  best
}

// How much higher node `a` scores than `b`.
internal fn Preferences.gap(self, a: Int, b: Int) -> i128 {
  proved require a >= 0 and b >= 0 and @covers(max(a, b) + 1)

  i128(@score(a)) - @score(b)
}
