// How much the user would like each node to be an endpoint. A node's weight is its score, less a
// penalty if it's closed. The unpriced plans find the repair that weighs most, so they only use a
// closed node where the fewest links leave no choice. Their claims give the weights to
// meaning.stet's terms for scores, so `total_score(weights, links)` is a total weight.

import ./meaning { are_nodes, closed_ends, score_of }
import ./pieces { Pieces }

// No scores can make up for this, since a repair has at most 2^30 ends, and a score has 64 bits.
pub const closed_penalty: i128 = 1 << 94

pub type Preferences {
  pub readonly scores: [Int],  // It's empty if the user likes all the nodes the same.
  pub readonly closed: ProofOnly<List<Int>>,
  closed_flags: List<Bool>,  // It's empty if no node is closed.
}
  claim are_nodes(@closed_flags.size, @closed)
  claim every node, flag in @closed_flags { flag == @closed.has(node) }

internal fn Preferences.new(node_count: Size, scores: [Int], closed: [Int]) -> Preferences {
  proved require scores.size == 0 or scores.size == node_count
  proved require are_nodes(node_count, closed)
  claim result.scores == scores and result.closed == closed and result.covers(node_count)

  var closed_flags = List.filled(if closed.is_empty() { 0 } else { node_count }, false)
  for node in closed { closed_flags[node] = true }

  Preferences { scores, closed: proof_only(closed), closed_flags }
}

pub spec fn Preferences.covers(self, node_count: Int) -> Bool {
  (@scores.size == 0 or @scores.size >= node_count)
    and (@closed_flags.size == 0 or @closed_flags.size >= node_count)
}

pub spec fn weight_of(scores: [Int], closed: [Int], node: Int) -> Int {
  score_of(scores, node) - if closed.has(node) { closed_penalty } else { 0 }
}

pub spec fn Preferences.weights(self) -> List<Int> {
  opaque

  claim every node: Int { score_of(result, node) == weight_of(@scores, @closed, node) }

  range_list(0, max(@scores.size, @closed_flags.size))
    .map(node => weight_of(@scores, @closed, node))
}

fn Preferences.score(self, node: Int) -> Int {
  proved require node >= 0 and @covers(node + 1)
  claim result == score_of(@scores, node)

  if @scores.is_empty() { 0 } else { @scores[node] }
}

internal fn Preferences.is_closed(self, node: Int) -> Bool {
  proved require node >= 0 and @covers(node + 1)
  claim result == @closed.has(node)

  not @closed_flags.is_empty() and @closed_flags[node]
}

internal fn Preferences.open_among(self, nodes: [Int]) -> List<Int> {
  proved require every node in nodes { node >= 0 and @covers(node + 1) }
  claim every node: Int {
    result.has(node) == (nodes.has(node) and not @closed.has(node))
  }

  nodes.filter(node => not @is_closed(node))
}

fn Preferences.weight(self, node: Int) -> i128 {
  proved require node >= 0 and @covers(node + 1)
  claim result == score_of(@weights(), node)

  i128(@score(node)) - if @is_closed(node) { closed_penalty } else { 0 }
}

// Whether node `a` should be chosen before `b`. A tie goes to the lower node.
internal fn Preferences.prefers(self, a: Int, b: Int) -> Bool {
  proved require a >= 0 and b >= 0 and @covers(max(a, b) + 1)

  (@weight(a), b) > (@weight(b), a)
}

// The best of the nodes that pass a test.
internal fn Preferences.best_where(self, node_count: Size, is_allowed: fn(Int) -> Bool) -> Size? {
  proved require @covers(node_count)
  claim if result is some(best) { best < node_count and is_allowed(best) }
  claim every node in 0..node_count {
    if is_allowed(node) {
      result is some(best) and score_of(@weights(), node) <= score_of(@weights(), best)
    }
  }

  var found: Size? = none
  for node in 0..node_count {
    if not is_allowed(node) { continue }
    if found is some(best) and @prefers(best, node) { continue }
    found = node
  }

  found
}

// `best` has a node of each piece, and no node of that piece weighs more.
pub spec fn are_best(weights: [Int], pieces: Pieces, best: [u32]) -> Bool {
  best.size == pieces.count
    and (every piece, node in best { pieces.label(node) == piece })
    and every node, piece in pieces.labels {
      score_of(weights, node) <= score_of(weights, best[piece])
    }
}

internal fn Preferences.best_of_each(self, pieces: Pieces) -> List<u32> {
  proved require @covers(pieces.labels.size)
  claim are_best(@weights(), pieces, result)

  no_node = u32(pieces.labels.size)
  var best = List.filled(pieces.count, no_node)
  for node, piece in pieces.labels {
    invariant every other, found in best { found == no_node or pieces.label(found) == other }
    invariant every earlier in 0..node {
      best[pieces.labels[earlier]] != no_node
        and score_of(@weights(), earlier) <= score_of(@weights(), best[pieces.labels[earlier]])
    }

    if best[piece] == no_node or @prefers(node, best[piece]) { best[piece] = u32(node) }
  }

  best
}

// How much more node `a` weighs than `b`.
internal fn Preferences.gap(self, a: Int, b: Int) -> i128 {
  proved require a >= 0 and b >= 0 and @covers(max(a, b) + 1)

  @weight(a) - @weight(b)
}

// The total score of a link's ends, whether they're closed or not.
internal fn Preferences.link_score(self, link: (Int, Int)) -> i128 {
  proved require link.0 >= 0 and link.1 >= 0 and @covers(max(link.0, link.1) + 1)

  i128(@score(link.0)) + @score(link.1)
}

internal fn Preferences.closed_ends(self, link: (Int, Int)) -> Int {
  proved require link.0 >= 0 and link.1 >= 0 and @covers(max(link.0, link.1) + 1)
  claim result == closed_ends(@closed, [link])

  Int(@is_closed(link.0)) + Int(@is_closed(link.1))
}
