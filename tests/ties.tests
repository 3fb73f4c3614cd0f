// The claims allow any of the repairs that score best. These check which of them is given.

import fewestlinks { repair_directed, repair_undirected }
import random
import ./model { Link }

data Case { node_count: Int, links: List<Link>, scores: List<Int>, closed: List<Int> }

// A forest with shuffled nodes, in which many links run both ways. That makes pieces of several
// nodes, and there are few enough scores that most of those have a tie.
fn random_case(seed: Int, closes_some: Bool) -> Case {
  var rng = random.new(seed)
  node_count = 3 + rng.below(9)
  var nodes = model.numbers(node_count), links = List<Link>()
  rng.shuffle(edit nodes)
  for at in 1..node_count {
    (node, earlier, kind) = (nodes[at], nodes[rng.below(at)], rng.below(10))
    if kind <= 5 { links.push((earlier, node)) }
    if 2 <= kind <= 8 { links.push((node, earlier)) }
  }

  score_count = 1 + rng.below(3)
  scores = List.filled_by(node_count, _ => rng.below(score_count))
  closed = nodes.filter(_ => closes_some and rng.below(2) == 0)
  Case { node_count, links, scores, closed }
}

// The nodes of its piece that are listed before this one, have the same score, and are as open.
fn passed_over(node: Int, pieces: [List<Int>], scores: [Int], closed: [Int]) -> List<Int> {
  piece = pieces.first_where(nodes => nodes.has(node)) else panic("each node is in a piece")
  piece.filter(
    other => other < node
      and scores[other] == scores[node]
      and closed.has(other) == closed.has(node)
  )
}

test "a one-way link's end is the first of the nodes that tie in its piece" (seed: Int) {
  Case { node_count, links, scores, closed } = random_case(seed, each(false, true))
  pieces = model.one_way_pieces(node_count, links)
  for link in repair_directed(node_count, links, scores, closed).additions {
    for end in [link.from, link.to] { expect passed_over(end, pieces, scores, closed).is_empty() }
  }
}

test "a two-way link's end is the first of those that wouldn't double a link" (seed: Int) {
  Case { node_count, links, scores, closed } = random_case(seed, each(false, true))
  pieces = model.two_way_pieces(node_count, links)
  added =
    repair_undirected(node_count, links, scores, closed).additions.map(link => (link.from, link.to))
  all = links + added
  for (end, far_end) in added + model.flipped(added) {
    for node in passed_over(end, pieces, scores, closed) {
      expect all.has((node, far_end)) or all.has((far_end, node))
    }
  }
}
