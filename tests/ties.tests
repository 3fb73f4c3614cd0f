// The claims allow any of the repairs that score best. These check which of them is given.

import fewestlinks { repair_directed, repair_undirected }
import random
import ./model { Link }

data Case { node_count: Int, links: List<Link>, scores: List<Int> }

// A forest with shuffled nodes, in which many links run both ways. That makes pieces of several
// nodes, and there are few enough scores that most of those have a tie.
fn random_case(seed: Int) -> Case {
  var rng = random.new(seed)
  node_count = 3 + rng.below(9)
  var nodes = model.numbers(node_count), links = List<Link>()
  rng.shuffle(edit nodes)
  for at in 1..node_count {
    (node, earlier, kind) = (nodes[at], nodes[rng.below(at)], rng.below(10))
    if kind <= 5 { links.push((earlier, node)) }
    if 2 <= kind <= 8 { links.push((node, earlier)) }
  }

  score_count = 1 + rng.below(3)
  Case { node_count, links, scores: List.filled_by(node_count, _ => rng.below(score_count)) }
}

// The nodes of its piece that are listed before this one, and have the same score.
fn passed_over(node: Int, pieces: [List<Int>], scores: [Int]) -> List<Int> {
  piece = pieces.first_where(nodes => nodes.has(node)) else panic("each node is in a piece")
  piece.filter(other => other < node and scores[other] == scores[node])
}

test "a one-way link's end is the first of the nodes that tie in its piece" (seed: Int) {
  Case { node_count, links, scores } = random_case(seed)
  pieces = model.one_way_pieces(node_count, links)
  for link in repair_directed(node_count, links, scores).additions {
    for end in [link.from, link.to] { expect passed_over(end, pieces, scores).is_empty() }
  }
}

test "a two-way link's end is the first of those that wouldn't double a link" (seed: Int) {
  Case { node_count, links, scores } = random_case(seed)
  pieces = model.two_way_pieces(node_count, links)
  added = repair_undirected(node_count, links, scores).additions.map(link => (link.from, link.to))
  all = links + added
  for (end, far_end) in added + model.flipped(added) {
    for node in passed_over(end, pieces, scores) {
      expect all.has((node, far_end)) or all.has((far_end, node))
    }
  }
}
