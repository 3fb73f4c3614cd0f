// Random graphs that several files of tests draw.

import random
import ./model { Link }

// Fewer than `limit` links, which may be self-loops or repeats. The checksums in unchanged.tests
// depend on the order of these draws.
pub fn random_links(edit rng: random.Rng, node_count: Int, limit: Int) -> List<Link> {
  List.filled_by(rng.below(limit), _ => (rng.below(node_count), rng.below(node_count)))
}

// A forest with shuffled nodes, in which a few more links make loops, doubles or self-loops. About
// one node in `tree_size` starts a new tree.
pub fn random_network(edit rng: random.Rng, node_count: Int, tree_size: Int = 6) -> List<Link> {
  var nodes = model.numbers(node_count), links = List<Link>()
  rng.shuffle(edit nodes)
  for at in 1..node_count {
    if rng.below(tree_size) > 0 { links.push((nodes[at], nodes[rng.below(at)])) }
  }

  links.append(random_links(edit rng, node_count, 4))
  rng.shuffle(edit links)
  links
}
