// What the search for a cheaper repair knows of the repair that it has so far.

import ../additions { Direction }
import ../meaning { are_within, needs_one_way, needs_two_way }
import ../size_limit { max_size }

// The graph is valid, and takes `count` new links and no fewer.
pub spec fn is_fewest(
  node_count: Int,
  links: [(Int, Int)],
  count: Int,
  direction: Direction,
) -> Bool {
  node_count + links.size <= max_size
    and are_within(node_count, links)
    and count <= node_count
    and match direction {
      :one_way => needs_one_way(node_count, links, count)
      :two_way => needs_two_way(node_count, links, count)
    }
}
