// Makes small changes to a shortest repair, until none of them improves it.

import ./additions { Direction }
import ./cheaper_directed
import ./cheaper_undirected
import ./condensed { Condensed }
import ./preferences { Preferences }

// A change often makes room for another to the same links, so a round tries just those that changed
// in the round before. It takes a quiet round of all the links to end the search.
internal fn settle(
  node_count: Size,
  links: [(Int, Int)],
  start: [(Int, Int)],
  preferences: Preferences,
  direction: Direction,
  price: fn(Int, Int) -> u32,
) -> List<(Int, Int)> {
  condensed: Condensed? = if direction == :one_way { Condensed(node_count, links) } else { none }
  var added = copy start, is_due = List.filled(start.size, true)
  loop {
    before = copy added
    for at, flag in is_due {
      if not flag { continue }
      better = if condensed is some(graph) {
        cheaper_directed.improve(graph, added, at, preferences, price)
      } else {
        cheaper_undirected.improve(node_count, links, added, at, preferences, price)
      }

      added = better else continue
    }

    is_quiet = added == before
    if is_quiet and is_due.all(flag => flag) { return added }
    is_due = List.filled_by(start.size, at => is_quiet or added[at] != before[at])
  }
}
