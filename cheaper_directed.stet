// Makes small changes to a shortest one-way repair, until none of them improves it.

import ./pieces { Pieces }
import ./preferences { Preferences }
import ./replacement { better_link }

internal fn settle(
  node_count: Size,
  links: [(Int, Int)],
  start: [(Int, Int)],
  preferences: Preferences,
  price: fn(Int, Int) -> u32,
) -> List<(Int, Int)> {
  var added = copy start
  loop {
    var has_changed = false
    for at in 0..start.size {
      added = improve(node_count, links, added, at, preferences, price) else continue
      has_changed = true
    }

    if not has_changed { return added }
  }
}

// The repair after a small change to the link at this index, if there's one that improves it.
fn improve(
  node_count: Size,
  links: [(Int, Int)],
  added: [(Int, Int)],
  at: Size,
  preferences: Preferences,
  price: fn(Int, Int) -> u32,
) -> List<(Int, Int)>? {
  pieces = Pieces(node_count, links + added[..at] + added[at + 1..])
  var changed = copy added
  changed[at] = try better_link(pieces, added[at], preferences, :one_way, price)
  changed
}
