// The terms in which the search for a cheaper repair states its progress. Throughout the search,
// `preferences` has the scores and the closed nodes, and `prices` has only prices. The public terms
// of changes.stet expect the closed nodes in the Prices, so these translate.

import ../additions { Direction }
import ../changes { Prices, is_better_repair, resists_replacing }
import ../preferences { Preferences }

// `changed` is a repair of the same size as `added`, and improves on it.
pub spec fn is_improvement(
  node_count: Int,
  links: [(Int, Int)],
  changed: [(Int, Int)],
  added: [(Int, Int)],
  preferences: Preferences,
  direction: Direction,
  prices: Prices,
) -> Bool {
  with_closed = prices.closing(preferences.closed)
  changed.size == added.size
    and is_better_repair(
      node_count, links, changed, added, preferences.scores, direction, with_closed,
    )
}

// No other link in place of the one at this index gives an improvement.
pub spec fn is_irreplaceable(
  node_count: Int,
  links: [(Int, Int)],
  added: [(Int, Int)],
  at: Int,
  preferences: Preferences,
  direction: Direction,
  prices: Prices,
) -> Bool {
  with_closed = prices.closing(preferences.closed)
  resists_replacing(node_count, links, added, at, preferences.scores, direction, with_closed)
}
