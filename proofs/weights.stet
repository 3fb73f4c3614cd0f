// Why the repair that weighs most has the fewest ends at closed nodes, and then the best score.

import ../meaning {
  closed_ends, has_best_ends_one_way, has_best_ends_two_way, has_better_ends, keep_off,
  scores_best_one_way, scores_best_two_way, total_score,
}
import ../preferences { Preferences, closed_penalty }
import ../size_limit { max_size }

proof fn weights_add_up(preferences: Preferences, links: [(Int, Int)]) {
  decreases links.size

  spec score = total_score(preferences.scores, links)
  claim total_score(preferences.weights(), links)
    == score - closed_penalty * closed_ends(preferences.closed, links)
  claim -(1 << 64) * links.size <= score <= ((1 << 64) - 2) * links.size

  if links.size > 0 { weights_add_up(preferences, links[..links.size - 1]) }
}

proof fn better_ends_weigh_more(preferences: Preferences, added: [(Int, Int)]) {
  require added.size <= max_size
  claim every other: List<(Int, Int)> {
    if other.size == added.size {
      has_better_ends(other, added, preferences.scores, preferences.closed)
        == (total_score(preferences.weights(), other) > total_score(preferences.weights(), added))
    }
  } by {
    weights_add_up(preferences, other)
    weights_add_up(preferences, added)
  }
}

pub proof fn heaviest_is_best_one_way(
  node_count: Int,
  links: [(Int, Int)],
  preferences: Preferences,
  added: [(Int, Int)],
) {
  require added.size <= max_size,
    scores_best_one_way(node_count, links, preferences.weights(), added)
  claim has_best_ends_one_way(node_count, links, preferences.scores, preferences.closed, added)

  better_ends_weigh_more(preferences, added)
}

pub proof fn heaviest_is_best_two_way(
  node_count: Int,
  links: [(Int, Int)],
  preferences: Preferences,
  added: [(Int, Int)],
) {
  require added.size <= max_size,
    scores_best_two_way(node_count, links, preferences.weights(), added)
  claim has_best_ends_two_way(node_count, links, preferences.scores, preferences.closed, added)

  better_ends_weigh_more(preferences, added)
}

pub proof fn keeping_off_counts_none(closed: [Int]) {
  claim every links: List<(Int, Int)> {
    keep_off(closed, links) == (closed_ends(closed, links) == 0)
  }
}
