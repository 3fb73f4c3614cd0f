// Why the search ends, and why no small change is left when it does.

part of cheaper

proof fn totals_are_bounded(
  added: [(Int, Int)],
  scores: [Int],
  direction: Direction,
  prices: Prices,
) {
  require every score in scores { score < 1 << 63 }
  claim total_price(added, direction, prices) >= 0
    and total_score(scores, added) <= added.size * (1 << 64)

  prove added.sum(link => score_of(scores, link.0)) <= added.size * (1 << 63)
  prove added.sum(link => score_of(scores, link.1)) <= added.size * (1 << 63)
}

// No change that starts with the link at this index improves the repair.
spec fn was_tried(
  node_count: Int,
  links: [(Int, Int)],
  added: [(Int, Int)],
  at: Int,
  preferences: Preferences,
  direction: Direction,
  prices: Prices,
) -> Bool {
  is_irreplaceable(node_count, links, added, at, preferences, direction, prices)
    and match direction {
      :one_way => leads_nowhere(node_count, links, added, at, quote_table(added, prices))
      :two_way => no_trade_works(node_count, links, added, at, prices)
    }
}

proof fn all_were_tried(
  node_count: Int,
  links: [(Int, Int)],
  added: [(Int, Int)],
  preferences: Preferences,
  direction: Direction,
  prices: Prices,
) {
  require is_repair(node_count, links, added, direction)
  require every at in 0..added.size {
    was_tried(node_count, links, added, at, preferences, direction, prices)
  }

  spec with_closed = prices.closing(preferences.closed)
  claim is_settled(node_count, links, added, preferences.scores, direction, with_closed)

  if direction == :one_way {
    prove every at in 0..added.size {
      resists_handing_round(node_count, links, added, at, preferences.scores, with_closed)
    } by {
      one_link_saves_most(node_count, links, added, at, preferences, prices)
    }
  } else {
    prove every at in 0..added.size {
      resists_pairing(node_count, links, added, at, preferences.scores, with_closed)
    } by {
      no_trade_is_better(node_count, links, added, at, preferences, prices)
    }
  }
}
