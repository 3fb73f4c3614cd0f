// Finds the best link to take the place of one of a repair's.

import ./additions { Direction, ask_price }
import ./changes { Prices, improves, price_of, prices_of }
import ./meaning { are_nodes, closed_ends, has_either_way, join_real_nodes, score_of }
import ./preferences { Preferences }

// Another link can do the work of `link` just if it runs from one of `tails` to one of `heads`.
// This returns the cheapest of those, and then the one that scores best, or none if `link` is as
// good. It passes over those that are `taken`, either way round, and those that have more ends at
// closed nodes, which take none of its time.
internal fn better_link<Node: Copy + Owned>(
  tails: [Int],
  heads: [Int],
  link: (Int, Int),
  taken: [(Int, Int)],
  preferences: Preferences,
  direction: Direction,
  nodes: [Node],
  price: fn(Node, Node) -> u32,
) -> (Int, Int)? {
  spec prices = prices_of(nodes, price)
  proved require join_real_nodes(nodes.size, [link]) and preferences.covers(nodes.size)
  proved require are_nodes(nodes.size, tails) and are_nodes(nodes.size, heads)
  proved require every node in tails { not heads.has(node) }
  claim if result is some(other) {
    tails.has(other.0)
      and heads.has(other.1)
      and is_rival(other, link, taken, preferences, direction, prices)
  } else {
    every from in tails {
      every to in heads {
        not is_rival((from, to), link, taken, preferences, direction, prices)
      }
    }
  }

  open_heads = preferences.open_among(heads)
  var best = link, lowest = ask_price(link, direction, nodes, price)
  for i, from in tails {
    // `best` only leaves `link` for one that beats it, and does so if there's any.
    invariant lowest == price_of(best, direction, prices)
    invariant best == link
      or (tails.has(best.0)
        and heads.has(best.1)
        and is_rival(best, link, taken, preferences, direction, prices))
    invariant best != link or every a in tails[..i] {
      every b in heads {
        not is_rival((a, b), link, taken, preferences, direction, prices)
      }
    }

    spare_ends = preferences.closed_ends(link) - Int(preferences.is_closed(from))
    allowed = if spare_ends > 0 {
      heads
    } else if spare_ends == 0 {
      open_heads[..]
    } else {
      heads[..0]
    }

    // Those are just the heads that give no more closed ends than `link` has.
    prove every b in heads {
      closed_ends(preferences.closed, [(from, b)])
        == Int(preferences.closed.has(from)) + Int(preferences.closed.has(b))
    }

    prove every b in allowed {
      heads.has(b)
        and closed_ends(preferences.closed, [(from, b)]) <= closed_ends(preferences.closed, [link])
    }

    prove every b in heads {
      allowed.has(b) or not is_rival((from, b), link, taken, preferences, direction, prices)
    }

    spec was = best
    for j, to in allowed {
      invariant lowest == price_of(best, direction, prices)
      invariant best == link
        or (tails.has(best.0)
          and heads.has(best.1)
          and is_rival(best, link, taken, preferences, direction, prices))
      invariant best != link
        or (was == link and every b in allowed[..j] {
          not is_rival((from, b), link, taken, preferences, direction, prices)
        })

      if taken.has((from, to)) or taken.has((to, from)) { continue }
      cost = ask_price((from, to), direction, nodes, price)
      if cost < lowest
          or (cost == lowest
            and preferences.link_score((from, to)) > preferences.link_score(best)) {
        best = (from, to)
        lowest = cost
      }
    }
  }

  if best == link { none } else { best }
}

internal fn all_but(added: [(Int, Int)], at: Size) -> List<(Int, Int)> {
  proved require at < added.size
  claim result == added.without(at)

  added[..at] + added[at + 1..]
}

internal fn after_replacing(added: [(Int, Int)], at: Size, link: (Int, Int)) -> List<(Int, Int)> {
  proved require at < added.size
  claim result == added.with_item_at(at, link)

  var changed = copy added
  changed[at] = link
  changed
}

pub spec fn is_rival(
  other: (Int, Int),
  link: (Int, Int),
  taken: [(Int, Int)],
  preferences: Preferences,
  direction: Direction,
  prices: Prices,
) -> Bool {
  not has_either_way(taken, other.0, other.1) and beats(other, link, preferences, direction, prices)
}

// `other` has no more ends at closed nodes than `link`. It costs less, or costs the same and scores
// higher.
pub spec fn beats(
  other: (Int, Int),
  link: (Int, Int),
  preferences: Preferences,
  direction: Direction,
  prices: Prices,
) -> Bool {
  closed_ends(preferences.closed, [other]) <= closed_ends(preferences.closed, [link])
    and (price_of(other, direction, prices) < price_of(link, direction, prices)
      or (price_of(other, direction, prices) == price_of(link, direction, prices)
        and score_of(preferences.scores, other.0) + score_of(preferences.scores, other.1)
          > score_of(preferences.scores, link.0) + score_of(preferences.scores, link.1)))
}

pub proof fn one_link_decides(
  added: [(Int, Int)],
  at: Int,
  other: (Int, Int),
  preferences: Preferences,
  direction: Direction,
  prices: Prices,
) {
  require 0 <= at < added.size

  spec changed = added.with_item_at(at, other)
  claim improves(changed, added, preferences.scores, direction, prices.closing(preferences.closed))
    == beats(other, added[at], preferences, direction, prices)
}
