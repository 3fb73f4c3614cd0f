// Finds the best link to take the place of one of a repair's.

import ./additions { Direction, ask_price }
import ./changes { Prices, improves, price_of, prices_of, total_price }
import ./meaning { closed_ends, has_either_way, join_real_nodes, score_of, total_score }
import ./pieces { Pieces }
import ./preferences { Preferences }

// `pieces` are those of the repaired graph without `link`. Another link can do its work just if it
// joins the same two pieces. This returns the cheapest of those, and then the one that scores best,
// or none if `link` is as good. It passes over those that are `taken`, either way round, and those
// that have more ends at closed nodes, which take none of its time.
internal fn better_link<Node: Copy + Owned>(
  pieces: Pieces,
  link: (Int, Int),
  taken: [(Int, Int)],
  preferences: Preferences,
  direction: Direction,
  nodes: [Node],
  price: fn(Node, Node) -> u32,
) -> (Int, Int)? {
  spec prices = prices_of(nodes, price).closing(preferences.closed)
  spec node_count = pieces.labels.size
  proved require join_real_nodes(node_count, [link]) and preferences.covers(node_count)
  proved require nodes.size == node_count and pieces.label(link.0) != pieces.label(link.1)
  claim if result is some(other) {
    can_replace(pieces, taken, other, link)
      and beats(other, link, preferences.scores, direction, prices)
  } else {
    every from in 0..node_count {
      every to in 0..node_count {
        not (can_replace(pieces, taken, (from, to), link)
          and beats((from, to), link, preferences.scores, direction, prices))
      }
    }
  }

  most_closed = preferences.closed_ends(link)
  heads = pieces.nodes_with(link.1)
  open_heads = heads.filter(node => not preferences.is_closed(node))
  var best = link, lowest = ask_price(link, direction, nodes, price)
  tails = pieces.nodes_with(link.0)
  for i, from in tails {
    // `best` only leaves `link` for one that beats it, and does so if there's any.
    invariant lowest == price_of(best, direction, prices)
    invariant best == link
      or (can_replace(pieces, taken, best, link)
        and beats(best, link, preferences.scores, direction, prices))
    invariant best != link or every a in tails[..i] {
      every b in heads {
        has_either_way(taken, a, b)
          or not beats((a, b), link, preferences.scores, direction, prices)
      }
    }

    spare_ends = most_closed - Int(preferences.is_closed(from))
    if spare_ends < 0 { continue }
    allowed = if spare_ends == 0 { open_heads[..] } else { heads[..] }
    spec was = best
    for j, to in allowed {
      invariant lowest == price_of(best, direction, prices)
      invariant best == link
        or (can_replace(pieces, taken, best, link)
          and beats(best, link, preferences.scores, direction, prices))
      invariant best != link
        or (was == link and every b in allowed[..j] {
          has_either_way(taken, from, b)
            or not beats((from, b), link, preferences.scores, direction, prices)
        })

      if taken.has((from, to)) or taken.has((to, from)) { continue }
      cost = ask_price((from, to), direction, nodes, price)
      if cost < lowest
          or (cost == lowest
            and preferences.link_score((from, to)) > preferences.link_score(best)) {
        best = (from, to)
        lowest = cost
      }
    }
  }

  if best == link { none } else { best }
}

pub spec fn can_replace(
  pieces: Pieces,
  taken: [(Int, Int)],
  other: (Int, Int),
  link: (Int, Int),
) -> Bool {
  0 <= other.0 < pieces.labels.size
    and 0 <= other.1 < pieces.labels.size
    and pieces.label(other.0) == pieces.label(link.0)
    and pieces.label(other.1) == pieces.label(link.1)
    and not has_either_way(taken, other.0, other.1)
}

// `other` has no more ends at closed nodes than `link`. It costs less, or costs the same and scores
// higher.
pub spec fn beats(
  other: (Int, Int),
  link: (Int, Int),
  scores: [Int],
  direction: Direction,
  prices: Prices,
) -> Bool {
  closed_ends(prices.closed, [other]) <= closed_ends(prices.closed, [link])
    and (price_of(other, direction, prices) < price_of(link, direction, prices)
      or (price_of(other, direction, prices) == price_of(link, direction, prices)
        and score_of(scores, other.0) + score_of(scores, other.1)
          > score_of(scores, link.0) + score_of(scores, link.1)))
}

pub proof fn one_link_decides(
  added: [(Int, Int)],
  at: Int,
  other: (Int, Int),
  scores: [Int],
  direction: Direction,
  prices: Prices,
) {
  require 0 <= at < added.size
  claim improves(added.with_item_at(at, other), added, scores, direction, prices)
    == beats(other, added[at], scores, direction, prices)
}
