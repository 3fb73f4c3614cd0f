// Finds the best link to take the place of one of a repair's.

import ./additions { Direction, ask_price }
import ./pieces { Pieces }
import ./preferences { Preferences }

// `pieces` are those of the repaired graph without `link`. Another link can do its work just if it
// joins the same two pieces. This returns the cheapest of those, and then the one that scores best,
// or none if `link` is as good. It passes over those that are `taken`, either way round.
internal fn better_link(
  pieces: Pieces,
  link: (Int, Int),
  taken: [(Int, Int)],
  preferences: Preferences,
  direction: Direction,
  price: fn(Int, Int) -> u32,
) -> (Int, Int)? {
  heads = pieces.nodes_with(link.1)
  var best = link, lowest = ask_price(link, direction, price)
  for from in pieces.nodes_with(link.0) {
    for to in heads {
      if taken.has((from, to)) or taken.has((to, from)) { continue }
      cost = ask_price((from, to), direction, price)
      if cost < lowest
          or (cost == lowest and preferences.gap(from, best.0) + preferences.gap(to, best.1) > 0) {
        best = (from, to)
        lowest = cost
      }
    }
  }

  if best == link { none } else { best }
}
