// Bounds the total weight of a repair. An end of a new link has a cost, which is how far the best
// node of its piece falls short of some top weight. Every repair has to pay for the ends it needs.

import ../meaning { score_of }
import ../pieces { Pieces }
import ../preferences { are_best }

pub spec fn cost_of(weights: [Int], best: [u32], top: Int, piece: Int) -> Int {
  if 0 <= piece < best.size { max(top - score_of(weights, best[piece]), 0) } else { 0 }
}

// If `given` has each piece that costs anything as often as `needed` does, it costs as much.
pub proof fn needs_add_up(needed: [Int], given: [Int], cost: fn(Int) -> Int) {
  require every piece in given { cost(piece) >= 0 }
  require every piece in needed {
    cost(piece) == 0 or needed.count_of(piece) <= given.count_of(piece)
  }

  decreases needed.size
  claim needed.sum(cost) <= given.sum(cost)

  if needed.last() is some(last) {
    rest = needed[..needed.size - 1]
    if cost(last) != 0 and given.find_where(piece => piece == last) is some(at) {
      needs_add_up(rest, given.without(at), cost)
    } else {
      needs_add_up(rest, given, cost)
    }
  }
}

// No end weighs more than the top weight, less its piece's cost.
pub proof fn ends_weigh_at_most(
  weights: [Int],
  pieces: Pieces,
  best: [u32],
  top: Int,
  ends: [Int],
) {
  require are_best(weights, pieces, best)
  require every end in ends {
    0 <= end < pieces.labels.size and score_of(weights, end) <= top
  }

  decreases ends.size
  claim ends.sum(end => score_of(weights, end))
    <= ends.size * top
      - ends.map(end => pieces.label(end)).sum(piece => cost_of(weights, best, top, piece))

  if ends.size > 0 {
    ends_weigh_at_most(weights, pieces, best, top, ends[..ends.size - 1])
  }
}

// The best node of a piece weighs just that.
pub proof fn best_ends_weigh(weights: [Int], best: [u32], top: Int, chosen: [Int]) {
  require every piece in chosen {
    0 <= piece < best.size and score_of(weights, best[piece]) <= top
  }

  decreases chosen.size
  claim chosen.sum(piece => score_of(weights, best[piece]))
    == chosen.size * top - chosen.sum(piece => cost_of(weights, best, top, piece))

  if chosen.size > 0 {
    best_ends_weigh(weights, best, top, chosen[..chosen.size - 1])
  }
}
