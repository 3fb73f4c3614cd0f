// Bounds the total score of a repair. An end of a new link has a cost, which is how far the best
// node of its piece falls short of some top score. Every repair has to pay for the ends it needs.

import ../meaning { score_of }
import ../pieces { Pieces }
import ../preferences { are_best }

pub spec fn cost_of(scores: [Int], best: [u32], top: Int, piece: Int) -> Int {
  if 0 <= piece < best.size { max(top - score_of(scores, best[piece]), 0) } else { 0 }
}

// If `given` has each piece that costs anything as often as `needed` does, it costs as much.
pub proof fn needs_add_up(needed: [Int], given: [Int], cost: fn(Int) -> Int) {
  require every piece in given { cost(piece) >= 0 }
  require every piece in needed {
    cost(piece) == 0 or needed.count_of(piece) <= given.count_of(piece)
  }

  decreases needed.size
  claim needed.sum(cost) <= given.sum(cost)

  if needed.last() is some(last) {
    rest = needed[..needed.size - 1]
    if cost(last) != 0 and given.find_where(piece => piece == last) is some(at) {
      needs_add_up(rest, given.without(at), cost)
    } else {
      needs_add_up(rest, given, cost)
    }
  }
}

// No end scores more than the top score, less its piece's cost.
pub proof fn ends_score_at_most(scores: [Int], pieces: Pieces, best: [u32], top: Int, ends: [Int]) {
  require are_best(scores, pieces, best)
  require every end in ends {
    0 <= end < pieces.labels.size and score_of(scores, end) <= top
  }

  decreases ends.size
  claim ends.sum(end => score_of(scores, end))
    <= ends.size * top
      - ends.map(end => pieces.label(end)).sum(piece => cost_of(scores, best, top, piece))

  if ends.size > 0 {
    ends_score_at_most(scores, pieces, best, top, ends[..ends.size - 1])
  }
}

// The best node of a piece scores just that.
pub proof fn best_ends_score(scores: [Int], best: [u32], top: Int, chosen: [Int]) {
  require every piece in chosen {
    0 <= piece < best.size and score_of(scores, best[piece]) <= top
  }

  decreases chosen.size
  claim chosen.sum(piece => score_of(scores, best[piece]))
    == chosen.size * top - chosen.sum(piece => cost_of(scores, best, top, piece))

  if chosen.size > 0 {
    best_ends_score(scores, best, top, chosen[..chosen.size - 1])
  }
}
