// Tells which ways to hand destinations round from one first link would leave a working repair.
// Each one that fails teaches it something that rules out others sooner.

part proofs/obstacles

import ./changes { handed_round }
import ./condensed { Condensed }
import ./handing_round { can_hand_round }
import ./meaning { all_reach_all, are_within }
import ./onward { Onward, Traps }
import ./pieces { Pieces }
import ./proofs/routes
import ./replacement { all_but }

// Its methods are inline, since calls in the search's inner loop made some repairs a third slower.
pub type Obstacles {
  pub readonly graph: read Condensed,
  pub readonly added: [(Int, Int)],
  pub readonly first: Size,
  onward: read Onward,
  traps: Traps,

  // The pieces of the repaired graph without the first link, once they're found. The code only
  // needs the two that each new link joins.
  pieces: ProofOnly<Pieces?> = proof_only(none),
  between: List<(Int, Int)> = [],
}
  claim @first < @added.size and are_within(@graph.size(), @added)
  claim all_reach_all(@graph.size(), @graph.links + @added)
  claim @onward.links == @graph.links and @onward.added == @added and @onward.are_traps(@traps)
  claim if @pieces is some(known) {
    known.labels.size == @graph.size()
      and known.fits(@graph.links + @added.without(@first))
      and @between == @added.map(((from, to)) => (known.label(from), known.label(to)))
  } else {
    @between.is_empty()
  }

internal inline fn Obstacles.new(
  graph: Condensed,
  onward: Onward,
  added: [(Int, Int)],
  first: Size,
) -> Obstacles {
  proved require first < added.size and are_within(graph.size(), added)
  proved require all_reach_all(graph.size(), graph.links + added)
  proved require onward.links == graph.links and onward.added == added

  Obstacles { graph, added, first, onward, traps: onward.no_traps() }
}

// Whether the repair would still work after this change.
internal inline fn Obstacles.allow(edit self, second: Size, third: Size) -> Bool {
  proved require can_hand_round(@added.size, @first, second, third) and @added.size <= @graph.size()
  claim result
    == all_reach_all(@graph.size(), @graph.links + handed_round(@added, @first, second, third))

  if @onward.allows(@first, second, third, edit @traps, proof_only(@graph.size())) { return true }

  // Once a change has failed, many more may, at up to a step for each pair of links. If the graph
  // is small beside that, it's quicker to find its pieces, and have `rule_out` use them.
  if @between.is_empty() and @graph.search_steps() <= @added.size * @added.size / 4 {
    pieces = @graph.pieces_with(all_but(@added, @first))
    @between = @added.map(((from, to)) => (pieces.piece_of(from), pieces.piece_of(to)))
    @pieces = proof_only(pieces)
  }

  false
}

// A quick test, which catches most of the changes that would split a ring. The first link's new
// destination has to reach the third link, which is the only way back to its old one. But apart
// from the links that change, none leads to a higher piece.
internal inline fn Obstacles.rule_out(self, second: Size, third: Size) -> Bool {
  proved require can_hand_round(@added.size, @first, second, third)
  claim if result {
    not all_reach_all(@graph.size(), @graph.links + handed_round(@added, @first, second, third))
  }

  if @between.is_empty() { return false }
  proof if @pieces is some(known) {
    stranded_fails(@graph.links, @added, known, @first, second, third)
  }

  (second_from, second_to) = @between[second]
  (third_from, third_to) = @between[third]
  highest = if second_from <= second_to { max(second_to, third_to) } else { second_to }
  third_from > highest
}
