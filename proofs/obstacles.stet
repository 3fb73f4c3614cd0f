// Why a change that strands its third link leaves no repair.

part of obstacles

spec fn highest_reached(pieces: Pieces, second: (Int, Int), third: (Int, Int)) -> Int {
  if pieces.label(second.0) <= pieces.label(second.1) {
    max(pieces.label(second.1), pieces.label(third.1))
  } else {
    pieces.label(second.1)
  }
}

spec fn strands(pieces: Pieces, second: (Int, Int), third: (Int, Int)) -> Bool {
  pieces.label(third.0) > highest_reached(pieces, second, third)
}

// The third link can't be reached from the pieces up to the highest that the first leads to.
proof fn stranded_fails(
  links: [(Int, Int)],
  added: [(Int, Int)],
  pieces: Pieces,
  first: Int,
  second: Int,
  third: Int,
) {
  require 0 <= first < added.size, 0 <= second < added.size, 0 <= third < added.size
  require pieces.fits(links + added.without(first)), are_within(pieces.labels.size, added)
  claim if strands(pieces, added[second], added[third]) {
    not all_reach_all(pieces.labels.size, links + handed_round(added, first, second, third))
  } by {
    highest = highest_reached(pieces, added[second], added[third])
    changed = handed_round(added, first, second, third)

    // No link leaves those pieces, old or new.
    prove routes.none_leaves(links, node => pieces.label(node) <= highest)
    prove routes.none_leaves(changed, node => pieces.label(node) <= highest)
    routes.stays_inside(links + changed, node => pieces.label(node) <= highest)
  }
}
