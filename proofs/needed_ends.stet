// Why no two-way repair is shorter. Each piece needs two links to the rest, and the plan's ends go
// only where one is lacking, but for a spare end if their number is odd.

import ../meaning { needs_two_way, survives_any_loss }
import ../pieces { Pieces }
import ../tree { Tree, ends_in, ends_of, has_needed_ends }
import ./costs { needs_add_up }
import ./cuts { needs_two_across }

// Each piece has at least the ends that it lacks.
pub spec fn serves(tree: Tree, ends: [Int]) -> Bool {
  every piece, count in tree.forest.bridge_counts {
    ends_in(tree.forest.pieces, ends, piece) >= 2 - count
  }
}

pub proof fn any_repair_serves(tree: Tree, other: [(Int, Int)]) {
  require survives_any_loss(tree.forest.size(), tree.forest.links + other)

  spec pieces = tree.forest.pieces
  claim every piece, count in tree.forest.bridge_counts {
    pieces.degree(other, piece) >= 2 - count
  } by {
    if pieces.labels.find_where(label => label == piece) is some(inside) {
      if pieces.labels.find_where(label => label != piece) is some(outside) {
        needs_two_across(
          tree.forest.links + other,
          node => pieces.label(node) == piece,
          inside,
          outside,
        )
      }
    }
  }

  claim serves(tree, ends_of(other)) by {
    prove every piece in 0..pieces.count {
      pieces.degree(other, piece) <= ends_in(pieces, ends_of(other), piece)
    }
  }
}

pub spec fn labels_of(pieces: Pieces, ends: [Int]) -> List<Int> {
  ends.map(end => pieces.label(end))
}

pub proof fn serves_needed_ends(tree: Tree, ends: [Int]) {
  require serves(tree, ends)

  spec needed = labels_of(tree.forest.pieces, tree.needed_ends())
  spec given = labels_of(tree.forest.pieces, ends)
  claim every piece in needed { needed.count_of(piece) <= given.count_of(piece) }
  claim tree.needed_ends().size <= ends.size

  has_needed_ends(tree)
  prove every piece in needed { needed.count_of(piece) <= given.count_of(piece) } by {
    prove needed.count_of(piece) == ends_in(tree.forest.pieces, tree.needed_ends(), piece)
    prove given.count_of(piece) == ends_in(tree.forest.pieces, ends, piece)
  }

  needs_add_up(needed, given, _ => 1)
}

pub proof fn none_is_shorter(tree: Tree) {
  spec count = tree.leaves.size.ceil_div(2) + tree.joins.size
  spec bridge_counts = tree.forest.bridge_counts
  claim count
    == bridge_counts.count(found => found == 1).ceil_div(2)
      + bridge_counts.count(found => found == 0)
  claim needs_two_way(tree.forest.size(), tree.forest.links, count)

  ends_add_up(tree, bridge_counts.size)
  prove tree.needed_ends().count(end => tree.forest.pieces.label(end) < bridge_counts.size)
    == tree.needed_ends().size
  prove every other: List<(Int, Int)> {
    if survives_any_loss(tree.forest.size(), tree.forest.links + other) { other.size >= count }
  } by {
    any_repair_serves(tree, other)
    serves_needed_ends(tree, ends_of(other))
  }
}

proof fn ends_add_up(tree: Tree, limit: Int) {
  require 0 <= limit <= tree.forest.pieces.count
  decreases limit

  spec counts = tree.forest.bridge_counts[..limit]
  claim tree.needed_ends().count(end => tree.forest.pieces.label(end) < limit)
    == counts.count(found => found == 1) + 2 * counts.count(found => found == 0)

  has_needed_ends(tree)
  if limit > 0 {
    ends_add_up(tree, limit - 1)
    prove tree.needed_ends().count(end => tree.forest.pieces.label(end) < limit)
      == tree.needed_ends().count(end => tree.forest.pieces.label(end) < limit - 1)
        + ends_in(tree.forest.pieces, tree.needed_ends(), limit - 1)
  }
}
