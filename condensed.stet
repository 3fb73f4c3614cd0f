// A directed graph whose loops are condensed once, so that many repairs of it can be tried without
// going through all of its links each time.

import ./meaning { are_within, reaches }
import ./pieces { Pieces, reaches_piece }
import ./proofs/routes

pub type Condensed {
  pub readonly links: ProofOnly<List<(Int, Int)>>,
  pieces: Pieces,
  between: List<(Int, Int)>,  // The links between pieces, each just once.
}
  claim @pieces.fits(@links) and @pieces.condenses(@links, @between)
  claim @pieces.labels.size + @between.size <= 1 << 29

pub spec fn Condensed.size(self) -> Int { @pieces.labels.size }

internal fn Condensed.new(node_count: Size, links: [(Int, Int)]) -> Condensed {
  proved require are_within(node_count, links) and node_count + links.size <= 1 << 29
  claim result.links == links and result.size() == node_count

  pieces = Pieces(node_count, links)
  Condensed { links: proof_only(links), between: Set.of(pieces.condense(links)).keys(), pieces }
}

// The pieces that the graph would have with these links added.
internal fn Condensed.pieces_with(self, added: [(Int, Int)]) -> Pieces {
  proved require are_within(@size(), added) and added.size <= @size()
  claim result.labels.size == @size() and result.fits(@links + added)

  between = @between + @pieces.condense(added)
  larger = Pieces(@pieces.count, between)
  merged = @pieces.merged(larger)
  prove every a in 0..@size() {
    every b in 0..@size() {
      if merged.labels[a] == merged.labels[b] { reaches(@links + added, a, b) }
    }
  } by {
    nodes_reach_as_pieces_do(@pieces, @links, added, between, a, b)
  }

  merged
}

proof fn nodes_reach_as_pieces_do(
  pieces: Pieces,
  links: [(Int, Int)],
  added: [(Int, Int)],
  between: [(Int, Int)],
  from: Int,
  to: Int,
) {
  require pieces.fits(links), pieces.condenses(links + added, between)
  require are_within(pieces.labels.size, added + [(from, to)])
  require reaches(between, pieces.label(from), pieces.label(to))
  claim reaches(links + added, from, to)

  all = links + added
  routes.from_here(all, from)
  routes.stays_inside(links, node => reaches(all, from, node))

  routes.stays_inside(between, piece => reaches_piece(pieces, all, from, piece))
}
