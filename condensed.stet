// A directed graph whose loops are condensed once, so that many repairs of it can be tried without
// going through all of its links each time.

import ./pieces { Pieces }

pub type Condensed {
  pieces: Pieces,
  between: List<(Int, Int)>,  // The links between pieces, each just once.
}

internal fn Condensed.new(node_count: Size, links: [(Int, Int)]) -> Condensed {
  pieces = Pieces(node_count, links)
  Condensed { between: Set.of(pieces.condense(links)).keys(), pieces }
}

// The pieces that the graph would have with these links added.
internal fn Condensed.pieces_with(self, added: [(Int, Int)]) -> Pieces {
  @pieces.merged(Pieces(@pieces.count, @between + @pieces.condense(added)))
}
