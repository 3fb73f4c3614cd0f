// A directed graph whose loops are condensed once, so that many repairs of it can be tried without
// going through all of its links each time.

import ./meaning { are_within, flipped, reaches }
import ./pieces { Pieces, reaches_piece }
import ./proofs/routes
import ./searchable { Searchable }
import ./size_limit { max_size }

pub type Condensed {
  pub readonly links: ProofOnly<List<(Int, Int)>>,
  pieces: Pieces,
  between: List<(Int, Int)>,  // The links between pieces, each just once.
  forward: Searchable,
  backward: Searchable,
}
  claim @pieces.fits(@links) and @pieces.condenses(@links, @between)
  claim @forward.size() == @pieces.count and @forward.links == @between
  claim @backward.size() == @pieces.count and @backward.links == flipped(@between)
  claim @pieces.labels.size + @between.size <= max_size

pub spec fn Condensed.size(self) -> Int { @pieces.labels.size }

internal fn Condensed.new(node_count: Size, links: [(Int, Int)]) -> Condensed {
  proved require are_within(node_count, links) and node_count + links.size <= max_size
  claim result.links == links and result.size() == node_count

  pieces = Pieces(node_count, links)
  between = Set.of(pieces.condense(links)).keys()
  forward = Searchable(pieces.count, between)
  backward = Searchable(pieces.count, turn_round(between))
  Condensed { links: proof_only(links), between, pieces, forward, backward }
}

// A flag for each node, which is set if `from` would reach it with these links added.
internal fn Condensed.reached_from(self, from: Int, added: [(Int, Int)]) -> List<Bool> {
  proved require 0 <= from < @size() and are_within(@size(), added) and added.size <= @size()
  claim result.size == @size()
  claim every to, flag in result { flag == reaches(@links + added, from, to) }

  extra = @pieces.condense(added)
  is_reached = @forward.reached(extra, @pieces.piece_of(from))
  prove every to in 0..@size() {
    is_reached[@pieces.label(to)] == reaches(@links + added, from, to)
  } by {
    nodes_reach_as_pieces_do(@pieces, @links, added, @between + extra, from, to)
  }

  @pieces.labels.map(piece => is_reached[piece])
}

// A flag for each node, which is set if it would reach `to` with these links added.
internal fn Condensed.reaching(self, to: Int, added: [(Int, Int)]) -> List<Bool> {
  proved require 0 <= to < @size() and are_within(@size(), added) and added.size <= @size()
  claim result.size == @size()
  claim every from, flag in result { flag == reaches(@links + added, from, to) }

  extra = @pieces.condense(added)
  is_reached = @backward.reached(turn_round(extra), @pieces.piece_of(to))
  spec all = @between + extra
  spec turned = flipped(@between) + flipped(extra)
  prove every from in 0..@size() {
    is_reached[@pieces.label(from)] == reaches(@links + added, from, to)
  } by {
    routes.run_backward(all, turned, @pieces.label(from), @pieces.label(to))
    routes.run_backward(turned, all, @pieces.label(to), @pieces.label(from))
    nodes_reach_as_pieces_do(@pieces, @links, added, all, from, to)
  }

  @pieces.labels.map(piece => is_reached[piece])
}

fn turn_round(links: [(Int, Int)]) -> List<(Int, Int)> {
  claim result == flipped(links)

  links.map(((from, to)) => (to, from))
}

// The pieces that the graph would have with these links added.
internal fn Condensed.pieces_with(self, added: [(Int, Int)]) -> Pieces {
  proved require are_within(@size(), added) and added.size <= @size()
  claim result.labels.size == @size() and result.fits(@links + added)

  between = @between + @pieces.condense(added)
  larger = Pieces(@pieces.count, between)
  merged = @pieces.merged(larger)
  prove every a in 0..@size() {
    every b in 0..@size() {
      if merged.labels[a] == merged.labels[b] { reaches(@links + added, a, b) }
    }
  } by {
    nodes_reach_as_pieces_do(@pieces, @links, added, between, a, b)
  }

  merged
}

// About how many steps `pieces_with` takes.
internal fn Condensed.search_steps(self) -> Int { @pieces.labels.size + @between.size }

proof fn nodes_reach_as_pieces_do(
  pieces: Pieces,
  links: [(Int, Int)],
  added: [(Int, Int)],
  between: [(Int, Int)],
  from: Int,
  to: Int,
) {
  require pieces.fits(links), pieces.condenses(links + added, between)
  require are_within(pieces.labels.size, added + [(from, to)])
  claim reaches(links + added, from, to) == reaches(between, pieces.label(from), pieces.label(to))

  all = links + added
  routes.from_here(all, from)
  routes.stays_inside(links, node => reaches(all, from, node))
  routes.stays_inside(between, piece => reaches_piece(pieces, all, from, piece))

  routes.from_here(between, pieces.label(from))
  routes.stays_inside(all, node => reaches(between, pieces.label(from), pieces.label(node)))
}
