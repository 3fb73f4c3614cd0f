// A program that relies on the package's proofs in the way that README.md says to. test/claims.sh
// releases it.

import fewestlinks { DirectedRepair, Problem, UndirectedRepair }
import fewestlinks/additions { pairs }
import fewestlinks/meaning

// A type of name that proved.stet doesn't have.
data Room { building: Text, number: Int }

fn one_way(count: Size, links: [(Int, Int)], scores: [Int]) -> DirectedRepair<Int> fails Problem {
  claim never panics
  claim terminates
  claim succeeds == fewestlinks.is_valid_input(count, links, scores)
  claim if fails Problem(problem) { problem.is_true_of(count, links, scores) }
  claim if succeeds { result.additions.size == result.lower_bound() }
  claim if succeeds { result.additions.all(link => not link.is_parallel) }

  fewestlinks.repair_directed(count, links, scores)
}

fn two_way(count: Size, links: [(Int, Int)], scores: [Int]) -> UndirectedRepair<Int> fails Problem {
  claim never panics
  claim terminates
  claim succeeds == fewestlinks.is_valid_input(count, links, scores)
  claim if fails Problem(problem) { problem.is_true_of(count, links, scores) }
  claim if succeeds { meaning.survives_any_loss(count, links + pairs(result.additions)) }
  claim if succeeds { result.additions.size == result.lower_bound() }
  claim if succeeds and count != 2 { result.additions.all(link => not link.is_parallel) }

  fewestlinks.repair_undirected(count, links, scores)
}

fn one_way_named(pages: [Text], links: [(Text, Text)]) -> DirectedRepair<Text> fails Problem {
  claim never panics
  claim terminates
  claim succeeds == fewestlinks.is_valid_named_input(pages, links, [])
  claim if fails Problem(problem) { problem.is_true_of_named(pages, links, []) }
  claim if succeeds { result.additions.size == result.lower_bound() }

  fewestlinks.repair_directed_named(pages, links)
}

fn two_way_named(rooms: [Room], links: [(Room, Room)]) -> UndirectedRepair<Room> fails Problem {
  claim never panics
  claim terminates
  claim succeeds == fewestlinks.is_valid_named_input(rooms, links, [])
  claim if fails Problem(problem) { problem.is_true_of_named(rooms, links, []) }
  claim if succeeds { result.additions.size == result.lower_bound() }

  fewestlinks.repair_undirected_named(rooms, links)
}

fn main() -> u8 {
  star: List<(Int, Int)> = [(0, 1), (0, 2), (0, 3)]
  rooms = [Room { building: "east", number: 1 }, Room { building: "west", number: 1 }]
  counts = [
    one_way(4, star, []).lower_bound(),
    two_way(4, star, []).lower_bound(),
    one_way_named(["home", "shop"], []).lower_bound(),
    two_way_named(rooms, [(rooms[0], rooms[1])]).lower_bound(),
  ]

  if counts == [3, 2, 2, 1] { 0 } else { 1 }
}
