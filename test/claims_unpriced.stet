// A program that relies on each of the package's promises in the way that README.md says to.
// test/claims.sh releases it.

must not panic
must terminate

import fewestlinks { DirectedRepair, Problem, UndirectedRepair }
import fewestlinks/additions { are_flagged_exactly, pairs }
import fewestlinks/meaning
import fewestlinks/names { are_same_groups, are_same_links, numbered }

// A type of name that proved.stet doesn't have.
data Room { building: Text, number: Int }

fn one_way(count: Size, links: [(Int, Int)], scores: [Int]) -> DirectedRepair<Int> fails Problem {
  claim never panics
  claim terminates
  claim succeeds == fewestlinks.is_valid_input(count, links, scores)
  claim if fails Problem(problem) { problem.is_true_of(count, links, scores) }
  claim if succeeds {
    meaning.all_reach_all(count, links + pairs(result.additions))
  }

  claim if succeeds { meaning.needs_one_way(count, links, result.additions.size) }
  claim if succeeds { result.additions.size == result.lower_bound() }
  claim if succeeds and meaning.all_reach_all(count, links) { result.additions.is_empty() }
  claim if succeeds {
    meaning.scores_best_one_way(count, links, scores, pairs(result.additions))
  }

  claim if succeeds { meaning.join_real_nodes(count, pairs(result.additions)) }
  claim if succeeds { are_flagged_exactly(links, result.additions, :one_way) }
  claim if succeeds { result.additions.all(link => not link.is_parallel) }
  claim if succeeds {
    meaning.lists_exactly(result.sources, group => meaning.is_source(count, links, group))
      and meaning.lists_exactly(result.sinks, group => meaning.is_sink(count, links, group))
  }

  fewestlinks.repair_directed(count, links, scores)
}

fn two_way(count: Size, links: [(Int, Int)], scores: [Int]) -> UndirectedRepair<Int> fails Problem {
  claim never panics
  claim terminates
  claim succeeds == fewestlinks.is_valid_input(count, links, scores)
  claim if fails Problem(problem) { problem.is_true_of(count, links, scores) }
  claim if succeeds {
    meaning.survives_any_loss(count, links + pairs(result.additions))
  }

  claim if succeeds { meaning.needs_two_way(count, links, result.additions.size) }
  claim if succeeds { result.additions.size == result.lower_bound() }
  claim if succeeds and meaning.survives_any_loss(count, links) { result.additions.is_empty() }
  claim if succeeds {
    meaning.scores_best_two_way(count, links, scores, pairs(result.additions))
  }

  claim if succeeds { meaning.join_real_nodes(count, pairs(result.additions)) }
  claim if succeeds { are_flagged_exactly(links, result.additions, :two_way) }
  claim if succeeds and count != 2 { result.additions.all(link => not link.is_parallel) }
  claim if succeeds {
    meaning.lists_exactly(result.leaves, group => meaning.hangs_by(count, links, group, 1))
      and meaning.lists_exactly(result.isolated, group => meaning.hangs_by(count, links, group, 0))
  }

  fewestlinks.repair_undirected(count, links, scores)
}

fn one_way_named(pages: [Text], links: [(Text, Text)]) -> DirectedRepair<Text> fails Problem {
  claim never panics
  claim terminates
  claim succeeds == fewestlinks.is_valid_named_input(pages, links, [])
  claim if fails Problem(problem) { problem.is_true_of_named(pages, links, []) }
  claim if succeeds { result.additions.size == result.lower_bound() }
  claim if succeeds {
    spec in_numbers = fewestlinks.repair_directed(pages.size, numbered(pages, links))
    are_same_links(pages, result.additions, in_numbers.additions)
      and are_same_groups(pages, result.sources, in_numbers.sources)
      and are_same_groups(pages, result.sinks, in_numbers.sinks)
  }

  fewestlinks.repair_directed_named(pages, links)
}

fn two_way_named(rooms: [Room], links: [(Room, Room)]) -> UndirectedRepair<Room> fails Problem {
  claim never panics
  claim terminates
  claim succeeds == fewestlinks.is_valid_named_input(rooms, links, [])
  claim if fails Problem(problem) { problem.is_true_of_named(rooms, links, []) }
  claim if succeeds { result.additions.size == result.lower_bound() }
  claim if succeeds {
    spec in_numbers = fewestlinks.repair_undirected(rooms.size, numbered(rooms, links))
    are_same_links(rooms, result.additions, in_numbers.additions)
      and are_same_groups(rooms, result.leaves, in_numbers.leaves)
      and are_same_groups(rooms, result.isolated, in_numbers.isolated)
  }

  fewestlinks.repair_undirected_named(rooms, links)
}

fn main() -> u8 {
  star: List<(Int, Int)> = [(0, 1), (0, 2), (0, 3)]
  rooms = [Room { building: "east", number: 1 }, Room { building: "west", number: 1 }]
  counts = [
    one_way(4, star, []).lower_bound(),
    two_way(4, star, []).lower_bound(),
    one_way_named(["home", "shop"], []).lower_bound(),
    two_way_named(rooms, [(rooms[0], rooms[1])]).lower_bound(),
  ]

  if counts == [3, 2, 2, 1] { 0 } else { 1 }
}
