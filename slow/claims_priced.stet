// A program that relies on the promises of priced repairs, as test/claims_unpriced.stet does on the
// others. slow/claims.sh releases it.

must not panic
must terminate

import fewestlinks { PricedDirectedRepair, PricedUndirectedRepair, Problem }
import fewestlinks/changes { is_priced_repair, prices_of }
import fewestlinks/meaning
import fewestlinks/names { numbered, numbered_additions, own_numbers }

// A type of name that proved.stet doesn't have.
data Room { building: Text, number: Int }

fn uphill(from: Int, to: Int) -> u32 {
  if to > from { 5 } else { 1 }
}

fn one_way_priced(count: Size, links: [(Int, Int)], scores: [Int]) -> PricedDirectedRepair<Int>
    fails Problem {
  claim never panics
  claim terminates
  claim succeeds == fewestlinks.is_valid_input(count, links, scores)
  claim if succeeds { meaning.needs_one_way(count, links, result.additions.size) }
  claim if succeeds {
    result.total_price == result.additions.sum(link => link.price)
  }

  claim if succeeds {
    spec plain = fewestlinks.repair_directed(count, links, scores)
    is_priced_repair(
      count,
      links,
      scores,
      plain.additions,
      result.additions,
      :one_way,
      prices_of(own_numbers(count), uphill),
    )
  }

  fewestlinks.repair_directed_priced(count, links, uphill, scores)
}

fn trench(a: Room, b: Room) -> u32 {
  if a.building == b.building { 1 } else { 40 }
}

fn two_way_priced(rooms: [Room], links: [(Room, Room)]) -> PricedUndirectedRepair<Room>
    fails Problem {
  claim never panics
  claim terminates
  claim succeeds == fewestlinks.is_valid_named_input(rooms, links, [])
  claim if succeeds {
    result.total_price == result.additions.sum(link => link.price)
  }

  claim if succeeds {
    spec plain = fewestlinks.repair_undirected(rooms.size, numbered(rooms, links))
    is_priced_repair(
      rooms.size,
      numbered(rooms, links),
      [],
      plain.additions,
      numbered_additions(rooms, result.additions),
      :two_way,
      prices_of(rooms, trench),
    )
  }

  fewestlinks.repair_undirected_named_priced(rooms, links, trench)
}

fn main() -> u8 {
  star: List<(Int, Int)> = [(0, 1), (0, 2), (0, 3)]
  rooms = [Room { building: "east", number: 1 }, Room { building: "west", number: 1 }]
  totals = [one_way_priced(4, star, []).total_price, two_way_priced(rooms, []).total_price]
  if totals == [3, 80] { 0 } else { 1 }
}
