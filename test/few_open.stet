// Gives a priced repair to two large rings that are nearly all closed, in each of the four ways. It
// prints how long each took, and fails if one takes two seconds or adds the wrong link.

import fewestlinks { PricedLink }
import ./timing/trial { Call, Link, Trial }

const page_count = 100_000
const ring_size = 50_000

data WrongLink { wanted: Link, found: PricedLink<Int> }

fn time_rings(call: Call, open: [Int], wanted: Link) {
  rings = List.filled_by(page_count, at => (at, at - at % ring_size + (at + 1) % ring_size))
  links = rings + [(0, ring_size)]
  closed = List.filled_by(page_count, page => page).filter(page => not open.has(page))
  trial = Trial {
    shape: "two rings",
    call,
    node_count: page_count,
    links,
    pricing: :numbers_apart,
    closed,
    links_needed: 1,
    time_limit: 2s,
  }

  found = trial.run()[0]
  has_wanted_ends =
    (found.from, found.to) == wanted or (call.is_two_way and (found.to, found.from) == wanted)
  if not has_wanted_ends or found.price != trial.pricing.price(wanted.0, wanted.1) {
    fail WrongLink { wanted, found }
  }
}

fn main() {
  first: List<Int> = [1, 2, 3, 4, 5]
  second = first.map(page => ring_size + page)
  both = first + second
  for call in Call.all {
    time_rings(call, both, (50_001, 5))
    time_rings(call, first, (50_000, 5))
    time_rings(call, second, (50_001, 49_999))
  }
}
