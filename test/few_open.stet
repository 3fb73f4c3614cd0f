// Gives a priced repair to two large rings that are nearly all closed, in each of the four ways. It
// prints how long each took, and fails if one takes two seconds or adds the wrong link.

import fewestlinks { PricedLink }

const page_count = 100_000
const ring_size = 50_000

type Call = one_way | two_way | one_way_named | two_way_named

// The price is the distance between two pages' numbers.
fn additions(call: Call, closed: [Int]) -> List<PricedLink<Int>> {
  links = List.filled_by(page_count, at => (at, at - at % ring_size + (at + 1) % ring_size))
    + [(0, ring_size)]
  match call {
    :one_way =>
      fewestlinks.repair_directed_priced(page_count, links, distance, [], closed).additions
    :two_way =>
      fewestlinks.repair_undirected_priced(page_count, links, distance, [], closed).additions
    :one_way_named | :two_way_named => additions_by_name(call, links, closed)
  }
}

fn additions_by_name(call: Call, links: [(Int, Int)], closed: [Int]) -> List<PricedLink<Int>> {
  pages: List<Text> = List.filled_by(page_count, at => "/site/page-{at}.html")
  numbers = Map.of_pairs(List.filled_by(page_count, at => (pages[at], at)))
  named = links.map(((from, to)) => (pages[from], pages[to]))
  frozen = closed.map(page => pages[page])
  found = if call == :one_way_named {
    fewestlinks.repair_directed_named_priced(
      pages,
      named,
      (a, b) => distance(numbers[a], numbers[b]),
      [],
      frozen,
    ).additions
  } else {
    fewestlinks.repair_undirected_named_priced(
      pages,
      named,
      (a, b) => distance(numbers[a], numbers[b]),
      [],
      frozen,
    ).additions
  }

  found.map(link => PricedLink {
    from: numbers[link.from],
    to: numbers[link.to],
    is_parallel: link.is_parallel,
    price: link.price,
  })
}

fn distance(a: Int, b: Int) -> u32 { u32((a - b).abs()) }

fn passes(call: Call, open: [Int], wanted: (Int, Int)) -> Bool {
  closed = List.filled_by(page_count, page => page).filter(page => not open.has(page))
  start = Clock.monotonic()
  [link] = additions(call, closed) else return false
  took = Clock.monotonic() - start
  Console.print("{call}, {open.size} open: {link} in {took.ms()} ms")
  took < 2s
    and link.price == distance(wanted.0, wanted.1)
    and ((link.from, link.to) == wanted
      or (call is :two_way | :two_way_named and (link.to, link.from) == wanted))
}

fn main() -> u8 {
  first: List<Int> = [1, 2, 3, 4, 5]
  second = first.map(page => ring_size + page)
  both = first + second
  for call in Call.all {
    if not passes(call, both, (50_001, 5))
        or not passes(call, first, (50_000, 5))
        or not passes(call, second, (50_001, 49_999)) {
      Log.line("that repair was too slow, or wrong")
      return 1
    }
  }

  0
}
