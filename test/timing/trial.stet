// Runs one priced repair against the clock, by any of the four calls, and checks what it adds.

import fewestlinks {
  PricedLink, repair_directed, repair_directed_named_priced, repair_directed_priced,
  repair_undirected, repair_undirected_named_priced, repair_undirected_priced,
}
import ./pricing { Pricing }

pub type Link = (Int, Int)

pub table Call  | is_two_way: Bool | is_named: Bool {
  one_way       | false            | false
  two_way       | true             | false
  one_way_named | false            | true
  two_way_named | true             | true
}

// The graph is given in numbers, even for a call that takes names.
pub data Trial {
  shape: Text,
  call: Call,
  node_count: Int,
  links: [Link],
  pricing: Pricing,
  closed: [Int],
  links_needed: Int,
  time_limit: Duration,
}

type Fault = too_slow | wrong_link_count | parallel_link | not_enough

// Prints how long the repair took, and returns its links. It fails if the repair is slow or wrong.
pub fn Trial.run(self) -> List<PricedLink<Int>> {
  start = Clock.monotonic()
  additions = if @call.is_named { @repair_by_name() } else { @repair_by_number() }
  took = Clock.monotonic() - start
  total = additions.sum(link => Int(link.price))
  Console.print("{@shape}, {@pricing}, {@call}, {@closed.size} closed: {total} in {took.ms()} ms")

  if took >= @time_limit { fail Fault.too_slow }
  if additions.size != @links_needed { fail Fault.wrong_link_count }
  if additions.any(link => link.is_parallel) { fail Fault.parallel_link }
  if not @is_repaired_by(additions) { fail Fault.not_enough }
  additions
}

fn Trial.repair_by_number(self) -> List<PricedLink<Int>> {
  if @call.is_two_way {
    repair_undirected_priced(
      @node_count,
      @links,
      (a, b) => @pricing.price(a, b),
      [],
      @closed,
    ).additions
  } else {
    repair_directed_priced(
      @node_count,
      @links,
      (a, b) => @pricing.price(a, b),
      [],
      @closed,
    ).additions
  }
}

// The names are long, and the price looks each one up, so it's as slow as a user's might be.
fn Trial.repair_by_name(self) -> List<PricedLink<Int>> {
  pages: List<Text> =
    List.filled_by(@node_count, at => "/archive/of/the/whole/site/section-{at / 10}/page-{at}.html")
  numbers = Map.of_pairs(List.filled_by(@node_count, at => (pages[at], at)))
  links = @links.map(((from, to)) => (pages[from], pages[to]))
  closed = @closed.map(page => pages[page])
  additions = if @call.is_two_way {
    repair_undirected_named_priced(
      pages,
      links,
      (a, b) => @pricing.price(numbers[a], numbers[b]),
      [],
      closed,
    ).additions
  } else {
    repair_directed_named_priced(
      pages,
      links,
      (a, b) => @pricing.price(numbers[a], numbers[b]),
      [],
      closed,
    ).additions
  }

  additions.map(link => PricedLink {
    from: numbers[link.from],
    to: numbers[link.to],
    is_parallel: link.is_parallel,
    price: link.price,
  })
}

fn Trial.is_repaired_by(self, additions: [PricedLink<Int>]) -> Bool {
  links = @links + additions.map(link => (link.from, link.to))
  if @call.is_two_way {
    repair_undirected(@node_count, links).lower_bound() == 0
  } else {
    repair_directed(@node_count, links).lower_bound() == 0
  }
}
