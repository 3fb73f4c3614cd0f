// Gives priced repairs to archives of 3,000 pages, each with 300 orphans and 300 dead ends. It
// prints how long each took, and fails if one takes ten seconds.

import fewestlinks { PricedDirectedRepair }

const page_count = 3000

type Pricing = newer_is_free | sections_apart | squared | lower_number | farther_is_cheaper

fn price(pricing: Pricing, from: Int, to: Int) -> u32 {
  u32(match pricing {
    :newer_is_free => max(from - to, 0)
    :sections_apart => (from / 10 - to / 10).abs()
    :squared => (from - to) * (from - to)
    :lower_number => min(from, to)
    :farther_is_cheaper => page_count - (from - to).abs()
  })
}

// Each page links to the `reach` pages before it.
fn archive(reach: Int) -> List<(Int, Int)> {
  var links = List<(Int, Int)>()
  for page in 0..page_count {
    for older in max(page - reach, 0)..page {
      if page % 10 != 0 and older % 10 != 9 { links.push((page, older)) }
    }
  }

  links
}

fn passes<Node: Key + Copy + Owned>(
  name: Str,
  pages: [Node],
  links: [(Node, Node)],
  run: fn() -> PricedDirectedRepair<Node> fails fewestlinks.Problem,
) -> Bool {
  start = Clock.monotonic()
  repair = run()
  took = Clock.monotonic() - start
  Console.print("{name}: {repair.total_price} in {took.ms()} ms")
  added = repair.additions.map(link => (link.from, link.to))
  took < 10s
    and added.size == 300
    and repair.additions.all(link => not link.is_parallel)
    and fewestlinks.repair_directed_named(pages, links + added).lower_bound() == 0
}

fn archive_passes(reach: Int, pricing: Pricing) -> Bool {
  links = archive(reach)
  passes("reach {reach}, {pricing}", List.filled_by(page_count, page => page), links, () => {
    fewestlinks.repair_directed_priced(page_count, links, (a, b) => price(pricing, a, b))
  })
}

fn named_chains_pass(pricing: Pricing) -> Bool {
  pages: List<Text> =
    List.filled_by(page_count, at => "/archive/of/the/whole/site/section-{at / 10}/page-{at}.html")
  numbers = Map.of_pairs(List.filled_by(page_count, at => (pages[at], at)))
  var links = List<(Text, Text)>()
  for at in 0..page_count {
    if at % 10 != 9 { links.push((pages[at], pages[at + 1])) }
  }

  passes("named chains, {pricing}", pages, links, () => {
    fewestlinks.repair_directed_named_priced(
      pages,
      links,
      (a, b) => price(pricing, numbers[a], numbers[b]),
    )
  })
}

fn main() -> u8 {
  if [3, 10, 60].all(reach => archive_passes(reach, :newer_is_free))
      and [10, 60].all(reach => archive_passes(reach, :sections_apart))
      and archive_passes(10, :squared)
      and named_chains_pass(:lower_number)
      and named_chains_pass(:farther_is_cheaper) {
    return 0
  }

  Log.line("that repair was too slow, had the wrong links, or isn't enough")
  1
}
