// Gives priced repairs to sites and cable trees of the sizes that README.md names, in awkward
// shapes and at awkward prices. It prints how long each took, and fails if one takes ten seconds.

import fewestlinks { PricedLink, repair_directed_priced, repair_undirected_priced }
import random

type Link = (Int, Int)

// A section has ten pages. The first is an orphan, and the last is a dead end.
const page_count = 3000
const place_count = 2000
const leaf_count = 440

type Site =
  | web
  | dense_web
  | sections
  | some_sections
  | forked_sections
  | no_loops
  | some_without_loops
  | archive
  | crossed_sections

type Cables = spider | comb | random_tree

type Pricing =
  | distance
  | scattered
  | by_number
  | product
  | by_section
  | by_destination
  | uphill
  | newer_is_free
  | sections_apart
  | lower_number
  | farther_is_cheaper

fn is_inner(page: Int) -> Bool { page % 10 != 0 and page % 10 != 9 }

fn site_links(site: Site, edit rng: random.Rng) -> List<Link> {
  var links = List<Link>()
  for page in 0..page_count {
    if page % 10 != 9 { links.push((page, page + 1)) }
  }

  // The first pages have more links, to each other.
  (joined, each_page) = match site {
    :web => (page_count, 10)
    :dense_web => (page_count, 100)
    :some_sections => (page_count / 2, 10)
    :no_loops => (page_count, 10)
    :some_without_loops => (page_count / 2, 3)
    :sections | :forked_sections | :archive | :crossed_sections => (0, 0)
  }

  has_loops = site != :no_loops and site != :some_without_loops
  for _ in 0..joined * each_page {
    (from, to) = (rng.below(joined), rng.below(joined))
    if is_inner(from) and is_inner(to) and (from < to or has_loops) { links.push((from, to)) }
  }

  if site == :forked_sections { links.extend([(1005, 1015), (2005, 2015)]) }
  if site == :crossed_sections { links.extend([(405, 2515), (2205, 1305), (1705, 905)]) }
  if site == :archive {
    for page in 0..page_count {
      for older in max(page - 30, 0)..page {
        if is_inner(page) and is_inner(older) { links.push((older, page)) }
      }
    }
  }

  links
}

// The first nodes make a trunk, and the rest hang from it in `leaf_count` arms.
fn cable_links(cables: Cables, edit rng: random.Rng) -> List<Link> {
  trunk = if cables == :spider { 1 } else { leaf_count }
  List.filled_by(place_count - 1, at => {
    place = at + 1
    if place >= trunk + leaf_count { return (place - leaf_count, place) }
    if place >= trunk { return (place % trunk, place) }
    (if cables == :comb { at } else { rng.below(place) }, place)
  })
}

fn scramble(n: Int) -> Int {
  mixed = u64.wrap(n) *% 0x9e37_79b9_7f4a_7c15
  Int(((mixed ^ (mixed >> 29)) *% 0xbf58_476d_1ce4_e5b9) >> 44)
}

fn distance(a: Int, b: Int) -> Int {
  (east, north) = (scramble(a) % 1024 - scramble(b) % 1024, scramble(a) / 1024 - scramble(b) / 1024)
  (east * east + north * north).isqrt()
}

fn price(pricing: Pricing, from: Int, to: Int) -> u32 {
  u32(match pricing {
    :distance => distance(from, to)
    :scattered => scramble(from * page_count + to)
    :by_number => (from - to) * (from - to)
    :product => from * to
    :by_section => if from / 10 == to / 10 { 1 } else { 10_000 + distance(from, to) }
    :by_destination => scramble(to) + distance(from, to)
    :newer_is_free => max(from - to, 0)
    :sections_apart => (from / 10 - to / 10).abs()
    :lower_number => min(from, to)
    :farther_is_cheaper => page_count - (from - to).abs()

    // Most changes to a ring that runs in order would be cheaper, and would split it.
    :uphill => if to < from { 0 } else if to < from + 10 { 6 } else { 10 }
  })
}

fn pairs(additions: [PricedLink<Int>]) -> List<Link> { additions.map(link => (link.from, link.to)) }

fn is_in_time(name: Str, total: Int, start: MonotonicTime) -> Bool {
  took = Clock.monotonic() - start
  Console.print("{name}: {total} in {took.ms()} ms")
  took < 10s
}

fn site_passes(site: Site, pricing: Pricing, closed: [Int], edit rng: random.Rng) -> Bool {
  links = site_links(site, edit rng)
  start = Clock.monotonic()
  repair =
    repair_directed_priced(page_count, links, (from, to) => price(pricing, from, to), [], closed)
  is_in_time("{site}, {pricing}, {closed.size} closed", repair.total_price, start)
    and repair.additions.size == page_count / 10
    and fewestlinks.repair_directed(page_count, links + pairs(repair.additions)).lower_bound() == 0
}

fn named_site_passes(site: Site, pricing: Pricing, edit rng: random.Rng) -> Bool {
  pages: List<Text> = List.filled_by(page_count, at => "/site/section-{at / 10}/page-{at}.html")
  numbers = Map.of_pairs(List.filled_by(page_count, at => (pages[at], at)))
  links = site_links(site, edit rng).map(((from, to)) => (pages[from], pages[to]))
  start = Clock.monotonic()
  repair = fewestlinks.repair_directed_named_priced(pages, links, (from, to) => {
    price(pricing, numbers[from], numbers[to])
  })

  is_in_time("{site}, {pricing}, by name", repair.total_price, start)
    and repair.additions.size == page_count / 10
}

fn cables_pass(cables: Cables, pricing: Pricing, closed: [Int], edit rng: random.Rng) -> Bool {
  links = cable_links(cables, edit rng)
  start = Clock.monotonic()
  repair = repair_undirected_priced(place_count, links, (a, b) => price(pricing, a, b), [], closed)
  is_in_time("{cables}, {pricing}, {closed.size} closed", repair.total_price, start)
    and repair.additions.size == leaf_count / 2
    and fewestlinks.repair_undirected(place_count, links + pairs(repair.additions)).lower_bound()
      == 0
}

fn all_pass(pricings: [Pricing], closed: [Int]) -> Bool {
  var rng = random.new(1)
  for pricing in pricings {
    if not Site.all.all(site => site_passes(site, pricing, closed, edit rng))
        or not Cables.all.all(cables => cables_pass(cables, pricing, closed, edit rng)) {
      Log.line("that repair was too slow, had the wrong number of links, or isn't enough")
      return false
    }
  }

  true
}

fn all_pass_by_name(pricings: [Pricing]) -> Bool {
  var rng = random.new(2)
  pricings.all(pricing => Site.all.all(site => named_site_passes(site, pricing, edit rng)))
}

fn main() -> u8 {
  every_third = List.filled_by(place_count / 3, at => 3 * at)
  if all_pass(Pricing.all, [])
      and all_pass([:distance], every_third)
      and all_pass_by_name([:product, :lower_number, :farther_is_cheaper]) {
    0
  } else {
    1
  }
}
