// Gives priced repairs to sites and cable trees of the sizes that README.md names, in awkward
// shapes and at awkward prices. It prints how long each took, and fails if one takes ten seconds.

import random
import ./timing/pricing { Pricing, page_count }
import ./timing/sites { chains, time_site }
import ./timing/trial { Call, Link, Trial }

const place_count = 2000
const leaf_count = 440

type Site =
  | web
  | dense_web
  | sections
  | some_sections
  | forked_sections
  | no_loops
  | some_without_loops
  | linked_ahead
  | crossed_sections

type Cables = spider | comb | random_tree

fn is_inner(page: Int) -> Bool { page % 10 != 0 and page % 10 != 9 }

fn site_links(site: Site, edit rng: random.Rng) -> List<Link> {
  var links = chains()

  // The first pages have more links, to each other.
  (joined, each_page) = match site {
    :web => (page_count, 10)
    :dense_web => (page_count, 100)
    :some_sections => (page_count / 2, 10)
    :no_loops => (page_count, 10)
    :some_without_loops => (page_count / 2, 3)
    :sections | :forked_sections | :linked_ahead | :crossed_sections => (0, 0)
  }

  has_loops = site != :no_loops and site != :some_without_loops
  for _ in 0..joined * each_page {
    (from, to) = (rng.below(joined), rng.below(joined))
    if is_inner(from) and is_inner(to) and (from < to or has_loops) { links.push((from, to)) }
  }

  if site == :forked_sections { links.extend([(1005, 1015), (2005, 2015)]) }
  if site == :crossed_sections { links.extend([(405, 2515), (2205, 1305), (1705, 905)]) }
  if site == :linked_ahead {
    for page in 0..page_count {
      for older in max(page - 30, 0)..page {
        if is_inner(page) and is_inner(older) { links.push((older, page)) }
      }
    }
  }

  links
}

// The first nodes make a trunk, and the rest hang from it in `leaf_count` arms.
fn cable_links(cables: Cables, edit rng: random.Rng) -> List<Link> {
  trunk = if cables == :spider { 1 } else { leaf_count }
  List.filled_by(place_count - 1, at => {
    place = at + 1
    if place >= trunk + leaf_count { return (place - leaf_count, place) }
    if place >= trunk { return (place % trunk, place) }
    (if cables == :comb { at } else { rng.below(place) }, place)
  })
}

fn time_sites(pricing: Pricing, call: Call, closed: [Int], edit rng: random.Rng) {
  for site in Site.all {
    time_site(site.name, site_links(site, edit rng), pricing, call, closed)
  }
}

fn time_cables(pricing: Pricing, closed: [Int], edit rng: random.Rng) {
  for cables in Cables.all {
    links = cable_links(cables, edit rng)
    trial = Trial {
      shape: cables.name,
      call: :two_way,
      node_count: place_count,
      links,
      pricing,
      closed,
      links_needed: leaf_count / 2,
      time_limit: 10s,
    }

    _ = trial.run()
  }
}

fn time_by_number(pricings: [Pricing], closed: [Int]) {
  var rng = random.new(1)
  for pricing in pricings {
    time_sites(pricing, :one_way, closed, edit rng)
    time_cables(pricing, closed, edit rng)
  }
}

fn time_by_name(pricings: [Pricing]) {
  var rng = random.new(2)
  for pricing in pricings { time_sites(pricing, :one_way_named, [], edit rng) }
}

fn main() {
  every_third = List.filled_by(place_count / 3, at => 3 * at)
  time_by_number(Pricing.all, [])
  time_by_number([:distance], every_third)
  time_by_name([:product, :lower_number, :farther_is_cheaper])
}
