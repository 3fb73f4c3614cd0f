// What the timed sites have in common. Each has 300 sections of ten pages, with an orphan at one
// end of each section and a dead end at the other.

import ./pricing { Pricing, page_count }
import ./trial { Call, Link, Trial }

// Each page links to the next of its section.
pub fn chains() -> List<Link> {
  var links = List<Link>()
  for page in 0..page_count {
    if page % 10 != 9 { links.push((page, page + 1)) }
  }

  links
}

pub fn time_site(
  shape: Str,
  links: [Link],
  pricing: Pricing,
  call: Call = :one_way,
  closed: [Int] = [],
) {
  trial = Trial {
    shape,
    call,
    node_count: page_count,
    links,
    pricing,
    closed,
    links_needed: page_count / 10,
    time_limit: 10s,
  }

  _ = trial.run()
}
