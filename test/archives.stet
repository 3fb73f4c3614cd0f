// Gives priced repairs to the sites that were once slow: archives, and chains of named pages. It
// prints how long each took, and fails if one takes ten seconds.

import ./timing/pricing { page_count }
import ./timing/sites { chains, time_site }
import ./timing/trial { Link }

// Each page links to the `reach` pages before it.
fn archive(reach: Int) -> List<Link> {
  var links = List<Link>()
  for page in 0..page_count {
    for older in max(page - reach, 0)..page {
      if page % 10 != 0 and older % 10 != 9 { links.push((page, older)) }
    }
  }

  links
}

fn main() {
  for reach in [3, 10, 60] { time_site("reach {reach}", archive(reach), :newer_is_free) }
  for reach in [10, 60] { time_site("reach {reach}", archive(reach), :sections_apart) }
  time_site("reach 10", archive(10), :squared)
  time_site("chains", chains(), :lower_number, :one_way_named)
  time_site("chains", chains(), :farther_is_cheaper, :one_way_named)
}
