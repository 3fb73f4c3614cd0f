// A price may be slow to work out, so these tests count what a repair asks for.

import fewestlinks { repair_directed_priced, repair_undirected_priced }
import random
import ./graphs { random_links }
import ./model { Link }
import ./prices { random_table }

test "no price is asked of a link that has more closed ends than the whole repair" (seed: Int) {
  var rng = random.new(seed)
  count = 2 + rng.below(14)
  links = random_links(edit rng, count, 3 * count)
  closed = model.members(count, rng.below(1 << count))
  prices = random_table(edit rng, count)
  var asked = List<Link>()
  additions = if each(true, false) {
    repair_directed_priced(
      count,
      links,
      (a, b) => noted(edit asked, prices, a, b),
      [],
      closed,
    ).additions
  } else {
    repair_undirected_priced(
      count,
      links,
      (a, b) => noted(edit asked, prices, a, b),
      [],
      closed,
    ).additions
  }

  needed = model.closed_ends(additions.map(link => (link.from, link.to)), closed)
  for link in asked { expect model.closed_ends([link], closed) <= needed }
}

// Each section is a chain from an orphan to a dead end, and a few are joined in the middle. There
// are only `count * count` links from a dead end to an orphan, however many ways there are to mix
// them. The search asks about each of those once, and asks about a link's replacements again in
// each round. Five times as many leaves room for that, but not for asking anew for each mix.
test "a site's repair asks for at most five prices for each pair of dead end and orphan" (
  seed: Int,
) {
  var rng = random.new(seed)
  count = 12 + rng.below(8)
  var links = List<Link>()
  for middle in 1..3 * count by 3 { links.extend([(middle - 1, middle), (middle, middle + 1)]) }
  for _ in 0..rng.below(count) {
    links.push((3 * rng.below(count) + 1, 3 * rng.below(count) + 1))
  }

  prices = random_table(edit rng, 3 * count)
  var asked = List<Link>()
  _ = repair_directed_priced(3 * count, links, (a, b) => noted(edit asked, prices, a, b))
  expect asked.size <= 5 * count * count
}

fn noted(edit asked: List<Link>, prices: [List<u32>], from: Int, to: Int) -> u32 {
  asked.push((from, to))
  prices[from][to]
}
