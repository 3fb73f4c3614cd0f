// A price may be slow to work out, so these tests count what a repair asks for.

import fewestlinks { repair_directed_priced, repair_undirected_priced }
import random
import ./model { Link }
import ./prices { random_table }

test "no price is asked of a link that has more closed ends than the whole repair" (seed: Int) {
  var rng = random.new(seed)
  count = 2 + rng.below(14)
  links: List<Link> =
    List.filled_by(rng.below(3 * count), _ => (rng.below(count), rng.below(count)))
  closed = model.members(count, rng.below(1 << count))
  prices = random_table(edit rng, count)
  var asked = List<Link>()
  additions = if each(true, false) {
    repair_directed_priced(
      count,
      links,
      (a, b) => noted(edit asked, prices, a, b),
      [],
      closed,
    ).additions
  } else {
    repair_undirected_priced(
      count,
      links,
      (a, b) => noted(edit asked, prices, a, b),
      [],
      closed,
    ).additions
  }

  needed = model.closed_ends(additions.map(link => (link.from, link.to)), closed)
  for link in asked { expect model.closed_ends([link], closed) <= needed }
}

fn noted(edit asked: List<Link>, prices: [List<u32>], from: Int, to: Int) -> u32 {
  asked.push((from, to))
  prices[from][to]
}
