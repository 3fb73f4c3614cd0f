// The claims allow any of several equally good repairs, and users rely on getting the same one.

import fewestlinks
import random
import ./graphs { random_links }
import ./prices { random_table }

// The four repairs of a random graph, as text.
data Answers { priced_one_way: Text, unpriced_and_two_way: Text }

fn answers(seed: Int) -> Answers {
  var rng = random.new(seed)
  count = 1 + rng.below(14)
  links = random_links(edit rng, count, 2 * count)
  levels = [0, 1, -1, 2, Int.min_value(), Int.max_value()]
  scores = List.filled_by(if seed % 4 == 0 { 0 } else { count }, _ => levels[rng.below(6)])
  prices = random_table(edit rng, count)
  one_way = fewestlinks.repair_directed(count, links, scores)
  two_way = fewestlinks.repair_undirected(count, links, scores)
  one_way_priced = fewestlinks.repair_directed_priced(count, links, (a, b) => prices[a][b], scores)
  two_way_priced =
    fewestlinks.repair_undirected_priced(count, links, (a, b) => prices[a][b], scores)
  Answers {
    priced_one_way: "{one_way_priced}",
    unpriced_and_two_way: "{one_way} {two_way} {two_way_priced}",
  }
}

fn checksum(answer: fn(Int) -> Text) -> Int {
  var sum = 0
  for seed in 0..2000 {
    for byte in answer(seed).bytes { sum = (sum * 257 + byte) % 1_000_000_007 }
  }

  sum
}

test "with no node closed, unpriced and two-way answers are those from before nodes could be closed" {
  expect checksum(seed => answers(seed).unpriced_and_two_way) == 33_297_539
}

test "with no node closed, priced one-way answers stay the same" {
  expect checksum(seed => answers(seed).priced_one_way) == 867_709_557
}
