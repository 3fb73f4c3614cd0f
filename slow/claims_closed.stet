// A program that relies on the promises about closed nodes. slow/claims.sh releases it.
// It states each refusal twice, so as to cover the terms of older_terms.stet too.

must not panic
must terminate

import fewestlinks { DirectedRepair, PricedUndirectedRepair, Problem }
import fewestlinks/additions { pairs }
import fewestlinks/changes { is_priced_repair, prices_of }
import fewestlinks/meaning { are_nodes, has_best_ends_one_way, have_open_nodes, keep_off }
import fewestlinks/names { numbered, numbered_additions, numbers_of }

fn one_way(count: Size, links: [(Int, Int)], closed: [Int]) -> DirectedRepair<Int> fails Problem {
  claim succeeds == (fewestlinks.is_valid_input(count, links, []) and are_nodes(count, closed))
  claim succeeds == fewestlinks.is_acceptable(count, links, [], closed)
  claim if fails Problem(problem) { problem.describes(count, links, [], closed) }
  claim if fails Problem(problem) {
    problem.is_true_of(count, links, []) or problem.is_true_of_closed(count, closed)
  }

  claim if succeeds {
    has_best_ends_one_way(count, links, [], closed, pairs(result.additions))
  }

  claim if succeeds
      and have_open_nodes(closed, result.sources)
      and have_open_nodes(closed, result.sinks) {
    keep_off(closed, pairs(result.additions))
  }

  fewestlinks.repair_directed(count, links, [], closed)
}

fn trench(a: Text, b: Text) -> u32 {
  if a == "hub" or b == "hub" { 1 } else { 40 }
}

fn two_way_priced(
  places: [Text],
  links: [(Text, Text)],
  closed: [Text],
) -> PricedUndirectedRepair<Text> fails Problem {
  claim succeeds
    == (fewestlinks.is_valid_named_input(places, links, [])
      and are_nodes(places.size, numbers_of(places, closed)))
  claim succeeds == fewestlinks.is_acceptable_named(places, links, [], closed)
  claim if fails Problem(problem) { problem.describes_named(places, links, [], closed) }
  claim if fails Problem(problem) {
    problem.is_true_of_named(places, links, [])
      or problem.is_true_of_closed(places.size, numbers_of(places, closed))
  }

  claim if succeeds {
    spec plain = fewestlinks.repair_undirected(
      places.size,
      numbered(places, links),
      [],
      numbers_of(places, closed),
    )
    is_priced_repair(
      places.size,
      numbered(places, links),
      [],
      plain.additions,
      numbered_additions(places, result.additions),
      :two_way,
      prices_of(places, trench).closing(numbers_of(places, closed)),
    )
  }

  fewestlinks.repair_undirected_named_priced(places, links, trench, [], closed)
}

fn main() -> u8 {
  site = one_way(3, [(0, 1), (1, 0), (1, 2)], [0])
  cables: List<(Text, Text)> = [
    ("hub", "mill"),
    ("hub", "mill"),
    ("mill", "barn"),
    ("barn", "gate"),
  ]
  plan = two_way_priced(["hub", "mill", "barn", "gate"], cables, ["hub"])
  if site.additions.map(link => link.to) == [1] and plan.total_price == 40 { 0 } else { 1 }
}
