// The terms in which the search for a link's partners says that it misses nothing.

part of partners

// How much less the link at `at` would cost with another's destination.
pub spec fn saving_of(at: Int, other: Int, quoted: QuoteTable) -> Int {
  quoted.get(at, at) - quoted.get(at, other)
}

// The list has indexes below `count`, and the greatest saving comes first.
spec fn is_ranked(list: [(Int, Saving)], count: Int) -> Bool {
  every j, later in list {
    0 <= later.0 < count and every i in 0..j { list[i].1 >= later.1 }
  }
}

// The list has each possible index with its saving, and nothing else.
spec fn lists_savings(
  list: [(Int, Saving)],
  count: Int,
  is_possible: fn(Int) -> Bool,
  saving_at: fn(Int) -> Int,
) -> Bool {
  (every (at, amount) in list {
    0 <= at < count and is_possible(at) and amount == saving_at(at)
  })
    and every at in 0..count {
      not is_possible(at) or any entry in list { entry.0 == at }
    }
}

// This change makes no self-loop, it's cheaper, and no link saves more by it than the first.
spec fn is_promising(
  added: [(Int, Int)],
  first: Int,
  second: Int,
  third: Int,
  quoted: QuoteTable,
) -> Bool {
  0 <= first < added.size
    and 0 <= second < added.size
    and 0 <= third < added.size
    and second != first
    and third != first
    and added[first].0 != added[second].1
    and added[second].0 != added[third].1
    and added[third].0 != added[first].1
    and saving_of(second, third, quoted) <= saving_of(first, second, quoted)
    and saving_of(third, first, quoted) <= saving_of(first, second, quoted)
    and saving_of(first, second, quoted)
        + saving_of(second, third, quoted)
        + saving_of(third, first, quoted)
      > 0
}

pub spec fn is_no_use(
  node_count: Int,
  links: [(Int, Int)],
  added: [(Int, Int)],
  first: Int,
  second: Int,
  third: Int,
  quoted: QuoteTable,
) -> Bool {
  not is_promising(added, first, second, third, quoted)
    or not all_reach_all(node_count, links + handed_round(added, first, second, third))
}

// Either a change has been found that's promising and works, or any saving would do.
spec fn is_sound_so_far(
  node_count: Int,
  links: [(Int, Int)],
  added: [(Int, Int)],
  first: Int,
  best: (Int, Int)?,
  to_beat: Int,
  quoted: QuoteTable,
) -> Bool {
  if best is some((second, third)) {
    to_beat > 0 and not is_no_use(node_count, links, added, first, second, third, quoted)
  } else {
    to_beat == 0
  }
}

// No promising change that starts with this link works.
pub spec fn leads_nowhere(
  node_count: Int,
  links: [(Int, Int)],
  added: [(Int, Int)],
  first: Int,
  quoted: QuoteTable,
) -> Bool {
  opaque
  every second in 0..added.size {
    every third in 0..added.size {
      is_no_use(node_count, links, added, first, second, third, quoted)
    }
  }
}
