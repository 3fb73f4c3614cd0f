// A generic function is proved for the types that the package gives it, so this file gives the
// `_named` calls the kinds of names that users are likeliest to have, and the `_priced` calls any
// price function. Users can't import it.
//
// Pass every argument here. One that's left out is only covered at its default.

import ./fewestlinks {
  repair_directed_named, repair_directed_named_priced, repair_directed_priced,
  repair_undirected_named, repair_undirected_named_priced, repair_undirected_priced,
}

pub fn repair_by_text(nodes: [Text], links: [(Text, Text)], scores: [Int], closed: [Text]) {
  _ = repair_directed_named(nodes, links, scores, closed)
  _ = repair_undirected_named(nodes, links, scores, closed)
}

pub fn repair_by_id(nodes: [Int], links: [(Int, Int)], scores: [Int], closed: [Int]) {
  _ = repair_directed_named(nodes, links, scores, closed)
  _ = repair_undirected_named(nodes, links, scores, closed)
}

// A priced call can't promise by itself to end without a panic, since the user's function may not.
// These show that it does whenever that function does.

pub fn price_by_number(
  node_count: Size,
  ids: [Int],
  links: [(Int, Int)],
  price: fn(Int, Int) -> u32,
  scores: [Int],
  closed: [Int],
) {
  claim never panics
  claim terminates

  _ = repair_directed_priced(node_count, links, price, scores, closed)
  _ = repair_undirected_priced(node_count, links, price, scores, closed)
  _ = repair_directed_named_priced(ids, links, price, scores, closed)
  _ = repair_undirected_named_priced(ids, links, price, scores, closed)
}

pub fn price_by_text(
  nodes: [Text],
  links: [(Text, Text)],
  price: fn(Text, Text) -> u32,
  scores: [Int],
  closed: [Text],
) {
  claim never panics
  claim terminates

  _ = repair_directed_named_priced(nodes, links, price, scores, closed)
  _ = repair_undirected_named_priced(nodes, links, price, scores, closed)
}
