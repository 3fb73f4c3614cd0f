// A generic function is proved for the types that the package gives it, so this file gives the
// `_named` calls the kinds of names that users are likeliest to have. Users can't import it.

import ./fewestlinks { repair_directed_named, repair_undirected_named }

pub fn repair_by_text(nodes: [Text], links: [(Text, Text)], scores: [Int]) {
  _ = repair_directed_named(nodes, links, scores)
  _ = repair_undirected_named(nodes, links, scores)
}

pub fn repair_by_id(nodes: [Int], links: [(Int, Int)], scores: [Int]) {
  _ = repair_directed_named(nodes, links, scores)
  _ = repair_undirected_named(nodes, links, scores)
}
