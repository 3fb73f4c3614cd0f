// A program that relies on the package's proofs in the way that README.md says to. test/claims.sh
// releases it.

import fewestlinks { DirectedRepair, Problem }

fn one_way_named(pages: [Text], links: [(Text, Text)]) -> DirectedRepair<Text> fails Problem {
  claim never panics

  fewestlinks.repair_directed_named(pages, links)
}

fn main() -> u8 {
  if one_way_named(["home", "shop"], []).lower_bound() == 2 { 0 } else { 1 }
}
