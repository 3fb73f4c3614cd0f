// Tables of prices for the tests of priced repairs. `prices[from][to]` is the price of a link.

import random
import ./model { Link }

// Every link has the usual price but those listed.
pub fn table_of(node_count: Int, usual: u32, listed: [(Link, u32)] = []) -> List<List<u32>> {
  var prices = List.filled(node_count, List.filled(node_count, usual))
  for ((from, to), price) in listed { prices[from][to] = price }
  prices
}

// Some tables have many ties and some have none, and some have the highest prices that there are.
pub fn random_table(edit rng: random.Rng, node_count: Int) -> List<List<u32>> {
  spread = [2, 4, 30, 1 << 32][rng.below(4)]
  lowest = if rng.below(4) == 0 { (1 << 32) - spread } else { 0 }
  List.filled_by(node_count, _ => List.filled_by(node_count, _ => u32(lowest + rng.below(spread))))
}

pub fn never_asked<Node>(_from: Node, _to: Node) -> u32 { panic("asked for a price") }
