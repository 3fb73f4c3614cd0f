// What each of a one-way repair's links would cost with each one's destination. Handing
// destinations round looks at the same few prices again and again, and the user's function may be
// slow.

import ./additions { ask_price }
import ./changes { Prices, handed_round, prices_of }
import ./meaning { are_within }
import ./handing_round { can_hand_round, hand_round }

// The prices of this many links take 4 MB. Those of a longer repair are asked for each time.
const most_kept = 1024

// `rows[from][to]` is for the link `from` with the destination of `to`. There may be no rows.
pub type Quotes { rows: List<List<u32>> }

pub spec fn Quotes.cover(self, link_count: Int) -> Bool {
  (@rows.size == 0 or @rows.size == link_count) and every row in @rows { row.size == link_count }
}

// Claims have this as a condition. It can't be a `proved require`, since the prices come from the
// user's function. Each proof that a call doesn't panic would then have to assume that the test
// returns.
pub spec fn Quotes.fit(self, added: [(Int, Int)], prices: Prices) -> Bool {
  @cover(added.size) and every from, row in @rows {
    every to, quoted in row { quoted == quote_of(added[from].0, added[to].1, prices) }
  }
}

// What each link costs with each one's destination, by the two links' indexes.
pub spec data QuoteTable { rows: List<List<Int>> }

pub spec fn QuoteTable.get(self, from: Int, to: Int) -> Int {
  opaque

  if 0 <= from < @rows.size and 0 <= to < @rows[from].size { @rows[from][to] } else { 0 }
}

pub spec fn quote_table(added: [(Int, Int)], prices: Prices) -> QuoteTable {
  opaque

  claim every from in 0..added.size {
    every to in 0..added.size {
      result.get(from, to) == prices.get(added[from].0, added[to].1)
    }
  }

  QuoteTable { rows: added.map(from => added.map(to => prices.get(from.0, to.1))) }
}

// All that `get` gives, whether or not the quotes fit. Code that only reads quotes states its
// claims in these, and so needs no condition.
pub spec fn Quotes.as_table(self, added: [(Int, Int)], prices: Prices) -> QuoteTable {
  opaque

  claim if @fit(added, prices) { result == quote_table(added, prices) }

  if @fit(added, prices) { return quote_table(added, prices) }
  QuoteTable { rows: @rows.map(row => row.map(quoted => Int(quoted))) }
}

pub spec fn quote_of(from: Int, to: Int, prices: Prices) -> Int {
  if from == to { 0 } else { prices.get(from, to) }
}

internal fn Quotes.new<Node: Copy + Owned>(
  added: [(Int, Int)],
  nodes: [Node],
  price: fn(Node, Node) -> u32,
) -> Quotes {
  proved require are_within(nodes.size, added)
  claim result.fit(added, prices_of(nodes, price))

  if added.size > most_kept { return Quotes { rows: [] } }
  Quotes { rows: added.map(link => row_for(added, link.0, nodes, price)) }
}

internal fn Quotes.are_kept(self) -> Bool { not @rows.is_empty() }

internal fn Quotes.get<Node: Copy + Owned>(
  self,
  added: [(Int, Int)],
  from: Int,
  to: Int,
  nodes: [Node],
  price: fn(Node, Node) -> u32,
) -> u32 {
  proved require are_within(nodes.size, added) and @cover(added.size)
  proved require 0 <= from < added.size and 0 <= to < added.size and added[from].0 != added[to].1
  claim result == @as_table(added, prices_of(nodes, price)).get(from, to)

  if @rows.is_empty() { quote(added[from].0, added[to].1, nodes, price) } else { @rows[from][to] }
}

// `changed` differs from `added` only at this index.
internal fn Quotes.replace<Node: Copy + Owned>(
  edit self,
  added: ProofOnly<List<(Int, Int)>>,
  changed: [(Int, Int)],
  at: Size,
  nodes: [Node],
  price: fn(Node, Node) -> u32,
) {
  spec prices = prices_of(nodes, price)
  proved require are_within(nodes.size, changed) and @cover(added.size)
  proved require at < changed.size == added.size and changed == added.with_item_at(at, changed[at])
  claim if (old self).fit(added, prices) { @fit(changed, prices) }

  if @rows.is_empty() { return }
  for from, link in changed { @rows[from][at] = quote(link.0, changed[at].1, nodes, price) }

  @rows[at] = row_for(changed, changed[at].0, nodes, price)
}

internal fn Quotes.hand_round(
  edit self,
  added: ProofOnly<List<(Int, Int)>>,
  first: Size,
  second: Size,
  third: Size,
) {
  proved require can_hand_round(added.size, first, second, third) and @cover(added.size)
  claim every prices: Prices {
    if (old self).fit(added, prices) { @fit(handed_round(added, first, second, third), prices) }
  }

  for from in 0..@rows.size { hand_round(edit @rows[from], first, second, third) }
}

fn row_for<Node: Copy + Owned>(
  added: [(Int, Int)],
  from: Int,
  nodes: [Node],
  price: fn(Node, Node) -> u32,
) -> List<u32> {
  proved require are_within(nodes.size, added) and 0 <= from < nodes.size
  claim result.size == added.size
  claim every to, quoted in result {
    quoted == quote_of(from, added[to].1, prices_of(nodes, price))
  }

  added.map(link => quote(from, link.1, nodes, price))
}

// The user is never asked about a self-loop. Its place in a row holds 0, and is never read.
fn quote<Node: Copy + Owned>(
  from: Int,
  to: Int,
  nodes: [Node],
  price: fn(Node, Node) -> u32,
) -> u32 {
  proved require 0 <= from < nodes.size and 0 <= to < nodes.size
  claim result == quote_of(from, to, prices_of(nodes, price))

  if from == to { 0 } else { ask_price((from, to), :one_way, nodes, price) }
}
