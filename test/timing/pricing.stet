// The prices that repairs are timed at. Each is worked out from the numbers of a link's ends.

// The size of a site, which some of the prices are scaled to.
pub const page_count = 3000

pub type Pricing =
  | distance
  | scattered
  | squared
  | product
  | by_section
  | by_destination
  | uphill
  | newer_is_free
  | sections_apart
  | lower_number
  | farther_is_cheaper
  | numbers_apart

pub fn Pricing.price(self, from: Int, to: Int) -> u32 {
  u32(match self {
    :distance => distance(from, to)
    :scattered => scramble(from * page_count + to)
    :squared => (from - to) * (from - to)
    :product => from * to
    :by_section => if from / 10 == to / 10 { 1 } else { 10_000 + distance(from, to) }
    :by_destination => scramble(to) + distance(from, to)
    :newer_is_free => max(from - to, 0)
    :sections_apart => (from / 10 - to / 10).abs()
    :lower_number => min(from, to)
    :farther_is_cheaper => page_count - (from - to).abs()
    :numbers_apart => (from - to).abs()

    // Most changes to a ring that runs in order would be cheaper, and would split it.
    :uphill => if to < from { 0 } else if to < from + 10 { 6 } else { 10 }
  })
}

fn scramble(n: Int) -> Int {
  mixed = u64.wrap(n) *% 0x9e37_79b9_7f4a_7c15
  Int(((mixed ^ (mixed >> 29)) *% 0xbf58_476d_1ce4_e5b9) >> 44)
}

// The nodes are scattered over a square.
fn distance(a: Int, b: Int) -> Int {
  (east, north) = (scramble(a) % 1024 - scramble(b) % 1024, scramble(a) / 1024 - scramble(b) / 1024)
  (east * east + north * north).isqrt()
}
