// Slow, plain versions of the spec's words, for graphs of up to 62 nodes. They call nothing of the
// package's. A set of nodes is a number with a bit for each.

pub type Link = (Int, Int)

// For each node, the set of nodes that it reaches.
fn reach(node_count: Int, links: [Link]) -> List<Int> {
  var reached = List.filled_by(node_count, node => 1 << node)
  for (from, to) in links { reached[from] |= 1 << to }
  for via in 0..node_count {
    for node in 0..node_count {
      if has(reached[node], via) { reached[node] |= reached[via] }
    }
  }

  reached
}

fn has(set: Int, node: Int) -> Bool { (set >> node) & 1 == 1 }

pub fn numbers(count: Int) -> List<Int> { List.filled_by(count, n => n) }

pub fn all_reach_all(node_count: Int, links: [Link]) -> Bool {
  reach(node_count, links).all(set => set == (1 << node_count) - 1)
}

// Groups the nodes by a relation. A single group is no obstacle, so it gives an empty list.
fn split(node_count: Int, are_together: fn(Int, Int) -> Bool) -> List<List<Int>> {
  var groups = List<List<Int>>()
  for node in 0..node_count {
    group = numbers(node_count).filter(other => are_together(node, other))
    if group[0] == node and group.size < node_count { groups.push(group) }
  }

  groups
}

pub fn one_way_pieces(node_count: Int, links: [Link]) -> List<List<Int>> {
  reached = reach(node_count, links)
  split(node_count, (a, b) => has(reached[a], b) and has(reached[b], a))
}

pub fn sinks(node_count: Int, links: [Link]) -> List<List<Int>> {
  pieces = one_way_pieces(node_count, links)
  pieces.filter(piece => not links.any(((from, to)) => piece.has(from) and not piece.has(to)))
}

pub fn sources(node_count: Int, links: [Link]) -> List<List<Int>> {
  sinks(node_count, flipped(links))
}

// What each node reaches over two-way links: with all of them, and then without each in turn.
fn reach_after_losses(node_count: Int, links: [Link]) -> List<List<Int>> {
  List.filled_by(links.size + 1, lost => {
    left = numbers(links.size).filter(at => at + 1 != lost).map(at => links[at])
    reach(node_count, left + flipped(left))
  })
}

pub fn survives_any_loss(node_count: Int, links: [Link]) -> Bool {
  everyone = (1 << node_count) - 1
  reach_after_losses(node_count, links).all(reached => reached.all(set => set == everyone))
}

// The groups that no loss could part.
pub fn two_way_pieces(node_count: Int, links: [Link]) -> List<List<Int>> {
  cases = reach_after_losses(node_count, links)
  split(node_count, (a, b) => cases.all(reached => has(reached[a], b)))
}

// The pieces that have `count` links to the rest.
pub fn pieces_with_bridges(node_count: Int, links: [Link], count: Int) -> List<List<Int>> {
  pieces = two_way_pieces(node_count, links)
  pieces.filter(piece => links.count(((a, b)) => piece.has(a) != piece.has(b)) == count)
}

pub fn flipped(links: [Link]) -> List<Link> { links.map(((from, to)) => (to, from)) }

// Every link between two different nodes, from the lower to the higher.
pub fn rising_links(node_count: Int) -> List<Link> {
  numbers(node_count).flat_map(to => numbers(to).map(from => (from, to)))
}

pub fn one_way_links(node_count: Int) -> List<Link> {
  rising_links(node_count) + flipped(rising_links(node_count))
}

pub fn members(node_count: Int, set: Int) -> List<Int> {
  numbers(node_count).filter(node => has(set, node))
}

// The links whose positions are in a set.
pub fn subset(links: [Link], set: Int) -> List<Link> {
  numbers(links.size).filter(at => has(set, at)).map(at => links[at])
}

pub fn total_score(links: [Link], scores: [Int]) -> Int {
  links.sum(((from, to)) => scores[from] + scores[to])
}

pub fn closed_ends(links: [Link], closed: [Int]) -> Int {
  links.sum(((from, to)) => Int(closed.has(from)) + Int(closed.has(to)))
}

// Keeping off the closed nodes comes before the scores.
pub fn has_better_ends(other: [Link], repair: [Link], scores: [Int], closed: [Int]) -> Bool {
  spared = closed_ends(repair, closed) - closed_ends(other, closed)
  spared > 0 or (spared == 0 and total_score(other, scores) > total_score(repair, scores))
}

// Every way to choose `count` of the links.
pub fn choices(links: [Link], count: Int) -> List<List<Link>> {
  if count == 0 { return [[]] }
  var all = List<List<Link>>()
  for at, link in links {
    for rest in choices(links[at + 1..], count - 1) { all.push(rest + [link]) }
  }

  all
}

// The best total score of any repair that has `count` one-way links, none of them parallel. Some
// new link has to leave the first sink, so this tries each that does and goes on from there.
pub fn best_one_way_score(node_count: Int, links: [Link], scores: [Int], count: Int) -> Int? {
  dead_ends = sinks(node_count, links)
  if max(dead_ends.size, sources(node_count, links).size) > count { return none }
  first = dead_ends.first() else return if count == 0 { 0 } else { none }
  links_out_of(node_count, first)
    .filter_map(link => {
      rest = try best_one_way_score(node_count, links + [link], scores, count - 1)
      rest + total_score([link], scores)
    })
    .max()
}

// The same for two-way links, one of which has to meet the first leaf or isolated piece.
pub fn best_two_way_score(node_count: Int, links: [Link], scores: [Int], count: Int) -> Int? {
  leaves = pieces_with_bridges(node_count, links, 1)
  isolated = pieces_with_bridges(node_count, links, 0)
  if leaves.size + 2 * isolated.size > 2 * count { return none }
  needy = leaves + isolated
  first = needy.first() else return if count == 0 { 0 } else { none }
  links_out_of(node_count, first)
    .filter(((a, b)) => not links.has((a, b)) and not links.has((b, a)))
    .filter_map(link => {
      rest = try best_two_way_score(node_count, links + [link], scores, count - 1)
      rest + total_score([link], scores)
    })
    .max()
}

fn links_out_of(node_count: Int, group: [Int]) -> List<Link> {
  one_way_links(node_count).filter(((from, to)) => group.has(from) and not group.has(to))
}

// `prices[from][to]` is the price of a link.
pub fn total_price(links: [Link], prices: [List<u32>]) -> Int {
  links.sum(((from, to)) => Int(prices[from][to]))
}

pub fn improves(
  other: [Link],
  repair: [Link],
  prices: [List<u32>],
  scores: [Int],
  closed: [Int],
) -> Bool {
  if closed_ends(other, closed) > closed_ends(repair, closed) { return false }
  saving = total_price(repair, prices) - total_price(other, prices)
  saving > 0 or (saving == 0 and total_score(other, scores) > total_score(repair, scores))
}

// Every way to replace one of the links by one of the others.
pub fn replacements(links: [Link], others: [Link]) -> List<List<Link>> {
  numbers(links.size).flat_map(at => others.map(link => all_but(links, [at]) + [link]))
}

// Every way to hand round the destinations of two or three of the links.
pub fn handings_round(links: [Link]) -> List<List<Link>> {
  var all = List<List<Link>>()
  for (i, j) in one_way_links(links.size) {
    (a, b) = (links[i], links[j])
    all.push(all_but(links, [i, j]) + [(a.0, b.1), (b.0, a.1)])
    for k, c in links {
      if k != i and k != j {
        all.push(all_but(links, [i, j, k]) + [(a.0, b.1), (b.0, c.1), (c.0, a.1)])
      }
    }
  }

  all
}

// Every way to pair up the four ends of two of the links differently.
pub fn pairings(links: [Link]) -> List<List<Link>> {
  var all = List<List<Link>>()
  for (i, j) in rising_links(links.size) {
    (a, b) = (links[i], links[j])
    all.push(all_but(links, [i, j]) + [(a.0, b.0), (a.1, b.1)])
    all.push(all_but(links, [i, j]) + [(a.0, b.1), (a.1, b.0)])
  }

  all
}

// Each two-way link from its lower node, in ascending order.
pub fn rising(links: [Link]) -> List<Link> {
  links.map(((a, b)) => (min(a, b), max(a, b))).sorted()
}

// How many of the added two-way links repeat an old one, or one that's added before them.
pub fn parallel_count(links: [Link], added: [Link]) -> Int {
  numbers(added.size).count(at => rising(links + added[..at]).has(rising([added[at]])[0]))
}

fn all_but(links: [Link], positions: [Int]) -> List<Link> {
  numbers(links.size).filter(at => not positions.has(at)).map(at => links[at])
}
