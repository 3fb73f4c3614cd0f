// Checks that no repair is shorter. Whatever groups it's given, the number that a function here
// returns is proved to be a lower bound. It's the exact one if they're the right groups.

import ./enough { flip }
import ./groups { Groups, exits_add_up }
import ./meaning { all_reach_all, both_ways, flipped, needs_two_way, survives_any_loss }
import ./routes

// Every group needs two links to the rest, and a new link helps at most two groups.
pub fn two_way_bound(node_count: Size, links: [(Int, Int)], members: [List<Int>]) -> Int {
  claim needs_two_way(node_count, links, result)

  ends = Groups.of(node_count, members) else return 0
  missing = 2 * ends.count - ends.count_exits(links) - ends.count_exits(flip(links))
  prove every other: List<(Int, Int)> {
    if survives_any_loss(node_count, links + other) { 2 * other.size >= missing }
  } by {
    prove every group in 0..ends.count {
      both_ways(links + other).count(link => ends.leaves(group, link)) >= 2
    } by {
      is_left_twice(node_count, links + other, ends, group)
    }

    exits_add_up(ends, both_ways(links + other), ends.count, 2)
  }

  missing.ceil_div(2)
}

proof fn is_left_and_entered(node_count: Int, links: [(Int, Int)], ends: Groups, group: Int) {
  require ends.is_proper(node_count, group), all_reach_all(node_count, links)
  claim any link in links { ends.leaves(group, link) }
  claim any link in flipped(links) { ends.leaves(group, link) }

  nodes = range_list(0, node_count)
  if nodes.find_where(node => ends.has(group, node)) is some(inside) {
    if nodes.find_where(node => not ends.has(group, node)) is some(outside) {
      routes.some_link_leaves(links, node => ends.has(group, node), inside, outside)
      routes.some_link_leaves(links, node => not ends.has(group, node), outside, inside)
    }
  }
}

// Some link joins the group to the rest, and another still does when that one is lost.
proof fn is_left_twice(node_count: Int, links: [(Int, Int)], ends: Groups, group: Int) {
  require ends.is_proper(node_count, group), survives_any_loss(node_count, links)
  claim both_ways(links).count(link => ends.leaves(group, link)) >= 2

  is_left_and_entered(node_count, both_ways(links), ends, group)
  if links.find_where(link => ends.has(group, link.0) != ends.has(group, link.1)) is some(lost) {
    is_left_and_entered(node_count, both_ways(links.without(lost)), ends, group)
    prove both_ways(links.without(lost)).count(link => ends.leaves(group, link)) >= 1
  }
}
