// A side is a set of nodes, and its cut is the links that have just one end in it. Nodes stay
// connected whichever link is lost exactly when every cut between them has two links.

import ../meaning { both_ways, reaches, stay_connected, survives_any_loss }
import ./routes

pub spec fn crosses(link: (Int, Int), side: fn(Int) -> Bool) -> Bool {
  side(link.0) != side(link.1)
}

pub spec fn cut_size(links: [(Int, Int)], side: fn(Int) -> Bool) -> Int {
  links.count(link => side(link.0) != side(link.1))
}

// No link but the one at this index crosses. If there's no such index, none does.
pub spec fn only_crosser(links: [(Int, Int)], side: fn(Int) -> Bool, index: Int) -> Bool {
  every at, link in links { at == index or not crosses(link, side) }
}

pub proof fn cut_of_one(links: [(Int, Int)], side: fn(Int) -> Bool, index: Int) {
  require only_crosser(links, side, index)
  claim cut_size(links, side) <= 1
}

pub proof fn is_alone_in_cut(links: [(Int, Int)], side: fn(Int) -> Bool) {
  require cut_size(links, side) <= 1
  claim every at, link in links {
    if crosses(link, side) { only_crosser(links, side, at) }
  } by {
    prove cut_size(links.without(at), side) == 0
    prove every other in links.without(at) { not crosses(other, side) }
    prove every i in 0..at { links[i] == links.without(at)[i] }
    prove every i in at + 1..links.size { links[i] == links.without(at)[i - 1] }
  }
}

pub proof fn needs_two_across(links: [(Int, Int)], side: fn(Int) -> Bool, a: Int, b: Int) {
  require stay_connected(links, a, b), side(a) != side(b)
  claim cut_size(links, side) >= 2

  // Some link crosses, and another still does when that one is lost.
  route_crosses(links, side, a, b)
  if links.find_where(link => crosses(link, side)) is some(lost) {
    route_crosses(links.without(lost), side, a, b)
  }
}

proof fn route_crosses(links: [(Int, Int)], side: fn(Int) -> Bool, a: Int, b: Int) {
  require reaches(both_ways(links), a, b), side(a) != side(b)
  claim cut_size(links, side) >= 1

  routes.some_link_leaves(both_ways(links), node => side(node) == side(a), a, b)
}

// If `lost` is no link's index, all the links are left.
pub spec fn still_reaches(links: [(Int, Int)], lost: Int, from: Int, to: Int) -> Bool {
  reaches(both_ways(if 0 <= lost < links.size { links.without(lost) } else { links }), from, to)
}

// What a node still reaches after a loss is a side that only the lost link can cross.
pub proof fn loss_leaves_thin_cut(links: [(Int, Int)], lost: Int, from: Int) {
  claim still_reaches(links, lost, from, from)
  claim cut_size(links, node => still_reaches(links, lost, from, node)) <= 1

  left = both_ways(if 0 <= lost < links.size { links.without(lost) } else { links })
  routes.from_here(left, from)
  cut_of_one(links, node => still_reaches(links, lost, from, node), lost)
}

pub proof fn survives_if_all_still_reach(node_count: Int, links: [(Int, Int)]) {
  require every lost in -1..links.size {
    every from in 0..node_count {
      every to in 0..node_count { still_reaches(links, lost, from, to) }
    }
  }

  claim survives_any_loss(node_count, links)
}
