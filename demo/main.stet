// Repairs a site map that has dead ends, and a cable plan that has single points of failure. The
// cables are priced by distance.

import fewestlinks

data Page { path: Text, visits: Int }

fn repair_site_map() {
  pages = [
    Page { path: "/", visits: 900 },
    Page { path: "/shop", visits: 400 },
    Page { path: "/cart", visits: 120 },
    Page { path: "/thanks", visits: 30 },
    Page { path: "/blog", visits: 200 },
    Page { path: "/archive", visits: 10 },
    Page { path: "/sale", visits: 5 },
  ]

  links: List<(Text, Text)> = [
    ("/", "/shop"),
    ("/shop", "/"),
    ("/shop", "/cart"),
    ("/cart", "/thanks"),
    ("/", "/blog"),
    ("/blog", "/archive"),
    ("/archive", "/blog"),
    ("/sale", "/shop"),
  ]

  (paths, visits) = (pages.map(page => page.path), pages.map(page => page.visits))
  repair = fewestlinks.repair_directed_named(paths, links, visits)
  Console.print("The site needs {repair.lower_bound().with_noun("new link", "new links")}.")
  for group in repair.sources { Console.print("  no way into {group.join(" or ")}") }
  for group in repair.sinks { Console.print("  no way out of {group.join(" or ")}") }
  for link in repair.additions { Console.print("  add {link.from} -> {link.to}") }
}

// A room is so many meters east and north of the site's corner.
data Room { name: Text, east: u16, north: u16 }

fn meters_between(a: Room, b: Room) -> u32 {
  (east, north) = (Int(a.east) - b.east, Int(a.north) - b.north)
  u32((east * east + north * north).isqrt())
}

fn names_of(rooms: [Room]) -> Text { rooms.map(room => room.name).join(", ") }

fn repair_cable_plan() {
  office = Room { name: "office", east: 0, north: 0 }
  lab = Room { name: "lab", east: 40, north: 0 }
  store = Room { name: "store", east: 40, north: 30 }
  gate = Room { name: "gate", east: 100, north: 0 }
  shed = Room { name: "shed", east: 100, north: 40 }
  rooms = [office, lab, store, gate, shed]
  spare_ports = [8, 2, 4, 1, 1]
  cables = [(office, lab), (lab, store), (store, office), (lab, gate)]

  repair = fewestlinks.repair_undirected_named_priced(rooms, cables, meters_between, spare_ports)
  Console.print("The network needs {repair.lower_bound().with_noun("new cable", "new cables")}.")
  for group in repair.leaves { Console.print("  one cable to {names_of(group)}") }
  for group in repair.isolated { Console.print("  no cable to {names_of(group)}") }
  for cable in repair.additions {
    warning = if cable.is_parallel {
      " (beside another, so lay it by a different route)"
    } else {
      ""
    }

    Console.print("  add {cable.from.name} - {cable.to.name}, {cable.price} m{warning}")
  }

  Console.print("  {repair.total_price} m in all")
}

fn main() {
  repair_site_map()
  repair_cable_plan()
}
