// Groups of nodes that share no node, and the links that leave them. Counting those links is what
// shows that a repair can't be shorter.

pub data Groups {
  count: Size,
  labels: List<Int>,  // Each node's group, or -1 if it's in none.
}

// Returns none if a group has no node of its own, or has all of them. Such a group needs no link.
pub fn Groups.of(node_count: Size, members: [List<Int>]) -> Groups? {
  claim if result is some(groups) { groups.are_proper(node_count) }

  var labels = List.filled(node_count, -1)
  for group, nodes in members {
    for node in nodes { labels[node] = group }
  }

  groups = Groups { count: members.size, labels }
  if members.is_empty() { return groups }

  // A group can't have both of two nodes whose labels differ.
  differing = try groups.labels.find_where(label => label != groups.labels[0])
  for group, nodes in members {
    member = try nodes.first()
    if groups.labels[member] != group { return none }
    prove groups.has(group, member) and not (groups.has(group, 0) and groups.has(group, differing))
  }

  groups
}

pub spec fn Groups.label(self, node: Int) -> Int { @labels.get(node) else -1 }

pub spec fn Groups.has(self, group: Int, node: Int) -> Bool { @label(node) == group }

pub spec fn Groups.is_proper(self, node_count: Int, group: Int) -> Bool {
  (any node in 0..node_count { @has(group, node) })
    and any node in 0..node_count { not @has(group, node) }
}

pub spec fn Groups.are_proper(self, node_count: Int) -> Bool {
  every group in 0..@count { @is_proper(node_count, group) }
}

pub spec fn Groups.leaves(self, group: Int, link: (Int, Int)) -> Bool {
  @has(group, link.0) and not @has(group, link.1)
}

// How many of the links leave one of the first `limit` groups.
pub spec fn Groups.exits(self, links: [(Int, Int)], limit: Int) -> Int {
  links.count(link => 0 <= @label(link.0) < limit and @label(link.1) != @label(link.0))
}

pub fn Groups.count_exits(self, links: [(Int, Int)]) -> Int {
  claim result == @exits(links, @count)

  links.count(link => 0 <= @labels[link.0] < @count and @labels[link.1] != @labels[link.0])
}

// No link leaves two groups, so what each group needs adds up.
pub proof fn exits_add_up(groups: Groups, links: [(Int, Int)], limit: Int, each_needs: Int) {
  require limit >= 0
  require every group in 0..limit {
    links.count(link => groups.leaves(group, link)) >= each_needs
  }

  decreases limit
  claim groups.exits(links, limit) >= limit * each_needs

  if limit > 0 { exits_add_up(groups, links, limit - 1, each_needs) }
}
