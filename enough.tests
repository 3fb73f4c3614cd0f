import ./tests/model

test "the check of one-way links agrees with the model on every graph of up to four nodes" {
  for node_count in 0..=4 {
    possible = model.one_way_links(node_count)
    for set in 0..1 << possible.size {
      links = model.subset(possible, set)
      expect is_strongly_connected(node_count, links) == model.all_reach_all(node_count, links)
    }
  }
}

test "the check of two-way links agrees with the model on every graph of up to four nodes" {
  for node_count in 0..=4 {
    // Each link can be there once in each direction, which doubles it.
    possible = model.one_way_links(node_count)
    for set in 0..1 << possible.size {
      links = model.subset(possible, set)
      expect is_two_edge_connected(node_count, links) == model.survives_any_loss(node_count, links)
    }
  }
}

test "a self-loop or a link to nowhere isn't a real link" {
  expect are_real_links(2, [(0, 1), (1, 0)])
  expect not are_real_links(2, [(0, 1), each((1, 1), (0, 2), (-1, 0))])
}
