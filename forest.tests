import ./tests/model

test "a link between two loops is a bridge, and a doubled link isn't" {
  forest = Forest(6, [(0, 1), (1, 2), (2, 0), (2, 3), (3, 4), (3, 4), (5, 5)])
  expect forest.bridges == [(2, 3)]
  expect forest.groups_with_bridges(1) == [[0, 1, 2], [3, 4]]
  expect forest.groups_with_bridges(0) == [[5]]
}

test "the pieces of every graph of five nodes match the model's" {
  possible = model.rising_links(5)
  for set in 0..1 << possible.size {
    links = model.subset(possible, set)
    forest = Forest(5, links)
    expect (forest.pieces.count == 1) == model.survives_any_loss(5, links)
    if forest.pieces.count == 1 { continue }
    for count in 0..=2 {
      expected = model.pieces_with_bridges(5, links, count)
      expect forest.groups_with_bridges(count) == expected
    }
  }
}
