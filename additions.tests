test "a link is parallel to an old one or an earlier proposal, and direction counts if it's one-way" {
  links: List<(Int, Int)> = [(0, 1), (2, 3)]
  proposed: List<(Int, Int)> = [(1, 0), (0, 2), (2, 0), (2, 3), (0, 2)]
  one_way = flag_parallel(4, links, proposed, :one_way)
  two_way = flag_parallel(4, links, proposed, :two_way)
  expect one_way.map(link => link.is_parallel) == [false, false, false, true, true]
  expect two_way.map(link => link.is_parallel) == [true, false, true, true, true]
}
