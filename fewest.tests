test "the one-way bound counts only the links that groups really lack" {
  links: List<(Int, Int)> = [(0, 1), (0, 2)]
  expect one_way_bound(3, links, [[1], [2]]) == 2
  expect one_way_bound(3, links, [[0]]) == 1
  expect one_way_bound(3, links + [(1, 0)], [[1], [2]]) == 1
}

test "the two-way bound counts only the ends that groups really lack" {
  star: List<(Int, Int)> = [(0, 1), (0, 2), (0, 3)]
  expect two_way_bound(5, star, [[1], [2], [3]]) == 2
  expect two_way_bound(5, star, [[1], [2], [3], [4]]) == 3
  expect two_way_bound(5, star + [(1, 2)], [[1], [2], [3]]) == 1
}

test "groups that are repeated, empty or the whole graph give no bound" {
  expect one_way_bound(3, [], [[1], [1]]) == 0
  expect one_way_bound(3, [], [[1], []]) == 0
  expect one_way_bound(3, [], [[0, 1, 2]]) == 0
  expect two_way_bound(3, [], [[0, 1, 2]]) == 0
}
