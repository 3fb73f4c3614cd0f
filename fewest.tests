test "the two-way bound counts only the ends that groups really lack" {
  star: List<(Int, Int)> = [(0, 1), (0, 2), (0, 3)]
  expect two_way_bound(5, star, [[1], [2], [3]]) == 2
  expect two_way_bound(5, star, [[1], [2], [3], [4]]) == 3
  expect two_way_bound(5, star + [(1, 2)], [[1], [2], [3]]) == 1
}

test "groups that are repeated, empty or the whole graph give no bound" {
  expect two_way_bound(3, [], [[1], [1]]) == 0
  expect two_way_bound(3, [], [[1], []]) == 0
  expect two_way_bound(3, [], [[0, 1, 2]]) == 0
  expect two_way_bound(3, [], [[0, 1, 2]]) == 0
}
