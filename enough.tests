test "a self-loop or a link to nowhere isn't a real link" {
  expect are_real_links(2, [(0, 1), (1, 0)])
  expect not are_real_links(2, [(0, 1), each((1, 1), (0, 2), (-1, 0))])
}
