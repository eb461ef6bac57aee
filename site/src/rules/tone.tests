test "each shade moves by the tone, between 1 and 9, and bare paper stays bare" {
  scale: List<Shade> = [0, 1, 2, 3, 4, 5, 6, 7, 8, 9]
  expect toned(scale, -2) == [0, 1, 1, 1, 2, 3, 4, 5, 6, 7]
  expect toned(scale, -1) == [0, 1, 1, 2, 3, 4, 5, 6, 7, 8]
  expect toned(scale, 0) == scale
  expect toned(scale, 1) == [0, 2, 3, 4, 5, 6, 7, 8, 9, 9]
  expect toned(scale, 2) == [0, 3, 4, 5, 6, 7, 8, 9, 9, 9]
}
