test "only a length of one is stretched" {
  expect common_shape([1, 3, 2, 4, 1], [7, 1, 2, 4, 1]) == [7, 3, 2, 4, 1]
  expect common_shape([1, 1, 1, 4, 5], [1, 1, 1, 2, 5]) fails :mismatch(:row, 4, 2)
}

test "a shape that has to stay as it is isn't stretched" {
  expect check_stretch([1, 1, 1, 4, 5], [1, 3, 1, 4, 5]) succeeds
  expect check_stretch([1, 3, 1, 4, 5], [1, 1, 1, 4, 5]) fails :mismatch(:depth, 3, 1)
}
