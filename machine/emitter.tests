test "only a whole box of terms is separated" {
  expect as_box([5, 6, 7, 105, 106, 107, 205, 206, 207]) == ([5, 105, 205].list(), [0, 1, 2].list())
  expect as_box([5, 6, 7, 105, 107, 108, 205, 206, 207]) is none
  expect as_box([5, 6, 7, 105, 106, 107, 205, 206, 207, 305]) is none
  expect as_box([0, 1, 2, 3, 4, 5]) is none
}
