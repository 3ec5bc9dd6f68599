fn starting(start: Int, stride: Int = 1) -> Track { Track { start, stride, counter: 3 } }

test "a loop runs toward the pixels that it has yet to read" {
  expect order_along(starting(5), 0, starting(5)) == :any
  expect order_along(starting(8), 0, starting(5)) == :forward
  expect order_along(starting(2), 3, starting(5)) == :backward
  expect order_along(starting(8, -1), 0, starting(5, -1)) == :backward
}

test "one that reads on both sides, or at another stride, has to be done at once" {
  expect order_along(starting(4), 2, starting(5)) == :at_once
  expect order_along(starting(9, -1), 0, starting(0)) == :at_once
  expect Order.forward.and_also(:backward) == :at_once
}
