test "an axis that isn't listed has a width of 1" {
  expect checked_widths([(:column, 255), (:depth, 3)]) == [1, 3, 1, 1, 255]
  expect checked_widths([]) == [1, 1, 1, 1, 1]
}

test "a width is odd, from 1 to 255" {
  width = each(4, 0, -3, 256, 257, Int.min_value(), Int.max_value())
  expect checked_widths([(:time, 3), (:row, width)]) fails :bad_width(:row, given)
    and given == width
}

test "an axis can't be listed twice, even with a width of 1" {
  expect checked_widths([(:row, each(1, 3)), (:time, 3), (:row, 3)]) fails :repeated_axis(:row)
}

test "a median's window holds at most 1,024 pixels" {
  expect median_widths([(:row, 33), (:column, 31)]) == [1, 1, 1, 33, 31]
  expect median_widths([(:row, 25), (:column, 41)]) fails :large_window(1025)
  expect median_widths(Axis.all.map(axis => (axis, 255))) fails :large_window(1_078_203_909_375)
}
