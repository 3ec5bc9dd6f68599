test "a position is found whichever axis changes fastest" {
  planar = Stack([(:color, 2), (:column, 3)], :uint8([1, 2, 3, 10, 20, 30]))
  interleaved = Stack([(:column, 3), (:color, 2)], :uint8([1, 10, 2, 20, 3, 30]))
  for stack in [planar, interleaved] {
    expect stack.at(color: 1, column: 0) == 10.0 and stack.at(color: 0, column: 2) == 3.0
    expect stack.length(:column) == 3 and stack.length(:time) == 1
    expect stack.at(column: 3) is none and stack.at(row: -1) is none
  }
}

test "axes that don't describe the pixels are refused" {
  expect Stack([(:row, 2)], :uint8([1, 2, 3])) fails Refusal {
    reason: :wrong_pixel_count(2, 3),
    ..,
  }

  expect Stack([(:row, 1), (:row, 1)], :uint8([1])) fails Refusal {
    reason: :repeated_axis(:row),
    ..,
  }

  expect Stack([(:row, 0)], :uint8([])) fails Refusal { reason: :empty(:row), .. }
  expect Stack([(:row, 1 << 32), (:column, 1 << 32)], :uint8([])) fails Refusal {
    reason: :too_large,
    ..,
  }
}

test "a blank stack has its axes in the standard order" {
  stack = Stack.blank([2, 3, 1, 4, 5], :uint16)
  expect stack.strides == [60, 20, 20, 5, 1]
  expect stack.into_pixels() == :uint16(List.filled(120, u16(0)))
}
