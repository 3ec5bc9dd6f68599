const plane: Shape = [1, 1, 1, 10, 4]

test "a slice of a flip is one offset and one stride" {
  (flipped, flip) = rearranged(plane, :flip(:row))
  (sliced, slice) = rearranged(flipped, :slice(:row, Span { from: 1, to: 8, step: 3 }))
  expect sliced == [1, 1, 1, 3, 4]
  expect compose(flip, slice)[3] == Track { start: 8, stride: -3, counter: 3 }
}

test "transposing exchanges the counters" {
  (shape, view) = rearranged(plane, :transpose(:depth, :row))
  expect shape == [1, 10, 1, 1, 4]
  expect view[1] == fixed_at(0) and view[3] == Track { start: 0, stride: 1, counter: 1 }
}

test "a broadcast axis has a stride of zero" {
  (shape, view) = rearranged(plane, :broadcast(:time, 6))
  expect shape == [6, 1, 1, 10, 4] and view[0] == fixed_at(0)
  expect rearranged(plane, :broadcast(:row, 20)) fails :mismatch(:row, 10, 20)
}

test "a step that's longer than the axis keeps one position" {
  (shape, view) = rearranged(plane, :slice(:row, Span { from: 2, to: none, step: Int.max_value() }))
  expect shape[3] == 1 and view[3] == fixed_at(2)
}

test "positions outside the axis are refused" {
  expect rearranged(plane, :pick(:row, 10)) fails :out_of_range(:row, 10, 10)
  expect rearranged(plane, :pick(:row, -1)) fails :out_of_range(:row, -1, 10)
  expect rearranged(plane, :slice(:row, Span { from: 0, to: 11, step: 1 })) fails :out_of_range(
    :row,
    11,
    10,
  )
  expect rearranged(plane, :slice(:row, Span { from: 3, to: 3, step: 1 })) fails :empty(:row)
  expect rearranged(plane, :slice(:row, Span { from: 0, to: 3, step: 0 })) fails :bad_step(:row, 0)
}
