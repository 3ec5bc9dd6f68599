test "a window of any width has the sum, darkest and brightest of its own pixels" (
  pixels: List<u8>,
  width: u8,
  stride: u8,
) {
  (count, gap) = (1 + Int(width), 1 + Int(stride) % 3)
  items = List.filled_by(pixels.size + count * gap, i => u16(pixels.get(i / 2) else u8(i % 251)))
  windows = List.filled_by(
    items.size - (count - 1) * gap,
    i => List.filled_by(count, k => items[i + k * gap]),
  )

  expect slide(:sum_along, items, gap, count) == windows.map(window => u16(window.sum()))
  expect slide(:min_along, items, gap, count) == windows.filter_map(window => window.min())
  expect slide(:max_along, items, gap, count) == windows.filter_map(window => window.max())
}

test "the brightest skips NaN, and is the first of two zeros" {
  items = [F32.nan(), F32.nan(), F32.nan(), -0.0, 0.0, -1.0, -0.0]
  expect slide(:max_along, items, 1, 3).map(x => x.bits())
    == [F32.nan(), -0.0, -0.0, -0.0, 0.0].map(x => x.bits())
}

test "floats are added in 64 bits, and a large one leaves no trace in later windows" {
  pixels = Pixels.float32([1e30, 16_777_216.0, 1.0, 1.0, 1.0])
  expect add_windows<F32>(pixels, [0], 3, 1, 3, 1)[..3] == [1e30, 16_777_218.0, 3.0]
  expect add_windows<F32>(pixels, [2], 1, 1, 3, 3)[2] == 1.0
}
