test "dividing floats by way of an inverse gives the same bits" (
  xs: [F32; 4],
  y: F32,
  n: i32,
  d: u16,
) {
  divisor = each(y, F32(d), F32(d) / 7.0, -3.0, 1.3e-10, 7e18)
  items = each(xs, [F32(n), F32(n) / 3.0, 0.0, -0.0], [1.1e-10, 9e18, -1e-10, 1e19])
  var out = [F32(0); 4]
  if divide_floats(items, divisor, edit out) {
    for i, x in items { expect out[i].bits() == (x / divisor).bits() }
  }
}

test "numbers that are very large or very small are left to division" {
  var out = [F32(0)]
  odd = each(F32(1e-40), 3e38, F32.nan(), F32.infinity())
  expect divide_floats([F32(6)], 3.0, edit out) and out == [2.0]
  expect not divide_floats([odd], 3.0, edit out)
  expect not divide_floats([F32(6)], each(odd, 0.0), edit out)
}

test "dividing integers by way of an inverse is exact" (x: i32, y: i32) {
  divisor = max(y, 1)
  multiple = x / divisor * divisor
  for near in [x, multiple, multiple.saturating_sub(1), i32.min_value(), i32.max_value()] {
    expect floor_quotient(near, 1.0 / F64(divisor)) == near.floor_div(divisor)
  }
}

test "a sum over its count has the bits that dividing them gives" (n: Int, x: F32, length: u64) {
  count = F64(1 + (length >> each(16, 40, 56)))
  for sum in [F64(n), F64(n >> 32), F64(x), F64(x) * count, 0.0] {
    if not sum.is_finite() { continue }
    expect wide_quotient(sum, count, 1.0 / count).bits() == (sum / count).bits()
  }
}
