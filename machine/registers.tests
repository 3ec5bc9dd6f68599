fn first(lane: Lane) -> Register { Register { lane, number: 0 } }

test "an instruction may write to its own operand" {
  var registers = Registers([2, 0, 0, 0], 3)
  registers.int32.tiles[0] = [7, -7, 0]
  registers.fill(Register { lane: :int32, number: 1 }, :integer(2), 3)
  registers.combine(:floor_divide, first(:int32), 0, 1, 3)
  expect registers.int32.tiles[0] == [3, -4, 0]
  registers.combine(:multiply, first(:int32), 0, 0, 3)
  expect registers.int32.tiles[0] == [9, 16, 0]
}

test "a float becomes the nearest integer that fits" {
  var registers = Registers([1, 1, 1, 0], 6)
  registers.float32.tiles[0] = [0.5, 1.5, -2.6, F32.nan(), F32.infinity(), -3e9]
  registers.cast(first(:int32), first(:float32), 6)
  registers.cast(first(:int64), first(:float32), 6)
  expect registers.int32.tiles[0] == [0, 2, -3, 0, i32.max_value(), i32.min_value()]
  expect registers.int64.tiles[0] == [0, 2, -3, 0, Int.max_value(), -3_000_000_000]
}

test "the larger or smaller of a number and NaN is the number" {
  expect larger(F32.nan(), 1.0) == 1.0 and larger(1.0, F32.nan()) == 1.0
  expect smaller(F32.nan(), 1.0) == 1.0 and smaller(1.0, F32.nan()) == 1.0
}

test "a lane is widened as soon as 32 bits might not do" {
  expect lane_for(Bounds { low: -(1 << 31), high: (1 << 31) - 1 }) == :int32
  expect lane_for(Bounds { low: 0, high: 1 << 31 }) == :int64
}

test "a long line of floats folds as it would in order" (picks: [u8; 75]) {
  choices = [F32.nan(), 0.0, -0.0, -1.0, 1.0, -7.5, 7.5]
  kinds = each(1..=7)
  line = picks.map(pick => choices[Int(pick) % kinds])
  start = choices[Int(picks[0]) / 2 % kinds]
  expect fold_float32(:at_least, start, line).bits() == in_order(start, line, larger).bits()
  expect fold_float32(:at_most, start, line).bits() == in_order(start, line, smaller).bits()
}

test "dividing by way of floats is exact" (x: i32, y: i32) {
  divisor = max(y, 1)
  multiple = x / divisor * divisor
  for near in [x, multiple, multiple.saturating_sub(1), i32.min_value(), i32.max_value()] {
    expect floor_quotient(near, divisor) == near.floor_div(divisor)
  }
}
