fn between(low: Int, high: Int) -> Bounds { Bounds { low, high } }

test "bounds follow the signs of the operands" {
  expect combine(:subtract, between(0, 255), between(10, 20)) == between(-20, 245)
  expect combine(:multiply, between(-3, 2), between(-5, 4)) == between(-12, 15)
  expect combine(:floor_divide, between(-7, 9), between(2, 4)) == between(-4, 4)
  expect combine(:floor_divide, between(-7, -5), between(2, 4)) == between(-4, -2)
  expect total(between(-1, 65_535), 40) == between(-40, 2_621_400)
}

test "what might not fit in 64 bits is refused" {
  expect combine(:add, between(0, Int.max_value() - 1), between(0, 1)) succeeds
  expect combine(:add, between(0, Int.max_value()), between(0, 1)) fails :may_overflow
  expect combine(:multiply, between(Int.min_value(), 0), between(-1, 0)) fails :may_overflow
  expect total(between(0, 1 << 62), 2) fails :may_overflow
}

test "a divisor that might be zero is refused" {
  expect combine(:floor_divide, between(0, 9), between(0, 9)) fails :may_divide_by_less_than_one
}

test "measuring finds the darkest and brightest pixel" {
  expect measured_bounds(:int32([4, -9, 7])) == between(-9, 7)
  expect measured_bounds(:float32([1.0])) is none
}
