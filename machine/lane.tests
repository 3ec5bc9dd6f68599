test "a lane is widened as soon as a narrower one might not do" {
  expect lane_for(Bounds { low: 0, high: 255 }) == :uint8
  expect lane_for(Bounds { low: 0, high: 256 }) == :uint16
  expect lane_for(Bounds { low: 0, high: 65_536 }) == :int32
  expect lane_for(Bounds { low: -1, high: 0 }) == :int32
  expect lane_for(Bounds { low: -(1 << 31), high: (1 << 31) - 1 }) == :int32
  expect lane_for(Bounds { low: 0, high: 1 << 31 }) == :int64
}

test "the larger or smaller of a number and NaN is the number" {
  expect F32.nan().larger(1.0) == 1.0 and F32(1).larger(F32.nan()) == 1.0
  expect F32.nan().smaller(1.0) == 1.0 and F32(1).smaller(F32.nan()) == 1.0
}

test "dividing by way of floats is exact" (x: i32, y: i32) {
  divisor = max(y, 1)
  multiple = x / divisor * divisor
  for near in [x, multiple, multiple.saturating_sub(1), i32.min_value(), i32.max_value()] {
    expect near.over(divisor) == near.floor_div(divisor)
  }
}

test "so is dividing 16 bits by way of 32" (x: u16, y: u16) {
  divisor = max(y, 1)
  multiple = x / divisor * divisor
  for near in [x, multiple, multiple.saturating_sub(1), u16.max_value()] {
    expect near.over(divisor) == near / divisor
  }
}

// A larger number never has a smaller quotient, so these are the only places where it could slip.
test "every quotient of 16 bits changes at a multiple of its divisor" {
  for divisor in 1..65_536 {
    for multiple in divisor..65_536 by divisor {
      expect u16(multiple).over(u16(divisor)) == multiple / divisor
      expect u16(multiple - 1).over(u16(divisor)) == multiple / divisor - 1
    }

    expect u16.max_value().over(u16(divisor)) == 65_535 / divisor
  }
}

test "every quotient of 8 bits is exact" {
  for divisor in 1..256 {
    expect every n in 0..256 { u8(n).over(u8(divisor)) == n / divisor }
  }
}
