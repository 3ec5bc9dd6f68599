// The least and greatest value that an integer instruction can give.
//
// Bounds are what make integer arithmetic exact without a test on each pixel: an instruction runs
// in a register that's wide enough for its bounds, so the processor's arithmetic never wraps.

import ./refusal { Reason }
import ./stack { PixelType, Pixels }

pub data Bounds { low: Int, high: Int } where low <= high

// `divide_sum` divides an integer by the length of an axis, as 64-bit floats.
pub type Operator =
  | add
  | subtract
  | multiply
  | divide
  | divide_sum
  | floor_divide
  | at_least
  | at_most
  | above

// Returns none for floats.
pub fn bounds_of_type(pixel_type: PixelType) -> Bounds? {
  claim (result is none) == (pixel_type is :float32)
  claim if result is some(limits) {
    every x: Int { has(limits, x) == can_hold(pixel_type, x) }
  }

  match pixel_type {
    :uint8 => Bounds { low: 0, high: 255 }
    :uint16 => Bounds { low: 0, high: 65_535 }
    :int32 => Bounds { low: i32.min_value(), high: i32.max_value() }
    :int64 => Bounds { low: Int.min_value(), high: Int.max_value() }
    :float32 => none
  }
}

// Reads every pixel. Returns none for floats.
pub fn measured_bounds(pixels: Pixels) -> Bounds? {
  claim if pixels.count() > 0 { has_pixels(result, pixels) }

  match pixels {
    :uint8(items) => Bounds { low: try items.min(), high: try items.max() }
    :uint16(items) => Bounds { low: try items.min(), high: try items.max() }
    :int32(items) => Bounds { low: try items.min(), high: try items.max() }
    :int64(items) => Bounds { low: try items.min(), high: try items.max() }
    :float32(_) => none
  }
}

pub fn Bounds.includes(self, other: Bounds) -> Bool { @low <= other.low and other.high <= @high }

// The narrowest bounds that include both.
pub fn Bounds.joined(self, other: Bounds?) -> Bounds {
  more = other else self
  Bounds { low: min(@low, more.low), high: max(@high, more.high) }
}

// The bounds of values that have been clamped to some limits.
pub fn Bounds.clamped(self, limits: Bounds) -> Bounds {
  claim limits.low <= result.low and result.high <= limits.high
  claim every x: Int {
    if has(self, x) { has(result, min(max(x, limits.low), limits.high)) }
  }

  Bounds { low: @low.clamp(limits.low, limits.high), high: @high.clamp(limits.low, limits.high) }
}

// Returns none if the operator gives a float.
pub fn combine(operator: Operator, a: Bounds, b: Bounds) -> Bounds? fails Reason {
  claim if succeeds { (result is none) == (operator is :divide | :divide_sum) }
  claim if succeeds and operator is :floor_divide { b.low >= 1 }

  claim if succeeds and result is some(bounds) {
    every x: Int, y: Int {
      if has(a, x) and has(b, y) { has(bounds, exact(operator, x, y)) }
    }
  }

  // Operands of 32 bits are always accepted, unless they might divide by less than 1.
  claim if is_32_bits(a) and is_32_bits(b) { fails == (operator is :floor_divide and b.low < 1) }

  match operator {
    :add => fitted(i128(a.low) + b.low, i128(a.high) + b.high)
    :subtract => fitted(i128(a.low) - b.high, i128(a.high) - b.low)
    :multiply => product(a, b)
    :divide | :divide_sum => none
    :floor_divide => quotient(a, b)
    :at_least => Bounds { low: max(a.low, b.low), high: max(a.high, b.high) }
    :at_most => Bounds { low: min(a.low, b.low), high: min(a.high, b.high) }
    :above => Bounds { low: 0, high: 1 }
  }
}

// The bounds of a sum of so many values.
pub fn total(each: Bounds, count: Size) -> Bounds fails Reason {
  claim if succeeds {
    result.low == each.low * count and result.high == each.high * count
  }

  fitted(i128(each.low) * count, i128(each.high) * count)
}

fn product(a: Bounds, b: Bounds) -> Bounds fails Reason {
  (p, q) = (i128(a.low) * b.low, i128(a.low) * b.high)
  (r, s) = (i128(a.high) * b.low, i128(a.high) * b.high)
  fitted(min(min(p, q), min(r, s)), max(max(p, q), max(r, s)))
}

fn quotient(a: Bounds, b: Bounds) -> Bounds fails Reason {
  if b.low < 1 { fail :may_divide_by_less_than_one }
  Bounds {
    low: a.low.floor_div(if a.low < 0 { b.low } else { b.high }),
    high: a.high.floor_div(if a.high < 0 { b.high } else { b.low }),
  }
}

fn fitted(low: i128, high: i128) -> Bounds fails Reason {
  if low < Int.min_value() or high > Int.max_value() { fail :may_overflow }
  Bounds { low: Int(low), high: Int(high) }
}

pub spec fn has(bounds: Bounds, x: Int) -> Bool { bounds.low <= x <= bounds.high }

// Floats have no bounds, and integers do.
pub spec fn has_pixels(bounds: Bounds?, pixels: Pixels) -> Bool {
  range = bounds else return pixels is :float32(_)
  match pixels {
    :uint8(items) => every n in items { has(range, n) }
    :uint16(items) => every n in items { has(range, n) }
    :int32(items) => every n in items { has(range, n) }
    :int64(items) => every n in items { has(range, n) }
    :float32(_) => false
  }
}

// Whether a pixel type has this integer among its values. A float would round it.
pub spec fn can_hold(pixel_type: PixelType, x: Int) -> Bool {
  match pixel_type {
    :uint8 => 0 <= x < 1 << 8
    :uint16 => 0 <= x < 1 << 16
    :int32 => -(1 << 31) <= x < 1 << 31
    :int64 => -(1 << 63) <= x < 1 << 63
    :float32 => false
  }
}

spec fn is_32_bits(bounds: Bounds) -> Bool { -(1 << 31) <= bounds.low and bounds.high < 1 << 31 }

// What an operator means on whole numbers of any size.
pub spec fn exact(operator: Operator, x: Int, y: Int) -> Int {
  match operator {
    :add => x + y
    :subtract => x - y
    :multiply => x * y
    :divide | :divide_sum => 0  // These have no integer result, and no claim uses them.
    :floor_divide => if y < 1 { 0 } else if x >= 0 { x / y } else { -((y - 1 - x) / y) }
    :at_least => max(x, y)
    :at_most => min(x, y)
    :above => if x > y { 1 } else { 0 }
  }
}
