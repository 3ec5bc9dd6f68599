// Arithmetic on one pixel. An instruction's *lane* is the pixel type that it's worked out in.

import ./bounds { Bounds, bounds_of_type, can_hold }
import ./inverse { divide_floats, floor_quotient, rounds_down }
import ./pixel { Pixel }
import ./stack { PixelType }

// The narrowest lane for values with these bounds, or for floats if there are none.
pub fn lane_for(bounds: Bounds?) -> PixelType {
  claim (result is :float32) == (bounds is none)
  claim if bounds is some(range) { holds(result, range) }
  claim if bounds is some(range) {
    (if result is :uint8 { 0 <= range.low and range.high < 1 << 8 })
      and (if result is :uint16 { 0 <= range.low and range.high < 1 << 16 })
      and (if result is :int32 { -(1 << 31) <= range.low and range.high < 1 << 31 })
  }

  Bounds { low, high } = bounds else return :float32
  if 0 <= low and high <= u8.max_value() { return :uint8 }
  if 0 <= low and high <= u16.max_value() { return :uint16 }
  if i32.min_value() <= low and high <= i32.max_value() { :int32 } else { :int64 }
}

// PixelType lists its cases so that each can take in those before it.
pub fn wider(a: PixelType, b: PixelType) -> PixelType {
  claim takes_in(result, a) and takes_in(result, b) and (result == a or result == b)

  if Int(a) < Int(b) { b } else { a }
}

pub spec fn holds(lane: PixelType, bounds: Bounds) -> Bool {
  can_hold(lane, bounds.low) and can_hold(lane, bounds.high)
}

// Whether a value can be moved to a lane without being clamped. Only floats round.
pub spec fn takes_in(lane: PixelType, from: PixelType) -> Bool {
  lane is :float32 or bounds_of_type(from) is some(limits) and holds(lane, limits)
}

// Whether arithmetic in a lane can widen an operand as it reads it. Each pair is more machine code,
// so other operands are converted first.
pub table reads_directly(lane: PixelType, operand: PixelType) -> Bool {
  :int32 or :float32 | :uint16 => true
  :int64 or :float32 | :int32  => true
  _                  | _       => lane == operand
}

pub trait Lane: Pixel + Ordered {
  plus(self, other: Self) -> Self
  minus(self, other: Self) -> Self
  times(self, other: Self) -> Self

  // Integers are rounded down, and their divisor is 1 or more.
  over(self, other: Self) -> Self

  // Divides each item by one number, if there's a quicker way than `over`, or else returns false.
  divide_all<A: Pixel>(_items: [A], _divisor: Self, edit _out: [Self]) -> Bool { false }

  // These skip NaN. In a tie they keep `self`, which only shows between 0 and -0.
  larger(self, other: Self) -> Self
  smaller(self, other: Self) -> Self
}

// The wrapping operators here never wrap, since a lane is chosen to hold its instruction's bounds.
// Plain ones would test every pixel for an overflow that has already been ruled out.

pub u8 is Lane {
  inline fn plus(self, other: u8) -> u8 { self +% other }
  inline fn minus(self, other: u8) -> u8 { self -% other }
  inline fn times(self, other: u8) -> u8 { self *% other }
  inline fn over(self, other: u8) -> u8 { u8.wrap(u16(self).over(other)) }
  inline fn larger(self, other: u8) -> u8 { max(self, other) }
  inline fn smaller(self, other: u8) -> u8 { min(self, other) }
}

pub u16 is Lane {
  inline fn plus(self, other: u16) -> u16 { self +% other }
  inline fn minus(self, other: u16) -> u16 { self -% other }
  inline fn times(self, other: u16) -> u16 { self *% other }

  // A quotient that isn't whole is at least 1 / other from a whole number, and rounding moves it by
  // at most 2^-8 / other. slow/every_value.stet tries every pair.
  inline fn over(self, other: u16) -> u16 {
    u16.of_float32((F32.of_uint16(self) / F32.of_uint16(other)).floor())
  }

  inline fn larger(self, other: u16) -> u16 { max(self, other) }
  inline fn smaller(self, other: u16) -> u16 { min(self, other) }
}

pub i32 is Lane {
  inline fn plus(self, other: i32) -> i32 { self +% other }
  inline fn minus(self, other: i32) -> i32 { self -% other }
  inline fn times(self, other: i32) -> i32 { self *% other }

  // Processors have no vector division of integers. The half keeps the quotient clear of any whole
  // number, so that rounding can't take it past one.
  inline fn over(self, other: i32) -> i32 {
    claim if other >= 1 { result == @floor_div(other) } by {
      rounds_down((F64(self) + 0.5) / F64(other), self, other)
    }

    i32(((F64(self) + 0.5) / F64(other)).floor().to_int_clamped(i32.min_value(), i32.max_value()))
  }

  inline fn divide_all<A: Pixel>(items: [A], divisor: i32, edit out: [i32]) -> Bool {
    claim if divisor >= 1 {
      every x in 0..out.size { out[x] == items[x].into<i32>().floor_div(divisor) }
    }

    inverse = 1.0 / F64(divisor)
    source = items[..out.size]
    for x in 0..out.size { out[x] = floor_quotient(source[x].into<i32>(), inverse) }
    true
  }

  inline fn larger(self, other: i32) -> i32 { max(self, other) }
  inline fn smaller(self, other: i32) -> i32 { min(self, other) }
}

pub Int is Lane {
  inline fn plus(self, other: Int) -> Int { self +% other }
  inline fn minus(self, other: Int) -> Int { self -% other }
  inline fn times(self, other: Int) -> Int { self *% other }
  inline fn over(self, other: Int) -> Int { @floor_div(other) }
  inline fn larger(self, other: Int) -> Int { max(self, other) }
  inline fn smaller(self, other: Int) -> Int { min(self, other) }
}

pub F32 is Lane {
  inline fn plus(self, other: F32) -> F32 { self + other }
  inline fn minus(self, other: F32) -> F32 { self - other }
  inline fn times(self, other: F32) -> F32 { self * other }
  inline fn over(self, other: F32) -> F32 { self / other }

  inline fn divide_all<A: Pixel>(items: [A], divisor: F32, edit out: [F32]) -> Bool {
    divide_floats(items, divisor, edit out)
  }

  inline fn larger(self, other: F32) -> F32 {
    if (other > self) | @is_nan() { other } else { self }
  }

  inline fn smaller(self, other: F32) -> F32 {
    if (other < self) | @is_nan() { other } else { self }
  }
}
