// Conversions between the five types of pixel. Each gives the nearest value that its type can hold.

import ./stack { PixelType, Pixels }

pub trait Pixel: Plain {
  const pixel_type: PixelType
  const is_float: Bool = false

  // The items of pixels that are known to have this type.
  items(pixels: Pixels) -> [Self]
  edit_items(edit pixels: Pixels, f: fn(edit [Self]))
  of_uint16(n: u16) -> Self
  of_int32(n: i32) -> Self
  of_int64(n: Int) -> Self

  // A half goes to its even neighbor, and NaN becomes 0.
  of_float32(x: F32) -> Self
  into<T: Pixel>(self) -> T
}

pub u8 is Pixel {
  pixel_type = :uint8

  fn items(pixels: Pixels) -> [u8] {
    if pixels is :uint8(items) { items } else { wrong_type() }
  }

  fn edit_items(edit pixels: Pixels, f: fn(edit [u8])) {
    if edit pixels is :uint8(items) { f(edit items) } else { wrong_type() }
  }

  inline fn into<T: Pixel>(self) -> T { T.of_uint16(self) }
  inline fn of_uint16(n: u16) -> u8 { u8(min(n, 255)) }
  inline fn of_int32(n: i32) -> u8 { u8(n.clamp(0, 255)) }
  inline fn of_int64(n: Int) -> u8 { u8(n.clamp(0, 255)) }
  inline fn of_float32(x: F32) -> u8 { u8.wrap(nearest_up_to(x, 255.0)) }
}

pub u16 is Pixel {
  pixel_type = :uint16

  fn items(pixels: Pixels) -> [u16] {
    if pixels is :uint16(items) { items } else { wrong_type() }
  }

  fn edit_items(edit pixels: Pixels, f: fn(edit [u16])) {
    if edit pixels is :uint16(items) { f(edit items) } else { wrong_type() }
  }

  inline fn into<T: Pixel>(self) -> T { T.of_uint16(self) }
  inline fn of_uint16(n: u16) -> u16 { n }
  inline fn of_int32(n: i32) -> u16 { u16(n.clamp(0, 65_535)) }
  inline fn of_int64(n: Int) -> u16 { u16(n.clamp(0, 65_535)) }
  inline fn of_float32(x: F32) -> u16 { u16.wrap(nearest_up_to(x, 65_535.0)) }
}

pub i32 is Pixel {
  pixel_type = :int32

  fn items(pixels: Pixels) -> [i32] {
    if pixels is :int32(items) { items } else { wrong_type() }
  }

  fn edit_items(edit pixels: Pixels, f: fn(edit [i32])) {
    if edit pixels is :int32(items) { f(edit items) } else { wrong_type() }
  }

  inline fn into<T: Pixel>(self) -> T { T.of_int32(self) }
  inline fn of_uint16(n: u16) -> i32 { i32(n) }
  inline fn of_int32(n: i32) -> i32 { n }
  inline fn of_int64(n: Int) -> i32 { i32(n.clamp(i32.min_value(), i32.max_value())) }

  inline fn of_float32(x: F32) -> i32 {
    number = if x.is_nan() { 0.0 } else { x.round_half_even() }
    i32(number.to_int_clamped(i32.min_value(), i32.max_value()))
  }
}

pub Int is Pixel {
  pixel_type = :int64

  fn items(pixels: Pixels) -> [Int] {
    if pixels is :int64(items) { items } else { wrong_type() }
  }

  fn edit_items(edit pixels: Pixels, f: fn(edit [Int])) {
    if edit pixels is :int64(items) { f(edit items) } else { wrong_type() }
  }

  inline fn into<T: Pixel>(self) -> T { T.of_int64(self) }
  inline fn of_uint16(n: u16) -> Int { Int(n) }
  inline fn of_int32(n: i32) -> Int { Int(n) }
  inline fn of_int64(n: Int) -> Int { n }

  inline fn of_float32(x: F32) -> Int {
    if x.is_nan() { 0 } else { x.round_half_even().to_int_clamped() }
  }
}

pub F32 is Pixel {
  pixel_type = :float32
  is_float = true

  fn items(pixels: Pixels) -> [F32] {
    if pixels is :float32(items) { items } else { wrong_type() }
  }

  fn edit_items(edit pixels: Pixels, f: fn(edit [F32])) {
    if edit pixels is :float32(items) { f(edit items) } else { wrong_type() }
  }

  inline fn into<T: Pixel>(self) -> T { T.of_float32(self) }
  inline fn of_uint16(n: u16) -> F32 { F32(i32(n)) }
  inline fn of_int32(n: i32) -> F32 { F32(n) }
  inline fn of_int64(n: Int) -> F32 { F32(n) }
  inline fn of_float32(x: F32) -> F32 { x }
}

pub fn wrong_type() -> never { panic("no instruction takes pixels of this type") }

// Returns the nearest whole number from 0 to the limit, in the low 16 bits. From 2^23 on, floats
// are 1 apart, so adding that rounds a number and leaves it in the last bits.
inline fn nearest_up_to(x: F32, limit: F32) -> u32 {
  positive = if x > 0.0 { x } else { 0.0 }
  ((if positive < limit { positive } else { limit }) + 8_388_608.0).bits()
}

pub spec fn widened<T: Pixel>(items: [T]) -> [Int] { items.map(item => item.into<Int>()) }

pub spec fn integers(pixels: Pixels) -> [Int] {
  match pixels {
    :uint8(items) => widened(items)
    :uint16(items) => widened(items)
    :int32(items) => widened(items)
    :int64(items) => widened(items)
    :float32(_) => []
  }
}

// The claims about the vector code see its integers this way.
pub proof fn widening_changes_nothing(a: u8, b: u16, c: i32, d: Int) {
  claim a.into<Int>() == a and b.into<Int>() == b and c.into<Int>() == c and d.into<Int>() == d
}
