// An image stack: its pixels, and where in memory each position is.

import ./refusal { Reason, Refusal }
import ./shape { Axis, Length, Shape, axis_count, checked_length, pixel_count, single_pixel }

pub table PixelType | bytes: Int {
  uint8             | 1
  uint16            | 2
  int32             | 4
  int64             | 8
  float32           | 4
}

pub type Pixels =
  | uint8(List<u8>)
  | uint16(List<u16>)
  | int32(List<i32>)
  | int64(List<Int>)
  | float32(List<F32>)

pub fn Pixels.pixel_type(self) -> PixelType {
  match self {
    :uint8(_) => :uint8
    :uint16(_) => :uint16
    :int32(_) => :int32
    :int64(_) => :int64
    :float32(_) => :float32
  }
}

pub fn Pixels.count(self) -> Size {
  match self {
    :uint8(items) => items.size
    :uint16(items) => items.size
    :int32(items) => items.size
    :int64(items) => items.size
    :float32(items) => items.size
  }
}

// How many pixels apart in memory two neighbors are, along each axis.
pub type Strides = [Int; axis_count]

pub type Stack { internal shape: Shape, internal strides: Strides, internal storage: Pixels }

// Takes pixels over without copying them. List the axes as they lie in memory, with the one that
// changes fastest last. Any axis that's left out has a length of 1.
pub fn Stack.new(axes: [(Axis, Int)], take pixels: Pixels) -> Stack fails Refusal {
  (shape, strides) = layout(axes, pixels.count()) catch reason {
    fail Refusal { operation: "Stack.new", reason }
  }

  Stack { shape, strides, storage: pixels }
}

fn layout(axes: [(Axis, Int)], given: Size) -> (Shape, Strides) fails Reason {
  var shape = single_pixel, strides = [0; axis_count]
  for (axis, length) in reverse axes {
    if strides[Int(axis)] != 0 { fail :repeated_axis(axis) }
    strides[Int(axis)] = pixel_count(shape)
    shape[Int(axis)] = checked_length(axis, length)
  }

  wanted = pixel_count(shape)
  if wanted != given { fail :wrong_pixel_count(wanted, given) }
  (shape, strides)
}

// The strides of pixels that lie in the order time, depth, color, row, column.
pub fn standard_strides(shape: Shape) -> Strides {
  var strides = [1; axis_count]
  for i in reverse 1..axis_count { strides[i - 1] = strides[i] * shape[i] }
  strides
}

pub fn bytes_of(shape: Shape, pixel_type: PixelType) -> i128 {
  i128(standard_strides(shape)[0] * shape[0]) * pixel_type.bytes
}

// Makes a stack of zeros, with standard strides.
internal fn Stack.blank(shape: Shape, pixel_type: PixelType) -> Stack {
  strides = standard_strides(shape)
  Stack { shape, strides, storage: Pixels.blank(strides[0] * shape[0], pixel_type) }
}

internal fn Pixels.blank(count: Size, pixel_type: PixelType) -> Pixels {
  match pixel_type {
    :uint8 => :uint8(List.filled(count, u8(0)))
    :uint16 => :uint16(List.filled(count, u16(0)))
    :int32 => :int32(List.filled(count, i32(0)))
    :int64 => :int64(List.filled(count, 0))
    :float32 => :float32(List.filled(count, F32(0)))
  }
}

pub fn Stack.length(self, axis: Axis) -> Length { @shape[Int(axis)] }

// The pixels, in the order that they lie in memory.
pub fn Stack.pixels(self) -> read Pixels { @storage }

pub fn Stack.into_pixels(take self) -> Pixels { take @storage }

// Returns one pixel, or none if the position is outside the stack. A 64-bit integer beyond 2^53 is
// rounded, so read those from `pixels`.
pub fn Stack.at(
  self,
  time: Int = 0,
  depth: Int = 0,
  color: Int = 0,
  row: Int = 0,
  column: Int = 0,
) -> F64? {
  var address = 0
  for i, index in [time, depth, color, row, column] {
    if not 0 <= index < @shape[i] { return none }
    address += index * @strides[i]
  }

  match @storage {
    :uint8(items) => F64(items[address])
    :uint16(items) => F64(items[address])
    :int32(items) => F64(items[address])
    :int64(items) => F64(items[address])
    :float32(items) => F64(items[address])
  }
}
