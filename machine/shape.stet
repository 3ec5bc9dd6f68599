// The five axes, and the rule for stretching one shape to fit another.

import ./refusal { Reason }

// Every array has all five. One that it doesn't use has a length of 1.
pub type Axis = time | depth | color | row | column

pub const axis_count = 5

// The numbers of the axes, in the order that Axis lists them.
pub const all_axes: [Int; axis_count] = [0, 1, 2, 3, 4]

// No list can hold more items than this.
pub const max_pixels = 1 << 48

pub type Length = Int where 1 <= it <= max_pixels

// The length of each axis, in the order that Axis lists them.
pub type Shape = [Length; axis_count]

pub const single_pixel: Shape = [1, 1, 1, 1, 1]

pub fn checked_length(axis: Axis, length: Int) -> Length fails Reason {
  if length < 1 { fail :empty(axis) }
  Length.of(length) else fail :too_large
}

pub fn pixel_count(shape: Shape) -> Length fails Reason {
  var count: Length = 1
  for length in shape {
    product = i128(count) * length
    if product > max_pixels { fail :too_large }
    count = Int(product)
  }

  count
}

pub fn with_length(shape: Shape, axis: Axis, length: Length) -> Shape {
  claim every i in 0..axis_count {
    result[i] == if i == Int(axis) { length } else { shape[i] }
  }

  var changed = shape
  changed[Int(axis)] = length
  changed
}

// Returns the shape in which two operands meet.
pub fn common_shape(left: Shape, right: Shape) -> Shape fails Reason {
  claim succeeds
    == every i in 0..axis_count { left[i] == right[i] or left[i] == 1 or right[i] == 1 }

  // No axis is cut short, and none is longer than both operands have it.
  claim if succeeds {
    every i in 0..axis_count { result[i] == max(left[i], right[i]) }
  }

  claim if fails {
    fails :mismatch(axis, a, b)
      and a == left[Int(axis)]
      and b == right[Int(axis)]
      and a != b
      and a != 1
      and b != 1
  }

  var common = left
  for i in 0..axis_count {
    if left[i] == 1 {
      common[i] = right[i]
    } else if right[i] != 1 and right[i] != left[i] {
      fail :mismatch(Axis.all[i], left[i], right[i])
    }
  }

  common
}

// Refuses a shape that can't be stretched to one that has to stay as it is.
pub fn check_stretch(from: Shape, to: Shape) fails Reason {
  claim succeeds == every i in 0..axis_count { from[i] == to[i] or from[i] == 1 }

  claim if fails {
    fails :mismatch(axis, a, b)
      and a == from[Int(axis)]
      and b == to[Int(axis)]
      and a != b
      and a != 1
  }

  for i in 0..axis_count {
    if from[i] != 1 and from[i] != to[i] { fail :mismatch(Axis.all[i], from[i], to[i]) }
  }
}
