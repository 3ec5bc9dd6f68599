// What a filter or a median makes of an array, and which windows are allowed.

import ./nest { PerLoop }
import ./part { Part, span_of }
import ./recipe { Reducer }
import ./refusal { Reason }
import ./shape { Axis, Shape, axis_count }

pub const max_width = 255
pub const max_median_pixels = 1024

pub type Width = Int where 1 <= it <= max_width and it % 2 == 1

// A window's width along each axis, in the order that Axis lists them.
pub type Widths = [Width; axis_count]

// A sum, darkest or brightest over several axes is a filter for each of them.
internal type Filter = sliding(Reducer, Axis, Width) | median(Widths) | median_along(Axis)

// The name of the call that makes it.
internal fn Filter.operation(self) -> Str {
  match self {
    :sliding(reducer, _, _) => reducer.filter_name
    :median(_) => "median_filter"
    :median_along(_) => "median_along"
  }
}

// A mean of integers only adds them up along each axis, and a later instruction divides.
internal fn Filter.for_integers(self) -> Filter {
  if self is :sliding(:mean_along, axis, width) { :sliding(:sum_along, axis, width) } else { self }
}

// A median along an axis has all of it in one window.
internal fn Filter.widths(self, operand: Shape) -> PerLoop {
  var widths = [1; axis_count]
  match self {
    :sliding(_, axis, width) => widths[Int(axis)] = width
    :median(each) => for i, width in each { widths[i] = width }
    :median_along(axis) => widths[Int(axis)] = operand[Int(axis)]
  }

  widths
}

// What the windows of a part of the result cover, which may go past the operand's ends.
internal fn Filter.reach(self, part: Part, operand: Shape) -> Part {
  if self is :median_along(axis) { return part.with_range(Int(axis), 0, operand[Int(axis)]) }
  var reach = part
  for i, width in @widths(operand) {
    reach = reach.with_range(i, part.starts[i] - width / 2, span_of(part.shape[i] + width - 1))
  }

  reach
}

// An axis that isn't listed has a width of 1.
pub fn checked_widths(listed: [(Axis, Int)]) -> Widths fails Reason {
  claim succeeds == are_allowed(listed)
  claim if succeeds { are_as_listed(result, listed) }

  // A refusal names what's really wrong.
  claim if fails {
    fails :bad_width(axis, width) and listed.has((axis, width)) and not is_allowed(width)
      or fails :repeated_axis(twice) and any j in 0..listed.size {
        listed[j].0 == twice and any i in 0..j { listed[i].0 == twice }
      }
  }

  var widths: Widths = [1; axis_count]
  for at, (axis, width) in listed {
    if listed[..at].any(earlier => earlier.0 == axis) { fail :repeated_axis(axis) }
    widths[Int(axis)] = Width.of(width) else fail :bad_width(axis, width)
  }

  widths
}

pub fn median_widths(listed: [(Axis, Int)]) -> Widths fails Reason {
  claim if succeeds { are_allowed(listed) and are_as_listed(result, listed) }
  claim if checked_widths(listed) returns all {
    succeeds == (all[0] * all[1] * all[2] * all[3] * all[4] <= 1024)
  }

  widths = checked_widths(listed)
  count = window_size(widths)
  if count > max_median_pixels { fail :large_window(count) }
  widths
}

pub fn window_size(widths: Widths) -> Int {
  widths[0] * widths[1] * widths[2] * widths[3] * widths[4]
}

spec fn is_allowed(width: Int) -> Bool { 1 <= width <= 255 and width % 2 != 0 }

spec fn are_allowed(listed: [(Axis, Int)]) -> Bool {
  every j in 0..listed.size {
    is_allowed(listed[j].1) and every i in 0..j { listed[i].0 != listed[j].0 }
  }
}

spec fn are_as_listed(widths: Widths, listed: [(Axis, Int)]) -> Bool {
  (every each in listed { widths[Int(each.0)] == each.1 }) and every i in 0..axis_count {
    widths[i] == 1 or any each in listed { Int(each.0) == i }
  }
}
