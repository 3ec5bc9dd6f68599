// Views, which say where in an array each step of some loops lands. They never touch a pixel.

import ./meaning { Point }
import ./recipe { Rearrangement, Span }
import ./refusal { Reason }
import ./shape {
  Axis, Length, Shape, axis_count, check_stretch, checked_length, max_pixels, with_length,
}

// The index along one axis is start + stride * (the counter of a loop). If the stride is 0, so is
// the loop's number, so that equal views compare equal.
pub data Track { start: Int, stride: Int, counter: Size }

// A track for each of an array's axes. The first five counters are the axes of a result.
pub type View = [Track; axis_count]

pub fn fixed_at(index: Int) -> Track { Track { start: index, stride: 0, counter: 0 } }

// A track that takes so many steps.
pub fn track(start: Int, stride: Int, counter: Size, length: Length) -> Track {
  if length == 1 { fixed_at(start) } else { Track { start, stride, counter } }
}

// The view of a whole array, as it is.
pub fn whole(shape: Shape) -> View {
  claim every i in 0..axis_count { result[i] == track(0, 1, i, shape[i]) }

  var view = [fixed_at(0); axis_count]
  for i, length in shape { view[i] = track(0, 1, i, length) }
  view
}

// Follows a track whose own counter moves along another track.
fn Track.through(self, outer: Track) -> Track {
  claim every n: Int { result.index(n) == @index(outer.index(n)) }
  claim result.stride == 0 or result.counter == outer.counter

  start = @start + @stride * outer.start
  stride = @stride * outer.stride
  if stride == 0 { fixed_at(start) } else { Track { start, stride, counter: outer.counter } }
}

// If `inner` views an array, and `outer` views what that shows, returns the one view that does
// both.
pub fn compose(inner: View, outer: View) -> View {
  claim every axis in 0..axis_count { inner[axis].counter < axis_count }
  claim every counters: Point {
    every axis in 0..axis_count {
      result[axis].at(counters.indexes)
        == inner[axis].index(outer[inner[axis].counter].at(counters.indexes))
    }
  }

  var both = inner
  for edit each in both { each = each.through(outer[each.counter]) }
  both
}

// Where an operand is read for a view of its result. An axis of length 1 stays at its only pixel.
pub fn stretched(operand: Shape, view: View) -> View {
  claim every counters: List<Int> {
    every axis in 0..axis_count {
      result[axis].at(counters) == if operand[axis] == 1 { 0 } else { view[axis].at(counters) }
    }
  }

  compose(whole(operand), view)
}

// Returns the shape of a rearranged array, and its view of the original.
internal fn rearranged(shape: Shape, how: Rearrangement) -> (Shape, View) fails Reason {
  claim succeeds == is_allowed(shape, how)
  claim if succeeds {
    every axis in 0..axis_count { result.0[axis] == length_after(shape, how, axis) }
  }

  // Each pixel comes from where the call says, and that's inside the original.
  claim if succeeds {
    every point: [Int; axis_count] {
      every axis in 0..axis_count {
        if is_inside(point, result.0) {
          result.1[axis].at(point) == index_before(shape, how, point, axis)
            and 0 <= result.1[axis].at(point) < shape[axis]
        }
      }
    }
  }

  match how {
    :slice(axis, span) => {
      along(shape, axis, span.from, span.step, slice_length(axis, shape[Int(axis)], span))
    }
    :pick(axis, index) => {
      if not 0 <= index < shape[Int(axis)] { fail :out_of_range(axis, index, shape[Int(axis)]) }
      along(shape, axis, index, 0, 1)
    }
    :flip(axis) => along(shape, axis, shape[Int(axis)] - 1, -1, shape[Int(axis)])
    :transpose(a, b) => {
      var turned = shape
      turned.swap(Int(a), Int(b))
      var view = whole(turned)
      view.swap(Int(a), Int(b))
      (turned, view)
    }
    :broadcast(axis, length) => {
      longer = with_length(shape, axis, checked_length(axis, length))
      check_stretch(shape, longer)
      (longer, whole(shape))
    }
  }
}

fn along(shape: Shape, axis: Axis, start: Int, stride: Int, length: Length) -> (Shape, View) {
  var view = whole(shape)
  view[Int(axis)] = track(start, stride, Int(axis), length)
  (with_length(shape, axis, length), view)
}

fn slice_length(axis: Axis, length: Length, span: Span) -> Length fails Reason {
  spec end = span.to else length

  claim succeeds == (0 <= span.from < end <= length and span.step >= 1)

  // The last position that's kept is before the end, and the next one wouldn't be.
  claim if succeeds {
    span.from + span.step * (result - 1) < end <= span.from + span.step * result
  }

  to = span.to else length
  if not 0 <= span.from <= length { fail :out_of_range(axis, span.from, length) }
  if not 0 <= to <= length { fail :out_of_range(axis, to, length) }
  if span.step < 1 { fail :bad_step(axis, span.step) }
  if to <= span.from { fail :empty(axis) }
  (to - span.from - 1) / span.step + 1
}

pub spec fn Track.index(self, count: Int) -> Int { @start + @stride * count }

// The index when the loops have come to these counters.
pub spec fn Track.at(self, counters: [Int]) -> Int { @index(counters.get(@counter) else 0) }

pub spec fn is_inside(point: [Int; axis_count], shape: Shape) -> Bool {
  every axis in 0..axis_count { 0 <= point[axis] < shape[axis] }
}

// The next three say what each rearrangement means, without any views.

spec fn is_allowed(shape: Shape, how: Rearrangement) -> Bool {
  match how {
    :slice(axis, span) => {
      0 <= span.from < (span.to else shape[Int(axis)]) <= shape[Int(axis)] and span.step >= 1
    }
    :pick(axis, index) => 0 <= index < shape[Int(axis)]
    :flip(_) | :transpose(_, _) => true
    :broadcast(axis, length) => {
      length == shape[Int(axis)] or shape[Int(axis)] == 1 and 1 <= length <= max_pixels
    }
  }
}

spec fn length_after(shape: Shape, how: Rearrangement, axis: Int) -> Int {
  require 0 <= axis < axis_count, is_allowed(shape, how)

  match how {
    :slice(cut, span) if Int(cut) == axis =>
      ((span.to else shape[axis]) - span.from - 1) / span.step + 1
    :pick(cut, _) if Int(cut) == axis => 1
    :transpose(a, b) if Int(a) == axis => shape[Int(b)]
    :transpose(a, b) if Int(b) == axis => shape[Int(a)]
    :broadcast(longer, length) if Int(longer) == axis => length
    else => shape[axis]
  }
}

// Where a pixel of the result was, along one axis of the original.
spec fn index_before(shape: Shape, how: Rearrangement, point: [Int; axis_count], axis: Int) -> Int {
  require 0 <= axis < axis_count

  match how {
    :slice(cut, span) if Int(cut) == axis => span.from + span.step * point[axis]
    :pick(cut, index) if Int(cut) == axis => index
    :flip(turned) if Int(turned) == axis => shape[axis] - 1 - point[axis]
    :transpose(a, b) if Int(a) == axis => point[Int(b)]
    :transpose(a, b) if Int(b) == axis => point[Int(a)]
    :broadcast(_, _) if shape[axis] == 1 => 0
    else => point[axis]
  }
}
