// Arithmetic on rectangles of pixels, as vector code.

import cpu/simd512
import ./bounds { Operator, can_hold, exact }
import ./lane { Lane, reads_directly, takes_in }
import ./pixel { Pixel, integers, widened }
import ./raster { Area, Raster, fill_by, line }
import ./stack { PixelType, Pixels }

// Every `across` is 1, except that `b` may have 0, and so one number for each line.
pub data Layout { a: Raster, b: Raster, to: Raster, area: Area }

// The operands have types that the lane reads directly. If `b` has one number for each line, it's
// in the lane itself.
pub fn combine<T: Lane>(operator: Operator, a: Pixels, b: Pixels, edit out: [T], layout: Layout) {
  claim if not T.is_float and layout.is_regular() {
    are_exact(
      operator,
      T.pixel_type,
      integers(a),
      integers(b),
      widened(out),
      layout,
      layout.area.height,
    )
  }

  if reads_directly(T.pixel_type, :uint16) and a is :uint16(xs) {
    combine_with(operator, xs, b, edit out, layout)
  } else if reads_directly(T.pixel_type, :int32) and a is :int32(xs) {
    combine_with(operator, xs, b, edit out, layout)
  } else {
    combine_with(operator, T.items(a), b, edit out, layout)
  }
}

inline fn combine_with<A: Pixel, T: Lane>(
  operator: Operator,
  xs: [A],
  b: Pixels,
  edit out: [T],
  layout: Layout,
) {
  if layout.b.across == 0 {
    combine_with_numbers(operator, xs, T.items(b), edit out, layout)
  } else if reads_directly(T.pixel_type, :uint16) and b is :uint16(ys) {
    combine_lines(operator, xs, ys, edit out, layout)
  } else if reads_directly(T.pixel_type, :int32) and b is :int32(ys) {
    combine_lines(operator, xs, ys, edit out, layout)
  } else {
    combine_lines(operator, xs, T.items(b), edit out, layout)
  }
}

simd fn combine_lines<A: Pixel, B: Pixel, T: Lane>(
  operator: Operator,
  xs: [A],
  ys: [B],
  edit out: [T],
  layout: Layout,
) {
  spec is_covered = not T.is_float and layout.is_regular() and layout.b.across == 1

  claim if is_covered {
    are_exact(
      operator,
      T.pixel_type,
      widened(xs),
      widened(ys),
      widened(out),
      layout,
      layout.area.height,
    )
  }

  simd512.enable()
  width = layout.area.width
  for y in 0..layout.area.height {
    invariant if is_covered {
      are_exact(operator, T.pixel_type, widened(xs), widened(ys), widened(out), layout, y)
    }

    (left, right) = (line(xs, layout.a, y, width), line(ys, layout.b, y, width))
    apply(
      operator,
      edit line(edit out, layout.to, y, width),
      x => left[x].into<T>(),
      x => right[x].into<T>(),
    )
  }
}

simd fn combine_with_numbers<A: Pixel, T: Lane>(
  operator: Operator,
  xs: [A],
  numbers: [T],
  edit out: [T],
  layout: Layout,
) {
  spec is_covered = not T.is_float and layout.is_regular() and layout.b.across == 0

  claim if is_covered {
    are_exact(
      operator,
      T.pixel_type,
      widened(xs),
      widened(numbers),
      widened(out),
      layout,
      layout.area.height,
    )
  }

  simd512.enable()
  width = layout.area.width
  for y in 0..layout.area.height {
    invariant if is_covered {
      are_exact(operator, T.pixel_type, widened(xs), widened(numbers), widened(out), layout, y)
    }

    (left, right) = (line(xs, layout.a, y, width), numbers[layout.b.line_start(y)])
    edit results = line(edit out, layout.to, y, width)
    if operator is :divide | :floor_divide and T.divide_all(left, right, edit results) { continue }
    apply(operator, edit results, x => left[x].into<T>(), _ => right)
  }
}

inline fn apply<T: Lane>(operator: Operator, edit out: [T], a: fn(Size) -> T, b: fn(Size) -> T) {
  claim if not T.is_float {
    every x in 0..out.size {
      is_exact(operator, T.pixel_type, a(x).into<Int>(), b(x).into<Int>(), out[x].into<Int>())
    }
  }

  match operator {
    :add => fill_by(edit out, x => a(x).plus(b(x)))
    :subtract => fill_by(edit out, x => a(x).minus(b(x)))
    :multiply => fill_by(edit out, x => a(x).times(b(x)))
    :divide => fill_by(edit out, x => a(x).over(b(x)))
    :divide_sum => panic("that has a task of its own")
    // The compiler only vectorizes this one as a plain loop.
    :floor_divide => for x in 0..out.size { out[x] = a(x).over(b(x)) }
    :at_least => fill_by(edit out, x => a(x).larger(b(x)))
    :at_most => fill_by(edit out, x => a(x).smaller(b(x)))
    :above => fill_by(edit out, x => if a(x) > b(x) { T.of_uint16(1) } else { T.of_uint16(0) })
  }
}

// Adds up rasters of one array, in order. They're at these offsets from `layout.a`.
pub fn sum<T: Lane>(pixels: Pixels, offsets: [Int], edit out: [T], layout: Layout) {
  claim if not T.is_float and layout.is_regular() {
    are_totals(T.pixel_type, integers(pixels), offsets, widened(out), layout, layout.area.height)
  }

  if T.pixel_type is :uint16 | :int32 and pixels is :uint8(items) {
    sum_items(items, offsets, edit out, layout)
  } else if T.pixel_type is :int32 and pixels is :uint16(items) {
    sum_items(items, offsets, edit out, layout)
  } else {
    sum_items(T.items(pixels), offsets, edit out, layout)
  }
}

// The pairs of types that `sum` takes.
pub table can_sum(lane: PixelType, term: PixelType) -> Bool {
  :uint16 or :int32 | :uint8  => true
  :int32            | :uint16 => true
  _                 | _       => lane == term
}

simd fn sum_items<A: Pixel, T: Lane>(items: [A], offsets: [Int], edit out: [T], layout: Layout) {
  spec is_covered = not T.is_float and takes_in(T.pixel_type, A.pixel_type) and layout.is_regular()

  claim if is_covered {
    are_totals(T.pixel_type, widened(items), offsets, widened(out), layout, layout.area.height)
  }

  simd512.enable()
  width = layout.area.width
  for y in 0..layout.area.height {
    start = layout.a.line_start(y)
    edit totals = line(edit out, layout.to, y, width)
    if width >= 128 {
      sum_line<A, T, 128>(items, start, offsets, edit totals)
    } else if width >= 16 {
      sum_line<A, T, 16>(items, start, offsets, edit totals)
    } else {
      sum_line<A, T, 1>(items, start, offsets, edit totals)
    }
  }
}

// Keeps n totals at a time in the processor's registers. The last n overlap those before them.
inline fn sum_line<A: Pixel, T: Lane, n>(items: [A], start: Int, offsets: [Int], edit out: [T]) {
  spec is_covered = not T.is_float and takes_in(T.pixel_type, A.pixel_type)
  spec terms = widened(items)

  claim if is_covered {
    every x in 0..out.size { wraps_to(total_at(terms, start + x, offsets), out[x]) }
  }

  for next in 0..out.size by n {
    at = min(next, out.size - n)
    var totals = [T.of_uint16(0); n]
    first = items[start + at + offsets[0]..][..n]
    for k in 0..n { totals[k] = first[k].into<T>() }
    for done, offset in offsets[1..] {
      invariant if is_covered {
        every k in 0..n {
          wraps_to(total_at(terms, start + at + k, offsets[..done + 1]), totals[k])
        }
      }

      term = items[start + at + offset..][..n]
      for k in 0..n { totals[k] = totals[k].plus(term[k].into<T>()) }
    }

    edit part = out[at..][..n]
    for k in 0..n { part[k] = totals[k] }
  }
}

// Its lines are sequential, and those that it writes don't overlap.
spec fn Layout.is_regular(self) -> Bool {
  @a.across == 1 and @b.across is 0 | 1 and @to.has_lines_apart(@area)
}

// Whether the first so many lines of `out` have the exact results.
spec fn are_exact(
  operator: Operator,
  lane: PixelType,
  a: [Int],
  b: [Int],
  out: [Int],
  layout: Layout,
  lines: Int,
) -> Bool {
  every y in 0..lines {
    every x in 0..layout.area.width {
      a.get(layout.a.at(x, y)) is some(left)
        and b.get(layout.b.at(x, y)) is some(right)
        and out.get(layout.to.at(x, y)) is some(result)
        and is_exact(operator, lane, left, right, result)
    }
  }
}

// A result is the true one, if the lane can hold that and the operands. Division in 8 or 16 bits is
// left to slow/every_value.stet.
spec fn is_exact(operator: Operator, lane: PixelType, a: Int, b: Int, result: Int) -> Bool {
  if operator is :divide or operator is :floor_divide and (lane is :uint8 | :uint16 or b < 1) {
    return true
  }

  wanted = exact(operator, a, b)
  if can_hold(lane, a) and can_hold(lane, b) and can_hold(lane, wanted) {
    result == wanted
  } else {
    true
  }
}

pub spec fn total_at(pixels: [Int], at: Int, offsets: [Int]) -> Int {
  offsets.sum(offset => pixels.get(at + offset) else 0)
}

// Whether each total in the first so many lines of `out` is the true one, if the lane can hold
// that.
spec fn are_totals(
  lane: PixelType,
  pixels: [Int],
  offsets: [Int],
  out: [Int],
  layout: Layout,
  lines: Int,
) -> Bool {
  every y in 0..lines {
    every x in 0..layout.area.width {
      total = total_at(pixels, layout.a.at(x, y), offsets)
      out.get(layout.to.at(x, y)) is some(result) and (result == total or not can_hold(lane, total))
    }
  }
}

// A running total may wrap on its way to one that fits.
pub spec fn wraps_to<T: Lane>(total: Int, held: T) -> Bool {
  (total - held.into<Int>()) % (1 << (8 * T.pixel_type.bytes)) == 0
}
