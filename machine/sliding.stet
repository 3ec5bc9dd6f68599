// The vector code of a filter along one axis, in which a window's pixels are `stride` apart.

import cpu/simd512
import ./arithmetic { Layout, wraps_to }
import ./bounds { can_hold }
import ./lane { Lane }
import ./pixel { Pixel, widened }
import ./raster { Area, Raster }
import ./recipe { Reducer }
import ./stack { Pixels }
import ./totals { Reduction, reduce, round_sums }

// The sum, darkest or brightest of the window that begins at each item, for as long as there's room
// for one. Windows are made from their halves, so a width of 255 takes only 14 rounds.
pub fn slide<T: Lane>(reducer: Reducer, items: [T], stride: Size, width: Size) -> List<T> {
  require 1 <= width, (width - 1) * stride < items.size
  decreases width

  claim result.size == items.size - (width - 1) * stride

  // A sum of integers is the true one if the lane holds it, whatever becomes of its parts.
  claim if not T.is_float and reducer is :sum_along {
    every i in 0..result.size {
      total = window_total(widened(items), i, stride, width)
      wraps_to(total, result[i])
        and (result[i].into<Int>() == total or not can_hold(T.pixel_type, total))
    }
  }

  if width == 1 { return copy items }
  if width == 2 { return joined(reducer, items, items[stride..]) }
  if width % 2 == 1 {
    // allow(deep-input): the width is halved at every other call.
    return joined(reducer, slide(reducer, items, stride, width - 1), items[(width - 1) * stride..])
  }

  halves = slide(reducer, items, stride, width / 2)
  prove every i in 0..items.size {
    window_total(widened(items), i, stride, width)
      == window_total(widened(items), i, stride, width / 2)
        + window_total(widened(items), i + width / 2 * stride, stride, width / 2)
  } by {
    windows_join(widened(items), i, stride, width / 2, width / 2)
  }

  joined(reducer, halves, halves[width / 2 * stride..])
}

simd fn joined<T: Lane>(reducer: Reducer, earlier: [T], later: [T]) -> List<T> {
  require later.size <= earlier.size
  claim result.size == later.size
  claim if not T.is_float and reducer is :sum_along {
    every i in 0..later.size {
      wraps_to(earlier[i].into<Int>() + later[i].into<Int>(), result[i])
    }
  }

  simd512.enable()
  match reducer {
    :sum_along => List.filled_by(later.size, i => earlier[i].plus(later[i]))
    :mean_along => panic("a mean of integers divides their sum")
    :max_along => List.filled_by(later.size, i => earlier[i].larger(later[i]))
    :min_along => List.filled_by(later.size, i => earlier[i].smaller(later[i]))
  }
}

// The sums of floats over the windows that begin on some lines, each divided by `count`. Rounding
// depends on the order of the terms, so each window is added up by itself, as a projection is.
pub fn add_windows<T: Lane>(
  pixels: Pixels,
  starts: [Int],
  length: Size,
  stride: Size,
  width: Size,
  count: Int,
) -> List<T> {
  var out = List.filled(pixels.count(), T.of_uint16(0))
  totals = Raster { start: 0, across: 1, down: 0 }
  for start in starts {
    var sums = Pixels.blank(length, :int64)
    line = Raster { start, across: 1, down: stride }
    reduce(pixels, edit sums, Reduction {
      reducer: :sum_along,
      grouping: :by_pixel,
      from: line,
      to: totals,
      area: Area { width: length, height: width },
    })

    layout = Layout { a: totals, b: totals, to: line, area: Area { width: length, height: 1 } }
    round_sums(Int.items(sums), count, edit out, layout)
  }

  out
}

spec fn window_total(items: [Int], at: Int, stride: Int, width: Int) -> Int {
  decreases max(width, 0)

  if width <= 0 { return 0 }
  window_total(items, at, stride, width - 1) + (items.get(at + (width - 1) * stride) else 0)
}

proof fn windows_join(items: [Int], at: Int, stride: Int, first: Int, second: Int) {
  require first >= 0, second >= 0
  decreases second

  claim window_total(items, at, stride, first + second)
    == window_total(items, at, stride, first)
      + window_total(items, at + first * stride, stride, second)

  if second > 0 { windows_join(items, at, stride, first, second - 1) }
}
