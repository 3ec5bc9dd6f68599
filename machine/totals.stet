// The vector code of reductions, which updates a register of running totals.
//
// A sum of floats is kept in 64 bits, since in 32 it would stop growing once it dwarfed each pixel.
// Its bits are held in an int64 register, so it starts from the integer 0.

import cpu/simd512
import ./conversions { map }
import ./lane { Lane, reads_directly }
import ./pixel { Pixel }
import ./recipe { Reducer }
import ./stack { Pixels }
import ./window { Area, Window, line }

// Whether each pixel has a total of its own, or each line has one.
pub type Grouping = by_pixel | by_line

// `from` has an `across` of 1, and so does `to` if there's a total for each pixel. If its `down` is
// 0, every line goes into the same totals.
pub data Reduction { reducer: Reducer, grouping: Grouping, from: Window, to: Window, area: Area }

// Has the result of taking in the pixels in order. The totals' lane can read them directly.
pub fn reduce(pixels: Pixels, edit totals: Pixels, reduction: Reduction) {
  match edit totals {
    :uint8(out) => reduce_integers(pixels, edit out, reduction)
    :uint16(out) => reduce_integers(pixels, edit out, reduction)
    :int32(out) => reduce_integers(pixels, edit out, reduction)
    :int64(out) if pixels is :float32(items) => add_floats(items, edit out, reduction)
    :int64(out) => reduce_integers(pixels, edit out, reduction)
    :float32(out) => find_extreme_floats(F32.items(pixels), edit out, reduction)
  }
}

// Rounds finished sums of floats to 32 bits.
pub simd fn round_sums<T: Pixel>(sums: [Int], from: Window, edit out: [T], to: Window, area: Area) {
  map(sums, from, edit out, to, area, sum => T.of_float32(F32(as_float(sum))))
}

inline fn reduce_integers<T: Lane>(pixels: Pixels, edit out: [T], reduction: Reduction) {
  if reads_directly(T.pixel_type, :uint16) and pixels is :uint16(items) {
    reduce_items(items, edit out, reduction)
  } else if reads_directly(T.pixel_type, :int32) and pixels is :int32(items) {
    reduce_items(items, edit out, reduction)
  } else {
    reduce_items(T.items(pixels), edit out, reduction)
  }
}

simd fn reduce_items<A: Pixel, T: Lane>(items: [A], edit out: [T], reduction: Reduction) {
  simd512.enable()
  match reduction.reducer {
    :sum_along => take_in(items, edit out, reduction, (total, n) => total.plus(n.into<T>()))
    :max_along => take_in(items, edit out, reduction, (total, n) => total.larger(n.into<T>()))
    :min_along => take_in(items, edit out, reduction, (total, n) => total.smaller(n.into<T>()))
  }
}

simd fn add_floats(items: [F32], edit sums: [Int], reduction: Reduction) {
  simd512.enable()
  Reduction { grouping, from, to, area, .. } = reduction
  if grouping is :by_pixel {
    return take_in(items, edit sums, reduction, (sum, x) => as_bits(as_float(sum) + F64(x)))
  }

  for y in 0..area.height {
    edit sum = sums[to.line_start(y)]
    sum = as_bits(in_order(as_float(sum), line(items, from, y, area.width), (a, x) => a + F64(x)))
  }
}

inline fn as_float(sum: Int) -> F64 { F64.from_bits(u64.wrap(sum)) }

inline fn as_bits(sum: F64) -> Int { Int.wrap(sum.bits()) }

simd fn find_extreme_floats(items: [F32], edit out: [F32], reduction: Reduction) {
  simd512.enable()
  match reduction.reducer {
    :max_along => find_best(items, edit out, reduction, (a, b) => a.larger(b))
    :min_along => find_best(items, edit out, reduction, (a, b) => a.smaller(b))
    :sum_along => panic("floats are added up in 64 bits")
  }
}

inline fn find_best(
  items: [F32],
  edit out: [F32],
  reduction: Reduction,
  better: fn(F32, F32) -> F32,
) {
  Reduction { grouping, from, to, area, .. } = reduction
  if grouping is :by_pixel { return take_in(items, edit out, reduction, better) }
  for y in 0..area.height {
    edit best = out[to.line_start(y)]
    best = better(best, extreme(line(items, from, y, area.width), better))
  }
}

inline fn take_in<A: Plain, T: Plain>(
  items: [A],
  edit out: [T],
  reduction: Reduction,
  f: fn(T, A) -> T,
) {
  Reduction { grouping, from, to, area, .. } = reduction
  for y in 0..area.height {
    source = line(items, from, y, area.width)
    if grouping is :by_line {
      edit total = out[to.line_start(y)]
      total = in_order(total, source, f)
    } else {
      edit totals = line(edit out, to, y, area.width)
      for x in 0..totals.size { totals[x] = f(totals[x], source[x]) }
    }
  }
}

inline fn in_order<A: Plain, T: Plain>(start: T, items: [A], f: fn(T, A) -> T) -> T {
  var total = start
  for item in items { total = f(total, item) }
  total
}

// The compiler keeps floats in order, so this runs 32 searches side by side itself.
inline fn extreme(items: [F32], better: fn(F32, F32) -> F32) -> F32 {
  var best = [F32.nan(); 32], at: Size = 0
  while at + 32 <= items.size {
    for k in 0..32 { best[k] = better(best[k], items[at + k]) }
    at += 32
  }

  var halved = [F32(0); 8]
  for k in 0..8 {
    halved[k] = better(better(best[k], best[k + 8]), better(best[k + 16], best[k + 24]))
  }

  found = in_order(in_order(F32.nan(), halved, better), items[at..], better)

  // Only a zero can show the order of the search, by its sign.
  if found == 0.0 and items.first_where(x => x == 0.0) is some(zero) { zero } else { found }
}
