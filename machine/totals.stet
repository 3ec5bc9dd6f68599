// The vector code of reductions, which updates a register of running totals.
//
// A sum of floats is kept in 64 bits, since in 32 it would stop growing once it dwarfed each pixel.
// Its bits are held in an int64 register, so it starts from the integer 0.

import cpu/simd512
import ./arithmetic { Layout }
import ./conversions { map }
import ./inverse { wide_quotient }
import ./lane { Lane, reads_directly }
import ./pixel { Pixel }
import ./raster { Area, Raster, line }
import ./recipe { Reducer }
import ./stack { Pixels }

// Whether each pixel has a total of its own, or each line has one.
pub type Grouping = by_pixel | by_line

// `from` has an `across` of 1, and so does `to` if there's a total for each pixel. If its `down` is
// 0, every line goes into the same totals.
pub data Reduction { reducer: Reducer, grouping: Grouping, from: Raster, to: Raster, area: Area }

// Has the result of taking in the pixels in order. The totals' lane can read them directly.
pub fn reduce(pixels: Pixels, edit totals: Pixels, reduction: Reduction) {
  match edit totals {
    :uint8(out) => reduce_integers(pixels, edit out, reduction)
    :uint16(out) => reduce_integers(pixels, edit out, reduction)
    :int32(out) => reduce_integers(pixels, edit out, reduction)
    :int64(out) if pixels is :float32(items) => add_floats(items, edit out, reduction)
    :int64(out) => reduce_integers(pixels, edit out, reduction)
    :float32(out) => find_extreme_floats(F32.items(pixels), edit out, reduction)
  }
}

// Divides finished sums of floats by a count, and only then rounds them to 32 bits.
pub simd fn round_sums<T: Pixel>(sums: [Int], count: Int, edit out: [T], layout: Layout) {
  simd512.enable()
  (divisor, inverse) = (F64(count), 1.0 / F64(count))
  map(sums, layout.a, edit out, layout.to, layout.area, bits => {
    sum = as_float(bits)
    T.of_float32(F32(if sum.is_finite() { wide_quotient(sum, divisor, inverse) } else { sum }))
  })
}

// The same for sums of integers. Smaller ones than these don't need 64 bits.
pub simd fn divide_sums<T: Pixel>(sums: Pixels, count: Int, edit out: [T], layout: Layout) {
  simd512.enable()
  if sums is :int32(items) {
    divide_integers(items, count, edit out, layout)
  } else {
    divide_integers(Int.items(sums), count, edit out, layout)
  }
}

inline fn divide_integers<A: Pixel, T: Pixel>(
  sums: [A],
  count: Int,
  edit out: [T],
  layout: Layout,
) {
  (divisor, inverse) = (F64(count), 1.0 / F64(count))
  map(sums, layout.a, edit out, layout.to, layout.area, sum => {
    T.of_float32(F32(wide_quotient(F64(sum.into<Int>()), divisor, inverse)))
  })
}

inline fn reduce_integers<T: Lane>(pixels: Pixels, edit out: [T], reduction: Reduction) {
  if reads_directly(T.pixel_type, :uint16) and pixels is :uint16(items) {
    reduce_items(items, edit out, reduction)
  } else if reads_directly(T.pixel_type, :int32) and pixels is :int32(items) {
    reduce_items(items, edit out, reduction)
  } else {
    reduce_items(T.items(pixels), edit out, reduction)
  }
}

simd fn reduce_items<A: Pixel, T: Lane>(items: [A], edit out: [T], reduction: Reduction) {
  simd512.enable()
  match reduction.reducer {
    :sum_along => take_in(items, edit out, reduction, (total, n) => total.plus(n.into<T>()))
    :mean_along => panic("a mean of integers divides their sum")
    :max_along => take_in(items, edit out, reduction, (total, n) => total.larger(n.into<T>()))
    :min_along => take_in(items, edit out, reduction, (total, n) => total.smaller(n.into<T>()))
  }
}

simd fn add_floats(items: [F32], edit sums: [Int], reduction: Reduction) {
  simd512.enable()
  Reduction { grouping, from, to, area, .. } = reduction
  if grouping is :by_pixel {
    return take_in(items, edit sums, reduction, (sum, x) => as_bits(as_float(sum) + F64(x)))
  }

  for y in 0..area.height {
    edit sum = sums[to.line_start(y)]
    sum = as_bits(in_order(as_float(sum), line(items, from, y, area.width), (a, x) => a + F64(x)))
  }
}

inline fn as_float(sum: Int) -> F64 { F64.from_bits(u64.wrap(sum)) }

inline fn as_bits(sum: F64) -> Int { Int.wrap(sum.bits()) }

simd fn find_extreme_floats(items: [F32], edit out: [F32], reduction: Reduction) {
  simd512.enable()
  match reduction.reducer {
    :max_along => find_best(items, edit out, reduction, (a, b) => a.larger(b))
    :min_along => find_best(items, edit out, reduction, (a, b) => a.smaller(b))
    :sum_along | :mean_along => panic("floats are added up in 64 bits")
  }
}

inline fn find_best(
  items: [F32],
  edit out: [F32],
  reduction: Reduction,
  better: fn(F32, F32) -> F32,
) {
  Reduction { grouping, from, to, area, .. } = reduction
  if grouping is :by_pixel { return take_in(items, edit out, reduction, better) }
  for y in 0..area.height {
    edit best = out[to.line_start(y)]
    best = better(best, extreme(line(items, from, y, area.width), better))
  }
}

inline fn take_in<A: Plain, T: Plain>(
  items: [A],
  edit out: [T],
  reduction: Reduction,
  f: fn(T, A) -> T,
) {
  Reduction { grouping, from, to, area, .. } = reduction
  for y in 0..area.height {
    source = line(items, from, y, area.width)
    if grouping is :by_line {
      edit total = out[to.line_start(y)]
      total = in_order(total, source, f)
    } else {
      edit totals = line(edit out, to, y, area.width)
      for x in 0..totals.size { totals[x] = f(totals[x], source[x]) }
    }
  }
}

inline fn in_order<A: Plain, T: Plain>(start: T, items: [A], f: fn(T, A) -> T) -> T {
  var total = start
  for item in items { total = f(total, item) }
  total
}

// The compiler keeps floats in order, so this runs 32 searches side by side itself.
inline fn extreme(items: [F32], better: fn(F32, F32) -> F32) -> F32 {
  var best = [F32.nan(); 32], at: Size = 0
  while at + 32 <= items.size {
    for k in 0..32 { best[k] = better(best[k], items[at + k]) }
    at += 32
  }

  var halved = [F32(0); 8]
  for k in 0..8 {
    halved[k] = better(better(best[k], best[k + 8]), better(best[k + 16], best[k + 24]))
  }

  found = in_order(in_order(F32.nan(), halved, better), items[at..], better)

  // Only a zero can show the order of the search, by its sign.
  if found == 0.0 and items.first_where(x => x == 0.0) is some(zero) { zero } else { found }
}
