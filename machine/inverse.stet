// Divides a line by one number, by multiplying by its inverse. That takes a third as long, and
// gives the same bits.

import ./pixel { Pixel }
import ./raster { fill_by }

// Within these sizes, nothing below overflows or loses bits to being near zero.
const smallest: F32 = 1e-10
const largest: F32 = 1e19

// Returns false, and does nothing, if some number is too large or too small for this. No integer
// is.
pub inline fn divide_floats<A: Pixel>(items: [A], divisor: F32, edit out: [F32]) -> Bool {
  require items.size == out.size

  if not smallest <= divisor <= largest or A.is_float and not are_moderate(items) { return false }
  inverse = 1.0 / divisor
  fill_by(edit out, x => quotient(items[x].into<F32>(), divisor, inverse))
  true
}

inline fn are_moderate<A: Pixel>(items: [A]) -> Bool {
  var extremes = u32(0)
  for item in items {
    size = item.into<F32>().abs()
    extremes |= if (size <= largest) & ((size >= smallest) | (size == 0.0)) { 0 } else { 1 }
  }

  extremes == 0
}

// The product can be off in its last bit, which its exact remainder corrects. This is Algorithm 1
// of Brisebarre, Muller and Raina (2004), and test/quotients.stet tries every case that's close.
// The divisor is positive, and then the order of these steps keeps the sign of a zero.
pub inline fn quotient(x: F32, divisor: F32, inverse: F32) -> F32 {
  estimate = x * inverse
  excess = estimate.mul_add(divisor, -x)
  (-excess).mul_add(inverse, estimate)
}

// The same in 64 bits, for a finite sum of pixels and their count. No such sum is extreme there.
pub inline fn wide_quotient(sum: F64, count: F64, inverse: F64) -> F64 {
  estimate = sum * inverse
  excess = estimate.mul_add(count, -sum)
  (-excess).mul_add(inverse, estimate)
}

// Half way between two whole numbers, the quotient is at least 1 / (2 * divisor) from a whole
// number. Rounding the inverse and the product moves it by far less.
pub inline fn floor_quotient(n: i32, inverse: F64) -> i32 {
  claim every divisor: i32 {
    if divisor >= 1 and identical(inverse, 1.0 / F64(divisor)) { result == n.floor_div(divisor) }
  } by {
    rounds_down((F64(n) + 0.5) * inverse, n, divisor)
  }

  i32(((F64(n) + 0.5) * inverse).floor().to_int_clamped(i32.min_value(), i32.max_value()))
}

// Any close estimate of (n + 0.5) / divisor rounds down to the whole quotient.
pub proof fn rounds_down(estimate: F64, n: i32, divisor: i32) {
  require divisor >= 1, -3e9 <= estimate <= 3e9
  require (estimate * F64(divisor) - (F64(n) + 0.5)).abs() <= 0.001

  claim estimate.floor().to_int_clamped(i32.min_value(), i32.max_value()) == n.floor_div(divisor)

  whole = n.floor_div(divisor)
  prove whole * divisor <= n < whole * divisor + divisor
  prove F64(whole) * F64(divisor) - F64(n) <= 0.001
  prove (F64(whole) + 1.0) * F64(divisor) - F64(n) >= 0.999
  prove F64(whole) * F64(divisor) < estimate * F64(divisor)
  prove F64(whole) < estimate
  prove (estimate - F64(whole)) * F64(divisor) <= F64(divisor) - 0.4
  prove (estimate - F64(whole)) * F64(divisor) >= 0.4
  prove 1e-10 <= estimate - F64(whole) <= 1.0 - 1e-10
  floor_is(estimate, whole)
}

proof fn floor_is(x: F64, whole: i32) {
  require -3e9 <= x <= 3e9, 1e-10 <= x - F64(whole) <= 1.0 - 1e-10

  claim x.floor().to_int_clamped(i32.min_value(), i32.max_value()) == whole

  floor = x.floor().to_int_clamped()
  prove F64(floor) == x.floor()
  prove F64(floor) - F64(whole) <= 1.0 - 5e-11
  prove F64(whole) - F64(floor) <= 1.0 - 5e-11
  if floor > whole { stay_apart(floor, whole) }
  if floor < whole { stay_apart(whole, floor) }
}

proof fn stay_apart(larger: Int, smaller: Int) {
  require -4_000_000_000 <= smaller < larger <= 4_000_000_000

  claim F64(larger) - F64(smaller) >= 1.0 - 1e-11
}
