// Divides a line by one number, by multiplying by its inverse. That takes a third as long, and
// gives the same bits.

import ./pixel { Pixel }
import ./window { fill_by }

// Within these sizes, nothing below overflows or loses bits to being near zero.
const smallest: F32 = 1e-10
const largest: F32 = 1e19

// Returns false, and does nothing, if some number is too large or too small for this. No integer
// is.
pub inline fn divide_floats<A: Pixel>(items: [A], divisor: F32, edit out: [F32]) -> Bool {
  require items.size == out.size

  if not smallest <= divisor <= largest or A.is_float and not are_moderate(items) { return false }
  inverse = 1.0 / divisor
  fill_by(edit out, x => quotient(items[x].into<F32>(), divisor, inverse))
  true
}

inline fn are_moderate<A: Pixel>(items: [A]) -> Bool {
  var extremes = u32(0)
  for item in items {
    size = item.into<F32>().abs()
    extremes |= if (size <= largest) & ((size >= smallest) | (size == 0.0)) { 0 } else { 1 }
  }

  extremes == 0
}

// The product can be off in its last bit, which its exact remainder corrects. This is Algorithm 1
// of Brisebarre, Muller and Raina (2004), and test/quotients.stet tries every case that's close.
// The divisor is positive, and then the order of these steps keeps the sign of a zero.
pub inline fn quotient(x: F32, divisor: F32, inverse: F32) -> F32 {
  estimate = x * inverse
  excess = estimate.mul_add(divisor, -x)
  (-excess).mul_add(inverse, estimate)
}

// Half way between two whole numbers, the quotient is at least 1 / (2 * divisor) from a whole
// number. Rounding the inverse and the product moves it by under 2^-20 / divisor.
pub inline fn floor_quotient(n: i32, inverse: F64) -> i32 {
  i32(((F64(n) + 0.5) * inverse).floor().to_int_clamped(i32.min_value(), i32.max_value()))
}
