// Decides whether a pass may write a view of a stack while it reads another view of the same one.

import ./shape { axis_count }
import ./view { Track, View }

// Returns true if no pixel can be read after it has been written. `lengths` says how far each
// counter goes. The same view is safe, because a tile is loaded before it's stored, and never
// again.
pub fn is_safe(read_view: View, written: View, lengths: [Int]) -> Bool {
  claim if result and read_view != written {
    any axis in 0..axis_count { never_meet(read_view[axis], written[axis], lengths) }
  }

  if read_view == written { return true }
  for axis in 0..axis_count {
    if are_apart(read_view[axis], written[axis], lengths) { return true }
  }

  false
}

// It finds tracks that lie side by side, such as two channels, and those that interleave, such as
// the odd and even rows. A false answer only costs a copy.
fn are_apart(a: Track, b: Track, lengths: [Int]) -> Bool {
  claim if result { never_meet(a, b, lengths) }

  a_end = a.start + a.step * (lengths[a.counter] - 1)
  b_end = b.start + b.step * (lengths[b.counter] - 1)
  if max(a.start, a_end) < min(b.start, b_end) or max(b.start, b_end) < min(a.start, a_end) {
    return true
  }

  period = a.step.abs().gcd(b.step.abs())
  period > 1 and (a.start - b.start) % period != 0
}

spec fn never_meet(a: Track, b: Track, lengths: [Int]) -> Bool {
  a.counter < lengths.size and b.counter < lengths.size and every i in 0..lengths[a.counter] {
    every j in 0..lengths[b.counter] { a.start + a.step * i != b.start + b.step * j }
  }
}
