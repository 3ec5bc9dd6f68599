// Decides whether a pass may write a view of a stack while it reads another view of the same one.

import ./regions { Region }
import ./shape { axis_count }
import ./view { Track, View }

// Returns true if no pixel can be read after it has been written. `lengths` says how far each
// counter goes. The same view is safe, because a tile is loaded before it's stored, and never
// again.
pub fn is_safe(region: Region, written: View, lengths: [Int]) -> Bool {
  claim if result and region != (Region { view: written }) {
    any axis in 0..axis_count {
      never_meet(
        region.view[axis],
        steps_of(region, axis, lengths),
        written[axis],
        lengths[written[axis].counter],
      )
    }
  }

  if region == (Region { view: written }) { return true }
  for axis in 0..axis_count {
    if are_apart(
      region.view[axis],
      steps_of(region, axis, lengths),
      written[axis],
      lengths[written[axis].counter],
    ) {
      return true
    }
  }

  false
}

// How many steps a region takes along an axis, with its margin.
fn steps_of(region: Region, axis: Int, lengths: [Int]) -> Int {
  counter = region.view[axis].counter
  lengths[counter] + if counter < axis_count { region.margins[counter] } else { 0 }
}

// It finds tracks that lie side by side, such as two channels, and those that interleave, such as
// the odd and even rows. A false answer only costs a copy.
fn are_apart(a: Track, a_steps: Int, b: Track, b_steps: Int) -> Bool {
  claim if result { never_meet(a, a_steps, b, b_steps) }

  a_end = a.start + a.step * (a_steps - 1)
  b_end = b.start + b.step * (b_steps - 1)
  if max(a.start, a_end) < min(b.start, b_end) or max(b.start, b_end) < min(a.start, a_end) {
    return true
  }

  period = a.step.abs().gcd(b.step.abs())
  period > 1 and (a.start - b.start) % period != 0
}

spec fn never_meet(a: Track, a_steps: Int, b: Track, b_steps: Int) -> Bool {
  every i in 0..a_steps {
    every j in 0..b_steps { a.start + a.step * i != b.start + b.step * j }
  }
}
