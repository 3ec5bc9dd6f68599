// Decides how a pass may write a view of a stack while it reads another view of the same one.

import ./regions { Region }
import ./shape { axis_count }
import ./view { Track, View }

// How a loop has to be run, for no pixel to be read after it has been written. `at_once` means that
// one tile has to cover all of it, since a tile is loaded before it's stored.
pub type Order = any | forward | backward | at_once

pub type Orders = [Order; axis_count]

pub const any_orders: Orders = [:any; axis_count]

// An order that meets both needs.
pub fn Order.and_also(self, other: Order) -> Order {
  if self is :any { other } else if other is :any or other == self { self } else { :at_once }
}

// A pixel that's both read and written has one index along each axis. So if each loop reaches that
// index as a reader no later than as a writer, then so does the whole nest.
pub fn orders_for(region: Region, written: View, lengths: [Int]) -> Orders {
  var orders = any_orders
  if is_safe(region, written, lengths) { return orders }
  for axis, track in written {
    if track.step == 0 { continue }
    orders[track.counter] = order_along(region.view[axis], region.margins[track.counter], track)
  }

  orders
}

fn order_along(reading: Track, margin: Int, writing: Track) -> Order {
  require writing.step != 0

  // If step j of the loop reads the index that step i writes, then j isn't run after i.
  claim every i: Int, j: Int, extra: Int {
    if 0 <= extra <= margin
        and reading.start + reading.step * (j + extra) == writing.start + writing.step * i {
      match result {
        :any => j == i
        :forward => j <= i
        :backward => j >= i
        :at_once => true
      }
    }
  }

  claim result is :at_once or reading.counter == writing.counter

  if reading.step != writing.step or reading.counter != writing.counter { return :at_once }
  nearest = (reading.start - writing.start) / writing.step
  match (nearest < 0, nearest + margin > 0) {
    (false, false) => :any
    (false, true) => :forward
    (true, false) => :backward
    (true, true) => :at_once
  }
}

// Returns true if no pixel can be read after it has been written. `lengths` says how far each
// counter goes. The same view is safe, because a tile is loaded before it's stored, and never
// again.
fn is_safe(region: Region, written: View, lengths: [Int]) -> Bool {
  claim if result and region != (Region { view: written }) {
    any axis in 0..axis_count { is_clear_along(axis, region, written[axis], lengths) }
  }

  if region == (Region { view: written }) { return true }
  for axis in 0..axis_count {
    if are_apart(
      region.view[axis],
      region.steps(axis, lengths),
      written[axis],
      lengths[written[axis].counter],
    ) {
      return true
    }
  }

  false
}

// It finds tracks that lie side by side, such as two channels, and those that interleave, such as
// the odd and even rows. A false answer only costs a copy.
fn are_apart(a: Track, a_steps: Int, b: Track, b_steps: Int) -> Bool {
  claim if result { never_meet(a, a_steps, b, b_steps) }

  a_end = a.start + a.step * (a_steps - 1)
  b_end = b.start + b.step * (b_steps - 1)
  if max(a.start, a_end) < min(b.start, b_end) or max(b.start, b_end) < min(a.start, a_end) {
    return true
  }

  period = a.step.abs().gcd(b.step.abs())
  period > 1 and (a.start - b.start) % period != 0
}

spec fn never_meet(a: Track, a_steps: Int, b: Track, b_steps: Int) -> Bool {
  every i in 0..a_steps {
    every j in 0..b_steps { a.start + a.step * i != b.start + b.step * j }
  }
}

spec fn is_clear_along(axis: Int, region: Region, written: Track, lengths: [Int]) -> Bool {
  0 <= axis < axis_count
    and region.view[axis].counter < lengths.size
    and written.counter < lengths.size
    and never_meet(
      region.view[axis],
      lengths[region.view[axis].counter] + (region.margins.get(region.view[axis].counter) else 0),
      written,
      lengths[written.counter],
    )
}
