// Decides how a pass may write a view of a stack while it reads another view of the same one.

import ./nest { PerLoop }
import ./regions { Region }
import ./shape { axis_count }
import ./view { Track, View }

// How a loop has to be run, for no pixel to be read after it has been written. `at_once` means that
// one tile has to cover all of it, since a tile is loaded before it's stored.
pub type Order = any | forward | backward | at_once

pub type Orders = [Order; axis_count]

pub const any_orders: Orders = [:any; axis_count]

// An order that meets both needs.
pub fn Order.and_also(self, other: Order) -> Order {
  claim every j: Int, i: Int {
    if @suits(j, i) or other.suits(j, i) { result.suits(j, i) }
  }

  if self is :any { other } else if other is :any or other == self { self } else { :at_once }
}

pub fn both_orders(a: Orders, b: Orders) -> Orders {
  claim every i in 0..axis_count { result[i] == a[i].and_also(b[i]) }

  var both = a
  for i, order in b { both[i] = a[i].and_also(order) }
  both
}

// A pixel that's both read and written has one index along each axis. So if each loop reaches that
// index as a reader no later than as a writer, then so does the whole nest.
pub fn orders_for(region: Region, written: View, lengths: [Int]) -> Orders {
  claim if moves_with_every_loop(written, lengths) { are_safe(result, region, written, lengths) }

  var orders = any_orders
  if is_safe(region, written, lengths) { return orders }
  for axis, track in written {
    invariant every meeting: Meeting {
      if meeting.happens(region, written, lengths) {
        every done in 0..axis {
          written[done].stride == 0 or meeting.is_in_order(orders, written[done].counter)
        }
      }
    }

    if track.stride == 0 { continue }
    orders[track.counter] = order_along(region.view[axis], region.margins[track.counter], track)
  }

  orders
}

fn order_along(reading: Track, margin: Int, writing: Track) -> Order {
  require writing.stride != 0

  // If step j of the loop reads the index that step i writes, then j isn't run after i.
  claim every i: Int, j: Int, extra: Int {
    if 0 <= extra <= margin
        and reading.start + reading.stride * (j + extra) == writing.start + writing.stride * i {
      result.suits(j, i)
    }
  }

  claim result is :at_once or reading.counter == writing.counter

  if reading.stride != writing.stride or reading.counter != writing.counter { return :at_once }
  nearest = (reading.start - writing.start) / writing.stride
  match (nearest < 0, nearest + margin > 0) {
    (false, false) => :any
    (false, true) => :forward
    (true, false) => :backward
    (true, true) => :at_once
  }
}

// Returns true if no pixel can be read after it has been written. `lengths` says how far each
// counter goes. The same view is safe, because a tile is loaded before it's stored, and never
// again.
fn is_safe(region: Region, written: View, lengths: [Int]) -> Bool {
  claim if result and moves_with_every_loop(written, lengths) {
    are_safe(any_orders, region, written, lengths)
  }

  claim if result and region != (Region { view: written }) {
    any axis in 0..axis_count { is_clear_along(axis, region, written[axis], lengths) }
  }

  if region == (Region { view: written }) {
    proof same_view_is_safe(written, lengths)
    return true
  }

  for axis in 0..axis_count {
    if are_apart(
      region.view[axis],
      region.length_along(axis, lengths),
      written[axis],
      lengths[written[axis].counter],
    ) {
      proof clear_view_is_safe(axis, region, written, lengths)
      return true
    }
  }

  false
}

// It finds tracks that lie side by side, such as two channels, and those that interleave, such as
// the odd and even rows. A false answer only costs a copy.
fn are_apart(a: Track, a_steps: Int, b: Track, b_steps: Int) -> Bool {
  claim if result { never_meet(a, a_steps, b, b_steps) }

  a_end = a.start + a.stride * (a_steps - 1)
  b_end = b.start + b.stride * (b_steps - 1)
  if max(a.start, a_end) < min(b.start, b_end) or max(b.start, b_end) < min(a.start, a_end) {
    return true
  }

  period = a.stride.abs().gcd(b.stride.abs())
  if period <= 1 or (a.start - b.start) % period == 0 { return false }
  prove every i in 0..a_steps {
    every j in 0..b_steps { a.index(i) != b.index(j) }
  } by {
    interleave(a, i, b, j, period)
  }

  true
}

// Whether a loop that's run in this order comes to the step that reads no later than to the one
// that writes.
pub spec fn Order.suits(self, reading: Int, writing: Int) -> Bool {
  match self {
    :any => reading == writing
    :forward => reading <= writing
    :backward => reading >= writing
    :at_once => true
  }
}

// One step of a nest that reads, perhaps some way into its margins, and one that writes. The reader
// has a counter for each reduction's loop too.
pub spec data Meeting { reader: List<Int>, extra: PerLoop, writer: PerLoop }

// Whether both steps are taken, and come to the same pixel.
pub spec fn Meeting.happens(self, region: Region, written: View, lengths: [Int]) -> Bool {
  @reader.size == lengths.size >= axis_count
    and (every i in 0..lengths.size { 0 <= @reader[i] < lengths[i] })
    and (every i in 0..axis_count {
      0 <= @writer[i] < lengths[i] and 0 <= @extra[i] <= region.margins[i]
    })
    and every axis in 0..axis_count {
      region.view[axis].at(@reader)
          + region.view[axis].stride * (@extra.get(region.view[axis].counter) else 0)
        == written[axis].at(@writer)
    }
}

pub spec fn Meeting.is_in_order(self, orders: Orders, counter: Int) -> Bool {
  0 <= counter < min(axis_count, @reader.size)
    and orders[counter].suits(@reader[counter], @writer[counter])
}

// Whenever a pixel is both read and written, every loop comes to it in time.
pub spec fn are_safe(orders: Orders, region: Region, written: View, lengths: [Int]) -> Bool {
  every meeting: Meeting {
    if meeting.happens(region, written, lengths) {
      every counter in 0..axis_count { meeting.is_in_order(orders, counter) }
    }
  }
}

// So no two steps write the same pixel.
pub spec fn moves_with_every_loop(written: View, lengths: [Int]) -> Bool {
  every counter in 0..min(axis_count, lengths.size) {
    lengths[counter] == 1 or any track in written { track.stride != 0 and track.counter == counter }
  }
}

spec fn never_meet(a: Track, a_steps: Int, b: Track, b_steps: Int) -> Bool {
  every i in 0..a_steps {
    every j in 0..b_steps { a.index(i) != b.index(j) }
  }
}

spec fn is_clear_along(axis: Int, region: Region, written: Track, lengths: [Int]) -> Bool {
  0 <= axis < axis_count
    and region.view[axis].counter < lengths.size
    and written.counter < lengths.size
    and never_meet(
      region.view[axis],
      lengths[region.view[axis].counter] + (region.margins.get(region.view[axis].counter) else 0),
      written,
      lengths[written.counter],
    )
}

proof fn same_view_is_safe(view: View, lengths: [Int]) {
  claim if moves_with_every_loop(view, lengths) {
    are_safe(any_orders, Region { view }, view, lengths)
  }
}

proof fn clear_view_is_safe(axis: Int, region: Region, written: View, lengths: [Int]) {
  require 0 <= axis < axis_count, is_clear_along(axis, region, written[axis], lengths)

  claim every meeting: Meeting { not meeting.happens(region, written, lengths) } by {
    (reading, writing) = (region.view[axis], written[axis])
    if meeting.happens(region, written, lengths) {
      j = meeting.reader[reading.counter] + (meeting.extra.get(reading.counter) else 0)
      i = meeting.writer.get(writing.counter) else 0
      prove reading.index(j) == writing.index(i)
    }
  }
}

proof fn interleave(a: Track, i: Int, b: Track, j: Int, period: Int) {
  require period > 1, a.stride % period == 0, b.stride % period == 0
  require (a.start - b.start) % period != 0

  claim a.index(i) != b.index(j)

  (a_periods, b_periods) = (a.stride / period, b.stride / period)
  prove a.stride == a_periods * period and b.stride == b_periods * period
  prove b.stride * j - a.stride * i == (b_periods * j - a_periods * i) * period
}
