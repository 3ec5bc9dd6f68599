// The loops of one pass, and the memory that they read and write.

import ./grid { Loop }
import ./overlap { Orders, any_orders, are_safe, both_orders, moves_with_every_loop, orders_for }
import ./regions { Region }
import ./shape { axis_count }
import ./stack { PixelType, Strides }
import ./view { View }

// A number for each of the five outer loops.
pub type PerLoop = [Int; axis_count]

// A temporary array is known by the number of the pass that fills it.
pub type Source = stack(Size) | temporary(Size) | target | register(Size)

// Where in memory an instruction's pixels are.
pub data Array { source: Source, pixel_type: PixelType, offset: Int = 0, strides: Strides }

// A view of memory: an offset, and a stride for each of a pass's counters.
pub data Access { offset: Int, strides: List<Int> }

pub data Load { source: Source, pixel_type: PixelType, region: Region, access: Access }

pub data Nest {
  // How far each counter goes. The five of the outer loops come first.
  lengths: List<Int>,
  loads: List<Load>,
  target: Access,
  // An outer loop that's reduced, and along which the target stands still.
  fold: Loop?,
  // How many pixels it writes side by side, which is one for each reduction that it folds.
  results: Size = 1,
  // How each outer loop has to be run, if the pass reads its own target.
  orders: Orders = any_orders,
}

// Has the nest read the stack at position `written` as its target, of which it writes this view,
// and orders its loops to suit.
pub fn Nest.write_in_place(edit self, written: Size, view: View) {
  proved require every load in @loads { load.source is not :target }
  claim @lengths == old @lengths
  claim if moves_with_every_loop(view, @lengths) { @reads_in_time(written, view) }

  for done in 0..@loads.size {
    invariant @loads.size == (old @loads).size

    // Meeting another load's needs keeps the orders safe for those before it.
    invariant if moves_with_every_loop(view, @lengths) {
      every load in @loads[..done] { load.is_in_time(written, view, @lengths, @orders) }
    }

    edit load = @loads[done]
    if load.source != :stack(written) { continue }
    load.source = :target
    @orders = both_orders(@orders, orders_for(load.region, view, @lengths))
  }
}

// Every load from the stack that's written is known to be one, and the loops' orders are safe for
// it.
pub spec fn Nest.reads_in_time(self, written: Size, view: View) -> Bool {
  every load in @loads { load.is_in_time(written, view, @lengths, @orders) }
}

spec fn Load.is_in_time(self, written: Size, view: View, lengths: [Int], orders: Orders) -> Bool {
  @source != :stack(written)
    and (@source is not :target or are_safe(orders, @region, view, lengths))
}

// How far the loads reach beyond a tile, along each loop.
pub fn Nest.margins(self) -> PerLoop {
  var margins = [0; axis_count]
  for load in @loads {
    for i, margin in load.region.margins { margins[i] = max(margins[i], margin) }
  }

  margins
}

pub fn Array.access(self, view: View, counter_count: Size) -> Access {
  var access = Access { offset: @offset, strides: List.filled(counter_count, 0) }
  for i, track in view {
    access.offset += track.start * @strides[i]
    access.strides[track.counter] += track.stride * @strides[i]
  }

  access
}

// The address at these counters of the outer loops, with the inner ones at 0.
pub fn Access.address(self, counters: PerLoop) -> Int {
  var address = @offset
  for i, stride in @strides[..axis_count] { address += stride * counters[i] }
  address
}

pub fn Access.pixel_count(self, lengths: [Int]) -> Int {
  var count = 1
  for i, stride in @strides {
    if stride != 0 { count *= lengths[i] }
  }

  count
}
