// Orders a pass's loops so that memory is read sequentially, and chooses the shape of its tiles.

import ./grid { Loop, Nesting, all_loops }
import ./nest { Access, Nest, PerLoop }
import ./overlap { Order, Orders }
import ./shape { axis_count }
import ./tiling { Tiling }
import ./tuning { Tuning }

// A tile is a box. Its lines run along the first of its sides.
pub const side_count = 3

pub type PerSide = [Int; side_count]

pub data Schedule {
  // A loop that was merged into another has a length of 1.
  lengths: PerLoop,
  nesting: Nesting,
  // The loop that each side of a tile runs along.
  sides: [Loop; side_count],
  // How many steps of each loop a tile covers.
  extents: PerLoop,
  // How far the loads reach beyond a tile.
  margins: PerLoop,
  orders: Orders,
  strips: Strips? = none,
}

// The other loops are finished for so many steps of one loop, before it goes on to the next so
// many.
pub data Strips { along: Loop, length: Int }

// The lengths of a whole tile's sides.
pub fn Schedule.tile(self) -> PerSide {
  [@extents[@sides[0]], @extents[@sides[1]], @extents[@sides[2]]]
}

// Picks the strides or margins of a tile's sides out of those of the loops.
pub fn Schedule.along_sides(self, per_loop: [Int]) -> PerSide {
  var picked = [0; side_count]
  for side, i in @sides {
    if @lengths[i] + @margins[i] > 1 { picked[side] = per_loop[i] }
  }

  picked
}

pub fn schedule(nest: Nest, tuning: Tuning) -> Schedule {
  // The loops are nested as the largest input lies in memory, even if that's stretched.
  claim result.follows(largest_input(nest), nest.fold)

  claim if nest.fold is some(fold) { result.nesting[axis_count - 1] == fold }
  claim (result.lengths, result.orders) == merged_loops(nest, tuning)
  claim if result.strips is some(strips) {
    result.orders[strips.along] is :any and nest.fold != strips.along
  }

  (lengths, orders) = merged_loops(nest, tuning)
  strides = strides_through(largest_input(nest), nest.target)
  nesting = nesting_of(nest, lengths, strides)
  margins = nest.margins()

  // Lines run along the loop that's nearest to sequential, of those that suit vector code.
  across = all_loops
      .filter(i => lengths[i] + margins[i] >= tuning.min_run)
      .min_by(i => (lengths[i] + margins[i] == 1, strides[i], nest.target.strides[i].abs()))
    else nesting.max_by(i => lengths[i])
    else panic("there are five loops")

  var tiling = Tiling(across, lengths, margins)
  tiling.cover_margins(tuning)
  tiling.cover_streams(nest, tuning)
  tiling.choose_width(orders[across], tuning)
  tiling.thin_third_side(tuning)
  tiling.fill_with_lines(nest, nesting, tuning)

  sides = [tiling.sides[0], tiling.sides[1], tiling.sides[2]]
  loops = Schedule { lengths, nesting, margins, orders, sides, extents: tiling.extents }
  Schedule { ..loops, strips: strips_of(nest, loops, tuning) }
}

// The longest of these strides goes outermost. A fold comes last, so that one tile's totals are
// finished before the next are started.
inline fn nesting_of(nest: Nest, lengths: PerLoop, strides: PerLoop) -> Nesting {
  target_strides = nest.target.strides.map(stride => stride.abs())
  var nesting = all_loops
  nesting.sort_by(i => (nest.fold == i, lengths[i] > 1, -strides[i], -target_strides[i]))
  nesting
}

// Halves a tile up to so many times, each time on the side where its margins add the least work.
// Starting a line counts as a margin, and one that has to be loaded whole is left until last.
pub fn Schedule.with_smaller_tiles(
  self,
  halvings: Int,
  margins: [F64; side_count],
  tuning: Tuning,
) -> Schedule {
  claim result == Schedule { ..self, extents: result.extents }

  var extents = copy @extents, overheads = copy margins
  overheads[0] += F64(tuning.min_width)
  for _ in 0..halvings {
    side = [2, 1, 0]
        .filter(k => extents[@sides[k]] > if k == 0 { tuning.min_run } else { 1 })
        .min_by(
          k => (@orders[@sides[k]] is :at_once, (overheads[k] + 1.0) / F64(extents[@sides[k]]))
        )
      else break
    extents[@sides[side]] = extents[@sides[side]].ceil_div(2)
  }

  Schedule { ..self, extents }
}

// A frame that's stretched over many planes would be fetched again for each. So it's used a strip
// at a time, which stays in the second-level cache.
fn strips_of(nest: Nest, loops: Schedule, tuning: Tuning) -> Strips? {
  claim if result is some(strips) {
    loops.orders[strips.along] is :any and nest.fold != strips.along
  }

  outermost = try loops.nesting.first_where(i => loops.lengths[i] > 1)
  frames = nest.loads.filter(load => load.access.strides[outermost] == 0)
  bytes = frames.sum(load => F64(load.access.pixel_count(nest.lengths) * load.pixel_type.bytes))
  if bytes <= F64(tuning.strip_bytes) { return none }

  along = try loops.nesting.first_where(
    i => loops.lengths[i] > 1 and frames.any(load => load.access.strides[i] != 0)
  )
  if nest.fold == along or loops.orders[along] is not :any { return none }
  length = (F64(loops.lengths[along]) * F64(tuning.strip_bytes) / bytes).to_int_clamped(
    1,
    loops.lengths[along],
  )
  Strips { along, length: length.round_up(loops.extents[along]) }
}

// Where one loop carries on from the end of another in every array, the two become one.
fn merged_loops(nest: Nest, tuning: Tuning) -> (PerLoop, Orders) {
  claim keeps_steps_and_orders(nest, result.0, result.1)

  var lengths = [1; axis_count], orders = nest.orders
  lengths.copy_from(nest.lengths[..axis_count])
  margins = nest.margins()
  for inner in 0..axis_count {
    while lengths[inner] > 1 and margins[inner] == 0 and orders[inner] is :any {
      decreases lengths.count(length => length > 1)

      outer = continuation(nest, lengths, inner) else break

      // Taking in a loop that has an order would bind this one too.
      if margins[outer] > 0 or orders[outer] is not :any and lengths[inner] >= tuning.min_run {
        break
      }

      join(edit lengths, edit orders, inner, outer)
    }
  }

  (lengths, orders)
}

// Step a of the inner loop and step b of the outer become step a + b * (the inner one's length).
fn join(edit lengths: PerLoop, edit orders: Orders, inner: Loop, outer: Loop) {
  spec length = (old lengths)[inner]

  proved require inner != outer and lengths[inner] > 0 and orders[inner] is :any
  claim lengths[inner] == length * (old lengths)[outer] and lengths[outer] == 1
  claim step_count(lengths) == step_count(old lengths)
  claim orders[inner] == (old orders)[outer] and orders[outer] is :any
  claim every i in 0..axis_count {
    i == inner or i == outer or lengths[i] == (old lengths)[i] and orders[i] == (old orders)[i]
  }

  // A pixel that was read in time still is.
  claim every a: Int, reading: Int, writing: Int {
    if (old orders)[outer].suits(reading, writing) {
      orders[inner].suits(a + reading * length, a + writing * length) and orders[outer].suits(0, 0)
    }
  }

  lengths[inner] *= lengths[outer]
  (lengths[outer], orders[inner], orders[outer]) = (1, orders[outer], :any)
}

fn continuation(nest: Nest, lengths: PerLoop, inner: Loop) -> Loop? {
  claim if result is some(outer) {
    carries_on(nest.target, inner, lengths[inner], outer)
      and every load in nest.loads { carries_on(load.access, inner, lengths[inner], outer) }
  }

  all_loops.first_where(outer => {
    outer != inner
      and lengths[outer] > 1
      and carries_on(nest.target, inner, lengths[inner], outer)
      and nest.loads.all(load => carries_on(load.access, inner, lengths[inner], outer))
  })
}

fn carries_on(access: Access, inner: Int, length: Int, outer: Int) -> Bool {
  // So every pixel keeps its address when the two loops are joined.
  claim if result {
    every a: Int, b: Int {
      a * access.strides[inner] + b * access.strides[outer]
        == (a + b * length) * access.strides[inner]
    }
  }

  access.strides[outer] == access.strides[inner] * length
}

// The target stands in for it if the pass reads nothing.
fn largest_input(nest: Nest) -> Access {
  claim nest.loads.is_empty() or any load in nest.loads { load.access == result }
  claim every load in nest.loads {
    load.access.pixel_count(nest.lengths) <= result.pixel_count(nest.lengths)
  }

  nest.loads.max_by(load => load.access.pixel_count(nest.lengths))?.access else nest.target
}

// The size of each loop's stride through an array. A loop that it's stretched along gets the
// longest stride of those that the target has inside that loop, so it goes just outside them.
fn strides_through(access: Access, target: Access) -> PerLoop {
  claim access.strides.size >= axis_count
  claim every i in 0..axis_count {
    result[i] >= 0 and (access.strides[i] == 0 or result[i] == access.strides[i].abs())
  }

  var strides = [0; axis_count]
  for i in 0..axis_count {
    inside = all_loops.filter(j => target.strides[j].abs() < target.strides[i].abs())
    longest = inside.map(j => access.strides[j].abs()).max() else 0
    strides[i] = if access.strides[i] == 0 { longest } else { access.strides[i].abs() }
  }

  strides
}

// Whether each loop that has to be done at once is one line of a tile.
pub fn Schedule.keeps_orders(self) -> Bool {
  claim if result {
    every i in 0..axis_count { @orders[i] is not :at_once or @lengths[i] <= @extents[i] }
  }

  all_loops.all(i => @orders[i] is not :at_once or i == @sides[0] and @extents[i] == @lengths[i])
}

// The loops take as many steps as the nest's do, and none of its orders is lost.
spec fn keeps_steps_and_orders(nest: Nest, lengths: PerLoop, orders: Orders) -> Bool {
  nest.lengths.size >= axis_count
    and step_count(lengths) == step_count(nest.lengths)
    and every order: Order { orders.count_of(order) == nest.orders.count_of(order) }
}

spec fn step_count(lengths: [Int]) -> Int {
  require lengths.size >= axis_count

  lengths[0] * lengths[1] * lengths[2] * lengths[3] * lengths[4]
}

// Of two loops that move through an array, the outer has the longer stride, apart from a fold.
spec fn Schedule.follows(self, access: Access, fold: Loop?) -> Bool {
  every inner in 0..axis_count {
    every outer in 0..inner {
      (a, b) = (@nesting[outer], @nesting[inner])
      if @lengths[a] > 1 and @lengths[b] > 1 and access.strides[a] != 0 and fold != b {
        access.strides[a].abs() >= access.strides[b].abs()
      }
    }
  }
}
