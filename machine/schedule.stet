// Orders a pass's loops so that memory is read sequentially, and chooses the shape of its tiles.

import ./nest { Access, Nest, PerLoop }
import ./shape { axis_count }
import ./tuning { Tuning }

// A tile is a box. Its lines run along the first of its sides.
pub const side_count = 3

pub type PerSide = [Int; side_count]

pub data Schedule {
  // A loop that was merged into another has a length of 1.
  lengths: PerLoop,
  // The loops' numbers, outermost first.
  order: PerLoop,
  // The loop that each side of a tile runs along.
  sides: PerSide,
  // How many steps of each loop a tile covers.
  extents: PerLoop,
}

// The lengths of a whole tile's sides.
pub fn Schedule.tile(self) -> PerSide {
  [@extents[@sides[0]], @extents[@sides[1]], @extents[@sides[2]]]
}

// Picks the strides or margins of a tile's sides out of those of the loops.
pub fn Schedule.along_sides(self, per_loop: [Int]) -> PerSide {
  var picked = [0; side_count]
  for side, i in @sides {
    if @lengths[i] > 1 { picked[side] = per_loop[i] }
  }

  picked
}

pub fn schedule(nest: Nest, tuning: Tuning) -> Schedule {
  lengths = merged_lengths(nest)
  streams = streams_of(nest, lengths)
  var order = [0, 1, 2, 3, 4]
  order.sort_by(i => (nest.fold == i, lengths[i] > 1, -streams[0].strides[i].abs()))

  across = nest.fold
    else order.last_where(i => lengths[i] >= tuning.min_run)
    else order.max_by(i => lengths[i])
    else panic("there are five loops")

  // The work in a margin is done twice, so the tile is made large beside it.
  margins = nest.margins()
  var sides: List<Int> = [across], extents = [1; axis_count], lines = 1
  for i, margin in margins {
    if margin == 0 or i == across { continue }
    sides.push(i)
    extents[i] = min(lengths[i], min(tuning.margin_ratio * margin, tuning.max_height))
  }

  // If a stream is sequential along some other loop, tiles cover that one too. Otherwise each cache
  // line would be fetched for the sake of one pixel.
  for stream in streams {
    if fastest_loop(stream, lengths) is some(i) and not sides.has(i) and sides.size < side_count {
      sides.push(i)
      extents[i] = min(lengths[i], tuning.turned_height)
      lines *= extents[i]
    }
  }

  width = max(
    tuning.tile_size / lines,
    max(tuning.min_width, min(tuning.margin_ratio * margins[across], tuning.tile_size)),
  )
  extents[across] = min(lengths[across], width)

  // If its lines are short, a tile has more of them.
  for i in reverse order {
    if sides.size < side_count { sides.push_unique(i) }
  }

  for i in sides[1..] {
    others = extents[sides[0]] * extents[sides[1]] * extents[sides[2]] / extents[i]
    extents[i] = max(extents[i], min(lengths[i], tuning.tile_size / others))
  }

  Schedule { lengths, order, sides: [sides[0], sides[1], sides[2]], extents }
}

// Where one loop carries on from the end of another in every array, the two become one.
fn merged_lengths(nest: Nest) -> PerLoop {
  var lengths = [1; axis_count]
  lengths.copy_from(nest.lengths[..axis_count])
  for inner in 0..axis_count {
    while continuation(nest, lengths, inner) is some(outer) {
      lengths[inner] *= lengths[outer]
      lengths[outer] = 1
    }
  }

  lengths
}

fn continuation(nest: Nest, lengths: PerLoop, inner: Int) -> Int? {
  margins = nest.margins()
  if lengths[inner] == 1 or margins[inner] > 0 { return none }
  for outer, length in lengths {
    if outer == inner or length == 1 or margins[outer] > 0 { continue }
    if carries_on(nest.target, inner, lengths[inner], outer)
        and nest.loads.all(load => carries_on(load.access, inner, lengths[inner], outer)) {
      return outer
    }
  }

  none
}

fn carries_on(access: Access, inner: Int, length: Int, outer: Int) -> Bool {
  access.strides[outer] == access.strides[inner] * length
}

// The loads that move along every loop, and then the target, unless a fold makes it small. The
// first reads the most pixels, so it decides the order. One that's stretched is smaller, and is
// likely to stay in the cache.
fn streams_of(nest: Nest, lengths: PerLoop) -> List<Access> {
  var streams = nest.loads.map(load => load.access)
  streams.retain(access => [0, 1, 2, 3, 4].all(i => lengths[i] == 1 or access.strides[i] != 0))
  streams.sort_by(access => -access.pixel_count(nest.lengths))
  if nest.fold is none or streams.is_empty() { streams.push(nest.target) }
  streams
}

fn fastest_loop(access: Access, lengths: PerLoop) -> Int? {
  [0, 1, 2, 3, 4].filter(i => lengths[i] > 1).min_by(i => access.strides[i].abs())
}

// The first counters of the tile after this one, among the loops from..to.
pub fn Schedule.next_tile(self, corner: PerLoop, from: PerLoop, to: PerLoop) -> PerLoop? {
  var next = corner
  for i in reverse @order {
    next[i] += @extents[i]
    if next[i] < to[i] { return next }
    next[i] = from[i]
  }

  none
}
