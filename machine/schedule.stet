// Orders a pass's loops so that memory is read sequentially, and chooses the shape of its tiles.

import ./pass { Access, Pass }
import ./shape { axis_count }
import ./tuning { Tuning }

// A number for each of the five outer loops.
pub type PerLoop = [Int; axis_count]

pub data Schedule {
  // A loop that was merged into another has a length of 1.
  lengths: PerLoop,
  // The loops' numbers, outermost first.
  order: PerLoop,
  // A tile's lines run along the loop `across`, and follow each other along the loop `down`.
  across: Int,
  down: Int,
  // How many steps of each loop a tile covers.
  extents: PerLoop,
}

pub fn schedule(pass: Pass, tuning: Tuning) -> Schedule {
  lengths = merged_lengths(pass)
  streams = streams_of(pass, lengths)
  var order = [0, 1, 2, 3, 4]
  folded = pass.fold?.along
  order.sort_by(i => (folded == i, lengths[i] > 1, -streams[0].strides[i].abs()))

  across = folded
    else order.last_where(i => lengths[i] >= tuning.min_run)
    else order.max_by(i => lengths[i])
    else panic("there are five loops")

  // If a stream is sequential along some other loop, tiles cover that one too. Otherwise each cache
  // line would be fetched for the sake of one pixel.
  crossing =
    streams.filter_map(stream => fastest_loop(stream, lengths)).first_where(i => i != across)
  down = crossing else order.last_where(i => i != across) else panic("there are five loops")
  least_height = if crossing is none { 1 } else { min(lengths[down], tuning.turned_height) }

  var extents = [1; axis_count]
  extents[across] = min(lengths[across], max(tuning.tile_size / least_height, 1))
  extents[down] = min(lengths[down], tuning.tile_size / extents[across])
  Schedule { lengths, order, across, down, extents }
}

// Where one loop carries on from the end of another in every array, the two become one.
fn merged_lengths(pass: Pass) -> PerLoop {
  var lengths = [1; axis_count]
  lengths.copy_from(pass.lengths[..axis_count])
  for inner in 0..axis_count {
    while continuation(pass, lengths, inner) is some(outer) {
      lengths[inner] *= lengths[outer]
      lengths[outer] = 1
    }
  }

  lengths
}

fn continuation(pass: Pass, lengths: PerLoop, inner: Int) -> Int? {
  if lengths[inner] == 1 { return none }
  for outer, length in lengths {
    if outer == inner or length == 1 { continue }
    if carries_on(pass.target, inner, lengths[inner], outer)
        and pass.loads.all(load => carries_on(load.access, inner, lengths[inner], outer)) {
      return outer
    }
  }

  none
}

fn carries_on(access: Access, inner: Int, length: Int, outer: Int) -> Bool {
  access.strides[outer] == access.strides[inner] * length
}

// The loads that move along every loop, and then the target, unless a fold makes it small. The
// first reads the most pixels, so it decides the order. One that's stretched is smaller, and is
// likely to stay in the cache.
fn streams_of(pass: Pass, lengths: PerLoop) -> List<Access> {
  var streams = pass.loads.map(load => load.access)
  streams.retain(access => [0, 1, 2, 3, 4].all(i => lengths[i] == 1 or access.strides[i] != 0))
  streams.sort_by(access => -pixels_read(access, pass.lengths))
  if pass.fold is none or streams.is_empty() { streams.push(pass.target) }
  streams
}

fn pixels_read(access: Access, lengths: [Int]) -> Int {
  var count = 1
  for i, stride in access.strides {
    if stride != 0 { count *= lengths[i] }
  }

  count
}

fn fastest_loop(access: Access, lengths: PerLoop) -> Int? {
  [0, 1, 2, 3, 4].filter(i => lengths[i] > 1).min_by(i => access.strides[i].abs())
}
