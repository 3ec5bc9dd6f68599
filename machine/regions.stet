// Finds views of an instruction that are only shifted by a few pixels, as those of a blur are. One
// slightly larger tile serves them all, so the work is done once and not once for each.

import ./grid { all_loops }
import ./nest { PerLoop }
import ./shape { Shape, axis_count, max_pixels }
import ./stack { Strides }
import ./tuning { Tuning }
import ./view { Track, View, fixed_at }

// How many loops may have margins. Those have to be sides of a tile, which has one more for its
// lines.
pub const max_shifted = 2

// No axis is longer than this, so as a limit on margins it allows any.
pub const any_margin = max_pixels

// How many clusters a view is compared with, so that thousands of views don't each meet all the
// rest.
const max_neighbors = 16

// A view, whose tiles go on for so many more steps of each outer loop.
pub data Region { view: View, margins: PerLoop = [0; axis_count] }

// Says which region holds another, and how many steps in from its start.
pub data Placing { region: Size, shift: PerLoop = [0; axis_count] }

// The steps of each loop at which regions start and at which their margins end, counted from a view
// that they share.
data Cluster { origin: View, low: PerLoop, high: PerLoop }

// How many steps a region takes along an axis, with its margin. `lengths` says how far each counter
// goes.
pub fn Region.length_along(self, axis: Int, lengths: [Int]) -> Int {
  counter = @view[axis].counter
  lengths[counter] + if counter < axis_count { @margins[counter] } else { 0 }
}

// The loops whose margins cost least, which are the two that are nearest to sequential in memory.
pub fn nearest_loops(grain: Strides, shape: Shape, tuning: Tuning) -> List<Int> {
  var loops = all_loops.filter(i => grain[i] != 0 and shape[i] >= tuning.min_run)
  loops.sort_by(i => grain[i].abs())
  loops.truncate(max_shifted)
  loops
}

// Returns regions that hold all the wanted ones, and where each of those is. They have margins only
// along these loops, and aren't joined into one wider than `max_margin`. `lengths` says how far
// each counter goes.
pub fn merge(
  wanted: [Region],
  loops: [Int],
  lengths: [Int],
  max_margin: Size,
  tuning: Tuning,
) -> (List<Region>, List<Placing>) {
  if wanted.size == 1 { return (wanted, [Placing { region: 0 }]) }

  singles = wanted.map(region => cluster_of(region, loops, lengths))
  var clusters = copy singles, homes = List.filled_by(singles.size, i => Size(i))
  join_near(edit clusters, edit homes, lengths, tuning.max_shift, max_margin)

  // Each view takes a whole tile, however large that turns out to be. So many are judged by that.
  if clusters.size > tuning.max_views {
    join_near(edit clusters, edit homes, lengths, tuning.max_height, max_margin)
  }

  placings = List.filled_by(wanted.size, i => {
    Placing { region: homes[i], shift: difference(singles[i].low, clusters[homes[i]].low) }
  })

  (clusters.map(cluster => cluster.region(lengths)), placings)
}

// Joins clusters for as long as it can, for tiles with sides this long. `homes` goes on saying
// which cluster has each view.
fn join_near(
  edit clusters: List<Cluster>,
  edit homes: [Size],
  lengths: [Int],
  side: Int,
  max_margin: Size,
) {
  tile = lengths[..axis_count].map(length => min(length, side))

  // The views of a box may become lines first, and those lines a box.
  while clusters.size > 1 {
    decreases clusters.size

    (fewer, moved_to) = gathered(clusters, tile, max_margin)
    if fewer.size >= clusters.size { return }
    clusters = fewer
    for edit home in homes { home = moved_to[home] }
  }
}

// Joins clusters that are near each other. Returns the joined ones, and which of them each went
// into.
fn gathered(parts: [Cluster], tile: [Int], max_margin: Int) -> (List<Cluster>, List<Size>) {
  var clusters = List<Cluster>(), by_origin = Map<View, List<Size>>()
  var homes = List.filled(parts.size, Size(0))

  // They're taken in order, so those that are near one are among the last few.
  for i in List.filled_by(parts.size, i => i).sorted_by(i => parts[i].low) {
    edit alike = by_origin.get_or_insert(parts[i].origin, [])
    near = alike.last_items(max_neighbors)
      .last_where(k => clusters[k].is_near(parts[i], tile, max_margin))
    homes[i] = near else clusters.size
    if homes[i] < clusters.size {
      clusters[homes[i]] = clusters[homes[i]].joined(parts[i])
    } else {
      alike.push(clusters.size)
      clusters.push(parts[i])
    }
  }

  (clusters, homes)
}

fn cluster_of(region: Region, loops: [Int], lengths: [Int]) -> Cluster {
  var cluster = Cluster { origin: region.view, low: [0; axis_count], high: region.margins }
  for axis, edit track in cluster.origin {
    // Picks of neighboring pixels are shifts along a loop that takes one step.
    if track.stride == 0 and lengths[axis] == 1 and loops.has(axis) and region.margins[axis] == 0 {
      track = Track { ..track, stride: 1, counter: axis }
    }

    if track.stride == 0 or not loops.has(track.counter) { continue }
    first = track.start.floor_mod(track.stride.abs())
    steps = (track.start - first) / track.stride
    track.start = first
    cluster.low[track.counter] += steps
    cluster.high[track.counter] += steps
  }

  cluster
}

// Each loop moves along one axis, so this lies within the array if all that it holds do.
fn Cluster.region(self, lengths: [Int]) -> Region {
  margins = difference(@high, @low)
  var view = @origin
  for edit track in view {
    if track.counter >= axis_count { continue }
    track.start += track.stride * @low[track.counter]
    if lengths[track.counter] + margins[track.counter] == 1 { track = fixed_at(track.start) }
  }

  Region { view, margins }
}

fn Cluster.joined(self, other: Cluster) -> Cluster {
  var both = self
  for i in 0..axis_count {
    (both.low[i], both.high[i]) = (min(@low[i], other.low[i]), max(@high[i], other.high[i]))
  }

  both
}

// Whether one tile for both is no larger than a tile for each, if tiles have these lengths.
fn Cluster.is_near(self, other: Cluster, tile: [Int], max_margin: Int) -> Bool {
  both = @joined(other)
  both.size(tile) <= @size(tile) + other.size(tile)
    and difference(both.high, both.low).all(margin => margin <= max_margin)
}

fn Cluster.size(self, tile: [Int]) -> F64 {
  var size = 1.0
  for i, margin in difference(@high, @low) { size *= F64(tile[i] + margin) }
  size
}

fn difference(a: PerLoop, b: PerLoop) -> PerLoop {
  var result = a
  for i, n in b { result[i] -= n }
  result
}
