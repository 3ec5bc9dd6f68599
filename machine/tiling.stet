// The decisions that shape a pass's tile, which `schedule` makes one after another.

import ./grid { Loop, Nesting, all_loops }
import ./nest { Access, Nest, PerLoop }
import ./overlap { Order }
import ./regions { max_shifted }
import ./schedule { side_count }
import ./shape { axis_count }
import ./tuning { Tuning }

pub type Tiling {
  // Those of the pass's loops.
  lengths: PerLoop,
  margins: PerLoop,
  // The loops that have been given a side so far. Lines run along the first.
  pub readonly sides: List<Loop>,
  pub readonly extents: PerLoop = [1; axis_count],
  // How many lines it has been given for the sake of streams.
  lines: Int = 1,
}

// A tile of one pixel, whose lines will run along the loop `across`.
pub fn Tiling.new(across: Loop, lengths: PerLoop, margins: PerLoop) -> Tiling {
  Tiling { lengths, margins, sides: [across] }
}

// The work in a margin is done twice, so the tile is made large beside it.
pub fn Tiling.cover_margins(edit self, tuning: Tuning) {
  for i in all_loops {
    if @margins[i] == 0 or i == @sides[0] { continue }
    @sides.push(i)
    @extents[i] = min(@lengths[i], min(tuning.margin_ratio * @margins[i], tuning.max_height))
  }
}

// If a stream is sequential along some other loop, tiles cover that one too. Otherwise each cache
// line would be fetched for the sake of one pixel.
pub fn Tiling.cover_streams(edit self, nest: Nest, tuning: Tuning) {
  for stream in streams_of(nest, @lengths, tuning) {
    if stream.strides[@sides[0]] == 0 { continue }
    i = fastest_loop(stream, @lengths) else continue
    if @sides.has(i) or @sides.size >= side_count { continue }
    @sides.push(i)
    @extents[i] = min(@lengths[i], max(tuning.turned_height / @lines, tuning.min_run))
    @lines *= @extents[i]
  }
}

// Lines are long enough to fill the tile and to outweigh their margin. One that's written over
// itself at once has to be whole.
pub fn Tiling.choose_width(edit self, order: Order, tuning: Tuning) {
  across = @sides[0]
  beside_margin = min(tuning.margin_ratio * @margins[across], tuning.tile_size)
  width = max(tuning.tile_size / @lines, max(tuning.min_width, beside_margin))
  @extents[across] = min(@lengths[across], if order is :at_once { tuning.max_line } else { width })
}

// A tile that's large on two sides, for their margins, is kept thin on the third.
pub fn Tiling.thin_third_side(edit self, tuning: Tuning) {
  if @margins.count(margin => margin > 0) != max_shifted { return }
  for i in @sides {
    if @margins[i] == 0 { @extents[i] = min(@extents[i], tuning.min_run) }
  }
}

// Gives the sides that are left to the innermost loops. If its lines are short, a tile has more of
// them.
pub fn Tiling.fill_with_lines(edit self, nest: Nest, nesting: Nesting, tuning: Tuning) {
  for i in reverse nesting {
    if @sides.size < side_count { @sides.push_unique(i) }
  }

  // A fold has totals to start and store for each tile, so a simple one takes several lines at
  // once.
  size = if nest.fold is not none and @lines == 1 { 4 * tuning.tile_size } else { tuning.tile_size }
  for i in @sides[1..] {
    var others = 1
    for other in @sides {
      if other != i { others *= @extents[other] + @margins[other] }
    }

    @extents[i] = max(@extents[i], min(@lengths[i], size / others))
  }
}

// The loads, largest first, and then the target, unless a fold makes it small. One that's stretched
// is left out if it can stay in the cache.
fn streams_of(nest: Nest, lengths: PerLoop, tuning: Tuning) -> List<Access> {
  var streams = nest.loads.filter_map(load => {
    is_stretched = all_loops.any(i => lengths[i] > 1 and load.access.strides[i] == 0)
    bytes = load.access.pixel_count(nest.lengths) * load.pixel_type.bytes
    if is_stretched and bytes <= tuning.strip_bytes { none } else { some(load.access) }
  })

  streams.sort_by(access => -access.pixel_count(nest.lengths))
  if nest.fold is none { streams.push(nest.target) }
  streams
}

fn fastest_loop(access: Access, lengths: PerLoop) -> Loop? {
  all_loops
    .filter(i => lengths[i] > 1 and access.strides[i] != 0)
    .min_by(i => access.strides[i].abs())
}
