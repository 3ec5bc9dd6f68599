// A filter has a pass to itself, which reads one array in memory and fills a temporary one. Its
// loops and jobs are those of any pass, but each tile is worked out from a patch.

import ./conversions { convert }
import ./grid { Loop, Nesting, all_loops }
import ./jobs { Block, Job, few_cores, fitted_to, jobs_of }
import ./lane { Lane }
import ./medians { Rank, keys_of, long_medians, medians, nan_key, pixels_of }
import ./neighbors { Filter }
import ./nest { Access, Nest, PerLoop }
import ./part { Part }
import ./pass { Pass }
import ./patch { Patch }
import ./raster { Area, Raster }
import ./regions { Region }
import ./schedule { Schedule, schedule }
import ./shape { Shape, axis_count }
import ./sliding { add_windows, slide }
import ./stack { Pixels }
import ./tuning { Tuning }
import ./view { compose }

// Positions are counted as the pass's load counts them.
pub data Filtering {
  filter: Filter,
  widths: PerLoop,
  // Where the first pixel's window begins.
  corner: PerLoop,
  // The ends of the operand, along each axis that's filtered.
  whole: Block,
  // The box that its windows cover, as the array that's loaded counts positions.
  covered: Part,
  // How a patch's loops lie in memory.
  order: Nesting,
  // How many pixels to copy at a time, if it's a median of lines that are too long to copy whole.
  piece_size: Size? = none,
}

// A box of results with these lengths, and the patch of its windows, which begins at `first`.
type Tile {
  filtering: read Filtering,
  source: read Pixels,
  load: read Access,
  lengths: PerLoop,
  first: PerLoop,
  patch: Patch,
}

// The pass that works out a part of a filter. The nest loads what that reaches of the operand.
pub fn filter_pass(
  filter: Filter,
  operand: Shape,
  part: Part,
  loading: Nest,
  tuning: Tuning,
) -> Pass {
  widths = filter.widths(operand)
  var nest = Nest { ..loading, lengths: part.shape.map(n => Int(n)) }

  // A loop isn't merged with another if it has a margin, or only one step.
  if filter is not :median_along(_) {
    for i, width in widths { nest.loads[0].region.margins[i] = width - 1 }
  }

  // Like a reduction's loop, the pixels of a window count toward the work that's shared out.
  if filter is not :sliding(_, _, _) { nest.lengths.push(Patch(widths, all_loops).size()) }
  usual = schedule(nest, tuning)
  loops = Schedule { ..usual, extents: extents_for(usual, widths, tuning), strips: none }

  order = loops.nesting.sorted_by(i => i == loops.sides[0])
  reach = filter.reach(part, operand)
  starts = reach.limited_to(operand).starts
  var inside = reach.within(operand)
  for i, start in starts { inside.starts[i] -= start }
  seen = Region { view: compose(loading.loads[0].region.view, inside.view()) }
  var filtering = Filtering {
    filter,
    widths,
    corner: [0; axis_count],
    whole: Block { from: [0; axis_count], to: loops.lengths },
    covered: Part.around(seen, inside.shape.map(n => Int(n))),
    order: [order[0], order[1], order[2], order[3], order[4]],
  }

  if filter is :median_along(axis) and operand[Int(axis)] > tuning.max_median_line {
    filtering.piece_size = tuning.patch_size
  }

  for i, start in starts {
    if widths[i] == 1 { continue }
    filtering.corner[i] = reach.starts[i] - start
    (filtering.whole.from[i], filtering.whole.to[i]) = (-start, operand[i] - start)
  }

  // Each cut through a tile has its margin read again, so those are only made to fill a few cores.
  var jobs = jobs_of(nest, loops, tuning)
  fitted = fitted_to(loops, jobs)
  if all_loops.any(i => widths[i] > 1 and fitted.extents[i] < loops.extents[i]) {
    jobs = jobs_of(nest, loops, Tuning { ..tuning, max_jobs: min(tuning.max_jobs, few_cores) })
  }

  Pass { nest, loops, jobs, method: :filter(filtering) }
}

// A tile grows toward the usual shape and then beyond it, for as long as its patch is small enough.
fn extents_for(usual: Schedule, widths: PerLoop, tuning: Tuning) -> PerLoop {
  across = usual.sides[0]
  var extents = [1; axis_count]
  extents[across] = min(usual.lengths[across], tuning.min_width)
  for wanted in [usual.extents, usual.lengths] {
    for i in usual.nesting.reversed().sorted_by(i => widths[i] == 1) {
      var others = 1
      for other in all_loops {
        if other != i { others *= extents[other] + widths[other] - 1 }
      }

      extents[i] = max(extents[i], min(wanted[i], tuning.patch_size / others - (widths[i] - 1)))
    }
  }

  extents
}

// `source` is the array that the pass loads.
pub fn Filtering.run<T: Lane>(self, job: Job, pass: Pass, source: Pixels, edit stretch: [T]) {
  claim terminates

  (load, target) = (pass.nest.loads[0].access, pass.nest.target)
  for block in job.blocks {
    tiles = block.tiles(pass.loops)
    var corner = tiles.first()
    loop {
      decreases (
        tiles.left(corner, 0),
        tiles.left(corner, 1),
        tiles.left(corner, 2),
        tiles.left(corner, 3),
        tiles.left(corner, 4),
      )

      var lengths = [0; axis_count], first = [0; axis_count], padded = [0; axis_count]
      for i in all_loops {
        lengths[i] = tiles.length(corner, i)
        (first[i], padded[i]) = (@corner[i] + corner[i], lengths[i] + @widths[i] - 1)
      }

      tile = Tile { filtering: self, source, load, lengths, first, patch: Patch(padded, @order) }
      address = target.address(corner) - job.start
      tile.patch.scatter(tile.results<T>(), lengths, edit stretch, address, target.strides)
      corner = tiles.next(corner) else break
    }
  }
}

// Each result is where its window begins in the patch.
fn Tile.results<T: Lane>(self) -> List<T> {
  :sliding(reducer, axis, width) = @filtering.filter else return match T.pixel_type {
    :uint8 | :uint16 => pixels_of<u16, T>(@medians<u16>(none))
    :int32 => pixels_of<i32, T>(@medians<i32>(none))
    :int64 => pixels_of<Int, T>(@medians<Int>(none))
    :float32 => pixels_of<i32, T>(@medians<i32>(nan_key))
  }

  (pixels, stride) = (@gathered(@patch, @first), @patch.strides[Int(axis)])
  if not T.is_float or width == 1 or reducer is :max_along | :min_along {
    return slide(reducer, T.items(in_lane<T>(pixels)), stride, width)
  }

  count = if reducer is :mean_along { width } else { 1 }
  add_windows<T>(
    pixels,
    @patch.line_starts(@lengths),
    @lengths[@patch.across()],
    stride,
    width,
    count,
  )
}

fn Tile.medians<K: Rank>(self, skipped: K?) -> List<K> {
  (:median_along(axis), some(piece_size)) = (@filtering.filter, @filtering.piece_size) else {
    (keys, starts) = (keys_of<K>(@gathered(@patch, @first)), @patch.line_starts(@lengths))
    return medians(
      keys,
      starts,
      @lengths[@patch.across()],
      @patch.offsets(@filtering.widths),
      skipped,
    )
  }

  // A loop of one step is nested outside the rest, so the lines take turns in each piece.
  (length, lines) = (@patch.lengths[Int(axis)], Patch(@lengths, @patch.order).size())
  piece = piece_size.ceil_div(lines)
  long_medians(lines, length.ceil_div(piece), skipped, number => {
    var lengths = copy @lengths, first = copy @first
    (first[Int(axis)], lengths[Int(axis)]) = (number * piece, min(piece, length - number * piece))
    keys_of<K>(@gathered(Patch(lengths, @patch.order), first))
  })
}

fn Tile.gathered(self, patch: Patch, first: PerLoop) -> Pixels {
  whole = @filtering.whole
  match @source {
    :uint8(items) => :uint8(patch.gather(items, @load, first, whole))
    :uint16(items) => :uint16(patch.gather(items, @load, first, whole))
    :int32(items) => :int32(patch.gather(items, @load, first, whole))
    :int64(items) => :int64(patch.gather(items, @load, first, whole))
    :float32(items) => :float32(patch.gather(items, @load, first, whole))
  }
}

// The lane is known to hold the pixels.
fn in_lane<T: Lane>(take pixels: Pixels) -> Pixels {
  if pixels.pixel_type() == T.pixel_type { return pixels }
  var converted = Pixels.blank(pixels.count(), T.pixel_type)
  (all, area) = (Raster { start: 0, across: 1, down: 0 }, Area { width: pixels.count(), height: 1 })
  T.edit_items(edit converted, (edit items) => convert(pixels, all, edit items, all, area))
  converted
}
