// A filter has a pass to itself, which reads one array in memory and fills a temporary one. Its
// loops and jobs are those of any pass, but each tile is worked out from a patch.

import ./conversions { convert }
import ./grid { Loop, Nesting, all_loops }
import ./jobs { Block, Job, few_cores, fitted_to, jobs_of }
import ./lane { Lane }
import ./medians { Rank, keys_of, medians, nan_key, pixels_of }
import ./neighbors { Filter }
import ./nest { Access, Nest, PerLoop }
import ./part { Part }
import ./pass { Code, Pass }
import ./patch { Patch }
import ./schedule { Schedule, schedule }
import ./shape { Shape, axis_count }
import ./sliding { add_windows, slide }
import ./stack { Pixels }
import ./tuning { Tuning }
import ./window { Area, Window }

// Positions are counted as the pass's load counts them.
pub data Filtering {
  filter: Filter,
  widths: PerLoop,
  // Where the first pixel's window begins.
  corner: PerLoop,
  // The ends of the operand, along each axis that's filtered.
  whole: Block,
  // How a patch's loops lie in memory.
  order: Nesting,
}

// The pass that works out a part of a filter. The nest loads what that reaches of the operand.
pub fn filter_pass(
  filter: Filter,
  operand: Shape,
  part: Part,
  loading: Nest,
  tuning: Tuning,
) -> Pass {
  // A loop that has a margin isn't merged with another.
  widths = filter.widths()
  var nest = Nest { ..loading, lengths: part.shape.map(n => Int(n)) }
  for i, width in widths { nest.loads[0].region.margins[i] = width - 1 }

  // Like a reduction's loop, the pixels of a window count toward the work that's shared out.
  if filter is not :sliding(_, _, _) { nest.lengths.push(Patch(widths, all_loops).size()) }
  usual = schedule(nest, tuning)
  loops = Schedule { ..usual, extents: extents_for(usual, widths, tuning), strips: none }

  order = loops.nesting.sorted_by(i => i == loops.sides[0])
  var filtering = Filtering {
    filter,
    widths,
    corner: [0; axis_count],
    whole: Block { from: [0; axis_count], to: loops.lengths },
    order: [order[0], order[1], order[2], order[3], order[4]],
  }

  reach = filter.reach(part)
  for i, start in reach.limited_to(operand).starts {
    if widths[i] == 1 { continue }
    filtering.corner[i] = reach.starts[i] - start
    (filtering.whole.from[i], filtering.whole.to[i]) = (-start, operand[i] - start)
  }

  // Each cut through a tile has its margin read again, so those are only made to fill a few cores.
  var jobs = jobs_of(nest, loops, tuning)
  fitted = fitted_to(loops, jobs)
  if all_loops.any(i => widths[i] > 1 and fitted.extents[i] < loops.extents[i]) {
    jobs = jobs_of(nest, loops, Tuning { ..tuning, max_jobs: min(tuning.max_jobs, few_cores) })
  }

  Pass { nest, loops, jobs, code: Code { body: [], registers: [] }, filtering }
}

// A tile grows toward the usual shape and then beyond it, for as long as its patch is small enough.
fn extents_for(usual: Schedule, widths: PerLoop, tuning: Tuning) -> PerLoop {
  across = usual.sides[0]
  var extents = [1; axis_count]
  extents[across] = min(usual.lengths[across], tuning.min_width)
  for wanted in [usual.extents, usual.lengths] {
    for i in usual.nesting.reversed().sorted_by(i => widths[i] == 1) {
      var others = 1
      for other in all_loops {
        if other != i { others *= extents[other] + widths[other] - 1 }
      }

      extents[i] = max(extents[i], min(wanted[i], tuning.patch_size / others - (widths[i] - 1)))
    }
  }

  extents
}

// `source` is the array that the pass loads.
pub fn Filtering.run<T: Lane>(self, job: Job, pass: Pass, source: Pixels, edit stretch: [T]) {
  (load, target) = (pass.nest.loads[0].access, pass.nest.target)
  for block in job.blocks {
    tiles = block.tiles(pass.loops)
    var next: PerLoop? = tiles.first()
    while next is some(corner) {
      invariant next is none or next is some(cell) and tiles.is_cell(cell)

      var tile = [0; axis_count], first = [0; axis_count], padded = [0; axis_count]
      for i in all_loops {
        tile[i] = tiles.length(corner, i)
        (first[i], padded[i]) = (@corner[i] + corner[i], tile[i] + @widths[i] - 1)
      }

      patch = Patch(padded, @order)
      results = @results<T>(@gathered(source, load, first, patch), patch, tile)
      patch.scatter(results, tile, edit stretch, target.address(corner) - job.start, target.strides)
      next = tiles.next(corner)
    }
  }
}

fn Filtering.gathered(self, source: Pixels, load: Access, first: PerLoop, patch: Patch) -> Pixels {
  match source {
    :uint8(items) => :uint8(patch.gather(items, load, first, @whole))
    :uint16(items) => :uint16(patch.gather(items, load, first, @whole))
    :int32(items) => :int32(patch.gather(items, load, first, @whole))
    :int64(items) => :int64(patch.gather(items, load, first, @whole))
    :float32(items) => :float32(patch.gather(items, load, first, @whole))
  }
}

// Each of the tile's results is where its window begins in the patch.
fn Filtering.results<T: Lane>(self, take pixels: Pixels, patch: Patch, tile: PerLoop) -> List<T> {
  :sliding(reducer, axis, width) = @filter else return match T.pixel_type {
    :uint8 | :uint16 => @medians<u16, T>(pixels, patch, tile)
    :int32 | :float32 => @medians<i32, T>(pixels, patch, tile)
    :int64 => @medians<Int, T>(pixels, patch, tile)
  }

  step = patch.strides[Int(axis)]
  if not T.is_float or width == 1 or reducer is :max_along | :min_along {
    return slide(reducer, T.items(in_lane<T>(pixels)), step, width)
  }

  count = if reducer is :mean_along { width } else { 1 }
  add_windows<T>(pixels, patch.line_starts(tile), tile[patch.across()], step, width, count)
}

fn Filtering.medians<K: Rank, T: Lane>(
  self,
  pixels: Pixels,
  patch: Patch,
  tile: PerLoop,
) -> List<T> {
  skipped = if T.is_float { some(K.of_int32(nan_key)) } else { none }
  (starts, length) = (patch.line_starts(tile), tile[patch.across()])
  pixels_of<K, T>(medians(keys_of<K>(pixels), starts, length, patch.offsets(@widths), skipped))
}

// The lane is known to hold the pixels.
fn in_lane<T: Lane>(take pixels: Pixels) -> Pixels {
  if pixels.pixel_type() == T.pixel_type { return pixels }
  var converted = Pixels.blank(pixels.count(), T.pixel_type)
  (all, area) = (Window { start: 0, across: 1, down: 0 }, Area { width: pixels.count(), height: 1 })
  T.edit_items(edit converted, (edit items) => convert(pixels, all, edit items, all, area))
  converted
}
