// How much memory a recipe really takes, and the order in which it's read.

import random
import sim
import /test/support/samples as support { shifted_sum }
import ./machine { Machine }
import ./recipe { Recipe }
import ./refusal { Refusal }
import ./samples { Lab, holds }
import ./shape { Axis, Shape }
import ./stack { PixelType, Stack, bytes_of }
import ./tuning { Tuning }

const side = 48

// A recipe over "raw" whose result is as large as it, but for 4 rows and columns.
fn any_recipe(edit rng: random.Rng, depth: Int, may_reduce: Bool) -> Recipe {
  if depth == 0 {
    (y, x) = (rng.below(5), rng.below(5))
    return Recipe.input("raw").slice(:row, y, y + side).slice(:column, x, x + side)
  }

  (a, b) = (
    any_recipe(edit rng, depth - 1, may_reduce),
    any_recipe(edit rng, rng.below(depth), may_reduce),
  )
  axis = Axis.all[rng.below(5)]
  match rng.below(if may_reduce { 9 } else { 7 }) {
    0 => a.flip(axis)
    1 => a.transpose(:row, :column).at_least(b)
    2 => a.transpose(:depth, :color)
    3 => a.subtract(b.pick(axis, 1))
    4 => a.multiply(b).convert(:uint16)
    5 => a.divide(b)
    6 => a.add(b)
    7 => a.subtract(b.max_along(axis))
    else => a.divide(b.mean_along(axis))
  }
}

// It has one job, since each has its own few tiles and they'd all be counted. Those are small
// enough to be full in a short time-lapse too, even if a pass reads one line of each plane.
fn time_lapse(times: Int) -> Machine {
  axes: [(Axis, Int); 5] = [
    (:time, times),
    (:depth, 2),
    (:color, 2),
    (:row, side + 4),
    (:column, side + 4),
  ]
  var machine = Machine()
  machine.tuning = Tuning { max_jobs: 1, tile_size: 64 }
  machine.put("raw", Stack(axes, :uint8(List.filled(times * 4 * (side + 4) * (side + 4), u8(1)))))
  machine
}

// The bytes that a run asks the heap for, beyond its result and the arrays that `cost` owns up to.
fn unreported_by_run(recipe: Recipe, times: Int) -> i128 {
  machine = time_lapse(times)
  bytes = sim.bytes_allocated(() => { _ = machine.run(recipe, :float32) })
  bytes - 4 * times * 4 * side * side - machine.cost(recipe).temporary_bytes
}

fn unreported_by_write(recipe: Recipe, times: Int) -> i128 {
  var machine = time_lapse(times)
  view = Recipe.input("raw").slice(:row, 2, 2 + side).slice(:column, 2, 2 + side)
  reported = machine.cost_of_write(view, recipe).temporary_bytes
  sim.bytes_allocated(() => machine.write(view, recipe)) - reported
}

// Six more time points have 24 more planes, and may not take even one more plane of bytes.
test "views and arithmetic take no more memory for a longer time-lapse" (seed: u32) {
  var rng = random.new(seed)
  recipe = any_recipe(edit rng, 1 + rng.below(4), false)
  expect time_lapse(6).cost(recipe).temporary_bytes == 0
  expect 0 <= unreported_by_run(recipe, 12) < unreported_by_run(recipe, 6) + side * side
}

test "projections and writes take no more for a longer time-lapse, beyond their cost" (seed: u32) {
  var rng = random.new(seed)
  recipe = any_recipe(edit rng, 1 + rng.below(3), true).convert(:uint8)
  expect 0 <= unreported_by_run(recipe, 12) < unreported_by_run(recipe, 6) + side * side
  expect 0 <= unreported_by_write(recipe, 12) < unreported_by_write(recipe, 6) + side * side
}

// Integers that may need more than a byte, from blurs and projections along any axes. It changes
// the shape to that of the result.
fn any_wide_recipe(edit rng: random.Rng, edit shape: Shape) -> Recipe {
  var recipe = Recipe.input("raw").multiply(Recipe.integer(2)), axes = [Axis.depth, :row, :column]
  rng.shuffle(edit axes)
  for axis in axes {
    width = 1 + rng.below(9)
    recipe = shifted_sum(recipe, axis, shape[Int(axis)], width)
    shape[Int(axis)] -= width - 1
    if rng.below(8) == 0 {
      recipe = (copy recipe).add(recipe.max_along(axes[rng.below(3)]))
    }
  }

  recipe
}

// The bytes that a write and a refused run ask for, beyond the run's result. The arrays that their
// costs report may each be filled three times.
fn unreported_by_fitting(seed: u32, times: Int) -> i128 {
  var rng = random.new(seed), shape: Shape = [times, 16, 1, 24, 40], machine = Machine()
  machine.tuning = Tuning {
    max_jobs: 1,
    min_saving: 1,
    view_time: 1,
    max_slowdown: 2 + rng.below(4),
  }

  machine.put("raw", Stack.blank(shape, :uint8))
  recipe = any_wide_recipe(edit rng, edit shape)
  machine.put("out", Stack.blank(shape, :uint8))
  (out, too_bright) = (Recipe.input("out"), (copy recipe).add(Recipe.integer(256)))
  reported =
    machine.cost_of_write(out, recipe).temporary_bytes + machine.cost(too_bright).temporary_bytes
  bytes = sim.bytes_allocated(() => {
    machine.write(out, recipe)
    expect machine.run(too_bright, :uint8) fails Refusal { reason: :does_not_fit(:uint8, 256), .. }
  })

  bytes - bytes_of(shape, :uint8) - 3 * reported
}

// What a cost leaves out may take a few numbers for each line, but not a byte for each pixel.
test "finding out whether values fit takes no more for a longer time-lapse" (seed: u32) {
  expect unreported_by_fitting(seed, 8) < max(unreported_by_fitting(seed, 4), 0) + 4 * 16 * 24 * 40
}

test "a result that's larger than its inputs isn't made, if it's going to be refused" {
  machine = time_lapse(1)
  recipe = Recipe.input("raw").add(Recipe.integer(255)).broadcast(:time, 100)
  bytes = sim.bytes_allocated(() => {
    expect machine.run(recipe, :uint8) fails Refusal { reason: :does_not_fit(:uint8, 256), .. }
  })

  expect bytes < 100 * 4 * side * side / 2
}

test "a run is refused exactly when its result and its cost are over the limit" (seed: u32) {
  var lab = Lab(seed)
  sample = lab.any_sample(lab.any_lengths(), lab.below(5)).convert(lab.any_type())
  widest: PixelType = if sample.expected.is_whole() { :int64 } else { :float32 }
  needed = Int(lab.machine.cost(sample.recipe).temporary_bytes)
    + sample.expected.numbers.size * widest.bytes
  lab.machine.memory_limit = needed - 1
  expect lab.machine.run(sample.recipe, widest) fails Refusal { operation: "run", reason }
    and reason == :over_limit(needed, needed - 1)
  lab.machine.memory_limit = needed
  expect holds(lab.machine.run(sample.recipe, widest), sample.expected)
}

test "a write is refused exactly when its cost is over the limit" (seed: u32) {
  var lab = Lab(seed)
  (lengths, pixel_type) = (lab.any_lengths(), lab.any_type())
  stack = lab.new_input(lengths, pixel_type)
  recipe = lab.any_combination(lab.any_view(stack, lengths), lab.any_sample(lengths, 3))
    .convert(pixel_type).recipe
  needed = Int(lab.machine.cost_of_write(stack.recipe, recipe).temporary_bytes)
  lab.machine.memory_limit = needed - 1
  expect lab.machine.write(stack.recipe, recipe) fails Refusal { operation: "write", reason }
    and reason == :over_limit(needed, needed - 1)
  expect lab.machine.get("stack 0") is some(kept) and holds(kept, stack.expected)
  lab.machine.memory_limit = needed
  expect lab.machine.write(stack.recipe, recipe) succeeds
}

test "a stack is put, read and taken back without a copy" {
  var machine = time_lapse(6)
  expect sim.bytes_allocated(() => {
    machine.put("moved", machine.remove("raw") else panic("it was put there"))
    expect machine.get("moved")?.pixels().count() == 24 * (side + 4) * (side + 4)
    _ = machine.remove("moved")?.into_pixels()
  }) < side * side
}

test "however a stack lies and is sliced and turned, each tile is further on in it" (seed: u32) {
  var lab = Lab(seed)
  var full = [0; 5]
  for edit length in full { length = 2 + lab.below(4) }
  var view = lab.new_input(full, :uint8)
  for _ in 0..3 {
    var lengths = copy view.expected.lengths
    axis = lab.below(5)
    lengths[axis] = 1 + lab.below(lengths[axis])
    view = lab.cropped(view, lengths).transpose(lab.below(5), lab.below(5))
  }

  pass = lab.machine.plan_run(view.recipe.multiply(Recipe.integer(3)), :int32).plan.last
  (loops, [load]) = (pass.loops, pass.nest.loads) else panic("there's one input")
  for block in pass.jobs.flat_map(job => job.blocks) {
    tiles = block.tiles(loops)
    var corner = tiles.first()
    while tiles.next(corner) is some(next) {
      expect load.access.address(next) > load.access.address(corner)
      corner = copy next
    }
  }

  // A tile's lines have the shortest stride of any loop that's long enough for vector code.
  strides = load.access.strides
  expect every i in 0..5 {
    loops.lengths[i] < max(lab.machine.tuning.min_run, 2) or strides[loops.sides[0]] <= strides[i]
  }
}

test "each tile that a filter or a median reads is further on in its stack" (seed: u32) {
  var lab = Lab(seed)
  var full = [0; 5]
  for edit length in full { length = 2 + lab.below(3) }
  view = lab.new_input(full, :uint8).transpose(lab.below(5), lab.below(5)).recipe
  axis = Axis.all[lab.below(5)]
  widths = [(axis, 3)]
  recipe = each(view.sum_filter(widths), view.median_filter(widths), view.median_along(axis))
  [stage] = lab.machine.plan_uncut(recipe, :int32).plan.earlier else panic("the stack isn't copied")
  access = stage.pass.nest.loads[0].access
  for block in stage.pass.jobs.flat_map(job => job.blocks) {
    tiles = block.tiles(stage.pass.loops)
    var corner = tiles.first()
    while tiles.next(corner) is some(next) {
      expect access.address(next) > access.address(corner)
      corner = copy next
    }
  }
}
