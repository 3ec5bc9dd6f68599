// A long recipe takes about what it takes in stages.

import random
import /test/support/samples { binned, blurred, raw, sum_of }
import ./machine { Cost }
import ./pass { Pass }
import ./planning { code_of, hollow_machine, hollow_stack, passes_of, register_bytes, usual_layout }
import ./recipe { Recipe }
import ./shape { Axis, Shape, with_length }

// The things that staff do one after another.
type Treatment = blur(List<Axis>, Int) | bin | sample(Int) | mirror | normalize | scale

// Changes the shape to that of the result.
fn treated(recipe: Recipe, treatment: Treatment, edit shape: Shape) -> Recipe {
  match treatment {
    :blur(axes, width) => {
      smooth = blurred(recipe, axes.map(axis => (axis, Int(shape[Int(axis)]))), width)
      for axis in axes { shape[Int(axis)] -= width - 1 }
      smooth
    }
    :bin => {
      (shape[3], shape[4]) = (shape[3] / 2, shape[4] / 2)
      binned(recipe, 2 * shape[3], 2 * shape[4])
    }
    :sample(step) => {
      (shape[3], shape[4]) = (shape[3].ceil_div(step), shape[4].ceil_div(step))
      recipe.slice(:row, step: step).slice(:column, step: step)
    }
    :mirror => recipe.at_least(recipe.flip(:row))
    :normalize => recipe.divide(recipe.pick(:row, 0).pick(:column, shape[4] / 2)).convert(:uint16)
    :scale => recipe.multiply(Recipe.float(0.9)).convert(:uint16)
  }
}

fn any_treatment(edit rng: random.Rng, shape: Shape) -> Treatment {
  var axes = Axis.all.filter(axis => shape[Int(axis)] > 20)
  rng.shuffle(edit axes)
  match rng.below(9) {
    0..=3 if not axes.is_empty() =>
      :blur(axes.first_items(1 + rng.below(3)), [3, 5, 9][rng.below(3)])
    4 | 5 if min(shape[3], shape[4]) > 1 => :bin
    6 => :sample([2, 7, 64][rng.below(3)])
    7 => if rng.below(2) == 0 { :mirror } else { :normalize }
    else => :scale
  }
}

// How many pixels a pass's tasks read, over all of its tiles.
fn work_of(pass: Pass) -> Int {
  var tiles = 1, work = 0
  for i, length in pass.loops.lengths { tiles *= length.ceil_div(pass.loops.extents[i]) }
  for statement in code_of(pass).body {
    :task(task) = statement else continue
    var pixels = if task.action is :sum(terms) { terms.size } else { 2 }
    for extent in task.extents { pixels *= extent.length(pass.loops.tile()) }
    work += pixels * tiles
  }

  work
}

test "any chain of treatments takes about the work of its stages, and little code" (seed: u32) {
  var rng = random.new(seed), layout = usual_layout, recipe = raw(), staged_work = 0
  if rng.below(3) == 0 { rng.shuffle(edit layout) }
  var shape: Shape = if rng.below(2) == 0 { [1, 128, 1, 512, 512] } else { [1, 1, 2, 2048, 2048] }
  whole = hollow_machine(shape, layout)
  for _ in 0..1 + rng.below(9) {
    (treatment, machine) = (any_treatment(edit rng, shape), hollow_machine(shape, layout))
    var same = copy shape
    stage = machine.plan_uncut(treated(raw(), treatment, edit same), :uint16).plan
    staged_work += passes_of(stage).sum(pass => work_of(pass))
    recipe = treated(recipe, treatment, edit shape)
  }

  passes = passes_of(whole.plan_uncut(recipe, :uint16).plan)
  expect passes.sum(pass => work_of(pass)) <= 8 * staged_work
  for pass in passes {
    expect code_of(pass).body.size <= 50_000

    // A stage of the volume would hold two arrays of 64 MiB.
    expect register_bytes(pass) <= 128 << 20
  }
}

const plane: Shape = [1, 1, 1, 2048, 2048]
const volume: Shape = [1, 128, 1, 512, 512]

fn repeated(treatment: Treatment, count: Int, shape: Shape, start: Recipe = raw()) -> Recipe {
  var recipe = start, left = copy shape
  for _ in 0..count { recipe = treated(recipe, treatment, edit left) }
  recipe
}

fn ten_blurs() -> Recipe { repeated(:blur([:row, :column], 17), 10, plane) }

fn blurs_in_3d(count: Int, start: Recipe = raw()) -> Recipe {
  repeated(:blur([:depth, :row, :column], 9), count, volume, start)
}

test "recipes that run well in one pass store nothing" {
  ratio = repeated(:scale, 10, volume)
  (shape, recipe) = each(
    (plane, repeated(:bin, each(1, 2, 3), plane)),
    (plane, ten_blurs()),
    (plane, ten_blurs().slice(:row, 900, 908).slice(:column, 900, 908)),
    (plane, repeated(:blur([:row, :column], 5), 2, plane).slice(:row, step: 64)),
    (volume, blurs_in_3d(1, repeated(:scale, 1, volume))),
    (volume, ratio.slice(:depth, 0, 64).divide(ratio.slice(:depth, 64))),
    (volume, sum_of(List.filled_by(128, i => ratio.pick(:depth, i)))),
    (
      volume,
      sum_of(List.filled_by(50, i => ratio.pick(:depth, i).pick(:row, 9 * i).pick(:column, i))),
    ),
  )

  expect hollow_machine(shape).cost(recipe) == Cost { passes: 1, temporary_bytes: 0 }
}

test "each step that's stored is counted, with its pass" {
  (machine, second) = (hollow_machine(volume), blurs_in_3d(2))
  first_blur = Cost { passes: 2, temporary_bytes: 2 * 120 * 504 * 504 }
  view = raw().slice(:depth, 8, 120).slice(:row, 8, 504).slice(:column, 8, 504)
  expect machine.cost_of_write(view, second) == first_blur
  expect machine.cost(second).passes == 2

  smooth = ten_blurs()
  expect hollow_machine(plane).cost(smooth.divide(smooth.pick(:row, 900).pick(:column, 900)))
    == Cost { passes: 2, temporary_bytes: 2 * 1888 * 1888 }
}

test "blurs that a write stretches over many time points are stored" {
  var machine = hollow_machine(plane)
  machine.put("lapse", hollow_stack([100, 1, 1, 1888, 1888]))
  expect machine.cost_of_write(Recipe.input("lapse"), ten_blurs()).passes == 2
}

test "six blurs of a volume store under 300 MB, for one time point or for eight" {
  cost = hollow_machine([each(1, 8), 128, 1, 512, 512]).cost(blurs_in_3d(6))
  expect cost.passes == 6 and cost.temporary_bytes < 300_000_000
}

test "six blurs store under 300 MB in any order of the axes, though some sums take 32 bits" {
  axes = each([Axis.column, :row, :depth], [Axis.row, :depth, :column])
  cost = hollow_machine(volume).cost(repeated(:blur(axes, 9), 6, volume))
  expect cost.temporary_bytes < 300_000_000
}

test "a volume's steps are stored a band of rows at a time" {
  [short, tall] = [512, 5000].map(rows => {
    shape: Shape = [1, 128, 1, rows, 512]
    hollow_machine(shape).cost(repeated(:blur([:depth, :row, :column], 9), 6, shape))
  }) else panic("there are two")

  expect tall == short
}

test "what a run stores doesn't grow with time points that are worked out apart" {
  (smooth, first) = (blurs_in_3d(6), Recipe.input("first"))
  recipe = each(
    smooth,
    smooth.max_along(:depth),
    smooth.transpose(:time, each(Axis.depth, :color, :row, :column)),
    // Every time point needs these, which are stored as well.
    blurs_in_3d(6, raw().subtract(first.min_along(:column).min_along(:row)).convert(:uint16)),
    smooth.divide(blurs_in_3d(3, first).slice(:depth, 24).slice(:row, 24).slice(:column, 24)),
  )

  [few, many] = [8, 10_000].map(times => {
    var machine = hollow_machine([times, 128, 1, 512, 512])
    machine.put("first", hollow_stack(volume))
    machine.cost(recipe)
  }) else panic("there are two")

  expect many == few
}

test "any chain of treatments, less a mean background, stores one time point at most" (seed: u32) {
  var rng = random.new(seed), recipe = raw()
  var shape = if rng.below(2) == 0 { copy volume } else { copy plane }
  shape[0] = 1_000_000
  machine = hollow_machine(shape)
  for _ in 0..2 + rng.below(6) {
    recipe = treated(recipe, any_treatment(edit rng, with_length(shape, :time, 1)), edit shape)
    if rng.below(3) > 0 { continue }
    var background = raw().slice(:time, 0, 4).mean_along(:time)
    for axis in Axis.all[1..] { background = background.slice(axis, 0, shape[Int(axis)]) }
    recipe = recipe.subtract(background).convert(:uint16)
  }

  // That's each pass's array for one whole time point, in 32 bits.
  Cost { passes, temporary_bytes } = machine.cost(recipe.slice(:time, step: 1 + rng.below(3)))
  expect temporary_bytes <= passes * 4 * 128 * 512 * 512
}
