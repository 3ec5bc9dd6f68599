// A call measures only the stacks that it has to, and is judged as if it had measured them all.

import random
import ./bounds { Bounds }
import ./check { check }
import ./machine { Machine }
import ./recipe { Recipe }
import ./refusal { Refusal, RefusedWrite }
import ./shape { Axis }
import ./stack { PixelType, Stack }

const times = 8

// Its pixels are from `darkest` to 20 more.
fn put_any(edit machine: Machine, edit rng: random.Rng, name: Str, length: Int, darkest: Int) {
  pixel_type =
    [PixelType.uint8, :uint16, :int32, :int64][rng.below(if name == "raw" { 2 } else { 4 })]
  pixels = List.filled_by(length * 3, _ => u8(darkest + rng.below(21)))
  var converter = Machine()
  converter.put(name, Stack([(:time, length), (:column, 3)], :uint8(pixels)))
  machine.put(name, converter.run(Recipe.input(name), pixel_type))
}

// "raw" and "other" are time-lapses, and "flat" and "gain" are lines.
fn any_machine(edit rng: random.Rng, darkest: Int) -> Machine {
  var machine = Machine()
  for (name, length) in [("raw", times), ("other", times), ("flat", 1), ("gain", 1)] {
    put_any(edit machine, edit rng, name, length, darkest)
  }

  machine
}

// Corrects a time point of "raw". Whether that's safe turns only on the pixels of the other stacks.
fn any_correction(edit rng: random.Rng, t: Int) -> Recipe {
  (frame, flat) = (Recipe.input("raw").pick(:time, t), Recipe.input("flat"))
  var recipe = copy frame
  for _ in 0..1 + rng.below(3) {
    recipe = match rng.below(7) {
      0 => recipe.multiply(Recipe.integer(1 + rng.below(2000)))
      1 => recipe.multiply(Recipe.input("gain"))
      2 => recipe.floor_divide(Recipe.input("other").pick(:time, t))
      3 => recipe.floor_divide((copy frame).at_least(Recipe.integer(1)))
      4 => recipe.floor_divide((copy flat).max_along(:column).add(Recipe.input("gain")))
      5 => recipe.sum_filter([(Axis.column, 3)]).floor_divide(flat)
      else => recipe.floor_divide(flat)
    }
  }

  recipe
}

test "correcting one time point doesn't measure the others" (seed: u32) {
  var rng = random.new(seed)
  var machine = any_machine(edit rng, 1)
  recipe = any_correction(edit rng, 0)
  before = machine.plan_uncut(recipe).nodes.map(node => node.bounds)
  machine.write(Recipe.input("raw").slice(:time, 1), Recipe.integer(255))
  expect machine.plan_uncut(recipe).nodes.map(node => node.bounds) == before
}

test "a list that corrects each time point needs no more memory than its writes" (seed: u32) {
  var rng = random.new(seed)
  var machine = any_machine(edit rng, 1)
  writes = List.filled_by(times, t => {
    (Recipe.input("raw").pick(:time, t), any_correction(edit rng, t).convert(:uint8))
  })

  costs = writes.map(((view, recipe)) => Int(machine.cost_of_write(view, recipe).temporary_bytes))
  machine.memory_limit = costs.max() else 0
  expect machine.write_all(writes) succeeds
}

fn verdict(recipe: Recipe, names: [Text], stacks: [Stack], measured: Measurements) -> Refusal? {
  _ = check(recipe, names, stacks, measured) catch refusal { return refusal }
  none
}

test "any recipe is judged as if all of its inputs had been measured" (seed: u32) {
  var rng = random.new(seed), names = List<Text>(), stacks = List<Stack>(), all = Measurements()
  for i in 0..1 + rng.below(12) {
    pixels = List.filled_by(1 + rng.below(3), _ => (1 << rng.below(34)) - rng.below(3) / 2 * 2)
    names.push("stack {i}")
    stacks.push(Stack([(:time, pixels.size)], :int64(pixels)))
    all[i] = Bounds { low: pixels.min() else 0, high: pixels.max() else 0 }
  }

  var recipes = names.map(name => Recipe.input(name).pick(:time, 0))
  for _ in 0..30 {
    (a, b) = (copy recipes[recipes.size - 1], copy recipes[rng.below(recipes.size)])
    recipe = match rng.below(7) {
      0 => a.multiply(b)
      1 => a.subtract(b)
      2 => a.sum_filter([(Axis.row, 255)])
      3 => a.add(b.pick(:time, rng.below(2)))
      4 => b.floor_divide(a)
      else => a.floor_divide(b)
    }

    measured = measurements_for(recipe, names, stacks, Map(), [Scope.needed, :useful][rng.below(2)])
    refusal = verdict(recipe, names, stacks, all)
    expect verdict(recipe, names, stacks, measured) == refusal
    if refusal is none { recipes.push(recipe) }
  }
}

fn dim_machine() -> Machine {
  var machine = Machine()
  machine.put("spare", Stack([], :uint8([0])))
  machine.put("flat", Stack([], :uint8([2])))
  machine.put("raw", Stack([(:time, 3), (:column, 2)], :uint8([20, 24, 20, 22, 30, 30])))
  machine
}

fn scaled(t: Int, gain: Int) -> (Recipe, Recipe) {
  frame = Recipe.input("raw").pick(:time, t)
  (copy frame, frame.multiply(Recipe.integer(gain)).floor_divide(Recipe.input("flat")))
}

test "a refusal names the darkest if no pixel of the input could fit, and otherwise the brightest" {
  var machine = dim_machine()
  (view, recipe) = scaled(1, 100)
  expect machine.write(view, recipe) fails Refusal { reason: :does_not_fit(_, 1000), .. }
  expect machine.write_all([scaled(0, 1), scaled(1, 100)]) fails RefusedWrite {
    refusal: Refusal { reason: :does_not_fit(_, 1000), .. },
    ..,
  }

  // The first write leaves a pixel that would fit.
  expect machine.write_all([scaled(0, 0), scaled(1, 100)]) fails RefusedWrite {
    refusal: Refusal { reason: :does_not_fit(_, 1100), .. },
    ..,
  }
}

test "a stack that's mostly read is measured too, so that its steps are stored narrow" {
  sums = Recipe.input("raw").sum_filter([(:column, 3)])
  expect dim_machine().cost(sums.floor_divide(Recipe.input("flat"))).temporary_bytes == 6
}

test "what a write has measured is forgotten when that stack changes" {
  var machine = dim_machine()
  (flat, (view, recipe)) = (Recipe.input("flat"), scaled(0, 2))
  machine.write(view, recipe)
  match each("write", "put", "remove", "undo") {
    "write" => machine.write(flat, Recipe.integer(0))
    "put" => machine.put("flat", Stack([], :uint8([0])))
    "remove" => {
      _ = (machine.remove("spare"), machine.remove("flat"))
      machine.put("flat", Stack([], :uint8([0])))
    }
    else => {
      machine.write(flat, Recipe.integer(0))
      expect machine.write_all([
        (flat, Recipe.integer(2)),
        scaled(0, 2),
        scaled(0, 100),
      ]) fails RefusedWrite { position: 2, .. }
    }
  }

  expect machine.write(view, recipe) fails Refusal { reason: :may_divide_by_less_than_one, .. }
}

test "a refusal names the brightest if some values fit, unless any is too dark" {
  var machine = dim_machine()
  (view, recipe) = scaled(0, 22)
  expect machine.write(view, recipe) fails Refusal { reason: :does_not_fit(_, 264), .. }

  (_, wide) = scaled(0, 200)
  both = wide.subtract(Recipe.integer(2001))
  expect machine.write(view, both) fails Refusal { reason: :does_not_fit(_, -1), .. }
}
