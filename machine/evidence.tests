// A call measures only the stacks that it has to, and is judged as if it had measured them all.

import random
import ./machine { Machine }
import ./recipe { Recipe }
import ./shape { Axis }
import ./stack { PixelType, Stack }

const times = 8

// Its pixels are from `darkest` to 20 more.
fn put_any(edit machine: Machine, edit rng: random.Rng, name: Str, length: Int, darkest: Int) {
  pixel_type =
    [PixelType.uint8, :uint16, :int32, :int64][rng.below(if name == "raw" { 2 } else { 4 })]
  pixels = List.filled_by(length * 3, _ => u8(darkest + rng.below(21)))
  var converter = Machine()
  converter.put(name, Stack([(:time, length), (:column, 3)], :uint8(pixels)))
  machine.put(name, converter.run(Recipe.input(name), pixel_type))
}

// "raw" and "other" are time-lapses, and "flat" and "gain" are lines.
fn any_machine(edit rng: random.Rng, darkest: Int) -> Machine {
  var machine = Machine()
  for (name, length) in [("raw", times), ("other", times), ("flat", 1), ("gain", 1)] {
    put_any(edit machine, edit rng, name, length, darkest)
  }

  machine
}

// Corrects a time point of "raw". Whether that's safe turns only on the pixels of the other stacks.
fn any_correction(edit rng: random.Rng, t: Int) -> Recipe {
  (frame, flat) = (Recipe.input("raw").pick(:time, t), Recipe.input("flat"))
  var recipe = copy frame
  for _ in 0..1 + rng.below(3) {
    recipe = match rng.below(7) {
      0 => recipe.multiply(Recipe.integer(1 + rng.below(2000)))
      1 => recipe.multiply(Recipe.input("gain"))
      2 => recipe.floor_divide(Recipe.input("other").pick(:time, t))
      3 => recipe.floor_divide((copy frame).at_least(Recipe.integer(1)))
      4 => recipe.floor_divide((copy flat).max_along(:column).add(Recipe.input("gain")))
      5 => recipe.sum_filter([(Axis.column, 3)]).floor_divide(flat)
      else => recipe.floor_divide(flat)
    }
  }

  recipe
}

test "correcting one time point doesn't look at the others" (seed: u32) {
  var rng = random.new(seed)
  var machine = any_machine(edit rng, 1)
  recipe = any_correction(edit rng, 0)
  before = machine.marked(recipe).nodes.map(node => node.bounds)
  machine.write(Recipe.input("raw").slice(:time, 1), Recipe.integer(255))
  expect machine.marked(recipe).nodes.map(node => node.bounds) == before
}

test "so a list of such corrections needs no more memory than its writes" (seed: u32) {
  var rng = random.new(seed)
  var machine = any_machine(edit rng, 1)
  writes = List.filled_by(times, t => {
    (Recipe.input("raw").pick(:time, t), any_correction(edit rng, t).convert(:uint8))
  })

  costs = writes.map(((view, recipe)) => Int(machine.cost_of_write(view, recipe).temporary_bytes))
  machine.memory_limit = costs.max() else 0
  expect machine.write_all(writes) succeeds
}
