// Shifted slices share their work, whatever is done with the result.

import random
import /test/support/samples { shifted_sum }
import ./machine { Machine }
import ./plan { Plan }
import ./planning { code_of, hollow_machine, passes_of, register_bytes, usual_layout }
import ./recipe { Recipe }

// The mean of five slices, which are so many pixels apart.
fn mean_of_five(recipe: Recipe, axis: Axis, length: Int, gap: Int) -> Recipe {
  shifted_sum(recipe, axis, length, 5, gap).floor_divide(Recipe.integer(5))
}

// Storing steps would hide work that isn't shared, so the machine is made to find that too slow.
fn plan_without_stored_steps(take machine: Machine, recipe: Recipe) -> Plan {
  var tuned = machine
  tuned.tuning.max_slowdown = 1 << 30
  run = tuned.plan_uncut(recipe, :int32)
  expect not run.nodes.any(node => node.is_stored)
  run.plan
}

test "blurs along any two axes share their work, in any layout, crop or projection" (seed: u32) {
  var rng = random.new(seed), layout = usual_layout, axes = copy Axis.all
  rng.shuffle(edit layout)
  rng.shuffle(edit axes)
  var shape: Shape = [1; axis_count], recipe = Recipe.input("raw")
  for edit length in shape { length = [1, 3, 40][rng.below(3)] }
  for axis in axes[..2] { shape[Int(axis)] = 100 }
  for done in 0..6 {
    for axis in axes[..2] { recipe = mean_of_five(recipe, axis, 100 - 4 * done, 1) }
  }

  for axis in axes[..2] {
    recipe = recipe.slice(axis, 3, 3 + [1, 2, 8, 15, 16, 70][rng.below(6)])
    if rng.below(4) == 0 { recipe = recipe.flip(axis) }
  }

  rng.shuffle(edit axes)
  for axis in axes[..rng.below(4)] { recipe = recipe.sum_along(axis) }

  plan = plan_without_stored_steps(hollow_machine(shape, layout), recipe)
  expect passes_of(plan).sum(pass => code_of(pass).body.size) <= recipe.code.size
}

// The bytes of one core's tiles, for blurs of a plane whose slices are these distances apart.
fn tile_bytes(gaps: [Int]) -> Int {
  var recipe = Recipe.input("raw"), side = 4096
  for gap in gaps {
    recipe = mean_of_five(mean_of_five(recipe, :column, side, gap), :row, side, gap)
    side -= 4 * gap
  }

  // Nor may it store a step for having too many views.
  var machine = hollow_machine([1, 1, 1, 4096, 4096])
  machine.tuning.few_needs = 1 << 30
  register_bytes(plan_without_stored_steps(machine, recipe).last)
}

test "eight scales of a wavelet transform take less memory than their plane" {
  expect tile_bytes([1, 2, 4, 8, 16, 32, 64, 128]) < 2 * 4096 * 4096
}

test "blurs with any gaps take a few tiles, with a margin as wide as they reach" (seed: u32) {
  var rng = random.new(seed)
  gaps = List.filled_by(1 + rng.below(7), _ => 1 + rng.below(1 << rng.below(8)))
  reach = 4 * gaps.sum()
  Tuning { tile_size, max_height, .. } = Tuning {}
  expect tile_bytes(gaps) <= 16 * 4 * (tile_size + reach) * (max_height + reach)
}
