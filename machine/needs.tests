// Shifted slices share their work, whatever is done with the result.

import random
import ./check { check }
import ./blurs { with_blurs_marked }
import ./plan { Plan, Target, plan_part }
import ./planning { code_of }
import ./recipe { Recipe }
import ./stack { Stack }

// Adds up five slices, which are so many pixels apart.
fn blurred(recipe: Recipe, axis: Axis, length: Int, gap: Int) -> Recipe {
  terms = List.filled_by(5, i => recipe.slice(axis, i * gap, length - (4 - i) * gap))
  var sum = terms[0]
  for term in terms[1..] { sum = sum.add(term) }
  sum.floor_divide(Recipe.integer(5))
}

// Planning reads no pixel, so the stack is given none.
fn plan_for(recipe: Recipe, shape: Shape, layout: [Int]) -> Plan {
  var stack = Stack { shape, strides: [0; axis_count], storage: :uint16([]) }, stride = 1
  for i in reverse layout { (stack.strides[i], stride) = (stride, stride * shape[i]) }
  names: List<Text> = ["raw"]
  nodes = with_blurs_marked(check(recipe, names, [stack]), Tuning {})
  plan_part(nodes, [stack], Target.blank(nodes[nodes.size - 1].shape, :int32), Tuning {})
}

test "blurs along any two axes share their work, in any layout, crop or projection" (seed: u32) {
  var rng = random.new(seed), layout = [0, 1, 2, 3, 4], axes = copy Axis.all
  rng.shuffle(edit layout)
  rng.shuffle(edit axes)
  var shape: Shape = [1; axis_count], recipe = Recipe.input("raw")
  for edit length in shape { length = [1, 3, 40][rng.below(3)] }
  for axis in axes[..2] { shape[Int(axis)] = 100 }
  for done in 0..6 {
    for axis in axes[..2] { recipe = blurred(recipe, axis, 100 - 4 * done, 1) }
  }

  for axis in axes[..2] {
    recipe = recipe.slice(axis, 3, 3 + [1, 2, 8, 15, 16, 70][rng.below(6)])
    if rng.below(4) == 0 { recipe = recipe.flip(axis) }
  }

  rng.shuffle(edit axes)
  for axis in axes[..rng.below(4)] { recipe = recipe.sum_along(axis) }

  plan = plan_for(recipe, shape, layout)
  tasks = plan.earlier.sum(stage => code_of(stage.pass).body.size) + code_of(plan.last).body.size
  expect tasks <= recipe.code.size
}

// The bytes of one core's tiles, for blurs of a plane whose slices are these distances apart.
fn tile_bytes(gaps: [Int]) -> Int {
  var recipe = Recipe.input("raw"), side = 4096
  for gap in gaps {
    recipe = blurred(blurred(recipe, :column, side, gap), :row, side, gap)
    side -= 4 * gap
  }

  registers = code_of(plan_for(recipe, [1, 1, 1, 4096, 4096], [0, 1, 2, 3, 4]).last).registers
  registers.sum(register => register.size * register.lane.bytes)
}

test "eight scales of a wavelet transform take less memory than their plane" {
  expect tile_bytes([1, 2, 4, 8, 16, 32, 64, 128]) < 2 * 4096 * 4096
}

test "blurs with any gaps take a few tiles, with a margin as wide as they reach" (seed: u32) {
  var rng = random.new(seed)
  gaps = List.filled_by(1 + rng.below(7), _ => 1 + rng.below(1 << rng.below(8)))
  reach = 4 * gaps.sum()
  Tuning { tile_size, max_height, .. } = Tuning {}
  expect tile_bytes(gaps) <= 16 * 4 * (tile_size + reach) * (max_height + reach)
}
