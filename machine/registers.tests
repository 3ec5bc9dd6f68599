// The cost leaves out each core's tiles, so they have to stay small whatever a recipe reads.

import random
import ./pass { Pass }
import ./planning { code_of, hollow_machine, hollow_stack, passes_of, register_bytes, usual_layout }
import ./recipe { Recipe }
import ./script { Script }
import ./shape { Axis, Shape }

// The passes for the whole result of a recipe, over a stack "raw" and a plane "flat".
fn passes_over(recipe: Recipe, shape: Shape, layout: [Int]) -> List<Pass> {
  var machine = hollow_machine(shape, layout)
  machine.put("flat", hollow_stack([1, 1, 1, shape[3], shape[4]], layout))
  passes_of(machine.plan_uncut(recipe, :float32).plan)
}

// The most that one core's registers take in any pass.
fn most_bytes(recipe: Recipe, shape: Shape, layout: [Int]) -> Int {
  passes_over(recipe, shape, layout).map(pass => register_bytes(pass)).max() else 0
}

fn any_layout(edit rng: random.Rng) -> List<Int> {
  var layout: List<Int> = usual_layout.list()
  if rng.below(3) == 0 { rng.shuffle(edit layout) }
  layout
}

fn corrected(take recipe: Recipe, kind: Int) -> Recipe {
  flat = Recipe.input("flat")
  match kind {
    0 => recipe
    1 => recipe.divide(flat)
    2 => recipe.subtract(Recipe.integer(100)).multiply(flat)
    else => recipe.divide(flat.subtract(flat.min_along(:row)))
  }
}

// The terms are taken in any order, from either side, and once or twice.
fn any_total(edit rng: random.Rng, take terms: List<Recipe>) -> Recipe {
  var order = terms, total = Recipe.integer(0)
  if rng.below(2) == 0 { rng.shuffle(edit order) }
  is_first = rng.below(3) == 0
  for term in order {
    total = if is_first { (copy term).at_least(total) } else { total.add(term) }
  }

  if rng.below(2) == 0 {
    for term in order { total = total.subtract(term) }
  }

  match rng.below(4) {
    0 => total.max_along(Axis.all[3 + rng.below(2)])
    1 => (copy total).add(total.flip(:row))
    else => total
  }
}

// Returns a total of a time-lapse's frames, and its shape.
fn any_frames(edit rng: random.Rng) -> (Recipe, Shape) {
  (times, drift, kind) = (100 + rng.below(100), 1 << rng.below(9), rng.below(4))
  (is_picked_first, raw) = (rng.below(2) == 0, Recipe.input("raw"))
  frames = List.filled_by(times, t => {
    frame = if is_picked_first {
      corrected((copy raw).pick(:time, t), kind)
    } else {
      corrected(copy raw, kind).pick(:time, t)
    }

    (y, x) = (rng.below(drift), drift * t / times)
    frame.slice(:row, y, y + 1792).slice(:column, x, x + 1792)
  })

  (any_total(edit rng, frames), [times, 1 + rng.below(2) * 40, 1 + rng.below(2), 2048, 2048])
}

test "the frames of a time-lapse take few tiles, however they're aligned and combined" (seed: u32) {
  set_time_limit(120s)
  var rng = random.new(seed)
  (total, shape) = any_frames(edit rng)
  expect most_bytes(total, shape, any_layout(edit rng)) <= 16 << 20
}

// Each core lays the code out in cues, which take over 100 bytes each.
test "the code for those frames is laid out in few cues, and prefetches little" (seed: u32) {
  set_time_limit(120s)
  var rng = random.new(seed)
  (total, shape) = any_frames(edit rng)
  for pass in passes_over(total, shape, any_layout(edit rng)) {
    expect Script(code_of(pass), pass.loops.tile()).body.size
      <= 20_000 + 16 * code_of(pass).body.size
    expect code_of(pass).fetches.sum(fetch => fetch.offsets.size) <= 1 << 17
  }
}

// What README.md allows a core, if views that lie side by side share a tile with wide margins.
const with_margins = 64 << 20

test "the blocks of large planes take few tiles, whether they overlap or not" (seed: u32) {
  set_time_limit(120s)
  var rng = random.new(seed)
  (side, kind) = ([64, 128, 200][rng.below(3)], rng.below(4))
  (times, spacing) = (1 + rng.below(3), side - rng.below(2) * rng.below(side / 2))
  blocks = List.filled_by(times * 20 * 20, i => {
    (t, y, x) = (i % times, i / times / 20 * spacing, i / times % 20 * spacing)
    plane = corrected(Recipe.input("raw").pick(:time, t), kind)
    plane.slice(:row, y, y + side).slice(:column, x, x + side)
  })

  shape: Shape = [times, 1, 1, 4096, 4096]
  expect most_bytes(any_total(edit rng, blocks), shape, any_layout(edit rng)) <= with_margins
}

test "a plane of any size that's folded onto itself again and again takes few tiles" (seed: u32) {
  var rng = random.new(seed), recipe = corrected(Recipe.input("raw"), rng.below(4))
  shape: Shape = [1, 1, 1, 1 << (8 + rng.below(8)), 1 << (8 + rng.below(8))]
  (smallest, overlap) = (1 << rng.below(8), rng.below(2))
  var left = copy shape
  while max(left[3], left[4]) > smallest + 2 {
    axis = if left[3] > left[4] { Axis.row } else { Axis.column }
    (length, kept) = (left[Int(axis)], left[Int(axis)] / 2 + overlap)
    recipe = (copy recipe).slice(axis, 0, kept).at_least(recipe.slice(axis, length - kept))
    left[Int(axis)] = kept
  }

  expect most_bytes(recipe, shape, any_layout(edit rng)) <= with_margins
}
