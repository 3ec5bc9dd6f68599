// Any calls at all, with any numbers, are either planned or refused. None may make a guard fail.

import random
import ./machine { Machine }
import ./recipe { Recipe }
import ./shape { Axis }
import ./stack { PixelType, Stack }

const numbers = [
  0,
  1,
  2,
  3,
  16,
  17,
  1000,
  1 << 16,
  1 << 24,
  (1 << 31) - 1,
  1 << 32,
  1 << 44,
  (1 << 47) + 1,
  1 << 48,
  1 << 62,
  Int.max_value(),
  -1,
  Int.min_value(),
]

fn any_number(edit rng: random.Rng) -> Int { numbers[rng.below(1 + rng.below(numbers.size))] }

fn any_length(edit rng: random.Rng) -> Int { numbers[rng.below(numbers.size)] }

fn any_width(edit rng: random.Rng) -> Int { [any_number(edit rng), 3, 255][rng.below(3)] }

fn any_call(edit rng: random.Rng, a: Recipe, b: Recipe) -> Recipe {
  (axis, other) = (Axis.all[rng.below(5)], Axis.all[rng.below(5)])
  match rng.below(22) {
    0 => a.slice(axis, any_number(edit rng), step: any_length(edit rng))
    1 => a.slice(axis, any_number(edit rng), any_length(edit rng))
    2 => a.pick(axis, any_length(edit rng))
    3 => a.flip(axis)
    4 => a.transpose(axis, other)
    5..=7 => a.broadcast(axis, any_length(edit rng))
    8 => a.add(b)
    9 => a.multiply(b)
    10 => a.divide(b)
    11 => a.floor_divide(b.at_least(Recipe.integer(any_length(edit rng))))
    12 => a.convert(PixelType.all[rng.below(5)])
    13 => a.max_along(axis)
    14 => a.sum_along(axis)
    15 => a.mean_along(axis).subtract(a)
    16 => {
      (shift, length) = (any_number(edit rng), any_length(edit rng))
      a.slice(axis, 0, length).add(a.slice(axis, shift, length.saturating_add(shift)))
    }
    17 => a.mean_filter([(axis, any_width(edit rng)), (other, any_width(edit rng))])
    18 => a.subtract(a.min_filter([(axis, any_width(edit rng))]))
    19 => a.median_filter([(axis, any_width(edit rng)), (other, 3)])
    20 => a.median_along(axis)
    else => a.subtract(Recipe.integer(any_length(edit rng)))
  }
}

test "a recipe of any size is planned or refused" (seed: u32) {
  var rng = random.new(seed), machine = Machine()
  machine.put("plane", Stack([(:row, 20), (:column, 20)], :uint16(List.filled(400, u16(9)))))
  machine.put("ends", Stack([(:depth, 2)], :int64([Int.min_value(), Int.max_value()])))
  plane = Recipe.input("plane")
  var accepted: List<Recipe> = [plane, Recipe.input("ends"), Recipe.integer(1)]
  for _ in 0..60 {
    recent = accepted[accepted.size - 1 - rng.below(min(accepted.size, 3))]
    recipe = any_call(edit rng, recent, accepted[rng.below(accepted.size)])
    cost = machine.cost(recipe) catch _ { continue }
    expect cost.passes >= 1 and cost.temporary_bytes >= 0

    // Once it's reduced, it can be written.
    reduced = recipe.max_along(:time).max_along(:depth).max_along(:color)
    _ = machine.cost_of_write(plane, reduced) catch refusal {
      expect refusal.reason is :mismatch(:row | :column, _, 20)
    }

    // A reduction or a filter might take days, but any other recipe's last pixel can be found.
    if not recipe.code.any(instruction => instruction is :reduce(_, _, _) | :filter(_, _)) {
      var corner = copy recipe
      for axis in Axis.all { corner = corner.flip(axis).pick(axis, 0) }
      expect machine.run(corner, :float32).pixels().count() == 1
    }

    accepted.push(recipe)
  }
}

test "a filter reaches past the ends of the longest axis that there can be" {
  blurred = Recipe.integer(7).broadcast(:row, 1 << 48).max_filter([(:row, 3)])
  twice = blurred.sum_filter([(:row, 255)])
  machine = Machine()
  expect machine.cost(twice) succeeds
  expect machine.cost(twice.slice(:row, 0, 2).add(twice.flip(:row).slice(:row, 0, 2))) succeeds
  expect machine.run(twice.pick(:row, each(0, (1 << 48) - 1)), :int32).at() == 7.0 * 255.0
}
