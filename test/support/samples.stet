// Made-up stacks and recipes, for the scripts in test/ and for the tests of plans. What each script
// expects of them is its own plain formula.

import stacks { Axis, Machine, Recipe, Stack }

// Noise of 12 bits, as a camera might give.
pub fn noise(address: Int) -> Int {
  mixed = u32.wrap(address) *% 2_654_435_761
  Int(((mixed ^ (mixed >> 15)) *% 2_246_822_519) >> 20)
}

// The axes of so many square planes.
pub fn lapse(times: Int, side: Int) -> List<(Axis, Int)> {
  [(:time, times), (:row, side), (:column, side)]
}

// A stack of 16 bits, whose pixel at address i is `base + i % period`.
pub fn ramp(axes: [(Axis, Int)], base: Int, period: Int) -> Stack {
  stack_by(axes, i => base + i % period)
}

pub fn noisy(axes: [(Axis, Int)]) -> Stack { stack_by(axes, noise) }

// A machine whose one stack, "raw", is noise.
pub fn noisy_machine(axes: [(Axis, Int)]) -> Machine {
  var machine = Machine()
  machine.put("raw", noisy(axes))
  machine
}

fn stack_by(axes: [(Axis, Int)], pixel_at: fn(Int) -> Int) -> Stack {
  var count = 1
  for (_, length) in axes { count *= length }
  Stack(axes, :uint16(List.filled_by(count, i => u16(pixel_at(i)))))
}

pub fn raw() -> Recipe { Recipe.input("raw") }

pub fn square(width: Int) -> List<(Axis, Int)> { [(:row, width), (:column, width)] }

pub fn sum_of(terms: [Recipe]) -> Recipe {
  var sum = copy terms[0]
  for term in terms[1..] { sum = sum.add(term) }
  sum
}

// Adds up `width` slices, which are `gap` pixels apart, of an axis that has this length.
pub fn shifted_sum(recipe: Recipe, axis: Axis, length: Int, width: Int, gap: Int = 1) -> Recipe {
  kept = length - (width - 1) * gap
  sum_of(List.filled_by(width, i => (copy recipe).slice(axis, i * gap, i * gap + kept)))
}

// A box blur along some axes, which had these lengths before the blurs that are already `done`.
pub fn blurred(recipe: Recipe, axes: [(Axis, Int)], width: Int, done: Int = 0) -> Recipe {
  var sum = copy recipe
  for (axis, length) in axes {
    sum = shifted_sum(sum, axis, length - done * (width - 1), width)
  }

  sum.floor_divide(Recipe.integer(width.pow(axes.size)))
}

// The mean of each 2 × 2 pixels. Give an even `height` or `width` to leave out an odd last line.
pub fn binned(recipe: Recipe, height: Int? = none, width: Int? = none) -> Recipe {
  corners = List.filled_by(4, i => {
    (copy recipe).slice(:row, i / 2, height, 2).slice(:column, i % 2, width, 2)
  })

  sum_of(corners).floor_divide(Recipe.integer(4))
}
