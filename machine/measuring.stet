// Measures stacks, which is to find their darkest and brightest pixels, and chooses the ones that a
// recipe is judged by. The darkest and brightest of a result are its extremes, and aren't found
// here.
//
// If pixel types can't show that a recipe is safe, its verdict is that of measuring every input.
// But that reads them whole, and one write may touch little of a stack. Measuring only narrows
// bounds, so the verdict is known as soon as it's accepted, or is refused for inputs that have been
// measured.

import ./bounds { measured_bounds }
import ./check { Measurements, Node, are_true, check_until_refused }
import ./part { Part }
import ./recipe { Instruction, Recipe }
import ./refusal { Reason }
import ./stack { Stack }

// What's measured if anything has to be. A stack that's mostly read anyway is `useful`, since its
// values may turn out to fit narrower lanes and arrays.
pub type Scope = needed | useful | all

// Each round checks the recipe again, so one that's still in doubt then has every input measured.
const max_rounds = 8

// Those that are `remembered` aren't measured again.
pub fn measurements_for(
  recipe: Recipe,
  names: [Text],
  stacks: [Stack],
  remembered: Measurements,
  scope: Scope,
) -> Measurements {
  proved require are_true(remembered, stacks)
  claim are_true(result, stacks)

  var measured = Measurements()
  for _ in 0..max_rounds {
    (nodes, reason) = check_until_refused(recipe, names, stacks, measured)
    if reason is none {
      if measured.is_empty() or scope is :needed { return measured }
      if scope is :all { break }
      measure_each(edit measured, mostly_read(nodes, stacks), stacks, remembered)
      return measured
    }

    // The smallest go first, and are often enough.
    suspects = pixels_read(nodes, operands_in_doubt(recipe.code[nodes.size], reason))
      .keys()
      .filter(stack => not measured.has(stack) and stacks[stack].storage is not :float32(_))
    least = suspects.map(stack => stacks[stack].storage.count()).min() else return measured
    smallest = suspects.filter(stack => stacks[stack].storage.count() == least)
    measure_each(edit measured, smallest, stacks, remembered)
  }

  measure_each(
    edit measured,
    recipe.inputs().filter_map(name => names.find(name)),
    stacks,
    remembered,
  )
  measured
}

// Keeps some measurements for as long as their stacks don't change.
pub inline fn remember(edit remembered: Measurements, measured: Measurements) {
  for stack, bounds in measured { remembered[stack] = bounds }
}

fn measure_each(
  edit measured: Measurements,
  positions: [Size],
  stacks: [Stack],
  remembered: Measurements,
) {
  proved require are_true(measured, stacks) and are_true(remembered, stacks)
  claim are_true(measured, stacks)

  for stack in positions {
    if measured.has(stack) { continue }
    measured[stack] =
      remembered.get(stack) else measured_bounds(stacks[stack].storage) else continue
  }
}

// The operands whose bounds had an instruction refused, if any did.
fn operands_in_doubt(instruction: Instruction, reason: Reason?) -> List<Size> {
  match (reason, instruction) {
    (some(:may_divide_by_less_than_one), :combine(_, _, divisor)) => [divisor]
    (some(:may_overflow), :combine(_, a, b)) => [a, b]
    (some(:may_overflow), :reduce(_, of, _) | :filter(_, of)) => [of]
    else => []
  }
}

fn mostly_read(nodes: [Node], stacks: [Stack]) -> List<Size> {
  pixels_read(nodes, [nodes.size - 1]).filter_map((stack, count) => {
    if 2.0 * count >= F64(stacks[stack].storage.count()) { some(stack) } else { none }
  })
}

// The stacks that go into some nodes, and about how many of their pixels do.
fn pixels_read(nodes: [Node], results: [Size]) -> Map<Size, F64> {
  var wanted = List.filled(nodes.size, 0.0), counts = Map<Size, F64>()
  for result in results { wanted[result] = F64.infinity() }
  for position, node in reverse nodes {
    count = min(wanted[position], Part { shape: node.shape }.pixel_count())
    if count == 0.0 { continue }
    match node.work {
      :input(stack) => counts[stack] = count
      :integer(_) | :float(_) => {}
      :reduce(_, of, axis) | :filter(:median_along(axis), of) => {
        wanted[of] += count * F64(nodes[of].shape[Int(axis)])
      }
      :view(of, _) | :convert(of, _) | :filter(_, of) => wanted[of] += count
      :combine(_, a, b) => for of in [a, b] { wanted[of] += count }
    }
  }

  counts
}
