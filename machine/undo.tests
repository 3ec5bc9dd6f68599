// Lists of writes that may well be refused, beside the same writes made one at a time.

import ./machine { Machine }
import ./model { Point, changed, points }
import ./recipe { Recipe }
import ./refusal { RefusedWrite }
import ./samples { Lab, Sample }
import ./shape { Axis }
import ./stack { PixelType }

// Its pixels are bytes from 0 to 120, so whether a write is accepted often turns on a few of them.
fn new_dim_stack(edit lab: Lab, lengths: Point) -> Sample {
  stack = lab.new_input(lengths, [PixelType.uint8, :uint8, :uint16, :float32][lab.below(4)])
  darkest = lab.below(2) * 20
  pixels = points(lengths).map(_ => u8(darkest + lab.below(101)))
  lab.machine.put("dim", Stack(Axis.all.map(axis => (axis, lengths[Int(axis)])), :uint8(pixels)))
  lab.machine.write(stack.recipe, Recipe.input("dim"))
  stack
}

fn any_write(edit lab: Lab, stacks: [Sample]) -> (Recipe, Recipe) {
  var inner = copy stacks[0].expected.lengths
  for edit length in inner { length -= lab.below(2) * lab.below(length) }
  view = lab.any_view(stacks[lab.below(stacks.size)], inner).recipe
  other = stacks[lab.below(stacks.size)]
  part = lab.any_view(other, inner).recipe
  number = Recipe.integer(lab.below(3) * lab.below(128))
  recipe = match lab.below(12) {
    0 => number
    1 => part.flip(Axis.all[lab.below(5)])
    2 => part.add(view)
    3 => part.add(number)
    4 => part.subtract(part.min_along(Axis.all[lab.below(5)]))
    5 => number.floor_divide(part)
    6 => lab.any_view(lab.any_filter(other), inner).recipe.add(number)
    7 => lab.shifted(other, inner).recipe.add(lab.shifted(other, inner).recipe)
    8 => part.add(other.recipe.max_along(:time).max_along(:row).pick(:column, 0))
    9 => return (if lab.below(4) == 0 { view.floor_divide(part) } else { view }, part)
    else => part.add(number).convert(:uint8)
  }

  (view, recipe)
}

fn any_list(edit lab: Lab) -> List<(Recipe, Recipe)> {
  lengths = lab.any_lengths()
  stacks = List.filled_by(1 + lab.below(3), _ => new_dim_stack(edit lab, lengths))
  List.filled_by(lab.below(9), _ => any_write(edit lab, stacks))
}

fn refusal_in_turn(edit machine: Machine, writes: [(Recipe, Recipe)]) -> RefusedWrite? {
  for position, (view, recipe) in writes {
    machine.write(view, recipe) catch refusal { return RefusedWrite { position, refusal } }
  }

  none
}

fn refusal_at_once(edit machine: Machine, writes: [(Recipe, Recipe)]) -> RefusedWrite? {
  machine.write_all(writes) catch refused { return refused }
  none
}

fn have_same_pixels(a: Machine, b: Machine) -> Bool {
  [0, 1, 2].all(i => a.get("stack {i}")?.pixels() == b.get("stack {i}")?.pixels())
}

test "one pixel that an earlier write leaves is noticed, wherever a recipe reads it" (seed: u32) {
  var lab = Lab(seed)
  lengths = lab.any_lengths()
  stack = lab.new_input(lengths, :uint8)
  lab.machine.write(stack.recipe, Recipe.integer(0))
  var inner = copy lengths
  for edit length in inner { length -= lab.below(2) * lab.below(length) }
  other = match lab.below(5) {
    0 => lab.any_filter(stack)
    1 => lab.any_reduction(stack, lab.below(5))
    2 => lab.any_filter(lab.any_view(stack, inner))
    else => stack
  }

  var sum = lab.any_view(stack, inner).recipe
  for _ in 0..lab.below(3) { sum = sum.add(lab.shifted(stack, inner).recipe) }
  var narrow = copy inner
  for i, length in other.expected.lengths { narrow[i] = min(inner[i], length) }
  sum = sum.add(lab.shifted(other, narrow).recipe)

  // It fits just if it reads nothing but zeros.
  probe = (lab.shifted(stack, inner).recipe, sum.convert(:uint16).multiply(Recipe.integer(256)))
  for _ in 0..20 {
    writes = [(lab.shifted(stack, [1; 5]).recipe, Recipe.integer(255)), probe]
    var in_turn = copy lab.machine, at_once = copy lab.machine
    expect refusal_at_once(edit at_once, writes) == refusal_in_turn(edit in_turn, writes)
  }
}

test "a list does what its writes do in turn, or has the first refusal and does nothing" (
  seed: u32,
) {
  var lab = Lab(seed)
  for _ in 0..10 {
    lab.inputs.clear()
    writes = any_list(edit lab)
    var in_turn = copy lab.machine, at_once = copy lab.machine
    refused = refusal_in_turn(edit in_turn, writes)
    expect refusal_at_once(edit at_once, writes) == refused
    expect have_same_pixels(at_once, if refused is none { in_turn } else { lab.machine })
  }
}

// Any filter, median or projection within a part, which may give values that the stack can't hold.
fn any_neighbors(edit lab: Lab, part: Sample) -> Sample {
  other = if lab.below(3) == 0 {
    lab.any_reduction(part, lab.below(5))
  } else {
    lab.any_filter(part)
  }

  if other.expected.is_whole() { other } else { other.convert(:int32) }
}

test "writes that each keep to their own slices need no copy, in any order" (seed: u32) {
  var lab = Lab(seed)
  (axis, count, thickness) = (lab.below(5), 2 + lab.below(4), 1 + lab.below(4))
  lengths = changed(lab.any_lengths(), axis, count * thickness)
  stack = new_dim_stack(edit lab, lengths)
  var writes = List.filled_by(count, i => {
    slices = stack.box(changed([0; 5], axis, i * thickness), changed(lengths, axis, thickness))
    recipe = any_neighbors(edit lab, slices).recipe.subtract(slices.recipe).add(slices.recipe)

    // Windows that go past the ends of the slices take nothing from beyond them.
    (along, kept) = (Axis.all[axis], 1 + lab.below(thickness))
    (slices.recipe.slice(along, 0, kept), recipe.slice(along, 0, kept))
  })

  lab.rng.shuffle(edit writes)
  costs = writes.map(((view, recipe)) => lab.machine.cost_of_write(view, recipe).temporary_bytes)
  lab.machine.memory_limit = Int(costs.max() else 0)
  var in_turn = copy lab.machine, at_once = copy lab.machine
  refused = refusal_in_turn(edit in_turn, writes)
  expect refusal_at_once(edit at_once, writes) == refused
  expect have_same_pixels(at_once, if refused is none { in_turn } else { lab.machine })
}
