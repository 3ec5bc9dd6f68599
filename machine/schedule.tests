import ./check { check }
import ./lower { Target, lower, lower_reduction }
import ./recipe { Recipe }
import ./shape { Axis }
import ./stack { Stack }

const standard: [(Axis, Int); 3] = [(:depth, 20), (:row, 50), (:column, 100)]

// The pass that runs a recipe over one stack, named "raw", of 100,000 pixels.
fn pass_for(recipe: Recipe, axes: [(Axis, Int)]) -> Pass {
  stacks = [Stack(axes, :uint8(List.filled(100_000, u8(0))))]
  names: List<Text> = ["raw"]
  nodes = check(recipe, names, stacks)
  root = nodes[nodes.size - 1]
  target = Target.blank(root.shape, :int32)
  if root.work is :reduce(_, _, _) { return lower_reduction(nodes, stacks, target, Tuning {}) }
  lower(nodes, stacks, target, Tuning {})
}

// The step that the first input takes in each loop that runs, outermost first.
fn steps_read(pass: Pass, loops: Schedule) -> List<Int> {
  loops.order.filter(i => loops.lengths[i] > 1).map(i => pass.loads[0].access.strides[i])
}

test "a stack that's read as it lies takes one loop" {
  pass = pass_for(Recipe.input("raw"), standard)
  loops = schedule(pass, Tuning {})
  expect steps_read(pass, loops) == [1] and loops.extents[loops.across] == 2048
}

test "however a stack is laid out and turned, it's read in the order of its memory" {
  var axes = standard
  axes.swap(each(0..3), 2)
  (a, b) = (each(Axis.all), each(Axis.all))
  pass = pass_for(Recipe.input("raw").transpose(a, b).transpose(:depth, each(Axis.all)), axes)
  loops = schedule(pass, Tuning {})
  expect steps_read(pass, loops).reversed().is_sorted()
  expect pass.loads[0].access.strides[loops.across] == 1
}

test "a transposed tile is read along its lines and written along its columns" {
  pass = pass_for(Recipe.input("raw").transpose(:row, :column), standard)
  loops = schedule(pass, Tuning {})
  expect pass.target.strides[loops.down] == 1 and loops.extents[loops.down] >= 32
}

test "a narrow crop fills its tiles with several lines" {
  loops = schedule(pass_for(Recipe.input("raw").slice(:column, 0, 32), standard), Tuning {})
  expect loops.extents[loops.across] == 32 and loops.extents[loops.down] == 64
}

test "interleaved colors are read in the same tile" {
  pass = pass_for(Recipe.input("raw"), [(:row, 250), (:column, 200), (:color, 2)])
  loops = schedule(pass, Tuning {})
  expect loops.down == Int(Axis.color) and loops.extents[loops.down] == 2
}

test "whichever axis is reduced, each line of a tile is read from consecutive pixels" {
  var axes = standard
  axes.swap(each(0..3), 2)
  axis = each(Axis.depth, :row, :column)
  pass = pass_for(Recipe.input("raw").sum_along(axis), axes)
  loops = schedule(pass, Tuning {})
  expect (pass.fold is not none) == (axis == axes[2].0)
  expect pass.loads[0].access.strides[loops.across] == 1
  expect steps_read(pass, loops).reversed().is_sorted()
}
