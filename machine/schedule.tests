import ./pass { Pass }
import ./planning { machine_of, passes_of }
import ./recipe { Recipe }
import ./shape { Axis }
import ./stack { Stack }

const standard: [(Axis, Int); 3] = [(:depth, 20), (:row, 50), (:column, 100)]

// The first pass that runs a recipe over one stack, named "raw", of 100,000 pixels.
fn first_pass(recipe: Recipe, axes: [(Axis, Int)]) -> Pass {
  machine = machine_of(Stack(axes, :uint8(List.filled(100_000, u8(0)))))
  passes_of(machine.plan_run(recipe, :int32).plan)[0]
}

// The first input's stride in each loop that runs, outermost first.
fn strides_read(pass: Pass, loops: Schedule) -> List<Int> {
  loops.nesting.filter(i => loops.lengths[i] > 1).map(i => pass.nest.loads[0].access.strides[i])
}

test "a stack that's read as it lies takes one loop" {
  pass = first_pass(Recipe.input("raw"), standard)
  loops = pass.loops
  expect strides_read(pass, loops) == [1] and loops.extents[loops.sides[0]] == Tuning {}.tile_size
}

test "however a stack is laid out and turned, it's read in the order of its memory" {
  var axes = standard
  axes.swap(each(0..3), 2)
  (a, b) = (each(Axis.all), each(Axis.all))
  pass = first_pass(Recipe.input("raw").transpose(a, b).transpose(:depth, each(Axis.all)), axes)
  loops = pass.loops
  expect strides_read(pass, loops).reversed().is_sorted()
  expect pass.nest.loads[0].access.strides[loops.sides[0]] == 1
}

test "a transposed tile is read along its lines and written along its columns" {
  pass = first_pass(Recipe.input("raw").transpose(:row, :column), standard)
  loops = pass.loops
  expect pass.nest.target.strides[loops.sides[1]] == 1 and loops.extents[loops.sides[1]] >= 32
}

test "a narrow crop fills its tiles with several lines" {
  loops = first_pass(Recipe.input("raw").slice(:column, 0, 32), standard).loops
  expect loops.extents[loops.sides[0]] == 32
    and loops.extents[loops.sides[1]] == Tuning {}.tile_size / 32
}

test "interleaved colors are read in the same tile" {
  pass = first_pass(Recipe.input("raw"), [(:row, 250), (:column, 200), (:color, 2)])
  loops = schedule(pass.nest, Tuning {})
  expect loops.sides[1] == Int(Axis.color) and loops.extents[loops.sides[1]] == 2
}

test "whichever axis is reduced, each line of a tile is read from consecutive pixels" {
  var axes = standard
  axes.swap(each(0..3), 2)
  axis = each(Axis.depth, :row, :column)
  pass = first_pass(Recipe.input("raw").sum_along(axis), axes)
  loops = pass.loops
  expect (pass.nest.fold is not none) == (axis == axes[2].0)
  expect pass.nest.loads[0].access.strides[loops.sides[0]] == 1
  expect strides_read(pass, loops).reversed().is_sorted()
}

test "a frame that's stretched over planes is used a strip at a time" {
  raw = Recipe.input("raw")
  pass = first_pass(raw.subtract(raw.pick(:depth, 0)), standard)
  expect pass.loops.strips is none
  expect schedule(pass.nest, Tuning { strip_bytes: 2000 }).strips
    == Strips { along: Int(Axis.column), length: 2048 }
}

test "a turned stack is still read in order when it's stretched over three colors" {
  pass = first_pass(Recipe.input("raw").transpose(:row, :column).broadcast(:color, 3), standard)
  expect strides_read(pass, pass.loops) == [5000, 0, 100, 1]
  expect pass.nest.loads[0].access.strides[pass.loops.sides[0]] == 1
}

test "a tile runs along the memory of every large input, however that's turned and stretched" {
  var axes = standard
  axes.swap(each(0..3), 2)
  raw = Recipe.input("raw")
  turned = raw.transpose(each(Axis.depth, :row, :column), each(Axis.row, :column))
  square = raw.slice(:depth, 0, 20).slice(:row, 0, 20).slice(:column, 0, 20)
  frame = square.pick(:depth, 0).transpose(:row, :column)
  recipe = each(turned.broadcast(each(Axis.time, :color), each(3, 40)), square.add(frame))
  nest = first_pass(recipe, axes).nest
  loops = schedule(nest, Tuning { strip_bytes: 100, tile_size: 16, min_width: 16 })
  for load in nest.loads {
    shortest = load.access.strides.filter(stride => stride != 0).min()
    expect loops.sides.any(i => load.access.strides[i] == shortest and loops.extents[i] >= 16)
  }
}
