import /test/support/samples { blurred }
import ./machine { Machine }
import ./planning { code_of, hollow_machine }
import ./recipe { Recipe }

const side = 200

// So many box blurs of a plane, each along its columns and then its rows.
fn blurs(count: Int, width: Int) -> Recipe {
  var recipe = Recipe.input("raw")
  for done in 0..count {
    recipe = blurred(recipe, [(:column, side), (:row, side)], width, done)
  }

  recipe
}

fn plane() -> Machine { hollow_machine([1, 1, 1, side, side]) }

// The size of the code for a recipe that takes one pass.
fn statements_for(recipe: Recipe) -> Int {
  plan = plane().plan_run(recipe, :int32).plan
  expect plan.earlier.is_empty()
  code_of(plan.last).body.size
}

test "a chain of blurs is worked out once, whichever way it's projected" {
  (smooth, axis) = (blurs(10, 5), each(Axis.row, :column))

  // A projection is one more statement, but the last division waits until the brightest is found.
  (projected, more) = each((smooth.max_along(axis), 0), (smooth.sum_along(axis), 1))
  [stage] = plane().plan_run(projected, :int32).plan.earlier else panic("the projection is stored")
  expect stage.pass.nest.loads.size == 1
  expect code_of(stage.pass).body.size <= statements_for(smooth) + more

  // Its lines still run along memory.
  expect stage.pass.loops.sides[0] == Int(Axis.column)
}

test "a projection of a narrow blur takes no temporary array" {
  expect plane().cost(blurs(1, 4).max_along(:row)).passes == 1
  expect plane().cost(blurs(1, 5).max_along(:row)).temporary_bytes == 4 * (side - 4)
}

test "a small crop of a chain of blurs takes no more code than the whole plane" {
  smooth = blurs(5, 5)
  crop = smooth.slice(:row, 100, 108).slice(:column, 100, 108)
  expect statements_for(crop) <= statements_for(smooth) + 1
}

test "a blur is found behind a transpose, and only along its own axis" {
  smooth = blurs(1, 5).pick(:column, 7).transpose(:row, :depth).broadcast(:time, 2)
  nodes = plane().plan_run(smooth).nodes
  expect offset_axes(nodes).last() == [false, true, false, false, false]
}
