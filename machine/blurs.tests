import ./check { check }
import ./plan { Plan, Target, plan_part }
import ./planning { code_of }
import ./recipe { Recipe }
import ./stack { Stack }

const side = 200

// So many box blurs of a plane, each along its columns and then its rows.
fn blurs(count: Int, width: Int) -> Recipe {
  var recipe = Recipe.input("raw")
  for done in 0..count {
    kept = side - (done + 1) * (width - 1)
    for axis in [Axis.column, :row] {
      terms = List.filled_by(width, i => recipe.slice(axis, i, i + kept))
      recipe = terms[0]
      for term in terms[1..] { recipe = recipe.add(term) }
    }

    recipe = recipe.floor_divide(Recipe.integer(width * width))
  }

  recipe
}

fn plan_for(recipe: Recipe) -> Plan {
  names: List<Text> = ["raw"]
  stacks = [Stack([(:row, side), (:column, side)], :uint16(List.filled(side * side, u16(0))))]
  nodes = with_blurs_marked(check(recipe, names, stacks), Tuning {})
  plan_part(nodes, stacks, Target.blank(nodes[nodes.size - 1].shape, :int32), Tuning {})
}

test "a chain of blurs is worked out once, whichever way it's projected" {
  blurred = blurs(10, 5)
  tasks = code_of(plan_for(blurred).last).body.size
  axis = each(Axis.row, :column)
  [stage] = plan_for(each(blurred.max_along(axis), blurred.sum_along(axis))).earlier
    else panic("the projection is stored")
  expect stage.pass.nest.loads.size == 1 and code_of(stage.pass).body.size <= tasks + 1

  // Its lines still run along memory.
  expect stage.pass.loops.sides[0] == Int(Axis.column)
}

test "a projection of a narrow blur takes no temporary array" {
  expect plan_for(blurs(1, 4).max_along(:row)).earlier.is_empty()
  expect plan_for(blurs(1, 5).max_along(:row)).temporary_bytes() == 4 * (side - 4)
}

test "a small crop of a chain of blurs takes no more code than the whole plane" {
  blurred = blurs(5, 5)
  crop = blurred.slice(:row, 100, 108).slice(:column, 100, 108)
  expect code_of(plan_for(crop).last).body.size <= code_of(plan_for(blurred).last).body.size + 1
}

test "a blur is found behind a transpose, and only along its own axis" {
  blurred = blurs(1, 5).pick(:column, 7).transpose(:row, :depth).broadcast(:time, 2)
  names: List<Text> = ["raw"]
  nodes = check(blurred, names, [
    Stack([(:row, side), (:column, side)], :uint8(List.filled(side * side, u8(0)))),
  ])
  expect offset_axes(nodes).last() == [false, true, false, false, false]
}
