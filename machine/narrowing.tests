import /test/support/samples { raw }
import ./planning { hollow_machine }
import ./recipe { Recipe }

// How many filters are left of a recipe over a line.
fn filters_in(recipe: Recipe) -> Int {
  nodes = hollow_machine([1, 1, 1, 1, 5]).plan_run(recipe).nodes
  nodes.count(node => node.work is :filter(_, _))
}

fn idle(take recipe: Recipe) -> Recipe { recipe.min_filter([(:depth, 3)]) }

fn busy(take recipe: Recipe) -> Recipe { recipe.max_filter([(:column, 3)]) }

test "one filter is left of a row of filters that change nothing" {
  expect filters_in(idle(raw())) == 1
  expect filters_in(idle(idle(idle(raw())))) == 1
}

test "a filter that changes nothing is left out beside one of another call" {
  expect filters_in(busy(idle(raw()))) == 1
  expect filters_in(idle(busy(raw()).flip(:column))) == 1
}

test "a filter that changes nothing is kept if another instruction comes before its reader" {
  expect filters_in(busy(idle(raw()).flip(:column))) == 2
  expect filters_in(idle(raw()).add(Recipe.integer(1)).add(busy(idle(raw())))) == 2
}
