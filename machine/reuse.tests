import ./planning { code_of, hollow_machine }
import ./recipe { Recipe }

test "a long chain of arithmetic takes two registers" {
  raw = Recipe.input("raw")
  var recipe = raw
  for _ in 0..200 { recipe = recipe.subtract(raw) }

  plan = hollow_machine([1, 1, 1, 1, 2]).plan_run(recipe, :int32).plan
  expect code_of(plan.last).registers.size == 2
}
