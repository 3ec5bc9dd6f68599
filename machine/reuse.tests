import ./check { check }
import ./plan { Target, plan_part }
import ./planning { code_of }
import ./recipe { Recipe }
import ./stack { Stack }
import ./tuning { Tuning }

test "a long chain of arithmetic takes two registers" {
  raw = Recipe.input("raw")
  var recipe = raw
  for _ in 0..200 { recipe = recipe.subtract(raw) }

  names: List<Text> = ["raw"]
  stacks = [Stack([(:column, 2)], :uint16([1, 2]))]
  target = Target.blank(stacks[0].shape, :int32)
  expect code_of(
    plan_part(check(recipe, names, stacks), stacks, target, Tuning {}).last
  ).registers.size == 2
}
