import ./check { check }
import ./lower { Target, lower }
import ./recipe { Recipe }
import ./stack { Stack }
import ./tuning { Tuning }

test "a long chain of arithmetic takes two registers" {
  raw = Recipe.input("raw")
  var recipe = raw
  for _ in 0..200 { recipe = recipe.add(raw) }

  names: List<Text> = ["raw"]
  stacks = [Stack([(:column, 2)], :uint8([1, 2]))]
  target = Target.blank(stacks[0].shape, :int32)
  expect lower(check(recipe, names, stacks), stacks, target, Tuning {}).register_counts
    == [2, 0, 0, 0]
}
