import ./check { check }
import ./recipe { Recipe }

fn ends_in_reduction(recipe: Recipe) -> Bool {
  names: List<Text> = ["raw"]
  stacks = [Stack([(:depth, 2)], :uint16([1, 2]))]
  nodes = simplified(check(recipe, names, stacks), stacks)
  nodes[nodes.size - 1].work is :reduce(_, _, _)
}

test "integers are only scaled afterward if that keeps their order" {
  raw = Recipe.input("raw")
  ninth = raw.divide(Recipe.integer(9))
  expect not ends_in_reduction(ninth.max_along(:depth))
  expect not ends_in_reduction(ninth.convert(:uint8).min_along(:depth))

  expect ends_in_reduction(ninth.sum_along(:depth))
  expect ends_in_reduction(raw.divide(raw).convert(:uint8).max_along(:depth))
  expect ends_in_reduction(
    raw.multiply(Recipe.float(each(0.0, -1.0, 1e-45, F32.nan()))).max_along(:depth)
  )
}
