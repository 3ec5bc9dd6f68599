import ./check { check }
import ./recipe { Recipe }
import ./samples { Lab, holds }
import ./stack { PixelType }

fn ends_in_reduction(recipe: Recipe) -> Bool {
  names: List<Text> = ["raw"]
  stacks = [Stack([(:depth, 2)], :uint16([1, 2]))]
  nodes = simplified(check(recipe, names, stacks), stacks)
  nodes[nodes.size - 1].work is :reduce(_, _, _)
}

test "integers are only scaled afterward if that keeps their order" {
  raw = Recipe.input("raw")
  ninth = raw.divide(Recipe.integer(9))
  expect not ends_in_reduction(ninth.max_along(:depth))
  expect not ends_in_reduction(ninth.convert(:uint8).min_along(:depth))

  expect ends_in_reduction(ninth.sum_along(:depth))
  expect ends_in_reduction(raw.divide(raw).convert(:uint8).max_along(:depth))
  expect ends_in_reduction(
    raw.multiply(Recipe.float(each(0.0, -1.0, 1e-45, F32.nan()))).max_along(:depth)
  )
}

// The proof stops at floats.
test "a projection of any chain of scalings has the bits that it would have had" (seed: u32) {
  var lab = Lab(seed)
  var sample = lab.new_input([1, 5, 1, 1, 8], lab.any_type())
  for _ in 0..4 {
    sample = lab.any_factor(sample)
    widest: PixelType = if sample.expected.is_whole() { :int64 } else { :float32 }
    brightest = lab.machine.run(sample.recipe.max_along(:depth), widest)
    darkest = lab.machine.run(sample.recipe.min_along(:column), widest)
    expect holds(brightest, sample.expected.reduce("at_least", 1))
    expect holds(darkest, sample.expected.reduce("at_most", 4))
  }
}
