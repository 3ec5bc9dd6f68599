import ./check { check }
import ./recipe { Recipe }

// The bytes of temporary arrays that each slab takes, over a stack of 8 time points and 5 planes.
fn slab_bytes(recipe: Recipe) -> List<i128> {
  names: List<Text> = ["raw"]
  stacks = [Stack([(:time, 8), (:depth, 5), (:column, 100)], :uint8(List.filled(4000, u8(0))))]
  var bytes = List<i128>()
  _ = for_each_slab(
    check(recipe, names, stacks),
    stacks,
    :float32,
    Tuning { slab_bytes: 900 },
    steps => {
      bytes.push(steps.temporary_bytes())
      true
    },
  )

  bytes
}

test "a mean over time is stored a few planes at a time" {
  raw = Recipe.input("raw")
  expect slab_bytes(raw.divide(raw.mean_along(:time))) == [800, 800, 400]
}

test "there's one slab if each would store the same pixels again" {
  raw = Recipe.input("raw")
  mean = raw.mean_along(:time)
  expect slab_bytes(raw.divide(mean).add(mean.pick(:depth, each(0, 2, 4)))) == [2000]
}
