import ./machine { Machine }
import ./measuring { measurements_for }

fn result_of(recipe: Recipe) -> Node {
  names: List<Text> = ["raw", "dark", "narrow", "counts"]
  stacks = [
    Stack([(:depth, 2), (:column, 3)], :uint16([1, 2, 3, 4, 5, 6])),
    Stack([(:column, 3)], :uint8([0, 1, 2])),
    Stack([(:column, 2)], :uint8([1, 2])),
    Stack([(:column, 2)], :int64([-5, 1 << 40])),
  ]

  measured = measurements_for(recipe, names, stacks, Map(), :useful)
  check(recipe, names, stacks, measured).last() else panic("a recipe has an instruction")
}

fn refusal_of(recipe: Recipe) -> Text {
  _ = result_of(recipe) catch Refusal(refusal) { return "{refusal}" }
  "accepted"
}

test "a background is stretched through depth, and may leave negative values" {
  node = result_of(Recipe.input("raw").subtract(Recipe.input("dark")))
  expect node.shape == [1, 2, 1, 1, 3] and node.bounds == Bounds { low: -255, high: 65_535 }
}

test "a refusal names the call and the axis" {
  expect refusal_of(Recipe.input("raw").subtract(Recipe.input("narrow")))
    == "subtract: the column axis has length 3, which doesn't fit length 2"
  expect refusal_of(Recipe.input("raw").pick(:color, 1))
    == "pick: 1 is outside the color axis, of length 1"
  expect refusal_of(Recipe.input("flat")) == `input: there's no stack named "flat"`
}

test "inputs are measured before a recipe is refused for what they might hold" {
  counts = Recipe.input("counts")
  expect result_of(counts.add(counts)).bounds == Bounds { low: -10, high: 1 << 41 }
  expect result_of(counts.multiply(counts)) fails Refusal { reason: :may_overflow, .. }
  expect result_of(counts.floor_divide(Recipe.input("narrow"))) succeeds
  expect result_of(Recipe.input("raw").floor_divide(Recipe.input("dark"))) fails Refusal {
    reason: :may_divide_by_less_than_one,
    ..,
  }
}

test "a mean whose sum might overflow is refused by its own name" {
  large = Recipe.input("counts").multiply(Recipe.integer(1 << 22))
  expect result_of(large.mean_along(:column)) fails Refusal { operation: "mean_along", .. }
  expect result_of(large.sum_along(:column)) fails Refusal { operation: "sum_along", .. }
}

test "floats can't be floor-divided" {
  expect result_of(Recipe.float(1.0).floor_divide(Recipe.integer(2))) fails Refusal {
    reason: :needs_integers,
    ..,
  }
}

test "an array that no list could hold is refused" {
  huge = Recipe.integer(0).broadcast(:row, 1 << 30).broadcast(:column, 1 << 30)
  expect result_of(huge) fails Refusal { reason: :too_large, .. }
}

test "a refusal names the call that was made" {
  var machine = Machine()
  machine.put("ends", Stack([(:depth, 3)], :int64([Int.min_value(), 0, Int.max_value()])))
  ends = Recipe.input("ends")
  half = ends.slice(:depth, 1)
  (call, recipe) = each(
    ("input", Recipe.input("other")),
    ("slice", ends.slice(:depth, 4)),
    ("pick", ends.pick(:depth, 3)),
    ("broadcast", ends.broadcast(:depth, 4)),
    ("add", ends.add(ends)),
    ("subtract", ends.subtract(ends)),
    ("multiply", ends.multiply(ends)),
    ("divide", ends.divide(half)),
    ("floor_divide", ends.floor_divide(ends)),
    ("at_least", ends.at_least(half)),
    ("at_most", ends.at_most(half)),
    ("above", ends.above(half)),
    ("sum_along", ends.sum_along(:depth)),
    ("mean_along", ends.mean_along(:depth)),
    ("sum_filter", ends.sum_filter([(:row, 3)])),
    ("mean_filter", ends.mean_filter([(:row, 3)])),
    ("median_filter", ends.median_filter([(:row, 2)])),
  )

  // It's the same when the recipe is a part of another.
  for whole in [recipe, ends.mean_along(:row).at_least(recipe)] {
    expect machine.cost(whole) fails Refusal { operation, .. } and operation == call
  }
}
