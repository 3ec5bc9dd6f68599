import ./model { Array, changed, points }
import ./samples { Lab, Sample, holds }

test "a recipe gives what its instructions give one at a time" (seed: u32) {
  var lab = Lab(seed)
  for depth in 0..6 {
    sample = lab.any_sample(lab.any_lengths(), depth)
    widest: PixelType = if sample.expected.is_whole() { :int64 } else { :float32 }
    expect holds(lab.machine.run(sample.recipe, widest), sample.expected)

    pixel_type = lab.any_type()
    converted = lab.machine.run(sample.recipe.convert(pixel_type), pixel_type)
    expect holds(converted, sample.expected.convert(pixel_type.name))
  }
}

test "so does one over planes that are large enough for the vector code" (seed: u32) {
  var lab = Lab(seed)
  lab.machine.tuning = Tuning {}
  sample = lab.any_sample([1, 1, 1 + lab.below(2), 16 + lab.below(3), 31 + lab.below(5)], 2)
  widest: PixelType = if sample.expected.is_whole() { :int64 } else { :float32 }
  expect holds(lab.machine.run(sample.recipe, widest), sample.expected)
}

test "so does a projection of a filter, along any axis" (seed: u32) {
  var lab = Lab(seed)
  lab.machine.tuning.max_repeats = 1
  lab.machine.tuning.min_run = 1 + lab.below(4)
  lengths = [1, 1 + lab.below(3), 1, 2 + lab.below(7), 2 + lab.below(7)]
  filtered = lab.any_filter(lengths, 1 + lab.below(2))
  for axis in [1, 3, 4] {
    sample = lab.any_reduction(filtered, axis)
    widest: PixelType = if sample.expected.is_whole() { :int64 } else { :float32 }
    expect holds(lab.machine.run(sample.recipe, widest), sample.expected)
  }
}

test "integers are stored unchanged, or else refused" (seed: u32) {
  var lab = Lab(seed)
  sample = lab.any_sample(lab.any_lengths(), 2)
  pixel_type = each(PixelType.uint8, :uint16, :int32)
  if sample.expected.is_whole() and sample.expected.convert(pixel_type.name) == sample.expected {
    expect holds(lab.machine.run(sample.recipe, pixel_type), sample.expected)
  } else {
    expect lab.machine.run(sample.recipe, pixel_type) fails Refusal {
      reason: :does_not_fit(_, _) | :needs_integers,
      ..,
    }
  }
}

test "a write acts as if its input had been copied first, and changes only its view" (seed: u32) {
  var lab = Lab(seed)
  (lengths, pixel_type) = (lab.any_lengths(), lab.any_type())
  stack = lab.new_input(lengths, pixel_type)
  var inner = copy lengths
  for _ in 0..lab.below(4) {
    axis = lab.below(5)
    inner[axis] = 1 + lab.below(inner[axis])
  }

  // The same choices are made twice, once to see the pixels and once to see where each came from.
  numbered = Array { lengths, numbers: List.filled_by(points(lengths).size, i => :whole(i)) }
  choices = lab.rng
  places = lab.any_view(Sample { ..stack, expected: numbered }, inner).expected
  lab.rng = choices
  view = lab.any_view(stack, inner)

  other = match lab.below(4) {
    0 => lab.any_view(stack, inner)
    1 => lab.any_sample(inner, lab.below(4))
    2 => lab.any_combination(lab.cropped(stack, inner), lab.cropped(stack, inner))
    else => lab.any_sample(changed(inner, lab.below(5), 1), lab.below(3))
  }

  source =
    (if lab.below(2) == 0 { other } else { lab.any_combination(view, other) }).convert(pixel_type)
  lab.machine.write(view.recipe, source.recipe)

  var expected = stack.expected
  for point in points(inner) {
    :whole(place) = places.at(point) else panic("places are numbered")
    expected.numbers[Int(place)] = source.expected.at(point)
  }

  expect lab.machine.get("stack 0") is some(written) and holds(written, expected)
  for i, input in lab.inputs[1..] {
    expect lab.machine.get("stack {i + 1}") is some(untouched) and holds(untouched, input.expected)
  }
}
