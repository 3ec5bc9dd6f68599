import ./samples { Lab, holds }

test "a recipe gives what its instructions give one at a time" (seed: u32) {
  var lab = Lab(seed)
  for depth in 0..6 {
    sample = lab.any_sample(lab.any_lengths(), depth)
    widest: PixelType = if sample.expected.is_whole() { :int64 } else { :float32 }
    expect holds(lab.machine.run(sample.recipe, widest), sample.expected)

    pixel_type = lab.any_type()
    converted = lab.machine.run(sample.recipe.convert(pixel_type), pixel_type)
    expect holds(converted, sample.expected.convert(pixel_type.name))
  }
}

test "integers are stored unchanged, or else refused" (seed: u32) {
  var lab = Lab(seed)
  sample = lab.any_sample(lab.any_lengths(), 2)
  pixel_type = each(PixelType.uint8, :uint16, :int32)
  if sample.expected.is_whole() and sample.expected.convert(pixel_type.name) == sample.expected {
    expect holds(lab.machine.run(sample.recipe, pixel_type), sample.expected)
  } else {
    expect lab.machine.run(sample.recipe, pixel_type) fails Refusal {
      reason: :does_not_fit(_, _) | :needs_integers,
      ..,
    }
  }
}
