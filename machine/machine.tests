import ./model { Array, Number, changed, points }
import ./samples { Lab, Sample, constant, holds }

test "a recipe gives what its instructions give one at a time" (seed: u32) {
  var lab = Lab(seed)
  for depth in 0..6 {
    sample = lab.any_sample(lab.any_lengths(), depth)
    widest: PixelType = if sample.expected.is_whole() { :int64 } else { :float32 }
    expect holds(lab.machine.run(sample.recipe, widest), sample.expected)

    pixel_type = lab.any_type()
    converted = lab.machine.run(sample.recipe.convert(pixel_type), pixel_type)
    expect holds(converted, sample.expected.convert(pixel_type.name))
  }
}

test "a recipe matches the model on planes that are large enough for the vector code" (seed: u32) {
  var lab = Lab(seed)
  lab.machine.tuning = Tuning {}
  sample = lab.any_sample([1, 1, 1 + lab.below(2), 16 + lab.below(3), 31 + lab.below(5)], 2)
  widest: PixelType = if sample.expected.is_whole() { :int64 } else { :float32 }
  expect holds(lab.machine.run(sample.recipe, widest), sample.expected)
}

test "a recipe matches the model on lines that take several blocks, tiles and jobs" (seed: u32) {
  var lab = Lab(seed)
  lab.tune_for_blocks()
  sample = lab.any_sample([1, 1, 1 + lab.below(2), 1 + lab.below(18), 33 + lab.below(100)], 2)
  widest: PixelType = if sample.expected.is_whole() { :int64 } else { :float32 }
  expect holds(lab.machine.run(sample.recipe, widest), sample.expected)
}

test "a mean of a long line matches the model, however it's then used" (seed: u32) {
  var lab = Lab(seed)
  axis = lab.below(5)
  lengths = changed([1, 1, 1, 2, 2], axis, 1 + lab.below(300))
  Sample { recipe, expected, .. } = lab.new_input(lengths, lab.any_type())
  (mean, plain) = (recipe.mean_along(Axis.all[axis]), expected.reduce("mean", axis))
  for (used, wanted) in [
    (mean, plain),
    (recipe.subtract(mean), expected.combine("subtract", plain)),
    (mean.max_along(:row), plain.reduce("at_least", 3)),
    (
      mean.divide(recipe.sum_along(Axis.all[axis])),
      plain.combine("divide", expected.reduce("add", axis)),
    ),
  ] {
    expect holds(lab.machine.run(used, :float32), wanted)
  }
}

test "a projection of a blur matches the model, along any axis" (seed: u32) {
  var lab = Lab(seed)
  lab.machine.tuning.max_repeats = 1
  lab.machine.tuning.min_run = 1 + lab.below(4)
  lengths = [1, 1 + lab.below(3), 1, 2 + lab.below(7), 2 + lab.below(7)]
  blurred = lab.any_blur(lengths, 1 + lab.below(2))
  for axis in [1, 3, 4] {
    sample = lab.any_reduction(blurred, axis)
    widest: PixelType = if sample.expected.is_whole() { :int64 } else { :float32 }
    expect holds(lab.machine.run(sample.recipe, widest), sample.expected)
  }
}

test "a chain of blurs that's cropped to a few pixels matches the model, in any layout" (
  seed: u32,
) {
  var lab = Lab(seed)
  lab.machine.tuning.max_growth = 0
  var lengths = [1; 5]
  for edit length in lengths { length = 1 + lab.below(2) }
  axes = [lab.below(5), lab.below(5), lab.below(5)]
  for axis in axes { lengths[axis] += 2 }

  var chain = lab.new_input(lengths, lab.any_type())
  for axis in axes[..] + axes {
    // One of the picks that share a tile may be stretched along it.
    if lab.below(2) == 0 {
      chain = lab.any_combination(chain, lab.shifted(chain, changed(lengths, axis, 1)))
    }

    lengths[axis] -= 1
    var corner = [0; 5]
    corner[axis] = 1
    chain = lab.any_combination(chain.box([0; 5], lengths), chain.box(corner, lengths))
  }

  sample = if lab.below(2) == 0 { chain } else { lab.any_reduction(chain, lab.below(5)) }
  widest: PixelType = if sample.expected.is_whole() { :int64 } else { :float32 }
  expect holds(lab.machine.run(sample.recipe, widest), sample.expected)
}

test "a chain of blurs and samplings matches the model, whichever steps are stored" (seed: u32) {
  var lab = Lab(seed)
  lab.tune_to_store()
  var lengths = changed(lab.any_lengths(), lab.below(5), 6)
  var chain = lab.any_sample(lengths, lab.below(2))
  for _ in 0..2 + lab.below(4) {
    axis = lab.below(5)
    lengths[axis] -= lab.below(lengths[axis].ceil_div(2))
    other = lab.any_view(chain, if lab.below(4) == 0 { [1; 5] } else { lengths })
    chain = lab.any_combination(lab.cropped(chain, lengths), other)
    if lab.below(4) == 0 {
      chain = lab.any_combination(chain, lab.any_reduction(chain, axis))
    }
  }

  widest: PixelType = if chain.expected.is_whole() { :int64 } else { :float32 }
  expect holds(lab.machine.run(chain.recipe, widest), chain.expected)
}

test "a time-lapse matches the model if its slabs share some of their steps" (seed: u32) {
  var lab = Lab(seed)
  lab.tune_to_store()
  lab.machine.tuning.slab_bytes = 1 + lab.below(300)
  lengths = [2 + lab.below(3), 1 + lab.below(3), 1, 2 + lab.below(12), 2 + lab.below(3)]
  flat = lab.any_blur(changed(lengths, [0, 0, 1][lab.below(3)], 1), 2)
  sample = lab.any_combination(lab.any_blur(lengths, 2), flat).transpose(0, lab.below(5))
  widest: PixelType = if sample.expected.is_whole() { :int64 } else { :float32 }
  expect holds(lab.machine.run(sample.recipe, widest), sample.expected)
}

test "a sum of shifted slices matches the model if its parts are used again" (seed: u32) {
  var lab = Lab(seed)
  lab.machine.tuning = Tuning { min_run: 2, min_direct: 1 + lab.below(12) }
  (plane, inner) = (lab.new_input([1, 1, 1, 5, 9], lab.any_type()), [1, 1, 1, 3, 6])
  zero = constant(:whole(0))
  var sums: List<Sample> = [lab.shifted(plane, inner)]
  for _ in 0..2 + lab.below(4) {
    last = sums[sums.size - 1]
    sums.push(if lab.below(4) == 0 { zero.add(last) } else { last.add(lab.shifted(plane, inner)) })
  }

  sample = lab.any_combination(sums[sums.size - 1], sums[lab.below(sums.size)])
  widest: PixelType = if sample.expected.is_whole() { :int64 } else { :float32 }
  expect holds(lab.machine.run(sample.recipe, widest), sample.expected)
}

test "a box sum matches the model, in any order and with gaps between its terms" (seed: u32) {
  var lab = Lab(seed)
  lab.machine.tuning = Tuning { min_direct: 1 + lab.below(60) }
  plane = lab.new_input([1, 1, 1, 20, 42], lab.any_type())
  (down, across) = (1 + lab.below(2), 1 + lab.below(3))
  var corners = List.filled_by(9, i => [0, 0, 0, i / 3 * down, i % 3 * across])
  lab.rng.shuffle(edit corners)

  var box = plane.box(corners[0], [1, 1, 1, 16, 36])
  for corner in corners[1..] { box = box.add(plane.box(corner, [1, 1, 1, 16, 36])) }
  widest: PixelType = if box.expected.is_whole() { :int64 } else { :float32 }
  expect holds(lab.machine.run(box.recipe, widest), box.expected)
}

test "projections of different types match the model if they share a pass" (seed: u32) {
  var lab = Lab(seed)
  lab.machine.tuning.min_run = 2
  line = lab.new_input([1, 1, 1, 1, 9], lab.any_type())
  first = lab.any_reduction(line.convert(lab.any_type()), 4)
  sample = lab.any_combination(first, lab.any_reduction(line.convert(lab.any_type()), 4))
  widest: PixelType = if sample.expected.is_whole() { :int64 } else { :float32 }
  expect holds(lab.machine.run(sample.recipe, widest), sample.expected)
}

test "the mean of equal pixels is that pixel, for any type, axis and length" (seed: u32) {
  var lab = Lab(seed)
  axis = lab.below(5)
  frame = lab.new_input(changed([1, 1, 1, 3, 3], axis, 1), lab.any_type())
  mean = frame.recipe.broadcast(Axis.all[axis], 1 + lab.below(1000)).mean_along(Axis.all[axis])

  // A sum starts from 0, and so loses the sign of a zero.
  expected = frame.expected.combine("add", constant(:real(0.0)).expected)
  expect holds(lab.machine.run(mean, :float32), expected)
}

test "a zero has the sign that it would have had, beside a constant" {
  var machine = Machine()
  machine.put("raw", Stack([(:column, 2)], :float32([-0.0, -0.0])))
  (raw, zero) = (Recipe.input("raw"), Recipe.integer(0))
  for recipe in [zero.add(raw), zero.at_least(raw), zero.at_most(raw)] {
    expect machine.run(recipe, :float32).at()?.bits() == 0
  }
}

test "a run stores its integers unchanged, or else is refused" (seed: u32) {
  var lab = Lab(seed)
  sample = lab.any_sample(lab.any_lengths(), 2)
  pixel_type = each(PixelType.uint8, :uint16, :int32)
  if sample.expected.is_whole() and sample.expected.convert(pixel_type.name) == sample.expected {
    expect holds(lab.machine.run(sample.recipe, pixel_type), sample.expected)
  } else {
    expect lab.machine.run(sample.recipe, pixel_type) fails Refusal {
      reason: :does_not_fit(_, _) | :needs_integers,
      ..,
    }
  }
}

test "a write stores its integers or is refused, even if it's stretched or overlaps" (seed: u32) {
  var lab = Lab(seed)
  lengths = lab.any_lengths()
  pixel_type = each(PixelType.uint8, :uint16)
  stack = lab.new_input(lengths, pixel_type)
  var inner = copy lengths
  for edit length in inner { length -= lab.below(2) * lab.below(length) }
  places = lab.shifted(numbered(stack), inner)
  if lab.below(2) == 0 { inner[lab.below(5)] = 1 }
  other = lab.any_sample(inner, lab.below(3)).convert(:uint8)
  source = lab.any_combination(lab.any_view(stack, inner), other).convert(:int32)
  if source.expected.convert(pixel_type.name) == source.expected {
    expect writes_as_if_copied(edit lab, places, source)
    return
  }

  values = source.expected.numbers.filter_map(n => if n is :whole(k) { some(Int(k)) } else { none })
  expect lab.machine.write(places.recipe, source.recipe) fails Refusal { reason, .. }
    and reason is :does_not_fit(_, value)
    and (value == values.min() or value == values.max() and values.all(n => n >= 0))
  expect lab.machine.get("stack 0") is some(kept) and holds(kept, stack.expected)
}

test "the value that's refused is the darkest, whichever slab it's in" (seed: u32) {
  var lab = Lab(seed)
  lab.machine.tuning = Tuning { slab_bytes: 1 + lab.below(40), max_repeats: 1 }
  var pixels = List.filled(3 * 4 * 5, u16(0))
  pixels[lab.below(pixels.size)] = 300
  pixels[lab.below(pixels.size)] = 400
  lab.machine.put("raw", Stack([(:time, 3), (:depth, 4), (:column, 5)], :uint16(pixels)))
  recipe = Recipe.input("raw").subtract(Recipe.input("raw").max_along(:column))
  expect lab.machine.run(recipe, :uint8) fails Refusal { reason: :does_not_fit(:uint8, -400), .. }
}

test "one pixel that doesn't fit is noticed, whichever job or slab it's in" (seed: u32) {
  var lab = Lab(seed)
  axes = [Axis.depth, :row, :column].map(axis => (axis, 1 + lab.below(9)))
  var pixels = List.filled(axes[0].1 * axes[1].1 * axes[2].1, u16(255))
  pixels[lab.below(pixels.size)] = 256
  lab.machine.put("raw", Stack(axes, :uint16(pixels)))
  recipe = Recipe.input("raw").transpose(each(Axis.depth, :row), each(Axis.depth, :column))
  expect lab.machine.run(recipe, :uint8) fails Refusal { reason: :does_not_fit(:uint8, 256), .. }
}

test "a write acts as if its input had been copied first, and changes only its view" (seed: u32) {
  var lab = Lab(seed)
  (lengths, pixel_type) = (lab.any_lengths(), lab.any_type())
  stack = lab.new_input(lengths, pixel_type)
  var inner = copy lengths
  for _ in 0..lab.below(4) {
    axis = lab.below(5)
    inner[axis] = 1 + lab.below(inner[axis])
  }

  // The same choices are made twice, once to see the pixels and once to see where each came from.
  choices = lab.rng
  places = lab.any_view(numbered(stack), inner)
  lab.rng = choices
  view = lab.any_view(stack, inner)

  other = match lab.below(4) {
    0 => lab.any_view(stack, inner)
    1 => lab.any_sample(inner, lab.below(4))
    2 => lab.any_combination(lab.cropped(stack, inner), lab.cropped(stack, inner))
    else => lab.any_sample(changed(inner, lab.below(5), 1), lab.below(3))
  }

  source = if lab.below(2) == 0 { other } else { lab.any_combination(view, other) }
  expect writes_as_if_copied(edit lab, places, source.convert(pixel_type))
}

test "a shift, a blur or a mirror image of long lines acts as if they had been copied" (seed: u32) {
  var lab = Lab(seed)
  lab.tune_for_blocks()
  lengths = [1, 1 + lab.below(2), 1 + lab.below(2), 2 + lab.below(20), 33 + lab.below(110)]
  pixel_type = lab.any_type()
  stack = lab.new_input(lengths, pixel_type)
  var inner = copy lengths
  for axis in [1, 3, 4] {
    if lab.below(3) > 0 {
      inner[axis] -= lab.below(min(inner[axis], [3, 8, 40][lab.below(3)]))
    }
  }

  var places = lab.shifted(numbered(stack), inner), source = lab.shifted(stack, inner)
  for _ in 0..[0, 0, 1, 2][lab.below(4)] {
    source = lab.any_combination(source, lab.shifted(stack, inner))
  }

  axis = 3 + lab.below(2)
  if lab.below(3) == 0 { places = places.flip(axis) }
  if lab.below(3) == 0 { source = source.flip(axis) }
  expect writes_as_if_copied(edit lab, places, source.convert(pixel_type))
}

test "blurring a stack onto itself acts as if it was copied, whichever steps are stored" (
  seed: u32,
) {
  var lab = Lab(seed)
  lab.tune_to_store()
  var lengths = changed(lab.any_lengths(), lab.below(5), 6)
  pixel_type = lab.any_type()
  stack = lab.new_input(lengths, pixel_type)
  var chain = copy stack
  for _ in 0..2 + lab.below(3) {
    axis = lab.below(5)
    lengths[axis] -= lab.below(lengths[axis].ceil_div(2))
    chain = lab.any_combination(lab.shifted(chain, lengths), lab.any_view(chain, lengths))
  }

  // The last pass may read the stack itself as well.
  if lab.below(2) == 0 {
    chain = lab.any_combination(chain, lab.shifted(stack, lengths))
  }

  places = lab.shifted(numbered(stack), lengths)
  expect writes_as_if_copied(edit lab, places, chain.convert(pixel_type))
}

test "filtering a stack onto itself acts as if it was copied, in whole or in part" (seed: u32) {
  var lab = Lab(seed)
  (lengths, pixel_type) = (lab.any_lengths(), lab.any_type())
  stack = lab.new_input(lengths, pixel_type)
  var inner = copy lengths, chain = lab.any_filter(stack)
  for edit length in inner { length -= lab.below(2) * lab.below(length) }
  for _ in 0..lab.below(3) {
    chain =
      lab.any_filter(if lab.below(2) == 0 { chain } else { lab.any_combination(stack, chain) })
  }

  var source = lab.any_view(chain, inner)
  if lab.below(2) == 0 {
    source = lab.any_combination(lab.any_view(stack, inner), source)
  }

  places = lab.shifted(numbered(stack), inner)
  expect writes_as_if_copied(edit lab, places, source.convert(pixel_type))
}

test "a shift by any distance near a block's is written in place, on several cores" {
  var lab = Lab(7)
  lab.machine.tuning = Tuning { tile_size: 128, min_width: 64, min_direct: 32, job_size: 200 }
  stack = lab.new_input([1, 4, 1, 3, 150], :uint16)
  (down, across) = (each(-1, 0, 1), each(-65, -32, -1, 1, 31, 33))
  inner = [1, 4, 1, 3 - down.abs(), 150 - across.abs()]
  places = numbered(stack).box([0, 0, 0, max(down, 0), max(across, 0)], inner)
  source = stack.box([0, 0, 0, max(-down, 0), max(-across, 0)], inner)
  expect lab.machine.cost_of_write(places.recipe, source.recipe).passes == 1
  expect writes_as_if_copied(edit lab, places, source)
}

test "each write of a list acts on a copy of what those before it left" (seed: u32) {
  var lab = Lab(seed)
  lengths = lab.any_lengths()
  types = List.filled_by(2, _ => lab.any_type())
  var stacks = types.map(pixel_type => lab.new_input(lengths, pixel_type))
  var writes = List<(Recipe, Recipe)>()
  for _ in 0..lab.below(6) {
    var inner = copy lengths
    for edit length in inner { length -= lab.below(2) * lab.below(length) }
    written = lab.below(2)
    places = lab.any_view(numbered(stacks[written]), inner)
    (a, b) = (lab.any_view(stacks[lab.below(2)], inner), lab.any_view(stacks[written], inner))

    // By way of int32, the pixels keep within their sample's `bits`.
    source = lab.any_combination(a, b).convert(:int32).convert(types[written])
    writes.push((places.recipe, source.recipe))
    stacks[written].expected = overwritten(stacks[written].expected, places, source)
  }

  lab.machine.write_all(writes)
  for i, stack in stacks {
    expect lab.machine.get("stack {i}") is some(found) and holds(found, stack.expected)
  }
}

// The same stack, with each pixel's place in the model instead of its value.
fn numbered(stack: Sample) -> Sample {
  numbers = List.filled_by(stack.expected.numbers.size, i => Number.whole(i))
  Sample { ..stack, expected: Array { ..stack.expected, numbers } }
}

fn overwritten(stack: Array, places: Sample, source: Sample) -> Array {
  var after = stack
  for point in points(places.expected.lengths) {
    :whole(place) = places.expected.at(point) else panic("places are numbered")
    after.numbers[Int(place)] = source.expected.at(point)
  }

  after
}

// Writes a view of the lab's first stack, which has been `numbered`, and looks at every stack.
fn writes_as_if_copied(edit lab: Lab, places: Sample, source: Sample) -> Bool {
  lab.machine.write(places.recipe, source.recipe)
  lab.inputs[0].expected = overwritten(lab.inputs[0].expected, places, source)
  every i, input in lab.inputs {
    lab.machine.get("stack {i}") is some(stack) and holds(stack, input.expected)
  }
}

test "arithmetic is exact where its result is at the edge of a lane" {
  edge = each(1 << 8, 1 << 16, 1 << 31, -(1 << 31), 0) + each(-1, 0, 1)
  (pixel_type, top) = each((PixelType.uint8, 255), (PixelType.uint16, 65_535))

  // The line is longer than a block, and has both ends of its type.
  values = List.filled_by(40, i => [0, top, 1, top - 1][i % 4])
  var machine = Machine()
  machine.put(
    "raw",
    Stack(
      [(:column, 40)],
      if pixel_type is :uint8 {
        :uint8(values.map(n => u8(n)))
      } else {
        :uint16(values.map(n => u16(n)))
      },
    ),
  )

  raw = Recipe.input("raw")
  for (recipe, expected) in [
    (raw.add(Recipe.integer(edge - top)), values.map(n => n + edge - top)),
    (Recipe.integer(edge + top).subtract(raw), values.map(n => edge + top - n)),
    (raw.multiply(Recipe.integer(edge / top + 1)), values.map(n => n * (edge / top + 1))),
    (raw.at_least(Recipe.integer(edge)), values.map(n => max(n, edge))),
    (raw.at_most(Recipe.integer(edge)), values.map(n => min(n, edge))),
    (raw.above(Recipe.integer(edge)), values.map(n => if n > edge { 1 } else { 0 })),
    (raw.floor_divide(Recipe.integer(max(edge, 1))), values.map(n => n / max(edge, 1))),
    (
      Recipe.integer(edge).floor_divide(raw.add(Recipe.integer(1))),
      values.map(n => edge.floor_div(n + 1)),
    ),
  ] {
    expect machine.run(recipe, :int64).pixels() == :int64(expected)
  }
}

test "a sum is exact where it's at the edge of a lane" {
  (top, count) =
    each((1, 255), (1, 256), (255, 257), (255, 258), (65_535, 32_768), (65_535, 32_769))
  var machine = Machine()
  machine.put("raw", Stack([(:column, count)], :uint16(List.filled(count, u16(top)))))
  limited = Recipe.input("raw").at_most(Recipe.integer(top))
  expect machine.run(limited.sum_along(:column), :int64).pixels() == :int64([top * count])
}
