// Makes up stacks and recipes, each beside its plain version.

import random
import ./machine { Machine }
import ./model { Array, Number, Point, changed, converted, points, swapped }
import ./recipe { Recipe }
import ./shape { Axis, all_axes }
import ./stack { PixelType, Pixels, Stack }
import ./tuning { Tuning }

// If it gives integers, the machine can tell that none is larger than 2^bits.
pub data Sample { recipe: Recipe, expected: Array, bits: Int }

pub data Lab { rng: random.Rng, machine: Machine, inputs: List<Sample> = [] }

// Most machines are tuned to cut even small stacks into many pieces.
pub fn Lab.new(seed: u32) -> Lab {
  var lab = Lab { rng: random.new(seed), machine: Machine() }
  if lab.below(4) == 0 { return lab }
  lab.machine.tuning = Tuning {
    tile_size: 1 + lab.below(40),
    min_run: 1 + lab.below(5),
    turned_height: 1 + lab.below(10),
    min_width: 1 + lab.below(4),
    max_shift: 1 + lab.below(8),
    max_views: 1 + lab.below(4),
    max_growth: u8(lab.below(3)),
    margin_ratio: 1 + lab.below(3),
    max_height: 1 + lab.below(6),
    min_fetched: 1 + lab.below(50),
    fetch_size: 1 + lab.below(3),
    max_line: 1 + lab.below(12),
    strip_bytes: 1 + lab.below(60),
    min_direct: 1 + lab.below(4),
    slab_bytes: 1 + lab.below(200),
    cached_bytes: 1 + lab.below(50),
    min_use: 1,
    max_repeats: 1 + lab.below(6),
    job_size: 1 + lab.below(10),
    max_jobs: 1 + lab.below(40),
    patch_size: 1 + lab.below(200),
    max_median_line: u16(lab.below(12)),
  }

  if lab.below(2) == 0 { lab.tune_to_store() }
  if lab.below(3) == 0 { lab.machine.tuning.margin_pixels = 1 + lab.below(20) }
  if lab.below(3) == 0 { lab.machine.tuning.max_tile_bytes = 1 + lab.below(200) }
  lab
}

// Has even short recipes over small stacks store some of their steps.
pub fn Lab.tune_to_store(edit self) {
  var tuning = Tuning { ..@machine.tuning, max_slowdown: 1, min_saving: 1 }
  tuning.overlap_bytes = 1 + @below(200)
  tuning.overlap_ratio = 1 + @below(4)
  tuning.view_time = 1 << @below(12)
  tuning.max_growth = u8(@below(2))
  tuning.few_needs = 1 + @below(8)
  tuning.max_needs = 1 + @below(40)
  @machine.tuning = tuning
}

// Keeps lines long enough for the vector code's blocks, but still cuts a plane into several tiles
// and jobs.
pub fn Lab.tune_for_blocks(edit self) {
  @machine.tuning = Tuning {
    tile_size: 32 + @below(400),
    turned_height: 16 + @below(20),
    min_width: 32 + @below(40),
    min_direct: 32 + @below(64),
    max_height: 2 + @below(16),
    max_line: 64 + @below(200),
    min_fetched: 1 + @below(4000),
    cached_bytes: 1,
    job_size: 100 + @below(4000),
    max_jobs: 1 + @below(16),
    patch_size: 100 + @below(4000),
    max_tile_bytes: 1 << (8 + @below(12)),
  }
}

pub fn Lab.below(edit self, n: Int) -> Int { @rng.below(n) }

pub fn Lab.any_type(edit self) -> PixelType { PixelType.all[@below(PixelType.all.size)] }

pub fn Lab.any_lengths(edit self) -> Point {
  var lengths = [1; 5]
  for _ in 0..3 { lengths[@below(5)] = 1 + @below(4) }
  lengths[@below(5)] = 1 + @below(11)
  lengths
}

// Adds a stack to the machine, with its axes in any order in memory.
pub fn Lab.new_input(edit self, lengths: Point, pixel_type: PixelType) -> Sample {
  var numbers = List<Number>(), order = all_axes
  for _ in points(lengths) { numbers.push(converted(@any_number(), pixel_type.name)) }
  expected = Array { lengths, numbers }
  if @below(2) == 0 { @rng.shuffle(edit order) }

  var turned = [0; 5]
  for i, axis in order { turned[i] = lengths[axis] }
  in_memory = points(turned).map(place => {
    var point = [0; 5]
    for i, axis in order { point[axis] = place[i] }
    expected.at(point)
  })

  name = "stack {@inputs.size}"
  axes = order.map(axis => (Axis.all[axis], lengths[axis]))
  @machine.put(name, Stack(axes, pixels_of(in_memory, pixel_type)))
  input = Sample { recipe: Recipe.input(name), expected, bits: min(8 * pixel_type.bytes, 41) }
  @inputs.push(input)
  input
}

// Ties, zeros and the ends of each type are all common.
fn Lab.any_number(edit self) -> Number {
  match @below(12) {
    0 => :real([F32.nan(), -0.0, 0.5, -2.5][@below(4)])
    1 => :whole([255, 65_535, (1 << 31) - 1, -(1 << 31), 1 << 40][@below(5)])
    2..=5 => :whole(@below(5) - 2)
    else => :real(F32(@below(140_000) - 20_000) / F32(1 + @below(300)))
  }
}

// Makes a recipe whose result has these lengths.
pub fn Lab.any_sample(edit self, lengths: Point, depth: Int) -> Sample {
  if depth == 0 { return @any_leaf(lengths) }
  axis = @below(5)
  match @below(19) {
    0 => {
      var larger = lengths
      larger[axis] += @below(lengths[axis] + 2)
      @cropped(@any_sample(larger, depth - 1), lengths)
    }
    1 => @any_sample(lengths, depth - 1).flip(axis)
    2 => {
      other = @below(5)
      @any_sample(swapped(lengths, axis, other), depth - 1).transpose(axis, other)
    }
    3 => @any_sample(changed(lengths, axis, 1), depth - 1).broadcast(axis, lengths[axis])
    4 => @any_sample(lengths, depth - 1).convert(@any_type())
    5 => {
      shared = @any_sample(lengths, depth - 1)
      @any_combination(shared, shared.flip(axis))
    }
    6..=8 => {
      along = if lengths[axis] == 1 { axis } else { lengths.find(1) else axis }
      inner = @any_sample(changed(lengths, along, 1 + @below(7)), depth - 1)
      @any_reduction(if @below(3) == 0 { @any_scaling(inner) } else { inner }, along)
        .broadcast(along, lengths[along])
    }
    9 => {
      shared = @any_sample(lengths, depth - 1)
      reduced = @any_reduction(shared, axis)
      @any_combination(
        shared,
        if @below(2) == 0 {
          reduced
        } else {
          @any_combination(reduced, @any_reduction(shared, axis))
        },
      )
    }
    10..=12 => @any_blur(lengths, depth)
    13..=15 => @any_filter(@any_sample(lengths, depth - 1))
    else => {
      var smaller = lengths
      for _ in 0..@below(6) { smaller[@below(5)] = 1 }
      (a, b) = (@any_sample(lengths, depth - 1), @any_sample(smaller, @below(depth)))
      if @below(2) == 0 { @any_combination(a, b) } else { @any_combination(b, a) }
    }
  }
}

// Combines a sample with a constant, and perhaps converts it.
fn Lab.any_scaling(edit self, sample: Sample) -> Sample {
  scaled = @any_combination(sample, @any_constant())
  if @below(2) == 0 { scaled } else { scaled.convert(@any_type()) }
}

// Multiplies, divides or converts a sample, by the kinds of number that `simplified` tells apart.
pub fn Lab.any_factor(edit self, sample: Sample) -> Sample {
  if @below(3) == 0 or sample.bits > 42 {
    return sample.convert(PixelType.all[[0, 1, 2, 4][@below(4)]])
  }

  number: Number = if @below(2) == 0 {
    :whole([-3, 0, 1, 9, 65_537][@below(5)])
  } else {
    :real([-0.5, 0.0, 1e-45, 1e-18, 0.3, 1e18, 3e38, F32.infinity()][@below(8)])
  }

  factor = constant(number)
  match @below(3) {
    0 if sample.expected.is_whole() and number is :whole(n) and n >= 1 => Sample {
      ..sample,
      recipe: sample.recipe.floor_divide(factor.recipe),
      expected: sample.expected.combine("floor_divide", factor.expected),
    }
    1 => Sample {
      recipe: sample.recipe.multiply(factor.recipe),
      expected: sample.expected.combine("multiply", factor.expected),
      bits: sample.bits + 17,
    }
    else => Sample {
      ..sample,
      recipe: sample.recipe.divide(factor.recipe),
      expected: sample.expected.combine("divide", factor.expected),
    }
  }
}

// Combines a few shifted slices of one sample.
pub fn Lab.any_blur(edit self, lengths: Point, depth: Int) -> Sample {
  var larger = lengths
  for _ in 0..2 {
    axis = @below(5)
    if lengths[axis] > 1 { larger[axis] += 1 + @below(2) }
  }

  shared = @any_sample(larger, depth - 1)
  is_sum = @below(2) == 0 and shared.bits < 50
  var result = @cropped(shared, lengths)
  for _ in 0..1 + @below(4) {
    shifted = @cropped(shared, lengths)
    result = if is_sum { result.add(shifted) } else { @any_combination(result, shifted) }
  }

  result
}

// Calls one of the filters that keep a sample's size.
pub fn Lab.any_filter(edit self, sample: Sample) -> Sample {
  var widths = [1; 5], axes = List.filled_by(5, i => i)
  @rng.shuffle(edit axes)
  if @below(2) == 0 { axes.sort_by(axis => sample.expected.lengths[axis] == 1) }
  axes.truncate(@below(4))
  for axis in axes {
    widths[axis] = 1 + 2 * @below(if axes.size == 1 { 8 } else { 3 })
  }

  Sample { recipe, expected, bits } = if sample.bits > 52 { sample.convert(:int32) } else { sample }
  listed = axes.map(axis => (Axis.all[axis], widths[axis]))
  (operation, filtered) = match @below(5) {
    0 => ("at_least", recipe.max_filter(listed))
    1 => ("at_most", recipe.min_filter(listed))
    2 => ("mean", recipe.mean_filter(listed))
    3 => ("median", recipe.median_filter(listed))
    else => ("add", recipe.sum_filter(listed))
  }

  growth = if operation == "add" { points(widths).size.bit_width() } else { 0 }
  Sample { recipe: filtered, expected: expected.filter(operation, widths), bits: bits + growth }
}

// A slice of a sample, perhaps flipped and transposed, that has these lengths.
pub fn Lab.any_view(edit self, sample: Sample, lengths: Point) -> Sample {
  turned = sample.transpose(@below(5), @below(5))
  fits = all_axes.all(i => turned.expected.lengths[i] >= lengths[i])
  view = @cropped(if fits { turned } else { sample }, lengths)
  if @below(2) == 0 { view } else { view.flip(@below(5)) }
}

fn Lab.any_constant(edit self) -> Sample { constant(@any_number()) }

pub fn constant(number: Number) -> Sample {
  recipe = match number {
    :whole(n) => Recipe.integer(Int(n))
    :real(x) => Recipe.float(x)
  }

  bits = if number is :whole(n) { Int(n).abs().bit_width() } else { 41 }
  Sample { recipe, expected: Array { lengths: [1; 5], numbers: [number] }, bits }
}

fn Lab.any_leaf(edit self, lengths: Point) -> Sample {
  if lengths == [1; 5] and @below(2) == 0 { return @any_constant() }

  roomy = @inputs.first_where(input => all_axes.all(i => input.expected.lengths[i] >= lengths[i]))
  if roomy is some(input) and @below(3) > 0 { return @cropped(input, lengths) }
  @new_input(lengths, @any_type())
}

// Slices each axis down to its length, from any start and at any step that fits.
pub fn Lab.cropped(edit self, sample: Sample, lengths: Point) -> Sample {
  var result = sample
  for axis, length in lengths {
    full = sample.expected.lengths[axis]
    if full == length { continue }
    step = 1 + @below((full - 1) / max(length - 1, 1))
    from = @below(full - step * (length - 1))
    result.expected = result.expected.select(axis, List.filled_by(length, i => from + i * step))
    result.recipe = if length == 1 {
      result.recipe.pick(Axis.all[axis], from)
    } else {
      result.recipe.slice(Axis.all[axis], from, min(from + step * length, full), step)
    }
  }

  result
}

// A box of a sample that has these lengths, from any corner.
pub fn Lab.shifted(edit self, sample: Sample, lengths: Point) -> Sample {
  var corner = [0; 5]
  for axis, full in sample.expected.lengths { corner[axis] = @below(full - lengths[axis] + 1) }
  sample.box(corner, lengths)
}

pub fn Sample.box(self, corner: Point, lengths: Point) -> Sample {
  var result = self
  for axis, from in corner {
    if lengths[axis] == @expected.lengths[axis] { continue }
    result.expected = result.expected.select(axis, List.filled_by(lengths[axis], i => from + i))
    result.recipe = result.recipe.slice(Axis.all[axis], from, from + lengths[axis])
  }

  result
}

pub fn Lab.any_combination(edit self, left: Sample, right: Sample) -> Sample {
  // Narrowing keeps the recipe from being refused as one that might overflow.
  is_wide = left.bits + right.bits > 62
  a = if is_wide { left.convert(:int32) } else { left }
  b = if is_wide { right.convert(:uint16) } else { right }
  (name, recipe) = match @below(8) {
    0 => ("add", a.recipe.add(b.recipe))
    1 => ("multiply", a.recipe.multiply(b.recipe))
    2 => ("divide", a.recipe.divide(b.recipe))
    3 => ("at_least", a.recipe.at_least(b.recipe))
    4 => ("at_most", a.recipe.at_most(b.recipe))
    5 => ("above", a.recipe.above(b.recipe))
    6 if a.expected.is_whole() and b.expected.is_whole() => return a.floor_divide(b)
    else => ("subtract", a.recipe.subtract(b.recipe))
  }

  bits = if name == "multiply" { a.bits + b.bits } else { max(a.bits, b.bits) + 1 }
  Sample { recipe, expected: a.expected.combine(name, b.expected), bits }
}

pub fn Lab.any_reduction(edit self, sample: Sample, axis: Int) -> Sample {
  Sample { recipe, expected, bits } = if sample.bits > 52 { sample.convert(:int32) } else { sample }
  (along, length) = (Axis.all[axis], expected.lengths[axis])
  (reduced, plain) = match @below(5) {
    0 => (recipe.max_along(along), expected.reduce("at_least", axis))
    1 => (recipe.min_along(along), expected.reduce("at_most", axis))
    2 => (recipe.sum_along(along), expected.reduce("add", axis))
    3 => (recipe.median_along(along), expected.reduce("median", axis))
    else => (recipe.mean_along(along), expected.reduce("mean", axis))
  }

  Sample { recipe: reduced, expected: plain, bits: bits + length.bit_width() }
}

pub fn Sample.add(self, other: Sample) -> Sample {
  expected = @expected.combine("add", other.expected)
  Sample { recipe: @recipe.add(other.recipe), expected, bits: max(@bits, other.bits) + 1 }
}

fn Sample.floor_divide(self, other: Sample) -> Sample {
  divisor = other.expected.combine("at_least", Array { lengths: [1; 5], numbers: [:whole(1)] })
  Sample {
    recipe: @recipe.floor_divide(other.recipe.at_least(Recipe.integer(1))),
    expected: @expected.combine("floor_divide", divisor),
    bits: @bits,
  }
}

pub fn Sample.flip(self, axis: Int) -> Sample {
  length = @expected.lengths[axis]
  expected = @expected.select(axis, List.filled_by(length, i => length - 1 - i))
  Sample { recipe: @recipe.flip(Axis.all[axis]), expected, bits: @bits }
}

pub fn Sample.transpose(self, a: Int, b: Int) -> Sample {
  recipe = @recipe.transpose(Axis.all[a], Axis.all[b])
  Sample { recipe, expected: @expected.transpose(a, b), bits: @bits }
}

fn Sample.broadcast(self, axis: Int, length: Int) -> Sample {
  expected = @expected.select(axis, List.filled(length, 0))
  Sample { recipe: @recipe.broadcast(Axis.all[axis], length), expected, bits: @bits }
}

pub fn Sample.convert(self, pixel_type: PixelType) -> Sample {
  // A float might become any int64 at all, so that's done by way of int32.
  if pixel_type is :int64 and not @expected.is_whole() { return @convert(:int32).convert(:int64) }
  Sample {
    recipe: @recipe.convert(pixel_type),
    expected: @expected.convert(pixel_type.name),
    bits: if pixel_type is :int64 { @bits } else { 8 * pixel_type.bytes },
  }
}

fn pixels_of(numbers: [Number], pixel_type: PixelType) -> Pixels {
  wholes = numbers.filter_map(number => if number is :whole(n) { some(Int(n)) } else { none })
  match pixel_type {
    :uint8 => :uint8(wholes.map(n => u8(n)))
    :uint16 => :uint16(wholes.map(n => u16(n)))
    :int32 => :int32(wholes.map(n => i32(n)))
    :int64 => :int64(wholes)
    :float32 =>
      :float32(numbers.filter_map(number => if number is :real(x) { some(x) } else { none }))
  }
}

// Whether a stack holds exactly these numbers, down to the bits of a float.
pub fn holds(stack: Stack, expected: Array) -> Bool {
  if Axis.all.any(axis => stack.length(axis) != expected.lengths[Int(axis)]) { return false }
  points(expected.lengths).all(point => {
    address = all_axes.sum(axis => point[axis] * stack.strides[axis])
    match (stack.pixels(), expected.at(point)) {
      (:uint8(items), :whole(n)) => items[address] == n
      (:uint16(items), :whole(n)) => items[address] == n
      (:int32(items), :whole(n)) => items[address] == n
      (:int64(items), :whole(n)) => items[address] == n
      (:float32(items), :real(x)) => items[address].bits() == x.bits()
      else => false
    }
  })
}
