import ./tests/helpers { machine_with, raw }

// Two rows of three pixels.
fn small_plane() -> Machine {
  machine_with([(:row, 2), (:column, 3)], :uint16([1, 2, 3, 4, 5, 65_535]))
}

test "views rearrange a stack" {
  machine = small_plane()
  expect machine.run(raw().transpose(:row, :column), :uint16).pixels()
    == :uint16([1, 4, 2, 5, 3, 65_535])
  expect machine.run(raw().flip(:column).slice(:column, step: 2), :uint16).pixels()
    == :uint16([3, 1, 65_535, 4])
  expect machine.run(raw().pick(:row, 0).broadcast(:time, 2), :uint16).pixels()
    == :uint16([1, 2, 3, 1, 2, 3])
}

test "integers don't wrap at 16 or at 32 bits" {
  machine = small_plane()
  expect machine.run(raw().subtract(Recipe.integer(3)), :int32).pixels()
    == :int32([-2, -1, 0, 1, 2, 65_532])
  expect machine.run(raw().multiply(raw()), :int64).pixels()
    == :int64([1, 4, 9, 16, 25, 4_294_836_225])
}

test "a conversion in the middle of a recipe takes effect there" {
  recipe = raw().subtract(Recipe.integer(3)).convert(:uint8).add(Recipe.integer(10))
  expect small_plane().run(recipe, :uint16).pixels() == :uint16([10, 10, 10, 11, 12, 265])
}

test "a result that its pixel type can't hold is refused" {
  machine = small_plane()
  expect machine.run(raw(), :uint8) fails Refusal { reason: :does_not_fit(:uint8, 65_535), .. }
  expect machine.run(raw().divide(raw()), :uint8) fails Refusal { reason: :needs_integers, .. }
}

test "it's the values themselves that have to fit, and not their bounds" {
  machine = small_plane()
  top = raw().pick(:row, 0)
  expect machine.run(top.subtract(Recipe.integer(1)), :uint8).pixels() == :uint8([0, 1, 2])
  expect machine.run(top.subtract(Recipe.integer(2)), :uint8) fails Refusal {
    reason: :does_not_fit(:uint8, -1),
    ..,
  }
}

test "a result that's larger than its inputs is refused for the same value" {
  stretched = raw().max_along(:row).max_along(:column).broadcast(:time, 100)
  expect small_plane().run(stretched, :uint8) fails Refusal {
    reason: :does_not_fit(:uint8, 65_535),
    ..,
  }
}

test "stacks are replaced and taken back by name" {
  var machine = small_plane()
  machine.put("dark", Stack([], :uint8([7])))
  machine.put("raw", Stack([], :uint8([9])))
  expect machine.remove("raw")?.at() == 9.0
  expect machine.get("raw") is none and machine.get("dark")?.at() == 7.0
}

test "subtract a background, divide two channels and take the brightest value through depth" {
  var machine = machine_with([(:depth, 2), (:color, 2), (:column, 3)], :uint16([
    30, 50, 30, 20, 40, 30, 70, 30, 90, 30, 60, 50,
  ]))

  machine.put("dark", Stack([(:column, 3)], :uint16([10, 20, 30])))
  clean = raw().subtract(Recipe.input("dark"))
  brightest = clean.pick(:color, 0).divide(clean.pick(:color, 1)).max_along(:depth)

  // The last column's first ratio is 0 / 0, which is skipped.
  expect machine.run(brightest, :float32).pixels() == :float32([3.0, 1.5, 3.0])
}

test "sums outgrow the pixel type" {
  machine = small_plane()
  expect machine.run(raw().sum_along(:row), :int32).pixels() == :int32([5, 7, 65_538])
  expect machine.run(raw().mean_along(:row), :float32).pixels() == :float32([2.5, 3.5, 32_769.0])
}

test "a sum of floats doesn't lose small values beside a large one" {
  machine = machine_with([(:time, 5)], :float32([16_777_216.0, 1.0, 1.0, 1.0, 1.0]))
  expect machine.run(raw().sum_along(:time), :float32).at() == 16_777_220.0
}

test "no saturated pixel is brighter than its own mean" {
  frames = each(259, 257)
  machine = machine_with([(:time, frames)], :uint16(List.filled(frames, u16(65_535))))
  mean = raw().mean_along(:time)
  expect machine.run(mean, :float32).pixels() == :float32([65_535.0])
  expect machine.run(raw().above(mean), :uint8).pixels() == :uint8(List.filled(frames, u8(0)))
}

test "a mean of floats is rounded once, even where their sum is too large for 32 bits" {
  tenths = machine_with([(:time, 3)], :float32([0.9, 0.9, 0.9]))
  expect tenths.run(raw().mean_along(:time), :float32).pixels() == :float32([0.9])

  large = machine_with([(:time, 2)], :float32([3e38, 3e38]))
  expect large.run(raw().mean_along(:time), :float32).pixels() == :float32([3e38])
  expect large.run(raw().sum_along(:time), :float32).pixels() == :float32([F32.infinity()])
}

test "a mean of infinities is infinite, unless they cancel" {
  (up, down) = (F32.infinity(), -F32.infinity())
  machine = machine_with([(:time, 2), (:column, 3)], :float32([up, down, up, 1.0, down, down]))
  means = machine.run(raw().mean_along(:time), :float32)
  expect means.at(column: 0) == F64(up) and means.at(column: 1) == F64(down)
  expect means.at(column: 2)?.is_nan() == true
}

// Its pixels are bytes, so it takes 384,000.
fn time_lapse() -> Machine {
  axes: [(Axis, Int); 5] = [(:time, 6), (:depth, 20), (:color, 2), (:row, 40), (:column, 40)]
  machine_with(axes, :uint8(List.filled(384_000, u8(1))))
}

const one_pass = Cost { passes: 1, temporary_bytes: 0 }

test "views, arithmetic and projections merge into one pass with no temporary array" {
  clean = raw().subtract(raw().pick(:time, 0).pick(:depth, 0)).flip(:row)
  ratio = clean.pick(:color, 0).divide(clean.pick(:color, 1))
  machine = time_lapse()
  expect machine.cost(ratio.transpose(:depth, :row).broadcast(:color, 3)) == one_pass
  expect machine.cost(ratio.max_along(:depth).multiply(Recipe.float(2.0)).mean_along(:time))
    == one_pass
  expect machine.cost(raw().divide(raw().sum_along(:color))) == one_pass
}

test "a projection that's stretched far is worked out once" {
  recipe = raw().subtract(raw().min_along(:depth))
  expect time_lapse().cost(recipe) == Cost { passes: 2, temporary_bytes: 4 * 384_000 / 20 }
}

test "a whole stack is summed by way of one total for each line" {
  var total = raw()
  for axis in reverse Axis.all { total = total.sum_along(axis) }
  machine = time_lapse()
  expect machine.run(total, :int32).at() == 384_000.0
  expect machine.cost(total).temporary_bytes == 4 * (384_000 / 40 + 384_000 / 1600 + 6)
}

test "only the part of a projection that's read is stored" {
  recipe = raw().subtract(raw().min_along(:depth)).pick(:time, 2)
  expect time_lapse().cost(recipe) == Cost { passes: 2, temporary_bytes: 4 * 384_000 / 20 / 6 }
}

test "the darkest and brightest pixels are found together" {
  range = raw().max_along(:column).subtract(raw().min_along(:column))
  expect time_lapse().cost(range) == Cost { passes: 2, temporary_bytes: 2 * 4 * 384_000 / 40 }
}

fn after_write(view: Recipe, recipe: Recipe) -> Pixels? {
  // It's long enough to take several tiles.
  var machine = machine_with([(:column, 10_000)], :uint16(List.filled_by(10_000, i => u16(i))))
  machine.write(view, recipe)
  machine.remove("raw")?.into_pixels()
}

test "a stack is shifted or flipped onto itself" {
  expect after_write(raw().slice(:column, 1), raw().slice(:column, 0, 9_999))
    == :uint16(List.filled_by(10_000, i => u16(max(i - 1, 0))))
  expect after_write(raw(), raw().flip(:column))
    == :uint16(List.filled_by(10_000, i => u16(9_999 - i)))
}

test "a pixel that's stretched over its own stack keeps its old value throughout" {
  expect after_write(raw(), raw().add(raw().pick(:column, 7)))
    == :uint16(List.filled_by(10_000, i => u16(i + 7)))
}

test "a write makes no copy if it reads only its own pixels, or ones that are plainly apart" {
  machine = time_lapse()
  (green, red) = (raw().pick(:color, 0), raw().pick(:color, 1))
  expect machine.cost_of_write(green, green.subtract(red).convert(:uint8)) == one_pass
  expect machine.cost_of_write(raw().slice(:row, 0, step: 2), raw().slice(:row, 1, step: 2))
    == one_pass
  expect machine.cost_of_write(green, green.flip(:row))
    == Cost { passes: 2, temporary_bytes: 192_000 }
}

test "a shift or a mirror image is written in place with no copy" {
  machine = time_lapse()
  (early, late) =
    (raw().slice(:row, 0, 37).slice(:column, 5), raw().slice(:row, 3).slice(:column, 0, 35))
  expect machine.cost_of_write(late, early) == one_pass
  expect machine.cost_of_write(early, late) == one_pass
  expect machine.cost_of_write(raw(), raw().flip(:column)) == one_pass
}

test "a refused write says why, and changes nothing" {
  var machine = small_plane()
  one = Recipe.integer(1)
  expect machine.write(raw(), raw().add(one)) fails Refusal {
    reason: :does_not_fit(:uint16, 65_536),
    ..,
  }

  expect machine.write(raw().pick(:row, 0), raw()) fails Refusal {
    reason: :mismatch(:row, 2, 1),
    ..,
  }

  expect machine.write(raw().add(one), one) fails Refusal { reason: :not_a_view, .. }
  expect machine.write(raw().broadcast(:time, 2), one) fails Refusal {
    reason: :stretched_view(:time),
    ..,
  }

  expect machine.get("raw")?.pixels() == small_plane().get("raw")?.pixels()
}

test "a plane that's broadcast by mistake is refused, and the machine carries on" {
  pixels = List.filled_by(2048 * 2048, i => u16(i % 4096))
  machine = machine_with([(:row, 2048), (:column, 2048)], :uint16(pixels))
  huge = raw().broadcast(:time, 1_000_000)
  expect refusal_of(() => { _ = machine.run(huge, :uint16) })
    == "run: it needs 8388608000000 bytes, which is more than the limit of 17179869184"
  expect machine.cost(huge) == one_pass
  expect machine.run(raw(), :uint16).pixels() == :uint16(pixels)
}

test "a call may need exactly the limit, and no more" {
  pixels = List.filled_by(64 * 64, i => u16(i))
  var machine = machine_with([(:row, 64), (:column, 64)], :uint16(pixels))
  machine.memory_limit = 8192
  expect machine.run(raw(), :uint16).pixels() == :uint16(pixels)
  expect machine.run(raw(), :float32) fails Refusal {
    operation: "run",
    reason: :over_limit(16_384, 8192),
  }

  machine.memory_limit = 8191
  expect machine.write(raw(), raw().transpose(:row, :column)) fails Refusal {
    operation: "write",
    reason: :over_limit(8192, 8191),
  }

  expect machine.get("raw")?.pixels() == :uint16(pixels)
  machine.write(raw(), raw().add(Recipe.integer(1)).convert(:uint16))
  expect machine.get("raw")?.pixels() == :uint16(pixels.map(n => n + 1))
}

test "the limit goes before a value that doesn't fit, and leaves out the machine's own stacks" {
  var machine = small_plane()
  machine.memory_limit = 5
  machine.put("dark", Stack([(:column, 100)], :uint8(List.filled(100, u8(7)))))
  expect machine.run(Recipe.input("dark").slice(:column, 95), :uint8) succeeds
  expect machine.run(raw(), :uint8) fails Refusal { reason: :over_limit(6, 5), .. }
  expect machine.write(raw(), raw().flip(:row).add(raw())) fails Refusal {
    reason: :over_limit(12, 5),
    ..,
  }
}

test "64-bit integers are exact up to their ends, and refused beyond them" {
  (least, most) = (Int.min_value(), Int.max_value())
  machine = machine_with([(:column, 3)], :int64([least, 0, most - 1]))
  one = Recipe.integer(1)
  expect machine.run(raw().add(one), :int64).pixels() == :int64([least + 1, 1, most])
  expect machine.run(raw().min_along(:column), :int64).pixels() == :int64([least])
  expect machine.run(raw().convert(:uint8), :uint8).pixels() == :uint8([0, 0, 255])
  expect machine.run(raw().subtract(one), :int64) fails Refusal {
    operation: "subtract",
    reason: :may_overflow,
  }
}

test "a mismatch on any axis is refused by that axis's name" {
  axis = each(Axis.all)
  var machine = machine_with([(axis, 4)], :uint8([1, 2, 3, 4]))
  half = raw().slice(axis, 0, 2)
  expected = "the {axis.name} axis has length 2, which doesn't fit length 4"
  expect refusal_of(() => { _ = machine.run(half.add(raw()), :int32) }) == "add: {expected}"
  expect refusal_of(() => { _ = machine.run(half.broadcast(axis, 4), :int32) })
    == "broadcast: {expected}"
  expect refusal_of(() => machine.write(raw(), half)) == "write: {expected}"
}

fn refusal_of(call: fn() fails Refusal) -> Text {
  call() catch refusal { return "{refusal}" }
  "accepted"
}

test "a box blur adds up each pixel's neighbors, however wide the plane is" {
  width = each(20, 40, 300)
  pixels = List.filled_by(20 * width, i => u16(i * 7919 % 65_536))
  machine = machine_with([(:row, 20), (:column, width)], :uint16(pixels))
  var sum = Recipe.integer(0)
  for i in 0..9 {
    sum = sum.add(raw().slice(:row, i / 3, 18 + i / 3).slice(:column, i % 3, width - 2 + i % 3))
  }

  expected = List.filled_by(18 * (width - 2), at => {
    corner = at / (width - 2) * width + at % (width - 2)
    List.filled_by(9, i => Int(pixels[corner + i / 3 * width + i % 3])).sum()
  })

  expect machine.run(sum, :int64).pixels() == :int64(expected)
}

test "an overlapping write needs no conversion if its values fit, though its bounds don't" {
  var machine = machine_with([(:row, 2), (:column, 2)], :uint8([1, 2, 3, 4]))
  machine.write(raw(), raw().transpose(:row, :column).add(raw().flip(:row)))
  expect machine.get("raw")?.pixels() == :uint8([4, 7, 3, 6])
}

test "projections that are stored together keep their own types, lengths and axes" {
  large = 1 << 30
  machine =
    machine_with([(:row, 20), (:column, 20)], :int32(List.filled_by(400, i => i32(large + i))))
  brightest = raw().max_along(:column).pick(:row, 0)
  other = each(
    (raw().multiply(Recipe.float(0.0)).max_along(:column).pick(:row, 0).convert(:uint8), 0),
    (raw().slice(:column, 0, 17).max_along(:column).pick(:row, 0), large + 16),
    (raw().max_along(:row).pick(:column, 0), large + 380),
  )

  // It's read often enough for both to be stored.
  sum = each(brightest.add(other.0), other.0.add(brightest)).broadcast(:time, 5)
  expect machine.run(sum, :int64).pixels() == :int64(List.filled(5, large + 19 + other.1))
}

test "a profile down the rows is blurred and then stretched over a plane" {
  var machine = machine_with([(:row, 19), (:column, 40)], :uint8(List.filled(760, u8(1))))
  machine.put("profile", Stack([(:row, 20)], :uint16(List.filled_by(20, i => u16(i * i)))))
  profile = Recipe.input("profile")
  recipe = raw().add(profile.slice(:row, 0, 19).add(profile.slice(:row, 1)))
  expect machine.run(recipe, :int64).pixels()
    == :int64(List.filled_by(760, i => 1 + (i / 40).pow(2) + (i / 40 + 1).pow(2)))
}
