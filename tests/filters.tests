// Filters and medians, as a user sees them.

import stacks { Axis, Machine, Pixels, Recipe, Refusal, Stack }
import ./helpers { machine_with, raw }

fn line() -> Machine { machine_with([(:column, 5)], :uint8([10, 50, 20, 90, 30])) }

fn across(width: Int) -> List<(Axis, Int)> { [(:column, width)] }

fn square(width: Int) -> List<(Axis, Int)> { [(:row, width), (:column, width)] }

fn integers(machine: Machine, recipe: Recipe) -> List<Int> {
  :int64(items) = machine.run(recipe, :int64).into_pixels() else panic("it was run as int64")
  items
}

// As text, NaN equals itself and -0 isn't 0.
fn floats(machine: Machine, recipe: Recipe) -> Text {
  :float32(items) = machine.run(recipe, :float32).into_pixels() else panic("it was run as float32")
  "{items}"
}

test "each pixel is replaced by that of its window, which repeats the ends" {
  expect integers(line(), raw().sum_filter(across(3))) == [70, 80, 160, 140, 150]
  expect integers(line(), raw().min_filter(across(3))) == [10, 10, 20, 20, 30]
  expect integers(line(), raw().max_filter(across(3))) == [50, 50, 90, 90, 90]
  expect integers(line(), raw().median_filter(across(3))) == [10, 20, 50, 30, 30]
  expect line().run(raw().mean_filter(across(3)), :float32).pixels()
    == :float32([F32(70.0 / 3.0), F32(80.0 / 3.0), F32(160.0 / 3.0), F32(140.0 / 3.0), 50.0])
}

test "a window may be wider than its axis" {
  expect integers(line(), raw().sum_filter(across(13))) == [320, 340, 360, 380, 400]
  expect integers(line(), raw().median_filter(across(13))) == [10, 20, 30, 30, 30]
  expect integers(line(), raw().sum_filter([(:depth, 3)])) == [30, 150, 60, 270, 90]
}

test "a window along an axis of length 1 changes only a sum, and is still checked" {
  var machine = machine_with([(:column, 3)], :uint8([10, 50, 20]))
  deep = [(Axis.depth, 255)]
  expect integers(machine, raw().median_filter([(:depth, 5), (:column, 3)])) == [10, 20, 20]
  expect integers(machine, raw().sum_filter(deep)) == [2550, 12_750, 5100]
  expect machine.run(raw().median_filter([(:depth, 255), (:column, 5)]), :uint8) fails Refusal {
    reason: :large_window(1275),
    ..,
  }

  same = each(raw().median_filter(deep), raw().min_filter(deep), raw().max_filter(deep))
  expect integers(machine, same) == [10, 50, 20]
  expect machine.write(same, raw()) fails Refusal { reason: :not_a_view, .. }
}

test "a plane is filtered alike, whether its rows or its columns change fastest" {
  machine = each(
    machine_with([(:row, 3), (:column, 3)], :uint8([1, 9, 2, 8, 100, 3, 7, 4, 6])),
    machine_with([(:column, 3), (:row, 3)], :uint8([1, 8, 7, 9, 100, 4, 2, 3, 6])),
  )

  expect integers(machine, raw().median_filter(square(3))) == [8, 3, 3, 7, 6, 4, 7, 6, 6]
  expect integers(machine, raw().sum_filter(square(3)))
    == [138, 135, 132, 145, 140, 135, 152, 145, 138]
}

test "the ends are those of the array that's filtered" {
  expect integers(line(), raw().slice(:column, 1, 4).sum_filter(across(3))) == [120, 160, 200]
  expect integers(line(), raw().sum_filter(across(3)).slice(:column, 1, 4)) == [80, 160, 140]
  expect integers(line(), raw().slice(:column, step: 2).sum_filter(across(3))) == [40, 60, 80]
}

test "a line is filtered onto itself" {
  var machine = line()
  machine.write(raw(), raw().max_filter(across(3)))
  expect integers(machine, raw()) == [50, 50, 90, 90, 90]
}

test "so is a part of it, which changes no other pixel" {
  var machine = line()
  machine.write(raw().slice(:column, 1, 4), raw().median_filter(across(3)).slice(:column, 1, 4))
  expect integers(machine, raw()) == [10, 20, 50, 30, 30]
}

test "a filter can't be written into, even if its window is one pixel" {
  var machine = line()
  view = filter_named(any_call(), each(across(3), across(1), List<(Axis, Int)>()))
  expect machine.write(view, raw()) fails Refusal { operation: "write", reason: :not_a_view }
}

fn with_gaps() -> Machine {
  machine_with([(:column, 7)], :float32([F32.nan(), F32.nan(), 4.0, 1.0, 9.0, F32.nan(), 2.0]))
}

test "the median and the brightest skip NaN, and a sum doesn't" {
  expect floats(with_gaps(), raw().median_filter(across(3))) == "[NaN, 4, 1, 4, 1, 2, 2]"
  expect floats(with_gaps(), raw().max_filter(across(3))) == "[NaN, 4, 4, 9, 9, 9, 2]"
  expect floats(with_gaps(), raw().sum_filter(across(3))) == "[NaN, NaN, NaN, 14, NaN, NaN, NaN]"
}

test "the median along an axis is the lower of the middle two, and stays an integer" {
  expect floats(with_gaps(), raw().median_along(:column)) == "[2]"
  expect floats(with_gaps(), raw().slice(:column, 0, 2).median_along(:column)) == "[NaN]"
  machine = machine_with([(:time, 4)], :int32([7, 1, 9, 4]))
  expect machine.run(raw().median_along(:time), :uint8).pixels() == :uint8([4])
}

test "that axis may be longer than 16 bits can count" {
  machine =
    machine_with([(:time, 70_000)], :uint16(List.filled_by(70_000, i => u16(i * 3 % 70_000 / 2))))
  expect integers(machine, raw().median_along(:time)) == [17_499]
}

test "a sum of integers is exact, and their mean is rounded once" {
  machine = machine_with(square(2), :uint16(List.filled(4, u16(65_535))))
  sum = raw().sum_filter(square(101))
  expect machine.run(sum, :int32).pixels() == :int32(List.filled(4, i32(668_522_535)))
  expect machine.run(sum, :uint16) fails Refusal { reason: :does_not_fit(:uint16, 668_522_535), .. }
  expect floats(machine, raw().mean_filter(square(101))) == "[65535, 65535, 65535, 65535]"

  widest = Axis.all.map(axis => (axis, 255))
  expect integers(machine, raw().sum_filter(widest)) == List.filled(4, 65_535 * Int(255).pow(5))
  expect floats(machine, raw().mean_filter(widest)) == "[65535, 65535, 65535, 65535]"
}

test "a sum of floats is rounded after each axis" {
  machine =
    machine_with(square(3), :float32([16_777_216.0, 1.0, 0.0, 0.0, 1.0, 0.0, 0.0, 0.0, 0.0]))
  expect machine.run(raw().sum_filter(square(3)), :float32).at(row: 1, column: 1) == 16_777_216.0
  expect machine.run(raw().convert(:int32).sum_filter(square(3)), :int32).at(row: 1, column: 1)
    == 16_777_218.0
}

test "an axis with a width of 1 is left alone, and so keeps the sign of a zero" {
  machine = machine_with([], :float32([-0.0]))
  recipe = each(raw().sum_filter(across(1)), raw().mean_filter(across(1)))
  expect machine.run(recipe, :float32).at()?.bits() == F64(-0.0).bits()
}

test "a constant is filtered too, even one that a mean divides by" {
  three = Recipe.integer(3)
  large = raw().multiply(Recipe.integer(1 << 20)).mean_filter(across(3)).pick(:column, 4)
  expect floats(line(), three.sum_filter(across(5)).add(large)) == "[52428816]"
}

fn filter_named(call: Str, widths: [(Axis, Int)]) -> Recipe {
  match call {
    "sum_filter" => raw().sum_filter(widths)
    "mean_filter" => raw().mean_filter(widths)
    "min_filter" => raw().min_filter(widths)
    "max_filter" => raw().max_filter(widths)
    "median_filter" => raw().median_filter(widths)
    else => panic("there's no such call")
  }
}

fn any_call() -> Text {
  each("sum_filter", "mean_filter", "min_filter", "max_filter", "median_filter")
}

// It's refused in the same words by `run` and by `write`, which leaves the stack as it was.
fn refusal_of(take machine: Machine, recipe: Recipe) -> Text {
  var written = copy machine
  written.write(raw(), recipe) catch refusal {
    expect written.get("raw")?.pixels() == machine.get("raw")?.pixels()
    expect machine.run(recipe, :float32) fails Refusal(same) and "{same}" == "{refusal}"
    return "{refusal}"
  }

  "accepted"
}

test "a width that isn't odd, from 1 to 255, is refused with its call and axis" {
  (call, width) = (any_call(), each(4, 0, -3, 257))
  recipe = filter_named(call, [(:column, 3), (:row, width)])
  expect refusal_of(line(), each(recipe, raw().add(recipe.flip(:row)), recipe.add(recipe)))
    == "{call}: the width along the row axis is {width}, which isn't odd and from 1 to 255"
}

test "an axis that's listed twice is refused by name" {
  call = any_call()
  expect refusal_of(line(), filter_named(call, [(:row, 3), (:row, 3)]))
    == "{call}: the row axis is listed twice"
}

test "a median's window holds at most 1,024 pixels" {
  expect refusal_of(line(), raw().median_filter(square(33)))
    == "median_filter: the window has 1089 pixels, which is more than the limit of 1024"
  expect integers(line(), raw().median_filter(square(31))) == [10, 20, 30, 30, 30]
}

fn huge() -> Machine { machine_with([(:column, 2)], :int64([1 << 62, 1 << 62])) }

test "a sum or a mean that might outgrow 64 bits is refused" {
  call = each("sum_filter", "mean_filter")
  expect refusal_of(huge(), filter_named(call, across(3)))
    == "{call}: the result might not fit in 64 bits, so convert or limit an operand first"

  // That's judged from the pixels, and not from their type.
  small = machine_with([(:column, 2)], :int64([1 << 61, -(1 << 61)]))
  expect integers(small, raw().sum_filter(across(3))) == [1 << 61, -(1 << 61)]
}

test "a median of such pixels is exact" {
  expect integers(huge(), raw().median_filter(across(3))) == [1 << 62, 1 << 62]
}

test "a median removes a hot pixel, and a local background is taken from a cell" {
  // The background is 100, a cell of 3 × 3 is 50 brighter, and two other pixels stand out.
  var pixels = List.filled(20 * 20, u16(100))
  for i in 0..9 { pixels[(5 + i / 3) * 20 + 5 + i % 3] = 150 }
  (pixels[15 * 20 + 15], pixels[15 * 20 + 2]) = (4095, 120)
  machine = machine_with(square(20), :uint16(pixels))

  clean = raw().median_filter(square(3))
  is_hot = raw().above(clean.add(Recipe.integer(200)))
  mended = raw().subtract(is_hot.multiply(raw().subtract(clean)))
  expect integers(machine, mended) == pixels.map(n => if n == 4095 { 100 } else { Int(n) })

  background = clean.min_filter(square(51)).max_filter(square(51))
  cells = machine.run(clean.subtract(background), :uint16)
  expect cells.at(row: 6, column: 6) == 50.0 and cells.at(row: 15, column: 15) == 0.0
}
