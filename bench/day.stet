// Times a day's recipes over a time-lapse of 1 GiB, held first with each color as its own plane and
// then with the colors interleaved. Each line ends in a checksum, so two builds can be compared.
// With an argument, it runs only the recipes whose titles contain it.

import stacks { Axis, Machine, PixelType, Pixels, Recipe, Stack }

const times = 8
const planes = 32
const side = 1024

type Layout = planar | interleaved

type Day { machine: Machine, filter: Text, spent: Duration = 0s }

fn main() {
  var total = 0s
  for layout in Layout.all {
    Console.print("{layout.name}:")
    var day = Day { machine: microscope(layout), filter: "{Env.args().first() else ""}" }
    day.project()
    day.correct()
    day.filter_and_turn()
    day.write_in_place()
    day.crop()
    Console.print("  {"in all".pad_end(24)}{day.spent.ms()} ms")
    total += day.spent
  }

  Console.print("the whole day: {total.ms()} ms")
}

fn microscope(layout: Layout) -> Machine {
  plane: List<(Axis, Int)> = [(:row, side), (:column, side)]
  volumes: List<(Axis, Int)> = [(:time, times), (:depth, planes)]
  colors: List<(Axis, Int)> = [(:color, 2)]
  axes = if layout is :planar { volumes + colors + plane } else { volumes + plane + colors }
  area = side * side

  var machine = Machine()
  machine.put("raw", Stack(axes, :uint16(List.filled_by(times * planes * 2 * area, noise))))
  machine.put("dark", Stack(plane, :uint16(List.filled_by(area, i => 90 + noise(i) / 128))))
  machine.put("flat", Stack(plane, :float32(List.filled_by(area, i => 0.8 + F32(noise(i)) / 1e4))))
  machine
}

// Noise of 12 bits, as a camera might give.
fn noise(n: Int) -> u16 {
  mixed = u32.wrap(n) *% 2_654_435_761
  u16(((mixed ^ (mixed >> 15)) *% 2_246_822_519) >> 20)
}

fn raw() -> Recipe { Recipe.input("raw") }

fn clean() -> Recipe { raw().subtract(Recipe.input("dark")) }

fn brightest_ratio(channels: Recipe) -> Recipe {
  channels.pick(:color, 0).divide(channels.pick(:color, 1)).max_along(:depth)
}

fn Day.project(edit self) {
  @run("brightest ratio", brightest_ratio(clean()), :float32)
  @run("brightest through depth", raw().max_along(:depth), :uint16)
  @run("brightest along columns", raw().max_along(:column), :uint16)

  mask = raw().pick(:color, 1).above(Recipe.integer(2000))
  masked = raw().pick(:color, 0).multiply(mask)
  @run("masked mean", volume_sum(masked).divide(volume_sum(mask)), :float32)
}

fn volume_sum(recipe: Recipe) -> Recipe {
  recipe.sum_along(:column).sum_along(:row).sum_along(:depth)
}

fn Day.correct(edit self) {
  @run("flat field", clean().divide(Recipe.input("flat")).convert(:uint16), :uint16)

  green = raw().pick(:color, 0)
  resting = green.slice(:time, 0, 3).mean_along(:time)
  @run("change from rest", green.subtract(resting).divide(resting), :float32)

  mean = raw().mean_along(:column).mean_along(:row).mean_along(:depth)
  @run("bleaching", raw().multiply(mean.pick(:time, 0).divide(mean)).convert(:uint16), :uint16)

  darkest = raw().min_along(:column).min_along(:row)
  range = raw().max_along(:column).max_along(:row).subtract(darkest)
  stretched = raw().subtract(darkest).multiply(Recipe.integer(255)).divide(range)
  @run("stretch to 8 bits", stretched.convert(:uint8), :uint8)
}

fn Day.filter_and_turn(edit self) {
  corners = [(0, 0), (0, 1), (1, 0), (1, 1)].map(((y, x)) => {
    raw().slice(:row, y, step: 2).slice(:column, x, step: 2)
  })

  @run("bin 2 x 2", sum_of(corners), :uint16)

  neighbors = List.filled_by(9, i => {
    raw().slice(:row, i / 3, side - 2 + i / 3).slice(:column, i % 3, side - 2 + i % 3)
  })

  @run("blur and project", sum_of(neighbors).divide(Recipe.integer(9)).max_along(:depth), :float32)

  var smooth = raw().pick(:time, 0).pick(:color, 0)
  for length in [side, side - 4, side - 8] {
    smooth = mean_of_five(mean_of_five(smooth, :column, length), :row, length)
  }

  @run("three blurs", smooth, :float32)
  @run("side view", raw().transpose(:depth, :row), :uint16)
  @run("quarter turn", raw().transpose(:row, :column).flip(:column), :uint16)
}

fn mean_of_five(recipe: Recipe, axis: Axis, length: Int) -> Recipe {
  sum_of(List.filled_by(5, i => recipe.slice(axis, i, length - 4 + i))).divide(Recipe.integer(5))
}

fn sum_of(terms: [Recipe]) -> Recipe {
  var sum = terms[0]
  for term in terms[1..] { sum = sum.add(term) }
  sum
}

fn Day.write_in_place(edit self) {
  @write("subtract in place", raw(), clean().convert(:uint16))

  drifted = raw().slice(:row, 0, side - 3).slice(:column, 0, side - 5)
  @write("shift in place", raw().slice(:row, 3).slice(:column, 5), drifted)
  @write("mirror in place", raw(), raw().flip(:column))
}

fn Day.crop(edit self) {
  if not "crops".contains(@filter) { return }
  var spent = 0s, sum = u32(0)
  for i in 0..2000 {
    (y, x) = (Int(noise(2 * i)) % (side - 31), Int(noise(2 * i + 1)) % (side - 31))
    start = Clock.monotonic()
    crop = clean().slice(:row, y, y + 32).slice(:column, x, x + 32)
    result = @machine.run(brightest_ratio(crop), :float32)
    spent += Clock.monotonic() - start
    sum = sum *% 31 +% checksum(result.pixels())
  }

  @report("crops", spent, sum)
}

fn Day.run(edit self, title: Str, recipe: Recipe, pixel_type: PixelType) {
  if not title.contains(@filter) { return }
  start = Clock.monotonic()
  result = @machine.run(recipe, pixel_type)
  spent = Clock.monotonic() - start
  @report(title, spent, checksum(result.pixels()))
}

fn Day.write(edit self, title: Str, view: Recipe, recipe: Recipe) {
  if not title.contains(@filter) { return }
  start = Clock.monotonic()
  @machine.write(view, recipe)
  spent = Clock.monotonic() - start
  @report(title, spent, checksum((@machine.get("raw") else panic("it was put there")).pixels()))
}

fn Day.report(edit self, title: Str, spent: Duration, sum: u32) {
  @spent += spent
  Console.print("  {title.pad_end(24)}{"{spent.ms()} ms".pad_end(10)}{sum.hex(8)}")
}

simd fn checksum(pixels: Pixels) -> u32 {
  match pixels {
    :uint8(items) => weighted_sum(items, n => u32(n))
    :uint16(items) => weighted_sum(items, n => u32(n))
    :int32(items) => weighted_sum(items, n => u32.wrap(n))
    :int64(items) => weighted_sum(items, n => u32.wrap(n))
    :float32(items) => weighted_sum(items, x => x.bits())
  }
}

inline fn weighted_sum<T: Plain>(items: [T], bits_of: fn(T) -> u32) -> u32 {
  var sum = u32(0)
  for i, item in items { sum = sum +% bits_of(item) *% (u32.wrap(i) *% 2 +% 1) }
  sum
}
