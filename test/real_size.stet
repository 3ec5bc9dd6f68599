// Runs recipes on all cores over a stack of real size, times them, and compares every pixel with a
// plain formula. It takes 2 time points of 32 MB each, unless it's given a number.

import stacks { Axis, Machine, PixelType, Recipe, Stack }
import ./support/checks { Wrong, time_points }
import ./support/samples { noise, noisy, shifted_sum }

const planes = 32
const side = 512
const area = side * side

fn raw_at(t: Int, z: Int, c: Int, y: Int, x: Int) -> Int {
  noise(((t * planes + z) * 2 + c) * area + y * side + x)
}

fn dark_at(y: Int, x: Int) -> Int { noise(y * side + x) / 32 }

fn main() {
  times = time_points(2)
  for is_interleaved in [false, true] {
    layout = if is_interleaved { "interleaved" } else { "in planes" }
    Console.print("{(times * planes * 2 * area).with_commas()} pixels, with the colors {layout}")
    var machine = Machine()
    machine.put("raw", time_lapse(times, is_interleaved))
    dark = List.filled_by(area, i => u16(dark_at(0, i)))
    machine.put("dark", Stack([(:row, side), (:column, side)], :uint16(dark)))

    try_projections(machine)
    try_corrections(machine, times)
    try_blurs(machine)
    try_rearrangements(machine)
    try_writes(edit machine)

    _ = machine.remove("raw")
    machine.put("raw", time_lapse(times, is_interleaved))
    try_moving_in_place(edit machine)
  }
}

fn time_lapse(times: Int, is_interleaved: Bool) -> Stack {
  volumes: List<(Axis, Int)> = [(:time, times), (:depth, planes)]
  plane: List<(Axis, Int)> = [(:row, side), (:column, side)]
  colors: List<(Axis, Int)> = [(:color, 2)]
  count = times * planes * 2 * area
  if not is_interleaved { return noisy(volumes + colors + plane) }

  pixels = List.filled_by(count, i => u16(raw_at(0, i / (2 * area), i % 2, 0, i / 2 % area)))
  Stack(volumes + plane + colors, :uint16(pixels))
}

fn try_projections(machine: Machine) {
  raw = Recipe.input("raw")
  clean = raw.subtract(Recipe.input("dark")).at_least(Recipe.integer(0))
  ratio = clean.pick(:color, 0).divide(clean.pick(:color, 1))
  try_run("brightest ratio", machine, ratio.max_along(:depth), :float32, (t, _, _, y, x) => {
    var best = F32.nan()
    for z in 0..planes {
      green = F32(max(raw_at(t, z, 0, y, x) - dark_at(y, x), 0))
      red = F32(max(raw_at(t, z, 1, y, x) - dark_at(y, x), 0))
      best = best.max_ignoring_nan(green / red)
    }

    F64(best)
  })

  try_run("brightest pixel", machine, raw.max_along(:depth), :uint16, (t, _, c, y, x) => {
    var best = 0
    for z in 0..planes { best = max(best, raw_at(t, z, c, y, x)) }
    F64(best)
  })

  plane_sums = raw.multiply(raw).sum_along(:column).sum_along(:row)
  try_run("sums of squares", machine, plane_sums, :int64, (t, z, c, _, _) => {
    var sum = 0
    for i in 0..area { sum += raw_at(t, z, c, 0, i) * raw_at(t, z, c, 0, i) }
    F64(sum)
  })

  halves = raw.multiply(Recipe.float(0.5))
  try_run("sums of floats", machine, halves.sum_along(:column), :float32, (t, z, c, y, _) => {
    var sum = 0
    for x in 0..side { sum += raw_at(t, z, c, y, x) }
    F64(sum) / 2.0
  })

  try_run("brightest floats", machine, halves.max_along(:column), :float32, (t, z, c, y, _) => {
    var best = 0
    for x in 0..side { best = max(best, raw_at(t, z, c, y, x)) }
    F64(best) / 2.0
  })
}

fn try_corrections(machine: Machine, times: Int) {
  raw = Recipe.input("raw")
  (green, red) = (raw.pick(:color, 0), raw.pick(:color, 1))
  flat = Recipe.input("dark").add(Recipe.integer(1)).divide(Recipe.integer(100))
  try_run("flat field", machine, raw.divide(flat).convert(:uint16), :uint16, (t, z, c, y, x) => {
    level = F32(raw_at(t, z, c, y, x)) / (F32(dark_at(y, x) + 1) / 100.0)
    F64(min(level.round_half_even(), 65_535.0))
  })

  // It's stretched over enough time points for its means to be stored, a slab at a time.
  mean = green.slice(:time, 0, min(times, 2)).mean_along(:time)
  change = red.pick(:time, 0).broadcast(:time, 5).subtract(mean)
  try_run("change from a mean", machine, change, :float32, (_, z, _, y, x) => {
    sum = raw_at(0, z, 0, y, x) + raw_at(min(times - 1, 1), z, 0, y, x)
    F64(F32(raw_at(0, z, 1, y, x)) - F32(sum) / 2.0)
  })

  mask = red.above(Recipe.integer(2000))
  sums = [green.multiply(mask), mask].map(each => each.sum_along(:column).sum_along(:row))
  try_run("masked mean", machine, sums[0].divide(sums[1]), :float32, (t, z, _, _, _) => {
    var sum = 0, count = 0
    for i in 0..area {
      if raw_at(t, z, 1, 0, i) > 2000 { (sum, count) = (sum + raw_at(t, z, 0, 0, i), count + 1) }
    }

    F64(F32(sum) / F32(count))
  })
}

fn try_blurs(machine: Machine) {
  raw = Recipe.input("raw")
  var box = Recipe.integer(0)
  for i in 0..9 {
    box = box.add(
      Recipe.input("raw")
        .slice(:row, i / 3, side - 2 + i / 3)
        .slice(:column, i % 3, side - 2 + i % 3)
    )
  }

  projected = box.divide(Recipe.integer(9)).max_along(:depth)
  try_run("blur and project", machine, projected, :float32, (t, _, c, y, x) => {
    var best = F32(0)
    for z in 0..planes {
      var sum = 0
      for i in 0..9 { sum += raw_at(t, z, c, y + i / 3, x + i % 3) }
      best = max(best, F32(sum) / 9.0)
    }

    F64(best)
  })

  smooth = mean_of_three(mean_of_three(raw.pick(:color, 1), :column), :row)
  try_run("blur in two steps", machine, smooth, :float32, (t, z, _, y, x) => {
    var total = F32(0)
    for down in y..y + 3 {
      total += F32(
        raw_at(t, z, 1, down, x) + raw_at(t, z, 1, down, x + 1) + raw_at(t, z, 1, down, x + 2)
      ) / 3.0
    }

    F64(total / 3.0)
  })

  tall = shifted_sum(raw, :row, side, 7)
  try_run("blur and side view", machine, tall.max_along(:row), :int32, (t, z, c, _, x) => {
    var best = 0
    for y in 0..side - 6 {
      best = max(best, [0, 1, 2, 3, 4, 5, 6].sum(i => raw_at(t, z, c, y + i, x)))
    }

    F64(best)
  })
}

fn mean_of_three(recipe: Recipe, axis: Axis) -> Recipe {
  shifted_sum(recipe, axis, side, 3).divide(Recipe.integer(3))
}

fn try_rearrangements(machine: Machine) {
  raw = Recipe.input("raw")
  try_run("copy", machine, raw, :uint16, (t, z, c, y, x) => F64(raw_at(t, z, c, y, x)))
  try_run("mirror", machine, raw.flip(:column), :uint16, (t, z, c, y, x) => {
    F64(raw_at(t, z, c, y, side - 1 - x))
  })

  try_run("transpose", machine, raw.transpose(:row, :column), :uint16, (t, z, c, y, x) => {
    F64(raw_at(t, z, c, x, y))
  })

  turned = raw.transpose(:row, :column).flip(:column)
  try_run(
    "quarter turn",
    machine,
    turned,
    :uint16,
    (t, z, c, y, x) => F64(raw_at(t, z, c, side - 1 - x, y)),
  )

  try_run("side view", machine, raw.transpose(:depth, :column), :uint16, (t, z, c, y, x) => {
    F64(raw_at(t, x, c, y, z))
  })

  binned = raw.slice(:column, 0, step: 2).add(raw.slice(:column, 1, step: 2))
  try_run(
    "bin in pairs",
    machine,
    binned.floor_divide(Recipe.integer(2)),
    :uint16,
    (t, z, c, y, x) => {
      F64((raw_at(t, z, c, y, 2 * x) + raw_at(t, z, c, y, 2 * x + 1)) / 2)
    },
  )

  scaled = raw.multiply(Recipe.float(0.125)).convert(:uint8)
  try_run("scale to bytes", machine, scaled, :uint8, (t, z, c, y, x) => {
    min((F64(raw_at(t, z, c, y, x)) / 8.0).round_half_even(), 255.0)
  })
}

fn try_writes(edit machine: Machine) {
  (green, red) = (Recipe.input("raw").pick(:color, 0), Recipe.input("raw").pick(:color, 1))
  timed("write in place", () => machine.write(green, green.subtract(red).convert(:uint16)))
  timed(
    "write overlapping",
    () => machine.write(red.slice(:depth, 1), red.slice(:depth, 0, planes - 1)),
  )
  compare("writes", machine.get("raw") else panic("it was put there"), (t, z, c, y, x) => {
    if c == 1 { return F64(raw_at(t, max(z - 1, 0), 1, y, x)) }
    F64(max(raw_at(t, z, 0, y, x) - raw_at(t, z, 1, y, x), 0))
  })
}

fn try_moving_in_place(edit machine: Machine) {
  raw = Recipe.input("raw")
  drifted = raw.slice(:row, 0, side - 3).slice(:column, 5)
  timed(
    "shift in place",
    () => machine.write(raw.slice(:row, 3).slice(:column, 0, side - 5), drifted),
  )
  timed("mirror in place", () => machine.write(raw, raw.flip(:column)))
  compare("moves", machine.get("raw") else panic("it was put there"), (t, z, c, y, mirrored) => {
    x = side - 1 - mirrored
    F64(if y >= 3 and x < side - 5 { raw_at(t, z, c, y - 3, x + 5) } else { raw_at(t, z, c, y, x) })
  })
}

fn try_run(
  title: Str,
  machine: Machine,
  recipe: Recipe,
  pixel_type: PixelType,
  formula: fn(Int, Int, Int, Int, Int) -> F64,
) {
  compare(title, timed(title, () => machine.run(recipe, pixel_type)), formula)
}

fn timed<T, E>(title: Str, work: fn() -> T fails E) -> T fails E {
  start = Clock.monotonic()
  result = work()
  Console.print("{title.pad_end(20)}{(Clock.monotonic() - start).ms()} ms")
  result
}

fn compare(title: Str, stack: Stack, formula: fn(Int, Int, Int, Int, Int) -> F64) {
  for t in 0..stack.length(:time) {
    for z in 0..stack.length(:depth) {
      for c in 0..stack.length(:color) {
        for y in 0..stack.length(:row) {
          for x in 0..stack.length(:column) {
            if stack.at(t, z, c, y, x)?.bits() != formula(t, z, c, y, x).bits() {
              fail Wrong { title, what: "pixels" }
            }
          }
        }
      }
    }
  }
}
