// Runs recipes on all cores over a stack of real size, times them, and compares every pixel with a
// plain formula. Its argument is the number of time points, each of which takes 32 MB.

import stacks { Axis, Machine, PixelType, Recipe, Stack }

const planes = 32
const side = 512
const area = side * side

data Wrong { title: Text }

// Noise of 12 bits, as a camera might give.
fn raw_at(t: Int, z: Int, c: Int, y: Int, x: Int) -> Int {
  noise(((t * planes + z) * 2 + c) * area + y * side + x)
}

fn dark_at(y: Int, x: Int) -> Int { noise(y * side + x) / 32 }

fn noise(n: Int) -> Int { Int((u32.wrap(n) *% 2_654_435_761) >> 20) }

fn main() {
  times = Env.args().first()?.to_int() else 2
  count = times * planes * 2 * area
  axes: [(Axis, Int); 5] = [
    (:time, times),
    (:depth, planes),
    (:color, 2),
    (:row, side),
    (:column, side),
  ]
  var machine = Machine()
  machine.put("raw", Stack(axes, :uint16(List.filled_by(count, i => u16(noise(i))))))
  machine.put("dark", Stack(axes[3..], :uint16(List.filled_by(area, i => u16(noise(i) / 32)))))
  Console.print("{count.with_commas()} pixels")
  try_projections(machine)
  try_rearrangements(machine)
  try_writes(edit machine)
}

fn try_projections(machine: Machine) {
  raw = Recipe.input("raw")
  clean = raw.subtract(Recipe.input("dark")).at_least(Recipe.integer(0))
  ratio = clean.pick(:color, 0).divide(clean.pick(:color, 1))
  try_run("brightest ratio", machine, ratio.max_along(:depth), :float32, (t, _, _, y, x) => {
    var best = F32.nan()
    for z in 0..planes {
      green = F32(max(raw_at(t, z, 0, y, x) - dark_at(y, x), 0))
      red = F32(max(raw_at(t, z, 1, y, x) - dark_at(y, x), 0))
      best = best.max_ignoring_nan(green / red)
    }

    F64(best)
  })

  try_run("brightest pixel", machine, raw.max_along(:depth), :uint16, (t, _, c, y, x) => {
    var best = 0
    for z in 0..planes { best = max(best, raw_at(t, z, c, y, x)) }
    F64(best)
  })

  plane_sums = raw.multiply(raw).sum_along(:column).sum_along(:row)
  try_run("sums of squares", machine, plane_sums, :int64, (t, z, c, _, _) => {
    var sum = 0
    for i in 0..area { sum += raw_at(t, z, c, 0, i) * raw_at(t, z, c, 0, i) }
    F64(sum)
  })

  halves = raw.multiply(Recipe.float(0.5))
  try_run("sums of floats", machine, halves.sum_along(:column), :float32, (t, z, c, y, _) => {
    var sum = 0
    for x in 0..side { sum += raw_at(t, z, c, y, x) }
    F64(sum) / 2.0
  })

  try_run("brightest floats", machine, halves.max_along(:column), :float32, (t, z, c, y, _) => {
    var best = 0
    for x in 0..side { best = max(best, raw_at(t, z, c, y, x)) }
    F64(best) / 2.0
  })
}

fn try_rearrangements(machine: Machine) {
  raw = Recipe.input("raw")
  try_run("copy", machine, raw, :uint16, (t, z, c, y, x) => F64(raw_at(t, z, c, y, x)))
  try_run("mirror", machine, raw.flip(:column), :uint16, (t, z, c, y, x) => {
    F64(raw_at(t, z, c, y, side - 1 - x))
  })

  try_run("transpose", machine, raw.transpose(:row, :column), :uint16, (t, z, c, y, x) => {
    F64(raw_at(t, z, c, x, y))
  })

  try_run("side view", machine, raw.transpose(:depth, :column), :uint16, (t, z, c, y, x) => {
    F64(raw_at(t, x, c, y, z))
  })

  binned = raw.slice(:column, 0, step: 2).add(raw.slice(:column, 1, step: 2))
  try_run(
    "bin in pairs",
    machine,
    binned.floor_divide(Recipe.integer(2)),
    :uint16,
    (t, z, c, y, x) => {
      F64((raw_at(t, z, c, y, 2 * x) + raw_at(t, z, c, y, 2 * x + 1)) / 2)
    },
  )

  scaled = raw.multiply(Recipe.float(0.125)).convert(:uint8)
  try_run("scale to bytes", machine, scaled, :uint8, (t, z, c, y, x) => {
    min((F64(raw_at(t, z, c, y, x)) / 8.0).round_half_even(), 255.0)
  })
}

fn try_writes(edit machine: Machine) {
  (green, red) = (Recipe.input("raw").pick(:color, 0), Recipe.input("raw").pick(:color, 1))
  timed("write in place", () => machine.write(green, green.subtract(red).convert(:uint16)))
  timed(
    "write overlapping",
    () => machine.write(red.slice(:depth, 1), red.slice(:depth, 0, planes - 1)),
  )
  compare("writes", machine.get("raw") else panic("it was put there"), (t, z, c, y, x) => {
    if c == 1 { return F64(raw_at(t, max(z - 1, 0), 1, y, x)) }
    F64(max(raw_at(t, z, 0, y, x) - raw_at(t, z, 1, y, x), 0))
  })
}

fn try_run(
  title: Str,
  machine: Machine,
  recipe: Recipe,
  pixel_type: PixelType,
  formula: fn(Int, Int, Int, Int, Int) -> F64,
) {
  compare(title, timed(title, () => machine.run(recipe, pixel_type)), formula)
}

fn timed<T, E>(title: Str, work: fn() -> T fails E) -> T fails E {
  start = Clock.monotonic()
  result = work()
  Console.print("{title.pad_end(20)}{(Clock.monotonic() - start).ms()} ms")
  result
}

fn compare(title: Str, stack: Stack, formula: fn(Int, Int, Int, Int, Int) -> F64) {
  for t in 0..stack.length(:time) {
    for z in 0..stack.length(:depth) {
      for c in 0..stack.length(:color) {
        for y in 0..stack.length(:row) {
          for x in 0..stack.length(:column) {
            if stack.at(t, z, c, y, x)?.bits() != formula(t, z, c, y, x).bits() {
              fail Wrong { title }
            }
          }
        }
      }
    }
  }
}
