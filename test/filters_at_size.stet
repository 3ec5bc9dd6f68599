// Runs filters and medians on all cores over planes of 1024 × 1024, and checks their pixels, time
// and memory. It takes 3 time points, or with the argument "timed" the 64 that its limits are for.

import stacks { Axis, Machine, PixelType, Recipe, Stack }
import ./support/checks {
  Wrong, check_memory, check_promised_time, is_timed, megabyte, time_points,
}
import ./support/samples { lapse, noise, noisy_machine, raw, square }

const side = 1024

type Bench { machine: Machine, times: Int }

fn main() {
  times = time_points(if is_timed() { 64 } else { 3 })
  var bench = Bench { machine: noisy_machine(lapse(times, side)), times }

  // Only the peak of memory can be read, so the smaller results go first.
  for (width, limit) in [(3, 300ms), (5, 1500ms)] {
    title = "median of {width} x {width}"
    medians = bench.trial(title, raw().median_filter(square(width)), :uint16, limit)
    compare(title, medians, (t, y, x) => F64(median_of(window(t, y, x, width))))
  }

  bench.try_deep_windows()
  _ = bench.trial("local background", without_background(raw()), :uint16, 2s)
  _ = bench.trial("20 filters", brightest(raw(), 20), :uint16, 2s)
  compare("mean", bench.trial("mean", raw().mean_filter(square(51)), :float32, 1s), (t, y, x) => {
    F64(F32(F64(window(t, y, x, 51).sum()) / (51.0 * 51.0)))
  })

  moving = raw().subtract(raw().median_along(:time))
  compare("time median", bench.trial("time median", moving, :int32, 2s), (t, y, x) => {
    F64(raw_at(t, y, x) - median_of(List.filled_by(times, other => raw_at(other, y, x))))
  })

  bench.try_background_in_stages()
  bench.try_chain_in_stages()
}

fn raw_at(t: Int, y: Int, x: Int) -> Int {
  noise((t * side + y.clamp(0, side - 1)) * side + x.clamp(0, side - 1))
}

fn window(t: Int, y: Int, x: Int, width: Int) -> List<Int> {
  List.filled_by(
    width * width,
    i => raw_at(t, y + i / width - width / 2, x + i % width - width / 2),
  )
}

fn median_of(values: [Int]) -> Int { values.sorted()[(values.size - 1) / 2] }

fn without_background(recipe: Recipe) -> Recipe {
  clean = recipe.median_filter(square(3))
  clean.subtract(clean.min_filter(square(51)).max_filter(square(51)))
}

fn brightest(recipe: Recipe, count: Int) -> Recipe {
  var chain = recipe
  for _ in 0..count { chain = chain.max_filter(square(3)) }
  chain
}

fn Bench.trial(self, title: Str, recipe: Recipe, pixel_type: PixelType, limit: Duration) -> Stack {
  start = Clock.monotonic()
  result = @machine.run(recipe, pixel_type)
  spent = Clock.monotonic() - start

  reported = Int(@machine.cost(recipe).temporary_bytes)
  Console.print("{title}: {spent.ms()} ms, and {reported / megabyte} MB of temporary arrays")
  check_memory(title, @times * side * side * (2 + pixel_type.bytes) + reported)
  if Axis.all.map(axis => Int(result.length(axis))) != [@times, 1, 1, side, side] {
    fail Wrong { title, what: "shape" }
  }

  if reported >= 50 * megabyte { fail Wrong { title, what: "cost" } }
  check_promised_time(title, spent, limit)
  result
}

// Looks at both diagonals of each plane, which cross every tile's row and column and each corner.
fn compare(title: Str, result: Stack, expected: fn(Int, Int, Int) -> F64) {
  for t in 0..result.length(:time) {
    for y in 0..side {
      for x in [y, side - 1 - y] {
        if result.at(time: t, row: y, column: x) != expected(t, y, x) {
          fail Wrong { title, what: "pixels" }
        }
      }
    }
  }
}

// These planes have no depth, so a window along it changes no pixel, and should add no time.
fn Bench.try_deep_windows(self) {
  start = Clock.monotonic()
  _ = @machine.run(raw().median_filter([]), :uint16)
  limit = 500ms + (Clock.monotonic() - start) * 3
  deep = [(Axis.depth, 255)]
  for (title, recipe) in [
    ("deep median", raw().median_filter(deep)),
    ("deep darkest", raw().min_filter(deep)),
    ("deep brightest", raw().max_filter(deep)),
  ] {
    begun = Clock.monotonic()
    result = @trial(title, recipe, :uint16, 500ms)
    if Clock.monotonic() - begun > limit { fail Wrong { title, what: "time" } }
    if @machine.get("raw")?.pixels() != result.pixels() { fail Wrong { title, what: "pixels" } }
  }
}

fn Bench.stage(edit self, name: Str, recipe: Recipe) {
  @machine.put(name, @machine.run(recipe, :uint16))
}

fn Bench.expect_staged(self, title: Str, result: Stack) {
  if @machine.get("staged")?.pixels() != result.pixels() { fail Wrong { title, what: "pixels" } }
}

fn Bench.try_background_in_stages(edit self) {
  (clean, staged) = (Recipe.input("clean"), Recipe.input("staged"))
  @stage("clean", raw().median_filter(square(3)))
  @stage("staged", clean.min_filter(square(51)))
  @stage("staged", staged.max_filter(square(51)))
  @stage("staged", clean.subtract(staged))
  @expect_staged("local background", @machine.run(without_background(raw()), :uint16))

  // Writing the recipe into its own input is like writing its result there.
  @stage("clean", raw())
  @machine.write(clean, without_background(clean))
  @expect_staged("writing it", @machine.remove("clean") else panic("it was put there"))
}

fn Bench.try_chain_in_stages(edit self) {
  start = Clock.monotonic()
  for done in 0..20 {
    @stage("staged", brightest(Recipe.input(if done == 0 { "raw" } else { "staged" }), 1))
  }

  between = Clock.monotonic()
  result = @machine.run(brightest(raw(), 20), :uint16)
  if Clock.monotonic() - between > 1s + (between - start) * 3 {
    fail Wrong { title: "20 filters", what: "time" }
  }

  @expect_staged("20 filters", result)
}
