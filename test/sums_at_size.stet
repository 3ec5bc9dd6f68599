// Adds up many views of a corrected stack on all cores, and checks their pixels and memory. It
// takes 200 time points, unless it's given a number.

import stacks { Machine, Recipe, Stack }
import ./support/checks { Wrong, check_memory, megabyte, time_points }
import ./support/samples { lapse, ramp, raw, sum_of }

const spare = 100 * megabyte

fn main() {
  // Only the peak of memory can be read, so the smaller stacks go first.
  try_blocks()
  try_frames(time_points(200))
}

// Adds so many terms to 0, as a user's loop would.
fn total(count: Int, term: fn(Int) -> Recipe) -> Recipe {
  sum_of([Recipe.integer(0)].list() + List.filled_by(count, i => term(i)))
}

fn crop(take recipe: Recipe, row: Int, column: Int, side: Int) -> Recipe {
  recipe.slice(:row, row, row + side).slice(:column, column, column + side)
}

fn try_blocks() {
  var machine = Machine()
  machine.memory_limit = 16 << 20
  machine.put("raw", ramp(lapse(1, 8192), 200, 101))
  machine.put("flat", ramp(lapse(1, 8192), 900, 199))
  clean = raw().subtract(Recipe.integer(100)).divide(Recipe.input("flat"))
  sum = total(64 * 64, i => crop(copy clean, i / 64 * 128, i % 64 * 128, 128))
  result = machine.run(sum, :float32)
  check_memory("blocks", 2 * 2 * 8192 * 8192, spare)
  if result.at() != F64(F32(617.1134)) { fail Wrong { title: "blocks", what: "pixels" } }
}

fn corrected(take recipe: Recipe) -> Recipe {
  recipe.subtract(Recipe.input("dark")).divide(Recipe.input("flat"))
}

fn aligned_sum(times: Int, frame: fn(Int) -> Recipe) -> Recipe {
  total(times, t => crop(frame(t), 40 * t / times, 20 * t / times, 984))
}

fn try_frames(times: Int) {
  var machine = Machine()
  machine.memory_limit = 16 << 20
  machine.put("raw", ramp(lapse(times, 1024), 200, 101))
  machine.put("dark", ramp(lapse(1, 1024), 90, 21))
  machine.put("flat", ramp(lapse(1, 1024), 900, 199))
  machine.put("out", Stack([(:row, 984), (:column, 984)], :float32(List.filled(984 * 984, F32(0)))))

  sum = aligned_sum(times, t => corrected(raw()).pick(:time, t))
  result = machine.run(sum, :float32)
  machine.write(Recipe.input("out"), sum)
  check_memory("frames", 2 * (times + 2) * 1024 * 1024 + 2 * 4 * 984 * 984, spare)

  picked_first = machine.run(aligned_sum(times, t => corrected(raw().pick(:time, t))), :float32)
  if result.pixels() != picked_first.pixels()
      or machine.get("out")?.pixels() != picked_first.pixels()
      or times == 1000 and result.at() != F64(F32(152.16798)) {
    fail Wrong { title: "frames", what: "pixels" }
  }
}
