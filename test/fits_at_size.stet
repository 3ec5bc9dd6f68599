// Writes and runs a box sum that isn't sure to fit its pixel type, on all cores, and checks the
// memory that finding out takes. It takes 8 time points, unless it's given a number.

import stacks { Axis, Machine, Recipe, Refusal, Stack }
import ./support/checks { Wrong, check_memory, megabyte, time_points }

const spare = 100 * megabyte

fn main() {
  times = time_points(8)
  (count, out_count) = (times * 32 * 512 * 512, times * 28 * 504 * 504)
  var machine = Machine()
  machine.put("raw", Stack(axes(times, 32, 512), :uint16(List.filled_by(count, i => u16(i % 101)))))
  sums =
    blurred(blurred(blurred(Recipe.input("raw"), :column, 9, 512), :row, 9, 512), :depth, 5, 32)

  // Only the peak of memory can be read, so the run goes first, with its smaller result.
  if refusal_of_run(machine, sums)?.reason != :does_not_fit(:uint8, 22_591) {
    fail Wrong { title: "run", what: "refusal" }
  }

  check_memory("run", 2 * count + out_count + Int(machine.cost(sums).temporary_bytes), spare)

  machine.memory_limit = 1 << 20
  out = Recipe.input("out")
  for title in ["write", "list"] {
    _ = machine.remove("out")
    machine.put("out", Stack(axes(times, 28, 504), :uint16(List.filled(out_count, u16(0)))))
    if title == "write" {
      machine.write(out, sums)
    } else {
      machine.write_all([(copy out, copy sums)])
    }

    check_memory(title, 2 * (count + out_count), spare)
    if machine.get("out")?.at() != 18_108.0 { fail Wrong { title, what: "pixels" } }
  }
}

fn axes(times: Int, planes: Int, side: Int) -> List<(Axis, Int)> {
  [(:time, times), (:depth, planes), (:row, side), (:column, side)]
}

fn blurred(recipe: Recipe, axis: Axis, width: Int, length: Int) -> Recipe {
  terms = List.filled_by(width, i => (copy recipe).slice(axis, i, length - width + 1 + i))
  var sum = copy terms[0]
  for term in terms[1..] { sum = sum.add(term) }
  sum
}

fn refusal_of_run(machine: Machine, recipe: Recipe) -> Refusal? {
  _ = machine.run(recipe, :uint8) catch refusal { return refusal }
  none
}
