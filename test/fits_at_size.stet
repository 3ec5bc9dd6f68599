// Writes and runs a box sum that isn't sure to fit its pixel type, on all cores, and checks the
// memory that finding out takes. It takes 8 time points, unless it's given a number.

import stacks { Axis, Machine, Recipe, Refusal, Stack }
import ./support/checks { Wrong, check_memory, megabyte, time_points }
import ./support/samples { ramp, raw, shifted_sum }

const spare = 100 * megabyte

fn main() {
  times = time_points(8)
  (count, out_count) = (times * 32 * 512 * 512, times * 28 * 504 * 504)
  var machine = Machine()
  machine.put("raw", ramp(axes(times, 32, 512), 0, 101))
  planes = shifted_sum(shifted_sum(raw(), :column, 512, 9), :row, 512, 9)
  sums = shifted_sum(planes, :depth, 32, 5)

  // Only the peak of memory can be read, so the run goes first, with its smaller result.
  if refusal_of_run(machine, sums)?.reason != :does_not_fit(:uint8, 22_591) {
    fail Wrong { title: "run", what: "refusal" }
  }

  check_memory("run", 2 * count + out_count + Int(machine.cost(sums).temporary_bytes), spare)

  machine.memory_limit = 1 << 20
  out = Recipe.input("out")
  for title in ["write", "list"] {
    _ = machine.remove("out")
    machine.put("out", Stack(axes(times, 28, 504), :uint16(List.filled(out_count, u16(0)))))
    if title == "write" {
      machine.write(out, sums)
    } else {
      machine.write_all([(copy out, copy sums)])
    }

    check_memory(title, 2 * (count + out_count), spare)
    if machine.get("out")?.at() != 18_108.0 { fail Wrong { title, what: "pixels" } }
  }
}

fn axes(times: Int, planes: Int, side: Int) -> List<(Axis, Int)> {
  [(:time, times), (:depth, planes), (:row, side), (:column, side)]
}

fn refusal_of_run(machine: Machine, recipe: Recipe) -> Refusal? {
  _ = machine.run(recipe, :uint8) catch refusal { return refusal }
  none
}
