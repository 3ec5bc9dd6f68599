// Undoes the drift of 256 time points of 1024 × 1024 in one call, and checks its pixels, time and
// memory. With the argument "timed", that may take only a second.

import stacks { Machine, Recipe, RefusedWrite, Stack }
import ./support/checks { Wrong, check_memory, check_promised_time }
import ./support/samples { lapse, noise, noisy_machine, raw }

const times = 256
const side = 1024
const stack_bytes = 2 * times * side * side

fn main() {
  var machine = noisy_machine(lapse(times, side))
  drift = List.filled_by(times - 1, i => moved(i + 1))

  // A mistake at the end of the list is found without a copy of what comes before it.
  expect_refused(edit machine, "mistake", drift + [(raw().pick(:time, 0), raw())])
  check_memory("mistake", stack_bytes)

  start = Clock.monotonic()
  machine.write_all(drift)
  spent = Clock.monotonic() - start
  Console.print("drift: {spent.ms()} ms")
  check_promised_time("drift", spent, 1s)
  check_memory("drift", stack_bytes)
  check_pixels(machine, "drift")

  // These might not fit, but each reads a time point that no earlier one has written.
  machine.put("dark", Stack([(:column, side)], :uint16(List.filled(side, u16(0)))))
  machine.write_all(List.filled_by(times, t => {
    (raw().pick(:time, t), raw().pick(:time, t).subtract(Recipe.input("dark")))
  }))

  check_memory("dark frame", stack_bytes)

  // Only the pixels that earlier writes leave show that this one doesn't fit.
  too_bright = (raw().pick(:time, 1), raw().pick(:time, 1).multiply(Recipe.integer(17)))
  expect_refused(edit machine, "undo 4", drift[..4] + [too_bright])
  check_memory("undo 4", stack_bytes + 4 * 2 * side * side)
  expect_refused(edit machine, "undo all", drift + drift[..100] + [too_bright])
  check_memory("undo all", 2 * stack_bytes)
  check_pixels(machine, "undo")
}

fn distance(t: Int) -> Int {
  if t == 0 { 0 } else { 1 + t % 16 }
}

fn moved(t: Int) -> (Recipe, Recipe) {
  (frame, by) = (raw().pick(:time, t), distance(t))
  (
    frame.slice(:row, 0, side - by).slice(:column, 0, side - by),
    frame.slice(:row, by).slice(:column, by),
  )
}

// It has to be the last write that's refused.
fn expect_refused(edit machine: Machine, title: Str, writes: [(Recipe, Recipe)]) {
  machine.write_all(writes) catch RefusedWrite { position, .. } {
    if position == writes.size - 1 { return }
  }

  fail Wrong { title, what: "refusal" }
}

// Each time point has been moved just once, and its last rows and columns are as they were.
fn check_pixels(machine: Machine, title: Str) {
  some(:uint16(found)) = machine.get("raw")?.pixels() else panic("it was put there")
  for t in 0..times {
    by = distance(t)
    for y in 0..side {
      for x in 0..side {
        at = (t * side + y) * side + x
        from = if max(y, x) < side - by { at + by * side + by } else { at }
        if found[at] != noise(from) { fail Wrong { title, what: "pixels" } }
      }
    }
  }
}
