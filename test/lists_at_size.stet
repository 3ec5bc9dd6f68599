// Undoes the drift of 256 time points of 1024 × 1024 in one call, and checks its pixels, time and
// memory. The gate builds it without vector code, so the limit on time is only applied if it's
// given the argument "timed", which needs `stet build`.

import stacks { Machine, Recipe, RefusedWrite, Stack }
import unix

const times = 256
const side = 1024
const megabyte = 1_000_000

data Wrong { title: Text, what: Text }

fn main() {
  var machine = Machine()
  pixels = List.filled_by(times * side * side, i => noise(i))
  machine.put("raw", Stack([(:time, times), (:row, side), (:column, side)], :uint16(pixels)))
  drift = List.filled_by(times - 1, i => moved(i + 1))

  // A mistake at the end of the list is found without a copy of what comes before it.
  expect_refused(edit machine, "mistake", drift + [(raw().pick(:time, 0), raw())])
  check_memory("mistake", 0)

  start = Clock.monotonic()
  machine.write_all(drift)
  spent = Clock.monotonic() - start
  Console.print("drift: {spent.ms()} ms")
  if Env.args().first() == "timed" and spent >= 1s { fail Wrong { title: "drift", what: "time" } }
  check_memory("drift", 0)
  check_pixels(machine, "drift")

  // These might not fit, but each reads a time point that no earlier one has written.
  machine.put("dark", Stack([(:column, side)], :uint16(List.filled(side, u16(0)))))
  machine.write_all(List.filled_by(times, t => {
    (raw().pick(:time, t), raw().pick(:time, t).subtract(Recipe.input("dark")))
  }))

  check_memory("dark frame", 0)

  // Only the pixels that earlier writes leave show that this one doesn't fit.
  too_bright = (raw().pick(:time, 1), raw().pick(:time, 1).multiply(Recipe.integer(17)))
  expect_refused(edit machine, "undo 4", drift[..4] + [too_bright])
  check_memory("undo 4", 4 * 2 * side * side)
  expect_refused(edit machine, "undo all", drift + drift[..100] + [too_bright])
  check_memory("undo all", times * 2 * side * side)
  check_pixels(machine, "undo")
}

fn noise(n: Int) -> u16 {
  mixed = u32.wrap(n) *% 2_654_435_761
  u16(((mixed ^ (mixed >> 15)) *% 2_246_822_519) >> 20)
}

fn raw() -> Recipe { Recipe.input("raw") }

fn distance(t: Int) -> Int {
  if t == 0 { 0 } else { 1 + t % 16 }
}

fn moved(t: Int) -> (Recipe, Recipe) {
  (frame, by) = (raw().pick(:time, t), distance(t))
  (
    frame.slice(:row, 0, side - by).slice(:column, 0, side - by),
    frame.slice(:row, by).slice(:column, by),
  )
}

// It has to be the last write that's refused.
fn expect_refused(edit machine: Machine, title: Str, writes: [(Recipe, Recipe)]) {
  machine.write_all(writes) catch RefusedWrite { position, .. } {
    if position == writes.size - 1 { return }
  }

  fail Wrong { title, what: "refusal" }
}

// Each time point has been moved just once, and its last rows and columns are as they were.
fn check_pixels(machine: Machine, title: Str) {
  some(:uint16(found)) = machine.get("raw")?.pixels() else panic("it was put there")
  for t in 0..times {
    by = distance(t)
    for y in 0..side {
      for x in 0..side {
        at = (t * side + y) * side + x
        from = if max(y, x) < side - by { at + by * side + by } else { at }
        if found[at] != noise(from) { fail Wrong { title, what: "pixels" } }
      }
    }
  }
}

// Only the peak of memory can be read, so the calls that take less go first.
fn check_memory(title: Str, copied: Int) {
  :ok(_, _, peak) = unix.Process.resource_usage() else panic("a process can see its own memory")
  beyond = peak - 2 * times * side * side
  Console.print("{title}: {beyond / megabyte} MB beyond the stack")
  if beyond >= copied + 50 * megabyte { fail Wrong { title, what: "memory" } }
}
