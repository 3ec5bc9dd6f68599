// Corrects each of 256 time points of 1024 × 1024 by a write of its own, and checks their pixels,
// time and memory. With the argument "timed", the gains may take only a second.

import stacks { Machine, Recipe }
import ./support/checks { Wrong, check_memory, check_promised_time }
import ./support/samples { lapse, ramp, raw }

const times = 256
const side = 1024

fn main() {
  var machine = Machine()
  machine.put("flat", ramp(lapse(1, side), 900, 200))
  flat = Recipe.input("flat")

  // Holding the divisor changes no pixel, and spares finding out whether it's safe.
  held = trial(edit machine, "held", gains((copy flat).at_least(Recipe.integer(1))), true)
  for (title, is_list) in [("gains in a loop", false), ("gains in a list", true)] {
    spent = trial(edit machine, title, gains(flat), is_list)
    if spent > 1s + held * 3 { fail Wrong { title, what: "time" } }
    check_promised_time(title, spent, 1s)
    check_pixels(machine, title, i => i % 4093 * (1000 + i / (side * side)) / flat_at(i))
  }

  machine.memory_limit = 256 << 20
  flattened = List.filled_by(times, t => {
    (frame(t), frame(t).subtract(frame(t).min_filter([(:row, 3), (:column, 3)])))
  })

  _ = trial(edit machine, "backgrounds", flattened, true)
  check_pixels(machine, "backgrounds", i => i % 4093 - darkest_around(i))
}

fn flat_at(address: Int) -> Int { 900 + address % (side * side) % 200 }

fn darkest_around(address: Int) -> Int {
  (t, y, x) = (address / (side * side), address / side % side, address % side)
  var darkest = address % 4093
  for row in max(y - 1, 0)..min(y + 2, side) {
    for column in max(x - 1, 0)..min(x + 2, side) {
      darkest = min(darkest, ((t * side + row) * side + column) % 4093)
    }
  }

  darkest
}

fn frame(t: Int) -> Recipe { raw().pick(:time, t) }

fn gains(divisor: Recipe) -> List<(Recipe, Recipe)> {
  List.filled_by(times, t => {
    (frame(t), frame(t).multiply(Recipe.integer(1000 + t)).floor_divide(divisor).convert(:uint16))
  })
}

// Makes the writes on a fresh stack, and returns how long they took.
fn trial(edit machine: Machine, title: Str, writes: [(Recipe, Recipe)], is_list: Bool) -> Duration {
  _ = machine.remove("raw")
  machine.put("raw", ramp(lapse(times, side), 0, 4093))
  start = Clock.monotonic()
  if is_list {
    machine.write_all(writes)
  } else {
    for (view, recipe) in writes { machine.write(view, recipe) }
  }

  spent = Clock.monotonic() - start
  Console.print("{title}: {spent.ms()} ms")
  check_memory(title, 2 * (times + 1) * side * side)
  spent
}

// Looks at every 101st pixel, back from the last.
fn check_pixels(machine: Machine, title: Str, expected: fn(Int) -> Int) {
  some(:uint16(found)) = machine.get("raw")?.pixels() else panic("it was put there")
  for back in 1..=found.size by 101 {
    at = found.size - back
    if found[at] != expected(at) { fail Wrong { title, what: "pixels" } }
  }
}
