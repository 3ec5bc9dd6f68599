// Times recipes that read one stack through many thousands of views.

import stacks { Machine, Recipe, Refusal, Stack }
import ./support/checks { Wrong }
import ./support/samples { binned, noisy_machine, raw }

const side = 2048

// Ways to add two views of a line, neither of which can share the other's work.
type Doubling = odd_and_even | halves | far_shift

fn main() {
  try_binning()
  for doubling in Doubling.all { try_views(doubling) }
  try_scattered_views()
}

// Each binning has four times the views of the one before.
fn try_binning() {
  var machine = noisy_machine([(:depth, 2), (:row, side), (:column, side)]), recipe = raw()
  for _ in 0..8 { recipe = binned(recipe) }
  result = limited("binning", 10s, () => machine.run(recipe, :uint16))
  for _ in 0..8 { machine.put("raw", machine.run(binned(raw()), :uint16)) }
  if machine.get("raw")?.pixels() != result.pixels() {
    fail Wrong { title: "binning", what: "pixels" }
  }
}

// A view takes some microseconds to plan and run, however many others there are.
fn try_views(doubling: Doubling) {
  steps = 17
  var recipe = Recipe.input("ones"), length = 9 << 22, machine = Machine()
  machine.put("ones", Stack([(:column, length)], :uint8(List.filled(length, u8(1)))))
  for step in 0..steps {
    (shift, kept) = match doubling {
      :odd_and_even => (1, length - 1)
      :halves => (length / 2, length / 2)
      :far_shift => (255 << step, length - (255 << step))
    }

    every_nth = if doubling is :odd_and_even { 2 } else { 1 }
    [a, b] = [0, shift].map(from => recipe.slice(:column, from, from + kept, every_nth))
      else panic("there are two")
    (recipe, length) = (a.add(b), kept.ceil_div(every_nth))
  }

  // One result is long enough to be prefetched. Its pixels would outweigh its views, so little is
  // run.
  short = recipe.slice(:column, 0, 256)
  limit = 100us * (1 << steps)
  _ = limited("planning {doubling.name}", limit, () => machine.cost(recipe))
  result = limited("running {doubling.name}", limit, () => machine.run(short, :int32))
  if result.pixels() != :int32(List.filled(256, i32(1 << steps))) {
    fail Wrong { title: doubling.name, what: "pixels" }
  }
}

// The recipes above store some steps. These views are too far apart for that, so all are planned.
fn try_scattered_views() {
  steps = 15
  var machine = Machine(), length = 1 << 44
  var recipe = Recipe.input("one").broadcast(:column, length)
  machine.put("one", Stack([], :uint8([1])))
  for _ in 0..steps {
    length /= 2
    recipe = (copy recipe).slice(:column, 0, length).add(recipe.slice(:column, length))
  }

  short = recipe.slice(:column, 0, 256)
  result = limited("running scattered", 200us * (1 << steps), () => machine.run(short, :int32))
  if machine.cost(short).passes != 1
      or result.pixels() != :int32(List.filled(256, i32(1 << steps))) {
    fail Wrong { title: "scattered", what: "passes or pixels" }
  }
}

fn limited<T>(title: Str, limit: Duration, work: fn() -> T fails Refusal) -> T {
  start = Clock.monotonic()
  result = work()
  spent = Clock.monotonic() - start
  Console.print("{title.pad_end(24)}{spent.ms()} ms")
  if spent > limit { fail Wrong { title, what: "time" } }
  result
}
