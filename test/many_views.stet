// Times recipes that read one stack through many thousands of views.

import stacks { Machine, Recipe, Stack }

const side = 2048

data Wrong { title: Text }

data Slow { title: Text }

fn main() { try_binning() }

fn planes(count: Int) -> Machine {
  pixels = List.filled_by(count * side * side, i => u16((u32.wrap(i) *% 2_654_435_761) >> 20))
  var machine = Machine()
  machine.put("raw", Stack([(:depth, count), (:row, side), (:column, side)], :uint16(pixels)))
  machine
}

// Each step takes the mean of 2 x 2 pixels, and so has four times the views.
fn binned(steps: Int) -> Recipe {
  var recipe = Recipe.input("raw")
  for _ in 0..steps {
    var sum = Recipe.integer(0)
    for i in 0..4 {
      sum = sum.add((copy recipe).slice(:row, i / 2, step: 2).slice(:column, i % 2, step: 2))
    }

    recipe = sum.floor_divide(Recipe.integer(4))
  }

  recipe
}

// It takes about a second.
fn try_binning() {
  var machine = planes(2)
  start = Clock.monotonic()
  result = machine.run(binned(8), :uint16)
  spent = Clock.monotonic() - start
  Console.print("binning eight times takes {spent.ms()} ms")
  if spent > 10s { fail Slow { title: "binning" } }

  for _ in 0..8 { machine.put("raw", machine.run(binned(1), :uint16)) }
  if machine.get("raw")?.pixels() != result.pixels() { fail Wrong { title: "binning" } }
}
