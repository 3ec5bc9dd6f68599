// What the tests of the public calls share, both here and in stacks.tests.

import stacks { Axis, Machine, Pixels, Recipe, Stack }

// A machine whose one stack is named "raw".
pub fn machine_with(axes: [(Axis, Int)], take pixels: Pixels) -> Machine {
  var machine = Machine()
  machine.put("raw", Stack(axes, pixels))
  machine
}

pub fn raw() -> Recipe { Recipe.input("raw") }
