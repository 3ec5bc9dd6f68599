// The machine, which holds named stacks and runs recipes over them.

import ./bounds { bounds_of_type }
import ./check { Node, check }
import ./lower { Target, temporary_type }
import ./plan { plan }
import ./recipe { Recipe }
import ./refusal { Refusal }
import ./stack { PixelType, Stack }
import ./tuning { Tuning }

pub type Machine { names: List<Text>, stacks: List<Stack>, internal tuning: Tuning = Tuning {} }
  where names.size == stacks.size

pub fn Machine.new() -> Machine { Machine { names: [], stacks: [] } }

// Gives the machine a stack, in place of any that had this name.
pub fn Machine.put(edit self, name: Str, take stack: Stack) {
  if @names.find(name) is some(position) {
    @stacks[position] = stack
  } else {
    @names.push(name)
    @stacks.push(stack)
  }
}

pub fn Machine.get(self, name: Str) -> read Stack? { @stacks[try @names.find(name)] }

pub fn Machine.remove(edit self, name: Str) -> Stack? {
  position = try @names.find(name)
  @names.remove(position)
  @stacks.remove(position)
}

// Returns a recipe's result as a new stack, whose pixels lie in the order time, depth, color, row,
// column. It's refused if the pixel type can't hold the result, which `convert` prevents.
pub fn Machine.run(self, recipe: Recipe, pixel_type: PixelType) -> Stack fails Refusal {
  nodes = check(recipe, @names, @stacks)
  root = nodes[nodes.size - 1]
  check_fit("run", root, pixel_type)

  var result = Stack.blank(root.shape, pixel_type)
  steps = plan(nodes, @stacks, Target.blank(root.shape, pixel_type), @tuning)
  steps.run(@stacks, edit result.storage, @tuning)
  result
}

// What running a recipe takes, beyond its result and a few tiles for each core.
pub data Cost { passes: Int, temporary_bytes: i128 }

// Checks a recipe, and says what `run` would take without running it.
pub fn Machine.cost(self, recipe: Recipe) -> Cost fails Refusal {
  nodes = check(recipe, @names, @stacks)
  root = nodes[nodes.size - 1]
  steps = plan(nodes, @stacks, Target.blank(root.shape, temporary_type(root)), @tuning)
  Cost { passes: steps.earlier.size + 1, temporary_bytes: steps.temporary_bytes() }
}

fn check_fit(operation: Str, root: Node, pixel_type: PixelType) fails Refusal {
  limits = bounds_of_type(pixel_type) else return
  bounds = root.bounds else fail Refusal { operation, reason: :needs_integers }
  if limits.contains(bounds) { return }
  value = if bounds.low < limits.low { bounds.low } else { bounds.high }
  fail Refusal { operation, reason: :does_not_fit(pixel_type, value) }
}
