// What the tests that look into plans share. They get each plan from the machine, by the calls that
// `run` and `write` use themselves:
// - `plan_run` is what `run` carries out, and has the plan for its first slab.
// - `plan_uncut` is the same before it's cut into slabs, so its plan covers the whole result.
// - `plan_write` is what `write` carries out.

import ./machine { Machine }
import ./pass { Code, Pass }
import ./plan { Plan }
import ./shape { Shape, all_axes, axis_count }
import ./stack { Stack }

// The axes as they lie in memory, with the one that changes fastest last.
pub const usual_layout = all_axes

// Planning reads no pixel, so this stack of 16 bits is given none.
pub fn hollow_stack(shape: Shape, layout: [Int] = usual_layout) -> Stack {
  var stack = Stack { shape, strides: [0; axis_count], storage: :uint16([]) }, stride = 1
  for i in reverse layout { (stack.strides[i], stride) = (stride, stride * shape[i]) }
  stack
}

// A machine whose one stack is named "raw".
pub fn machine_of(take raw: Stack) -> Machine {
  var machine = Machine()
  machine.put("raw", raw)
  machine
}

pub fn hollow_machine(shape: Shape, layout: [Int] = usual_layout) -> Machine {
  machine_of(hollow_stack(shape, layout))
}

pub fn passes_of(plan: Plan) -> List<Pass> { plan.earlier.map(stage => stage.pass) + [plan.last] }

pub fn code_of(pass: Pass) -> read Code {
  :code(code) = pass.method else panic("it isn't a filter's pass")
  code
}

// What one core's registers take.
pub fn register_bytes(pass: Pass) -> Int {
  code_of(pass).registers.sum(register => register.size * register.lane.bytes)
}
