// All the passes that a recipe takes. There's just one, unless some reductions are stored, or a
// write overlaps its own input.

import ./check { Node }
import ./execute { Memory, execute }
import ./lower { Target, lower, lower_copy, lower_reduction, temporary_type }
import ./overlap { is_safe }
import ./pass { Pass }
import ./stack { Pixels, Stack }
import ./tuning { Tuning }

// A pass that fills a temporary array with the result of the instruction at a position.
pub data Stage { position: Size, target: Target, pass: Pass }

pub data Plan { earlier: List<Stage>, last: Pass }

pub fn plan(nodes: [Node], stacks: [Stack], target: Target, tuning: Tuning) -> Plan {
  last = lower(nodes, stacks, target, tuning)
  var wanted = Set.of(last.temporaries), earlier = List<Stage>()
  for position, node in reverse nodes {
    if not wanted.has(position) { continue }
    temporary = Target.blank(node.shape, temporary_type(node))
    pass = lower_reduction(nodes[..position + 1], stacks, temporary, tuning)
    wanted.extend(pass.temporaries)
    earlier.push(Stage { position, target: temporary, pass })
  }

  earlier.reverse()
  Plan { earlier, last }
}

// Plans to write a view of the stack at position `written`.
pub fn plan_write(
  nodes: [Node],
  stacks: [Stack],
  written: Size,
  target: Target,
  tuning: Tuning,
) -> Plan {
  // The earlier passes finish before anything is written, so only the last can go wrong.
  var direct = plan(nodes, stacks, target, tuning)
  for edit load in direct.last.loads {
    if load.source == :stack(written) { load.source = :target }
  }

  Pass { loads, lengths, .. } = direct.last
  if loads.all(load => load.source is not :target or is_safe(load.view, target.view, lengths)) {
    return direct
  }

  // Finishing the result first has the same effect as copying the input, and takes no more memory
  // than the view.
  temporary = Target.blank(nodes[nodes.size - 1].shape, target.pixel_type)
  Plan { earlier, last } = plan(nodes, stacks, temporary, tuning)
  Plan {
    earlier: earlier + [Stage { position: nodes.size, target: temporary, pass: last }],
    last: lower_copy(nodes.size, temporary, target),
  }
}

pub fn Plan.temporary_bytes(self) -> i128 {
  @earlier.sum(stage => {
    Target { shape, strides, pixel_type, .. } = stage.target
    i128(strides[0] * shape[0] * pixel_type.bytes)
  })
}

pub fn Plan.run(self, stacks: [Stack], edit result: Pixels, tuning: Tuning) {
  execute(@last, Memory { stacks, temporaries: @run_earlier(stacks, tuning) }, edit result, tuning)
}

pub fn Plan.write(self, edit stacks: [Stack], written: Size, tuning: Tuning) {
  temporaries = @run_earlier(stacks, tuning)

  // The pixels are lent to the last pass as its target, which is also how it reads them.
  var pixels = replace(edit stacks[written].storage, :uint8([]))
  execute(@last, Memory { stacks, temporaries }, edit pixels, tuning)
  stacks[written].storage = pixels
}

fn Plan.run_earlier(self, stacks: [Stack], tuning: Tuning) -> Map<Size, Stack> {
  var temporaries = Map<Size, Stack>()
  for stage in @earlier {
    var array = Stack.blank(stage.target.shape, stage.target.pixel_type)
    execute(stage.pass, Memory { stacks, temporaries }, edit array.storage, tuning)
    temporaries[stage.position] = array
  }

  temporaries
}
