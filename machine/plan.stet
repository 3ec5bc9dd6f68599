// All the passes that a recipe takes. There's just one, unless some reductions are stored.

import ./check { Node }
import ./execute { Memory, execute }
import ./lower { Target, lower, lower_reduction, temporary_type }
import ./pass { Pass }
import ./stack { Pixels, Stack }
import ./tuning { Tuning }

// A pass that fills a temporary array with the result of the instruction at a position.
pub data Stage { position: Size, target: Target, pass: Pass }

pub data Plan { earlier: List<Stage>, last: Pass }

pub fn plan(nodes: [Node], stacks: [Stack], target: Target, tuning: Tuning) -> Plan {
  last = lower(nodes, stacks, target, tuning)
  var wanted = Set.of(last.temporaries), earlier = List<Stage>()
  for position, node in reverse nodes {
    if not wanted.has(position) { continue }
    temporary = Target.blank(node.shape, temporary_type(node))
    pass = lower_reduction(nodes[..position + 1], stacks, temporary, tuning)
    wanted.extend(pass.temporaries)
    earlier.push(Stage { position, target: temporary, pass })
  }

  earlier.reverse()
  Plan { earlier, last }
}

pub fn Plan.temporary_bytes(self) -> i128 {
  @earlier.sum(stage => {
    Target { shape, strides, pixel_type, .. } = stage.target
    i128(strides[0] * shape[0] * pixel_type.bytes)
  })
}

pub fn Plan.run(self, stacks: [Stack], edit result: Pixels, tuning: Tuning) {
  var temporaries = Map<Size, Stack>()
  for stage in @earlier {
    var array = Stack.blank(stage.target.shape, stage.target.pixel_type)
    execute(stage.pass, Memory { stacks, temporaries }, edit array.storage, tuning)
    temporaries[stage.position] = array
  }

  execute(@last, Memory { stacks, temporaries }, edit result, tuning)
}
