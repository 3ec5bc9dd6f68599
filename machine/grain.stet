// The grain of an instruction is the strides of its largest input, as seen along its own axes. It
// tells whether a reduction goes with the order of memory or across it.

import ./check { Node }
import ./shape { Axis, Shape, axis_count }
import ./stack { Stack, Strides, standard_strides }
import ./tuning { Tuning }
import ./view { View, whole }

// A stride is 0 along an axis that has one pixel, or that's stretched.
internal fn grain_of(node: Node, earlier: [Node], stacks: [Stack]) -> Strides {
  match node.work {
    :input(stack) => seen_through(whole(node.shape), stacks[stack].strides)
    :integer(_) | :float(_) => [0; axis_count]
    :view(of, view) => seen_through(view, earlier[of].grain)
    :combine(_, a, b) => {
      earlier[if pixels_read(earlier[b]) > pixels_read(earlier[a]) { b } else { a }].grain
    }
    :convert(of, _) => earlier[of].grain
    :reduce(_, of, _) => seen_through(whole(node.shape), earlier[of].grain)
    :filter(_, _) => seen_through(whole(node.shape), standard_strides(node.shape))
  }
}

// Whether a node is a reduction that's worked out by a pass of its own, along one of that pass's
// outer loops.
internal fn is_folded(node: Node, nodes: [Node], tuning: Tuning) -> Bool {
  :reduce(_, of, axis) = node.work else return false
  node.follows_blur or goes_with_grain(nodes[of], axis, tuning)
}

// Whether a reduction's axis is the one that vector code should run along, because too few pixels
// lie side by side in memory before that axis takes a step.
internal fn goes_with_grain(operand: Node, axis: Axis, tuning: Tuning) -> Bool {
  along = operand.grain[Int(axis)].abs()
  var side_by_side = 1
  for i, stride in operand.grain {
    if i != Int(axis) and (along == 0 or 0 < stride.abs() < along) {
      side_by_side *= operand.shape[i]
    }
  }

  side_by_side < tuning.min_run <= operand.shape[Int(axis)]
}

fn seen_through(view: View, strides: Strides) -> Strides {
  var seen = [0; axis_count]
  for i, track in view { seen[track.counter] += track.stride * strides[i] }
  seen
}

fn pixels_read(node: Node) -> Int {
  var count = 1
  for i, stride in node.grain {
    if stride != 0 { count *= node.shape[i] }
  }

  count
}
