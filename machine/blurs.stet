// Finds reductions along an axis that their operand has been blurred along. A blur combines shifted
// slices of one step, and is no filter: those are in neighbors.stet and filtering.stet.
//
// A reduction's own loop takes one line at a time, so each line of a blur would be worked out again
// for every line that reads it. Such a reduction is folded instead, in a pass whose tiles have
// margins along that axis.

import ./check { Node, differ_only_in_marks, has_no_reduction }
import ./grain { goes_with_grain }
import ./needs { Goal, needs_of }
import ./part { Part }
import ./shape { Axis, axis_count }
import ./tuning { Tuning }

pub fn with_blurs_marked(take nodes: List<Node>, tuning: Tuning) -> List<Node> {
  claim differ_only_in_marks(result, nodes)
  claim if has_no_reduction(nodes) { identical(result, nodes) }

  offset = offset_axes(nodes)
  var marked = nodes
  for position in 0..marked.size {
    :reduce(_, of, axis) = marked[position].work else continue
    marked[position].follows_blur =
      offset[of][Int(axis)] and is_blurred_along(axis, marked[..of + 1], tuning)
  }

  marked
}

// For each node, the axes along which it reads something from other than its first position. No
// other axis can be blurred, and that's far quicker to find out.
fn offset_axes(nodes: [Node]) -> List<[Bool; axis_count]> {
  var offset = List<[Bool; axis_count]>()
  for node in nodes {
    var axes = [false; axis_count]
    match node.work {
      :input(_) | :integer(_) | :float(_) | :filter(_, _) => {}
      :view(of, view) => for i, track in view {
        if track.stride != 0 { axes[track.counter] = offset[of][i] or track.start != 0 }
      }
      :combine(_, a, b) => for i in 0..axis_count { axes[i] = offset[a][i] or offset[b][i] }
      :convert(of, _) | :reduce(_, of, _) => axes = offset[of]
    }

    offset.push(axes)
  }

  offset
}

// The operand is the last of the nodes. A reduction that goes with the grain is folded in any case.
fn is_blurred_along(axis: Axis, nodes: [Node], tuning: Tuning) -> Bool {
  operand = nodes[nodes.size - 1]
  if operand.shape[Int(axis)] == 1 or goes_with_grain(operand, axis, tuning) { return false }

  // No step has been stored yet, so there may be far too many needs to look at them all.
  limit = tuning.max_growth * nodes.size + tuning.few_needs
  needs = needs_of(nodes, Goal.of_result(nodes, Part { shape: operand.shape }), tuning, limit)
  needs.items.any(need => need.region.margins[Int(axis)] >= tuning.max_repeats)
}
