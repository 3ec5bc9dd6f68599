// Finds reductions along an axis that their operand has been filtered along, as by a blur.
//
// A reduction's own loop takes one line at a time, so each line of a blur would be worked out again
// for every line that reads it. Such a reduction is folded instead, in a pass whose tiles have
// margins along that axis.

import ./check { Node }
import ./grain { goes_with_grain }
import ./needs { needs_of }
import ./part { Part }
import ./shape { Axis }
import ./tuning { Tuning }

pub fn with_filters_marked(take nodes: List<Node>, tuning: Tuning) -> List<Node> {
  claim differ_only_in_marks(result, nodes)

  var marked = nodes
  for position in 0..marked.size {
    :reduce(_, of, axis) = marked[position].work else continue
    marked[position].follows_filter = is_filtered_along(axis, marked[..of + 1], tuning)
  }

  marked
}

// The operand is the last of the nodes. A reduction that goes with the grain is folded in any case.
fn is_filtered_along(axis: Axis, nodes: [Node], tuning: Tuning) -> Bool {
  operand = nodes[nodes.size - 1]
  if operand.shape[Int(axis)] == 1 or goes_with_grain(operand, axis, tuning) { return false }

  needs = needs_of(nodes, [nodes.size - 1], Part { shape: operand.shape }, false, tuning)
  needs.items.any(need => need.region.margins[Int(axis)] >= tuning.max_repeats)
}

spec fn differ_only_in_marks(a: [Node], b: [Node]) -> Bool {
  a.size == b.size and every i in 0..a.size {
    identical(a[i], Node { ..b[i], follows_filter: a[i].follows_filter })
  }
}
