// Along an axis of length 1, a window only repeats its pixels, and each as often as the next. That
// changes no median, darkest or brightest, so those are worked out without it.

import ./check { Node, Work, are_sound, behind_views, has_no_reduction, placed }
import ./stack { Stack }
import ./view { whole }

pub fn with_windows_narrowed(take nodes: List<Node>, stacks: [Stack]) -> List<Node> {
  proved require are_sound(nodes, stacks)
  claim are_sound(result, stacks)
  claim if has_no_reduction(nodes) { identical(result, nodes) }

  if not nodes.any(node => node.work is :filter(_, _)) { return nodes }

  // A view has another grain than a filter, and so may all that follows it.
  var narrow = List<Node>()
  for position, node in nodes {
    invariant narrow.size == position and are_sound(narrow, stacks)
    invariant every i in 0..position {
      narrow[i].shape == nodes[i].shape and narrow[i].bounds == nodes[i].bounds
    }

    work = narrowed(node, is_beside_filter(position, nodes, narrow))
    narrow.push(placed(Node { ..node, work }, narrow, stacks))
  }

  narrow
}

// Whether the filter at a position has another right beside it, from the same call or not. Either
// the very next node filters it, or its own operand is still a filter in `narrow`.
//
// The steps around a row of filters count on an array being stored, so one of the row has to stay.
// A filter that reads this one from further on isn't looked for, and that would change some costs.
fn is_beside_filter(position: Size, nodes: [Node], narrow: [Node]) -> Bool {
  :filter(_, of) = nodes[position].work else return false
  if nodes.get(position + 1)?.work is some(:filter(_, operand)) and operand == position {
    return true
  }

  (source, _) = behind_views(narrow, of, whole(narrow[of].shape))
  narrow[source].work is :filter(_, _)
}

// A darkest or brightest that changes nothing becomes a view if it's beside another filter, and
// otherwise keeps its pass.
fn narrowed(node: Node, is_beside: Bool) -> Work {
  match node.work {
    :filter(:sliding(reducer, axis, _), of)
        if reducer is :max_along | :min_along and node.shape[Int(axis)] == 1 => {
      if is_beside { return :view(of, whole(node.shape)) }
      :filter(:sliding(reducer, axis, 1), of)
    }
    :filter(:median(listed), of) => {
      var widths = listed
      for i, length in node.shape {
        if length == 1 { widths[i] = 1 }
      }

      :filter(:median(widths), of)
    }
    else => node.work
  }
}
