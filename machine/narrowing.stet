// Along an axis of length 1, a window only repeats its pixels, and each as often as the next. That
// changes no median, darkest or brightest, so those are worked out without it.

import ./check { Node, are_sound, behind_views, has_no_reduction, placed }
import ./stack { Stack }
import ./view { whole }

pub fn with_windows_narrowed(take nodes: List<Node>, stacks: [Stack]) -> List<Node> {
  proved require are_sound(nodes, stacks)
  claim are_sound(result, stacks)
  claim if has_no_reduction(nodes) { identical(result, nodes) }

  if not nodes.any(node => node.work is :filter(_, _)) { return nodes }

  // A view has another grain than a filter, and so may all that follows it.
  var narrow = List<Node>()
  for position, node in nodes {
    invariant narrow.size == position and are_sound(narrow, stacks)
    invariant every i in 0..position {
      narrow[i].shape == nodes[i].shape and narrow[i].bounds == nodes[i].bounds
    }

    // One pass is left of a call's filters, since the steps around it count on being stored.
    has_other = nodes.get(position + 1)?.work is some(:filter(_, next)) and next == position
      or node.work is :filter(_, of) and is_filtered(narrow, of)
    narrow.push(placed(narrowed(node, has_other), narrow, stacks))
  }

  narrow
}

fn is_filtered(nodes: [Node], position: Size) -> Bool {
  nodes[behind_views(nodes, position, whole(nodes[position].shape)).0].work is :filter(_, _)
}

fn narrowed(node: Node, may_skip: Bool) -> Node {
  match node.work {
    :filter(:sliding(reducer, axis, _), of)
      if reducer is :max_along | :min_along and node.shape[Int(axis)] == 1 => Node {
        ..node,
        work: if may_skip {
          :view(of, whole(node.shape))
        } else {
          :filter(:sliding(reducer, axis, 1), of)
        },
      }
    :filter(:median(listed), of) => {
      var widths = listed
      for i, length in node.shape {
        if length == 1 { widths[i] = 1 }
      }

      Node { ..node, work: :filter(:median(widths), of) }
    }
    else => node
  }
}
