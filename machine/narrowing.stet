// Along an axis of length 1, a window only repeats its pixels, and each as often as the next. That
// changes no median, darkest or brightest, so those are worked out without it.

import ./check { Node, are_sound, has_no_reduction, placed }
import ./stack { Stack }
import ./view { whole }

pub fn with_windows_narrowed(take nodes: List<Node>, stacks: [Stack]) -> List<Node> {
  proved require are_sound(nodes, stacks)
  claim are_sound(result, stacks)
  claim if has_no_reduction(nodes) { identical(result, nodes) }

  if not nodes.any(node => node.work is :filter(_, _)) { return nodes }

  // A view has another grain than a filter, and so may all that follows it.
  var narrow = List<Node>()
  for node in nodes { narrow.push(placed(narrowed(node), narrow, stacks)) }
  narrow
}

fn narrowed(node: Node) -> Node {
  match node.work {
    :filter(:sliding(:max_along | :min_along, axis, _), of) if node.shape[Int(axis)] == 1 => {
      Node { ..node, work: :view(of, whole(node.shape)) }
    }
    :filter(:median(listed), of) => {
      var widths = listed
      for i, length in node.shape {
        if length == 1 { widths[i] = 1 }
      }

      Node { ..node, work: :filter(:median(widths), of) }
    }
    else => node
  }
}
