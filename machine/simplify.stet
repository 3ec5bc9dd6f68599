// Finds the brightest or darkest value before scaling it, where that gives the same answer. The
// brightest mean of nine integers is their brightest sum over nine, and that's far fewer divisions.

import ./check { Node, Work, placed }
import ./stack { Stack }

// The last node is still the result.
pub fn simplified(take nodes: List<Node>, stacks: [Stack]) -> List<Node> {
  if nodes.all(node => scalings_under(node, nodes).is_empty()) { return nodes }

  var out = List<Node>(), moved_to = List<Size>()
  for original in nodes {
    node = Node { ..original, work: with_operands(original.work, of => moved_to[of]) }
    scalings = scalings_under(node, out)
    if scalings.last() is some(innermost) {
      integers = operand_of(out[innermost].work)
      reduced = Node {
        ..node,
        work: with_operands(node.work, _ => integers),
        bounds: out[integers].bounds,
      }

      out.push(placed(reduced, out, stacks))
    } else {
      out.push(placed(node, out, stacks))
    }

    for position in reverse scalings {
      scaling = out[position]
      work = with_operands(scaling.work, of => if of == operand_of(scaling.work) {
        out.size - 1
      } else {
        of
      })

      out.push(placed(Node { ..scaling, work, shape: node.shape }, out, stacks))
    }

    moved_to.push(out.size - 1)
  }

  out
}

// If a node is the brightest or darkest of integers that have been scaled, returns the positions of
// the instructions that scale them, outermost first.
fn scalings_under(node: Node, nodes: [Node]) -> List<Size> {
  var scalings = List<Size>(), count = 0
  :reduce(:max_along | :min_along, of, _) = node.work else return scalings
  var position = of
  while keeps_order(nodes[position].work, nodes) {
    scalings.push(position)
    position = operand_of(nodes[position].work)
    if nodes[position].bounds is not none { count = scalings.size }
  }

  scalings.truncate(count)
  scalings
}

// Whether a larger operand never gives a smaller result. None of these makes NaN or -0 from an
// integer either, which would tell equal results apart.
fn keeps_order(work: Work, nodes: [Node]) -> Bool {
  match work {
    :convert(_, _) => true
    :combine(:multiply | :divide | :floor_divide, a, b)
      if a != b and nodes[a].bounds is not none => match nodes[b].work {
        :integer(n) => n >= 1
        :float(x) => 1e-18 <= x <= 1e18
        else => false
      }
    else => false
  }
}

fn operand_of(work: Work) -> Size {
  match work {
    :convert(of, _) | :combine(_, of, _) => of
    else => panic("only these keep the order")
  }
}

fn with_operands(work: Work, renamed: fn(Size) -> Size) -> Work {
  match work {
    :input(_) | :integer(_) | :float(_) => work
    :view(of, view) => :view(renamed(of), view)
    :combine(operator, a, b) => :combine(operator, renamed(a), renamed(b))
    :convert(of, pixel_type) => :convert(renamed(of), pixel_type)
    :reduce(reducer, of, axis) => :reduce(reducer, renamed(of), axis)
  }
}
