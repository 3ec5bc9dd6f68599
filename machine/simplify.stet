// Finds the brightest or darkest value before scaling it, where that gives the same answer. The
// brightest mean of nine integers is their brightest sum over nine, and that's far fewer divisions.

part proofs/simplify

import ./bounds { exact }
import ./check { Node, Work, are_sound, has_no_reduction, is_sound, placed }
import ./meaning { Point, converted, reduced, value_at, value_of, values_at, window_around }
import ./recipe { Reducer }
import ./shape { Axis }
import ./stack { Stack }

// The last node is still the result.
pub fn simplified(take nodes: List<Node>, stacks: [Stack]) -> List<Node> {
  proved require are_sound(nodes, stacks)
  claim are_sound(result, stacks)
  claim if has_no_reduction(nodes) { identical(result, nodes) }
  claim if nodes.size > 0 {
    agree(result, result.size - 1, nodes, nodes.size - 1, stacks)
  }

  if nodes.all(node => scalings_under(node, nodes).is_empty()) { return nodes }

  var out = List<Node>(), moved_to = List<Size>()
  for done, original in nodes {
    invariant done == 0 or moved_to[done - 1] == out.size - 1

    // Each node so far has one in `out` that stands for it.
    invariant every i in 0..done { agree(out, moved_to[i], nodes, i, stacks) }

    node = Node { ..original, work: renumbered(original.work, moved_to) }
    proof renumbering_changes_nothing(original, nodes[..done], node, out, moved_to, stacks)
    add_simplified(edit out, node, stacks)
    moved_to.push(out.size - 1)
  }

  out
}

// Adds a node, or else its reduction and then its scalings.
fn add_simplified(edit out: List<Node>, node: Node, stacks: [Stack]) {
  spec before = old out

  proved require are_sound(out, stacks) and is_sound(node, out, stacks)
  claim out.size > before.size and identical(out[..before.size], before)
  claim are_sound(out, stacks) and ends_like(out, node, before, stacks)

  scalings = scalings_under(node, out)
  innermost = scalings.last() else return add(edit out, node, stacks)
  proof scalings_keep_shape(scalings, scalings.size - 1, node, out, stacks)
  add(edit out, reducing(node, operand_of(out[innermost].work), out), stacks)
  for at, position in reverse scalings {
    invariant out.size > before.size and identical(out[..before.size], before)
    invariant are_sound(out, stacks)
    invariant ends_like(
      out,
      reducing(
        node,
        if at == scalings.size { operand_of(before[innermost].work) } else { scalings[at] },
        before,
      ),
      before,
      stacks,
    )

    scaling = Node {
      ..out[position],
      work: with_operand(out[position].work, out.size - 1),
      shape: node.shape,
    }

    proof scaling_can_wait(node, position, before, scaling, out, stacks)
    add(edit out, scaling, stacks)
  }
}

fn add(edit out: List<Node>, node: Node, stacks: [Stack]) {
  spec before = old out

  proved require are_sound(out, stacks) and is_sound(node, out, stacks)
  claim out.size == before.size + 1 and identical(out[..before.size], before)
  claim are_sound(out, stacks) and ends_like(out, node, before, stacks)

  out.push(placed(node, out, stacks))
}

// The same reduction, of another node that has the same shape.
fn reducing(node: Node, position: Size, nodes: [Node]) -> Node {
  Node { ..node, work: with_operand(node.work, position), bounds: nodes[position].bounds }
}

// If a node is the brightest or darkest of integers that have been scaled, returns the positions of
// the instructions that scale them, outermost first.
fn scalings_under(node: Node, nodes: [Node]) -> List<Size> {
  claim are_scalings(result, node, nodes)
  claim if result.last() is some(innermost) {
    nodes[operand_of(nodes[innermost].work)].bounds is not none
  }

  var scalings = List<Size>(), count = 0
  :reduce(:max_along | :min_along, of, _) = node.work else return scalings
  var position = of
  while keeps_order(nodes[position].work, nodes[..position]) {
    invariant are_scalings(scalings, node, nodes) and 0 <= count <= scalings.size
    invariant position
      == if scalings.last() is some(outer) { operand_of(nodes[outer].work) } else { of }
    decreases position

    scalings.push(position)
    operand = operand_of(nodes[position].work)
    if nodes[..position][operand].bounds is not none { count = scalings.size }
    position = operand
  }

  scalings.truncate(count)
  scalings
}

// Whether a larger operand never gives a smaller result. None of these makes NaN or -0 from an
// integer either, which would tell equal results apart.
fn keeps_order(work: Work, earlier: [Node]) -> Bool {
  match work {
    :convert(_, _) => true
    :combine(:multiply | :divide | :divide_sum | :floor_divide, a, b)
      if a != b and earlier[a].bounds is not none => match earlier[b].work {
        :integer(n) => n >= 1
        :float(x) => 1e-18 <= x <= 1e18
        else => false
      }
    else => false
  }
}

// The operand that's scaled or reduced.
fn operand_of(work: Work) -> Size {
  match work {
    :convert(of, _) | :combine(_, of, _) | :reduce(_, of, _) => of
    else => panic("it's a scaling or a reduction")
  }
}

fn with_operand(work: Work, of: Size) -> Work {
  match work {
    :convert(_, pixel_type) => :convert(of, pixel_type)
    :combine(operator, _, b) => :combine(operator, of, b)
    :reduce(reducer, _, axis) => :reduce(reducer, of, axis)
    else => panic("it's a scaling or a reduction")
  }
}

fn renumbered(work: Work, moved_to: [Size]) -> Work {
  match work {
    :input(_) | :integer(_) | :float(_) => work
    :view(of, view) => :view(moved_to[of], view)
    :combine(operator, a, b) => :combine(operator, moved_to[a], moved_to[b])
    :convert(of, pixel_type) => :convert(moved_to[of], pixel_type)
    :reduce(reducer, of, axis) => :reduce(reducer, moved_to[of], axis)
    :filter(filter, of) => :filter(filter, moved_to[of])
  }
}

// Two nodes have the same shape and bounds, and if they're made of integers, the same pixels.
spec fn are_alike(a: Node, before_a: [Node], b: Node, before_b: [Node], stacks: [Stack]) -> Bool {
  a.shape == b.shape and a.bounds == b.bounds and every point: Point {
    value_of(a, before_a, stacks, point) == value_of(b, before_b, stacks, point)
  }
}

spec fn agree(a: [Node], i: Int, b: [Node], j: Int, stacks: [Stack]) -> Bool {
  0 <= i < a.size and 0 <= j < b.size and are_alike(a[i], a[..i], b[j], b[..j], stacks)
}

spec fn ends_like(nodes: [Node], node: Node, earlier: [Node], stacks: [Stack]) -> Bool {
  nodes.size > 0
    and are_alike(nodes[nodes.size - 1], nodes[..nodes.size - 1], node, earlier, stacks)
}

// Each keeps the order, and is the operand of the one before it.
spec fn are_scalings(scalings: [Size], node: Node, nodes: [Node]) -> Bool {
  (scalings.size == 0 or node.work is :reduce(:max_along | :min_along, of, _) and scalings[0] == of)
    and (every position in scalings { is_scaling(position, nodes) })
    and every i in 1..scalings.size { scalings[i] == operand_of(nodes[scalings[i - 1]].work) }
}

spec fn is_scaling(position: Int, nodes: [Node]) -> Bool {
  if not 0 <= position < nodes.size { return false }
  match nodes[position].work {
    :convert(of, _) => of < position
    :combine(:multiply | :divide | :divide_sum | :floor_divide, a, b) => {
      max(a, b) < position
        and (nodes[b].work is :float(_) or nodes[b].work is :integer(n) and n >= 1)
    }
    else => false
  }
}
