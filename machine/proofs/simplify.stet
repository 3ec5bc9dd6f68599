// Why scaling after a projection gives the same integers.

part of simplify

proof fn renumbering_changes_nothing(
  original: Node,
  nodes: [Node],
  node: Node,
  out: [Node],
  moved_to: [Size],
  stacks: [Stack],
) {
  require is_sound(original, nodes, stacks), moved_to.size == nodes.size
  require every i in 0..nodes.size { agree(out, moved_to[i], nodes, i, stacks) }
  require identical(node, Node { ..original, work: renumbered(original.work, moved_to) })

  claim is_sound(node, out, stacks)
  claim are_alike(node, out, original, nodes, stacks)

  if original.work is :reduce(reducer, of, axis) {
    prove every point: Point {
      value_of(node, out, stacks, point) == value_of(original, nodes, stacks, point)
    } by {
      reductions_agree(
        reducer,
        out,
        moved_to[of],
        nodes,
        of,
        stacks,
        point,
        axis,
        nodes[of].shape[Int(axis)] - 1,
      )
    }
  }

  if original.work is :filter(filter, of) {
    prove every point: Point {
      value_of(node, out, stacks, point) == value_of(original, nodes, stacks, point)
    } by {
      windows_agree(
        out,
        moved_to[of],
        nodes,
        of,
        stacks,
        window_around(point, filter, nodes[of].shape),
      )
    }
  }
}

proof fn windows_agree(a: [Node], i: Int, b: [Node], j: Int, stacks: [Stack], points: [Point]) {
  require agree(a, i, b, j, stacks)
  decreases points.size

  claim values_at(a, i, stacks, points) == values_at(b, j, stacks, points)

  if points.size > 0 { windows_agree(a, i, b, j, stacks, points[..points.size - 1]) }
}

proof fn reductions_agree(
  reducer: Reducer,
  a: [Node],
  i: Int,
  b: [Node],
  j: Int,
  stacks: [Stack],
  point: Point,
  axis: Axis,
  last: Int,
) {
  require agree(a, i, b, j, stacks)
  decreases max(last, 0)

  claim reduced(reducer, a, i, stacks, point, axis, last)
    == reduced(reducer, b, j, stacks, point, axis, last)

  if last > 0 {
    reductions_agree(reducer, a, i, b, j, stacks, point, axis, last - 1)
  }
}

// What a scaling makes of its operand's value.
spec fn scaled(position: Int, nodes: [Node], n: Int) -> Int {
  require is_scaling(position, nodes)

  match nodes[position].work {
    :convert(_, pixel_type) => converted(n, pixel_type)
    :combine(operator, _, b) =>
      exact(operator, n, if nodes[b].work is :integer(by) { by } else { 0 })
    else => n
  }
}

proof fn scaling_keeps_order(position: Int, nodes: [Node], x: Int, y: Int) {
  require is_scaling(position, nodes), x <= y

  claim scaled(position, nodes, x) <= scaled(position, nodes, y)
}

proof fn extreme_is_scaled(
  reducer: Reducer,
  nodes: [Node],
  position: Int,
  stacks: [Stack],
  point: Point,
  axis: Axis,
  last: Int,
) {
  require is_scaling(position, nodes), reducer is :max_along | :min_along
  decreases max(last, 0)

  spec of = operand_of(nodes[position].work)
  claim reduced(reducer, nodes, position, stacks, point, axis, last)
    == scaled(position, nodes, reduced(reducer, nodes, of, stacks, point, axis, last))

  here = point.moved(axis, last)
  value = value_at(nodes, of, stacks, here)
  prove value_at(nodes, position, stacks, here) == scaled(position, nodes, value)
  if last > 0 {
    extreme_is_scaled(reducer, nodes, position, stacks, point, axis, last - 1)
    so_far = reduced(reducer, nodes, of, stacks, point, axis, last - 1)
    scaling_keeps_order(position, nodes, min(so_far, value), max(so_far, value))
  }
}

// Scaling the reduction of an operand gives the reduction of its scaling.
proof fn scaling_can_wait(
  node: Node,
  position: Size,
  before: [Node],
  scaling: Node,
  out: [Node],
  stacks: [Stack],
) {
  require node.work is :reduce(:max_along | :min_along, _, _), is_scaling(position, before)
  require out.size > before.size, identical(out[..before.size], before)
  require is_sound(before[position], before[..position], stacks), are_sound(before, stacks)
  require ends_like(out, reducing(node, operand_of(before[position].work), before), before, stacks)
  require identical(scaling, Node {
    ..before[position],
    work: with_operand(before[position].work, out.size - 1),
    shape: node.shape,
  })

  claim is_sound(scaling, out, stacks)
  claim are_alike(scaling, out, reducing(node, position, before), before, stacks)

  of = operand_of(before[position].work)
  scaling_keeps_shape(position, before, stacks)
  if node.work is :reduce(reducer, _, axis) {
    prove every point: Point {
      value_of(scaling, out, stacks, point)
        == value_of(reducing(node, position, before), before, stacks, point)
    } by {
      extreme_is_scaled(
        reducer,
        before,
        position,
        stacks,
        point,
        axis,
        before[of].shape[Int(axis)] - 1,
      )
      prove value_of(scaling, out, stacks, point)
        == scaled(position, before, value_at(out, out.size - 1, stacks, point))
    }
  }
}

proof fn scalings_keep_shape(
  scalings: [Size],
  at: Int,
  node: Node,
  nodes: [Node],
  stacks: [Stack],
) {
  require are_sound(nodes, stacks), are_scalings(scalings, node, nodes), 0 <= at < scalings.size
  decreases at

  claim nodes[operand_of(nodes[scalings[at]].work)].shape == nodes[scalings[0]].shape

  if at > 0 { scalings_keep_shape(scalings, at - 1, node, nodes, stacks) }
  scaling_keeps_shape(scalings[at], nodes, stacks)
}

proof fn scaling_keeps_shape(position: Int, nodes: [Node], stacks: [Stack]) {
  require are_sound(nodes, stacks), is_scaling(position, nodes)

  claim nodes[operand_of(nodes[position].work)].shape == nodes[position].shape
}
