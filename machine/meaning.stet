// What a recipe of integers gives if each instruction is evaluated separately. Only proofs use
// this.

import ./bounds { bounds_of_type, exact }
import ./check { Node }
import ./neighbors { Filter }
import ./recipe { Reducer }
import ./shape { Axis, Shape, axis_count }
import ./stack { PixelType, Stack }
import ./view { View, compose }

// An index for each axis.
pub spec data Point { indexes: List<Int> }

// One pixel of a node. It means nothing if a float goes into it.
pub spec fn value_of(node: Node, earlier: [Node], stacks: [Stack], point: Point) -> Int {
  decreases (earlier.size, 2, 0)

  match node.work {
    :input(stack) => if stack < stacks.size { pixel_at(stacks[stack], point) } else { 0 }
    :integer(n) => n
    :float(_) => 0
    :view(of, view) => { value_at(earlier, of, stacks, point.through(view)) }
    :combine(operator, a, b) => {
      exact(operator, value_at(earlier, a, stacks, point), value_at(earlier, b, stacks, point))
    }
    :convert(of, pixel_type) => converted(value_at(earlier, of, stacks, point), pixel_type)
    :reduce(reducer, of, axis) => if of < earlier.size {
      reduced(reducer, earlier, of, stacks, point, axis, earlier[of].shape[Int(axis)] - 1)
    } else {
      0
    }
    :filter(filter, of) => if of < earlier.size {
      window = window_around(point, filter, earlier[of].shape)
      outcome(filter, values_at(earlier, of, stacks, window))
    } else {
      0
    }
  }
}

pub spec fn values_at(nodes: [Node], position: Int, stacks: [Stack], points: [Point]) -> [Int] {
  decreases (nodes.size, 1, points.size)

  last = points.last() else return []
  values_at(nodes, position, stacks, points[..points.size - 1])
    + [value_at(nodes, position, stacks, last)]
}

// A position past an end of its axis stands for that end.
pub spec fn window_around(center: Point, filter: Filter, shape: Shape) -> [Point] {
  opaque

  match filter {
    :sliding(_, axis, width) => center.line(axis, width, shape)
    :median(widths) => {
      center.line(:time, widths[0], shape)
        .flat_map(point => point.line(:depth, widths[1], shape))
        .flat_map(point => point.line(:color, widths[2], shape))
        .flat_map(point => point.line(:row, widths[3], shape))
        .flat_map(point => point.line(:column, widths[4], shape))
    }
    :median_along(axis) => range_list(0, shape[Int(axis)]).map(i => center.moved(axis, i))
  }
}

spec fn Point.line(self, axis: Axis, width: Int, shape: Shape) -> [Point] {
  first = @index(Int(axis)) - width / 2
  range_list(0, width).map(i => @moved(axis, min(max(first + i, 0), shape[Int(axis)] - 1)))
}

spec fn outcome(filter: Filter, values: [Int]) -> Int {
  opaque

  match filter {
    :sliding(:sum_along | :mean_along, _, _) => values.sum()
    :sliding(:max_along, _, _) => ranked(values, values.size - 1)
    :sliding(:min_along, _, _) => ranked(values, 0)
    :median(_) | :median_along(_) => ranked(values, (values.size - 1) / 2)
  }
}

// The value that would be at this place if they were sorted.
spec fn ranked(values: [Int], place: Int) -> Int {
  values.filter(n => values.count(m => m < n) <= place < values.count(m => m <= n)).get(0) else 0
}

pub spec fn value_at(nodes: [Node], position: Int, stacks: [Stack], point: Point) -> Int {
  decreases (nodes.size, 0, 0)

  if 0 <= position < nodes.size {
    value_of(nodes[position], nodes[..position], stacks, point)
  } else {
    0
  }
}

// The values along an axis, from index 0 to `last`, taken in one at a time.
pub spec fn reduced(
  reducer: Reducer,
  nodes: [Node],
  position: Int,
  stacks: [Stack],
  point: Point,
  axis: Axis,
  last: Int,
) -> Int {
  decreases (nodes.size, 1, max(last, 0))

  value = value_at(nodes, position, stacks, point.moved(axis, last))
  if last <= 0 { return value }
  exact(reducer.operator, reduced(reducer, nodes, position, stacks, point, axis, last - 1), value)
}

pub spec fn converted(n: Int, pixel_type: PixelType) -> Int {
  limits = bounds_of_type(pixel_type) else return n
  min(max(n, limits.low), limits.high)
}

pub spec fn Point.moved(self, axis: Axis, index: Int) -> Point {
  Point {
    indexes: range_list(0, axis_count).map(i => if i == Int(axis) { index } else { @index(i) }),
  }
}

spec fn Point.through(self, view: View) -> Point {
  Point { indexes: view.map(track => track.at(@indexes)) }
}

// Whether a view of the node at `i` has the same pixels as one of the node at `j`.
pub spec fn show_the_same(nodes: [Node], i: Int, a: View, j: Int, b: View) -> Bool {
  every stacks: List<Stack>, counters: Point {
    value_at(nodes, i, stacks, counters.through(a))
      == value_at(nodes, j, stacks, counters.through(b))
  }
}

pub proof fn views_merge(nodes: [Node], position: Size, outer: View) {
  require position < nodes.size

  claim if nodes[position].work is :view(of, inner)
      and of < position
      and compose(inner, outer) returns both {
    show_the_same(nodes, of, both, position, outer)
  }

  if nodes[position].work is :view(_, inner) and compose(inner, outer) returns both {
    prove every counters: Point {
      counters.through(both) == counters.through(outer).through(inner)
    }
  }
}

spec fn Point.index(self, axis: Int) -> Int { @indexes.get(axis) else 0 }

// An axis of length 1 gives its only pixel for any index.
spec fn pixel_at(stack: Stack, point: Point) -> Int {
  opaque

  var address = 0
  for i, length in stack.shape {
    if length > 1 { address += point.index(i) * stack.strides[i] }
  }

  match stack.storage {
    :uint8(items) => items.get(address) else 0
    :uint16(items) => items.get(address) else 0
    :int32(items) => items.get(address) else 0
    :int64(items) => items.get(address) else 0
    :float32(_) => 0
  }
}
