// Checks a recipe against the stacks that it names, and works out each instruction's shape and
// bounds. Whatever passes can be run without failing.

import ./bounds { Bounds, Operator, bounds_of_type, combine, exact, has, has_pixels, total }
import ./grain { grain_of }
import ./meaning { show_the_same, views_merge }
import ./neighbors { Filter }
import ./recipe { Instruction, Recipe, Reducer }
import ./refusal { Reason, Refusal }
import ./shape { Axis, Shape, axis_count, common_shape, pixel_count, single_pixel, with_length }
import ./stack { PixelType, Stack, Strides }
import ./view { View, compose, rearranged, whole }

// A checked instruction. It has bounds if it gives integers, and none if it gives floats.
internal data Node {
  work: Work,
  shape: Shape,
  bounds: Bounds?,
  grain: Strides = [0; axis_count],
  // A reduction's rank is odd, and higher than its operand's. So those of one rank don't depend on
  // each other, and can share a loop.
  rank: Size = 0,
  // Whether it's a reduction along an axis that its operand has been blurred along.
  follows_blur: Bool = false,
  // Whether an earlier pass works it out. Until that's settled, a pass decides for itself whether
  // to store a reduction. It's only settled in a recipe that stores a filter or some arithmetic.
  is_stored: Bool = false,
  is_settled: Bool = false,
}

internal type Work =
  | input(Size)  // The stack's position.
  | integer(Int)
  | float(F32)
  | view(Size, View)
  | combine(Operator, Size, Size)
  | convert(Size, PixelType)
  | reduce(Reducer, Size, Axis)
  | filter(Filter, Size)

const exact_floats = Bounds { low: -(1 << 24), high: 1 << 24 }

// The darkest and brightest pixel of the stacks at some positions.
internal type Measurements = Map<Size, Bounds>

// Returns a node for each instruction. `names` has the name of each of the stacks. One that isn't
// measured may hold any pixel of its type.
internal fn check(
  recipe: Recipe,
  names: [Text],
  stacks: [Stack],
  measured: Measurements = Map(),
) -> List<Node> fails Refusal {
  proved require are_true(measured, stacks)
  claim if succeeds {
    are_sound(result, stacks) and are_made_from(recipe.code, result, names)
  }

  (nodes, refused) = check_until_refused(recipe, names, stacks, measured)
  reason = refused else return nodes
  fail Refusal { operation: recipe.operation(recipe.code[nodes.size]), reason }
}

// The nodes before the first instruction that's refused, and the reason for that.
internal fn check_until_refused(
  recipe: Recipe,
  names: [Text],
  stacks: [Stack],
  measured: Measurements,
) -> (List<Node>, Reason?) {
  proved require are_true(measured, stacks)
  claim if result.1 is none {
    are_sound(result.0, stacks) and are_made_from(recipe.code, result.0, names)
  }

  var nodes = List<Node>()
  for instruction in recipe.code {
    node = checked(instruction, nodes, measured, names, stacks) catch reason {
      return (nodes, reason)
    }

    nodes.push(node)
  }

  (nodes, none)
}

fn checked(
  instruction: Instruction,
  earlier: [Node],
  measured: Measurements,
  names: [Text],
  stacks: [Stack],
) -> Node fails Reason {
  proved require are_true(measured, stacks)
  claim if succeeds { is_sound(result, earlier, stacks) }
  claim if succeeds { is_made_from(instruction, result, earlier, names) }

  node = match instruction {
    :input(name) => {
      position = names.find(name) else fail :unknown_stack(name)
      input(position, stacks[position], measured)
    }
    :integer(n) => integer(n)
    :float(bits) => Node { work: :float(F32.from_bits(bits)), shape: single_pixel, bounds: none }
    :rearrange(of, how) => {
      (shape, view) = rearranged(earlier[of].shape, how)
      Node { work: :view(of, view), shape, bounds: earlier[of].bounds }
    }
    :combine(operator, a, b) => Node {
      work: :combine(operator, a, b),
      shape: common_shape(earlier[a].shape, earlier[b].shape),
      bounds: combined_bounds(operator, earlier[a].bounds, earlier[b].bounds),
    }
    :convert(of, pixel_type) => Node {
      work: :convert(of, pixel_type),
      shape: earlier[of].shape,
      bounds: converted_bounds(earlier[of].bounds, pixel_type),
    }
    :reduce(reducer, of, axis) => Node {
      work: :reduce(reducer, of, axis),
      shape: with_length(earlier[of].shape, axis, 1),
      bounds: reduced_bounds(reducer, earlier[of].bounds, earlier[of].shape[Int(axis)]),
    }
    :length(of, axis) => integer(earlier[of].shape[Int(axis)])
    :mean(sum, length) => mean(sum, length, earlier)
    :filter(filter, of) => filtered(filter, of, earlier[of])
    :refused(refusal) => fail refusal.reason
  }

  _ = pixel_count(node.shape)
  placed(node, earlier, stacks)
}

// Fills in a node's grain and rank.
internal fn placed(node: Node, earlier: [Node], stacks: [Stack]) -> Node {
  claim identical(result, Node { ..node, grain: result.grain, rank: result.rank })

  rank = match node.work {
    :input(_) | :integer(_) | :float(_) => 0
    :view(of, _) | :convert(of, _) | :filter(_, of) => earlier[of].rank.round_up(2)
    :combine(_, a, b) => max(earlier[a].rank, earlier[b].rank).round_up(2)
    :reduce(_, of, _) => earlier[of].rank.round_up(2) + 1
  }

  Node { ..node, grain: grain_of(node, earlier, stacks), rank }
}

// A view of a view is a view of the original. Returns the first node behind this one that's no
// view, and the view of it that shows the same pixels.
internal fn behind_views(nodes: [Node], position: Size, view: View) -> (Size, View) {
  claim result.0 < nodes.size and nodes[result.0].work is not :view(_, _)
  claim show_the_same(nodes, result.0, result.1, position, view)

  var of = position, seen = view
  while nodes[of].work is :view(original, inner) {
    decreases of

    if original >= of { panic("an operand comes before its instruction") }
    proof views_merge(nodes, of, seen)
    (of, seen) = (original, compose(inner, seen))
  }

  (of, seen)
}

// The positions of the nodes, with each before its operands and those of one rank together.
internal fn from_the_top(nodes: [Node]) -> List<Size> {
  List.filled_by(nodes.size, i => Size(nodes.size - 1 - i)).sorted_by(i => -nodes[i].rank)
}

fn integer(n: Int) -> Node {
  Node { work: :integer(n), shape: single_pixel, bounds: Bounds { low: n, high: n } }
}

// A sum of floats is rounded as soon as it's finished, so their mean has to keep its own.
fn mean(sum: Size, length: Size, earlier: [Node]) -> Node fails Reason {
  if earlier[sum].bounds is none and earlier[sum].work is :reduce(_, of, axis) {
    shape = with_length(earlier[of].shape, axis, 1)
    return Node { work: :reduce(:mean_along, of, axis), shape, bounds: none }
  }

  // A filter of floats has taken its own means.
  if earlier[sum].bounds is none {
    return Node {
      work: :view(sum, whole(earlier[sum].shape)),
      shape: earlier[sum].shape,
      bounds: none,
    }
  }

  // If 32-bit floats hold the sum exactly, dividing those is quicker and gives the same bits.
  is_small = earlier[sum].bounds is some(bounds) and exact_floats.includes(bounds)
  Node {
    work: :combine(if is_small { :divide } else { :divide_sum }, sum, length),
    shape: common_shape(earlier[sum].shape, earlier[length].shape),
    bounds: none,
  }
}

fn filtered(called: Filter, of: Size, operand: Node) -> Node fails Reason {
  filter = if operand.bounds is none { called } else { called.for_integers() }
  bounds = match filter {
    :sliding(reducer, _, width) => reduced_bounds(reducer, operand.bounds, width)
    :median(_) | :median_along(_) => operand.bounds
  }

  shape = if filter is :median_along(axis) {
    with_length(operand.shape, axis, 1)
  } else {
    operand.shape
  }

  Node { work: :filter(filter, of), shape, bounds }
}

fn input(position: Size, stack: Stack, measured: Measurements) -> Node {
  bounds = measured.get(position) else bounds_of_type(stack.storage.pixel_type())
  Node { work: :input(position), shape: stack.shape, bounds }
}

fn combined_bounds(operator: Operator, left: Bounds?, right: Bounds?) -> Bounds? fails Reason {
  claim if succeeds { has_combinations(result, operator, left, right) }

  if left is some(a) and right is some(b) { return combine(operator, a, b) }
  match operator {
    :floor_divide => fail :needs_integers
    :above => Bounds { low: 0, high: 1 }
    :add | :subtract | :multiply | :divide | :divide_sum | :at_least | :at_most => none
  }
}

fn converted_bounds(from: Bounds?, pixel_type: PixelType) -> Bounds? {
  claim has_conversions(result, from, pixel_type)

  limits = try bounds_of_type(pixel_type)
  if from is some(bounds) { bounds.clamped(limits) } else { limits }
}

fn reduced_bounds(reducer: Reducer, each: Bounds?, length: Size) -> Bounds? fails Reason {
  claim if succeeds {
    match reducer {
      :sum_along => has_sums(result, each, length)
      :mean_along => result is none
      :max_along | :min_along => result == each
    }
  }

  match reducer {
    :sum_along => total(try each, length)
    :mean_along => none
    :max_along | :min_along => each
  }
}

internal spec fn are_true(measurements: Measurements, stacks: [Stack]) -> Bool {
  every stack: Size {
    if measurements.get(stack) is some(bounds) {
      stack < stacks.size
        and (stacks[stack].storage.count() == 0 or has_pixels(bounds, stacks[stack].storage))
    }
  }
}

internal spec fn are_sound(nodes: [Node], stacks: [Stack]) -> Bool {
  every i in 0..nodes.size { is_sound(nodes[i], nodes[..i], stacks) }
}

internal spec fn is_sound(node: Node, earlier: [Node], stacks: [Stack]) -> Bool {
  is_bounded(node, earlier, stacks) and is_shaped(node, earlier, stacks)
}

// A node's bounds hold all that it can give while its operands keep to theirs, and operands come
// first. So no value of a recipe is ever outside its bounds.
spec fn is_bounded(node: Node, earlier: [Node], stacks: [Stack]) -> Bool {
  opaque

  match node.work {
    :input(stack) => {
      stack < stacks.size
        and (stacks[stack].storage.count() == 0 or has_pixels(node.bounds, stacks[stack].storage))
    }
    :integer(n) => node.bounds is some(bounds) and has(bounds, n)
    :float(_) => node.bounds is none
    :view(of, _) => of < earlier.size and node.bounds == earlier[of].bounds
    :combine(operator, a, b) => {
      max(a, b) < earlier.size
        and has_combinations(node.bounds, operator, earlier[a].bounds, earlier[b].bounds)
    }
    :convert(of, pixel_type) => {
      of < earlier.size and has_conversions(node.bounds, earlier[of].bounds, pixel_type)
    }
    :reduce(:sum_along, of, axis) => {
      of < earlier.size and has_sums(node.bounds, earlier[of].bounds, earlier[of].shape[Int(axis)])
    }
    :reduce(:mean_along, of, _) => of < earlier.size and node.bounds is none
    :reduce(:max_along | :min_along, of, _) => {
      of < earlier.size and node.bounds == earlier[of].bounds
    }
    :filter(:sliding(:sum_along, _, width), of) => {
      of < earlier.size and has_sums(node.bounds, earlier[of].bounds, width)
    }
    :filter(:sliding(:mean_along, _, _), of) => of < earlier.size and node.bounds is none
    :filter(:sliding(:max_along | :min_along, _, _) | :median(_) | :median_along(_), of) => {
      of < earlier.size and node.bounds == earlier[of].bounds
    }
  }
}

spec fn has_combinations(bounds: Bounds?, operator: Operator, a: Bounds?, b: Bounds?) -> Bool {
  if a is some(left) and b is some(right) and operator is not :divide | :divide_sum {
    bounds is some(range)
      and (operator is not :floor_divide or right.low >= 1)
      and every x: Int, y: Int {
        if has(left, x) and has(right, y) { has(range, exact(operator, x, y)) }
      }
  } else if operator is :above {
    bounds is some(range) and has(range, 0) and has(range, 1)
  } else {
    bounds is none and operator is not :floor_divide
  }
}

// An integer is clamped, and a float may become any integer of the type.
spec fn has_conversions(bounds: Bounds?, from: Bounds?, pixel_type: PixelType) -> Bool {
  limits = bounds_of_type(pixel_type) else return bounds is none
  range = bounds else return false
  limits.includes(range) and every x: Int {
    if has(from else limits, x) { has(range, min(max(x, limits.low), limits.high)) }
  }
}

spec fn has_sums(bounds: Bounds?, each: Bounds?, length: Int) -> Bool {
  term = each else return bounds is none
  bounds is some(range) and every line: List<Int> {
    if line.size == length and line.all(x => has(term, x)) { has(range, line.sum()) }
  }
}

// Only an axis of length 1 is stretched.
spec fn is_shaped(node: Node, earlier: [Node], stacks: [Stack]) -> Bool {
  opaque

  match node.work {
    :input(stack) => stack < stacks.size and node.shape == stacks[stack].shape
    :view(_, _) => true
    :integer(_) | :float(_) => node.shape == single_pixel
    :combine(_, a, b) => {
      max(a, b) < earlier.size and every i in 0..axis_count {
        (earlier[a].shape[i] == node.shape[i] or earlier[a].shape[i] == 1)
          and (earlier[b].shape[i] == node.shape[i] or earlier[b].shape[i] == 1)
          and node.shape[i] == max(earlier[a].shape[i], earlier[b].shape[i])
      }
    }
    :convert(of, _) | :filter(:sliding(_, _, _) | :median(_), of) => {
      of < earlier.size and node.shape == earlier[of].shape
    }
    :reduce(_, of, axis) | :filter(:median_along(axis), of) => {
      of < earlier.size and node.shape == with_length(earlier[of].shape, axis, 1)
    }
  }
}

spec fn are_made_from(code: [Instruction], nodes: [Node], names: [Text]) -> Bool {
  nodes.size == code.size
    and every i in 0..nodes.size { is_made_from(code[i], nodes[i], nodes[..i], names) }
}

// A node does its instruction's work, on the same operands.
spec fn is_made_from(instruction: Instruction, node: Node, earlier: [Node], names: [Text]) -> Bool {
  opaque

  not node.is_stored and match instruction {
    :input(name) => node.work is :input(stack) and stack < names.size and names[stack] == name
    :integer(n) => node.work == :integer(n)
    :float(_) => node.work is :float(_)
    :rearrange(of, how) => {
      of < earlier.size
        and node.work is :view(original, view)
        and original == of
        and rearranged(earlier[of].shape, how) returns both
        and both == (node.shape, view)
    }
    :combine(operator, a, b) => node.work == :combine(operator, a, b)
    :convert(of, pixel_type) => node.work == :convert(of, pixel_type)
    :reduce(reducer, of, axis) => node.work == :reduce(reducer, of, axis)
    :length(of, axis) => of < earlier.size and node.work == :integer(earlier[of].shape[Int(axis)])
    :mean(sum, length) => {
      node.work is :combine(:divide | :divide_sum, a, b) and (a, b) == (sum, length)
        or sum < earlier.size
          and earlier[sum].work is :reduce(_, of, axis)
          and node.work == :reduce(:mean_along, of, axis)
        or sum < earlier.size
          and earlier[sum].bounds is none
          and node.work == :view(sum, whole(earlier[sum].shape))
    }
    :filter(filter, of) => {
      of < earlier.size
        and node.work
          == :filter(if earlier[of].bounds is none { filter } else { filter.for_integers() }, of)
    }
    :refused(_) => false
  }
}

internal spec fn differ_only_in_marks(a: [Node], b: [Node]) -> Bool {
  a.size == b.size and every i in 0..a.size {
    identical(a[i], Node {
      ..b[i],
      follows_blur: a[i].follows_blur,
      is_stored: a[i].is_stored,
      is_settled: a[i].is_settled,
    })
  }
}

internal spec fn stores_nothing(nodes: [Node]) -> Bool {
  has_no_reduction(nodes) and every node in nodes { not node.is_stored }
}

internal spec fn has_no_reduction(nodes: [Node]) -> Bool {
  every node in nodes { node.work is not :reduce(_, _, _) | :filter(_, _) }
}
