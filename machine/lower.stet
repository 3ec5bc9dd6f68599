// Merges a checked recipe into one pass.
//
// A backward sweep pushes each view down through the arithmetic, until only the inputs are viewed.
// A forward sweep then emits a step for each instruction, in each view that it's needed in.

import ./bounds { Bounds, Operator, bounds_of_type }
import ./check { Node }
import ./pass { Load, Pass, Step, access_of }
import ./registers { Constant, Lane, Register, lane_count, lane_for }
import ./shape { Shape }
import ./stack { PixelType, Stack, Strides }
import ./tiles { lane_of }
import ./view { View, compose, stretched, whole }

// The pixels that a pass writes: a view, of this shape, of an array with these strides.
pub data Target { shape: Shape, view: View, strides: Strides, pixel_type: PixelType }

// A constant gets no register until it's known which lane it's needed in.
type Value = constant(Constant) | register(Register)

type Emitter {
  lengths: List<Int>,
  loads: List<Load> = [],
  setup: List<Step> = [],
  body: List<Step> = [],
  register_counts: [Size; lane_count] = [0; lane_count],
  values: Map<(Size, View), Value> = Map(),
}

pub fn lower(nodes: [Node], stacks: [Stack], target: Target) -> Pass {
  root = nodes.size - 1
  var emitter = Emitter { lengths: target.shape.map(length => Int(length)) }
  for position, views in needed_views(nodes) {
    for view in views {
      value = emitter.emit(nodes, stacks, position, view)
      emitter.values[(position, view)] = value
    }
  }

  value = emitter.operand(nodes, root, whole(target.shape))
  result = emitter.in_lane(value, lane_of(target.pixel_type))
  Pass {
    lengths: emitter.lengths,
    loads: emitter.loads,
    code: emitter.setup + emitter.body,
    entry: emitter.setup.size,
    register_counts: emitter.register_counts,
    result,
    target: access_of(target.view, target.strides, emitter.lengths.size),
  }
}

fn needed_views(nodes: [Node]) -> List<Set<View>> {
  var needed = List.filled(nodes.size, Set<View>())
  needed[nodes.size - 1].add(whole(nodes[nodes.size - 1].shape))
  for position, node in reverse nodes {
    for view in needed[position].keys() {
      match node.work {
        :input(_) | :integer(_) | :float(_) => {}
        :view(of, inner) => needed[of].add(compose(inner, view))
        :combine(_, a, b) => for of in [a, b] { needed[of].add(stretched(nodes[of].shape, view)) }
        :convert(of, _) => needed[of].add(view)
      }
    }
  }

  needed
}

fn Emitter.emit(edit self, nodes: [Node], stacks: [Stack], position: Size, view: View) -> Value {
  node = nodes[position]
  match node.work {
    :input(stack) => {
      to = @new_register(lane_of(stacks[stack].storage.pixel_type()))
      @body.push(:load(to, @loads.size))
      access = access_of(view, stacks[stack].strides, @lengths.size)
      @loads.push(Load { source: :stack(stack), access })
      :register(to)
    }
    :integer(n) => :constant(:integer(n))
    :float(x) => :constant(:float(x))
    :view(of, inner) => @operand(nodes, of, compose(inner, view))
    :combine(operator, a, b) => {
      (left, right) = (@operand(nodes, a, view), @operand(nodes, b, view))
      lane = wider(lane_for(node.bounds), wider(left.lane(), right.lane()))
      combined = @combine(operator, lane, left, right)

      // A mask of floats is made in their lane, but is an integer.
      if operator is :above { :register(@in_lane(combined, :int32)) } else { combined }
    }
    :convert(of, pixel_type) => @convert(@operand(nodes, of, view), nodes[of].bounds, pixel_type)
  }
}

fn Emitter.operand(self, nodes: [Node], position: Size, view: View) -> Value {
  @values.get((position, stretched(nodes[position].shape, view)))
    else panic("an operand is emitted in each view that it's needed in")
}

fn Emitter.combine(edit self, operator: Operator, lane: Lane, left: Value, right: Value) -> Value {
  (a, b) = (@in_lane(left, lane), @in_lane(right, lane))
  to = @new_register(lane)
  @body.push(:combine(to, operator, a, b))
  :register(to)
}

fn Emitter.convert(edit self, from: Value, known: Bounds?, pixel_type: PixelType) -> Value {
  lane = lane_of(pixel_type)
  limits = bounds_of_type(pixel_type) else return :register(@in_lane(from, lane))

  // A cast clamps a float to its lane, which may still be wider than the pixel type.
  var value = if known is none { :register(@in_lane(from, lane)) } else { from }
  bounds = known else bounds_of_type(if lane is :int64 { :int64 } else { :int32 }) else limits
  if bounds.low < limits.low {
    value = @combine(:at_least, value.lane(), value, :constant(:integer(limits.low)))
  }

  if bounds.high > limits.high {
    value = @combine(:at_most, value.lane(), value, :constant(:integer(limits.high)))
  }

  :register(@in_lane(value, lane))
}

fn Emitter.in_lane(edit self, value: Value, lane: Lane) -> Register {
  from = match value {
    :register(register) => register
    :constant(constant) => {
      to = @new_register(wider(value.lane(), lane))
      @setup.push(:fill(to, constant))
      to
    }
  }

  if from.lane == lane { return from }
  to = @new_register(lane)
  @body.push(:cast(to, from))
  to
}

fn Emitter.new_register(edit self, lane: Lane) -> Register {
  @register_counts[Int(lane)] += 1
  Register { lane, number: @register_counts[Int(lane)] - 1 }
}

fn Value.lane(self) -> Lane {
  match self {
    :register(register) => register.lane
    :constant(:integer(n)) => lane_for(Bounds { low: n, high: n })
    :constant(:float(_)) => :float32
  }
}

// Lane lists its cases so that each can take in those before it.
fn wider(a: Lane, b: Lane) -> Lane {
  if Int(a) < Int(b) { b } else { a }
}
