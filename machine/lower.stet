// Merges a checked recipe into one pass, by emitting a step for each instruction in each view that
// it's needed in.

import ./bounds { Bounds, Operator, bounds_of_type }
import ./check { Node }
import ./grain { goes_with_grain }
import ./needs { Needs, needs_of, scope_of, scope_of_loop, setup_scope, with_loop }
import ./pass { Fold, Load, Pass, Step, access_of }
import ./recipe { Reducer }
import ./registers { Constant, Lane, Register, lane_count, lane_for }
import ./reuse { reuse_registers }
import ./shape { Shape, axis_count }
import ./stack { PixelType, Stack, Strides, standard_strides }
import ./tuning { Tuning }
import ./tiles { lane_of }
import ./view { View, compose, stretched, whole }

// The pixels that a pass writes: a view, of this shape, of an array with these strides.
pub data Target { shape: Shape, view: View, strides: Strides, pixel_type: PixelType }

// A constant gets no register until it's known which lane it's needed in.
type Value = constant(Constant) | held(Held)

// A register, and the scope whose code writes it.
data Held { register: Register, scope: Size }

type Emitter {
  // The code of each scope. A step goes in the outermost one that has its operands, so work that a
  // loop doesn't change is done before that loop.
  scopes: List<List<Step>>,
  loads: List<Load> = [],
  register_counts: [Size; lane_count] = [0; lane_count],
  values: Map<(Size, View), Value> = Map(),
}

pub fn lower(nodes: [Node], stacks: [Stack], target: Target, tuning: Tuning) -> Pass {
  merge(nodes, stacks, target, tuning, _ => lane_of(target.pixel_type))
}

// The pass that stores the last node, which is a reduction, in a temporary array.
pub fn lower_reduction(nodes: [Node], stacks: [Stack], target: Target, tuning: Tuning) -> Pass {
  node = nodes[nodes.size - 1]
  :reduce(reducer, of, axis) = node.work else panic("only reductions are stored")
  if not goes_with_grain(nodes[of], axis, tuning) { return lower(nodes, stacks, target, tuning) }

  // The target's view stays at its only position along the axis, while the operand's moves.
  longer = Target { ..target, shape: nodes[of].shape }
  var pass =
    merge(nodes[..of + 1], stacks, longer, tuning, each => total_lane(reducer, node.bounds, each))
  totals = pass.new_register(pass.result.lane)
  lane = lane_of(target.pixel_type)
  stored = if totals.lane == lane { totals } else { pass.new_register(lane) }
  start = starting_value(reducer, node.bounds)
  pass.fold = Fold { along: Int(axis), operator: reducer.operator, start, totals, stored }
  pass
}

fn merge(
  nodes: [Node],
  stacks: [Stack],
  target: Target,
  tuning: Tuning,
  result_lane: fn(Value) -> Lane,
) -> Pass {
  needs = needs_of(nodes, target.shape, tuning)
  var emitter = Emitter { scopes: List.filled(scope_of_loop(needs.lengths.size), []) }
  for position, views in needs.views {
    for view in views {
      value = emitter.emit(nodes, stacks, needs, position, view)
      emitter.values[(position, view)] = value
    }
  }

  value = emitter.operand(nodes, nodes.size - 1, whole(target.shape))
  result = emitter.in_lane(value, result_lane(value))
  var pass = Pass {
    lengths: needs.lengths,
    loads: emitter.loads,
    code: emitter.scopes.flatten(),
    entry: emitter.scopes[setup_scope].size,
    register_counts: emitter.register_counts,
    result: result.register,
    target: access_of(target.view, target.strides, needs.lengths.size),
    temporaries: needs.stored.keys(),
  }

  reuse_registers(edit pass)
  pass
}

// The pass that copies a temporary array to a target of the same pixel type, stretching it to fit.
pub fn lower_copy(position: Size, temporary: Target, target: Target) -> Pass {
  register = Register { lane: lane_of(target.pixel_type), number: 0 }
  var register_counts: [Size; lane_count] = [0; lane_count]
  register_counts[Int(register.lane)] = 1
  Target { view, strides, .. } = temporary
  Pass {
    lengths: target.shape.map(length => Int(length)),
    loads: [
      Load { source: :temporary(position), view, access: access_of(view, strides, axis_count) },
    ],
    code: [:load(register, 0)],
    entry: 0,
    register_counts,
    result: register,
    target: access_of(target.view, target.strides, axis_count),
    temporaries: [position],
  }
}

// A whole new array, with standard strides.
pub fn Target.blank(shape: Shape, pixel_type: PixelType) -> Target {
  Target { shape, view: whole(shape), strides: standard_strides(shape), pixel_type }
}

// The pixel type of a temporary array that holds an instruction's result.
pub fn temporary_type(node: Node) -> PixelType {
  match lane_for(node.bounds) {
    :int32 => :int32
    :int64 => :int64
    :float32 | :float64 => :float32
  }
}

fn Emitter.emit(
  edit self,
  nodes: [Node],
  stacks: [Stack],
  needs: Needs,
  position: Size,
  view: View,
) -> Value {
  node = nodes[position]
  match node.work {
    :input(stack) => {
      access = access_of(view, stacks[stack].strides, needs.lengths.size)
      @load(Load { source: :stack(stack), view, access }, stacks[stack].storage.pixel_type())
    }
    :integer(n) => :constant(:integer(n))
    :float(x) => :constant(:float(x))
    :view(of, inner) => @operand(nodes, of, compose(inner, view))
    :combine(operator, a, b) => {
      (left, right) = (@operand(nodes, a, view), @operand(nodes, b, view))
      lane = wider(lane_for(node.bounds), wider(left.lane(), right.lane()))
      combined = @combine(operator, lane, left, right)

      // A mask of floats is made in their lane, but is an integer.
      if operator is :above { :held(@in_lane(combined, :int32)) } else { combined }
    }
    :convert(of, pixel_type) => @convert(@operand(nodes, of, view), nodes[of].bounds, pixel_type)
    :reduce(_, _, _) if needs.stored.has(position) => {
      access = access_of(view, standard_strides(node.shape), needs.lengths.size)
      @load(Load { source: :temporary(position), view, access }, temporary_type(node))
    }
    :reduce(reducer, of, axis) => {
      counter = needs.loops.get((position, view)) else panic("each reduction is given a loop")
      each = @operand(nodes, of, with_loop(view, axis, counter))
      total = @reduce(reducer, node.bounds, each, scope_of(view), counter)
      :held(@in_lane(total, lane_for(node.bounds)))
    }
  }
}

fn Emitter.operand(self, nodes: [Node], position: Size, view: View) -> Value {
  @values.get((position, stretched(nodes[position].shape, view)))
    else panic("an operand is emitted in each view that it's needed in")
}

fn Emitter.load(edit self, take load: Load, pixel_type: PixelType) -> Value {
  to = Held { register: @new_register(lane_of(pixel_type)), scope: scope_of(load.view) }
  @scopes[to.scope].push(:load(to.register, @loads.size))
  @loads.push(load)
  :held(to)
}

fn Emitter.combine(edit self, operator: Operator, lane: Lane, left: Value, right: Value) -> Value {
  (a, b) = (@in_lane(left, lane), @in_lane(right, lane))
  to = Held { register: @new_register(lane), scope: max(a.scope, b.scope) }
  @scopes[to.scope].push(:combine(to.register, operator, a.register, b.register))
  :held(to)
}

// Finishes a reduction's loop, and moves its code into the scope around it.
fn Emitter.reduce(
  edit self,
  reducer: Reducer,
  bounds: Bounds?,
  each: Value,
  scope: Size,
  counter: Size,
) -> Value {
  lane = total_lane(reducer, bounds, each)
  (total, next) = (@new_register(lane), @in_lane(each, lane).register)
  var body = @scopes[scope_of_loop(counter)].take()
  body.push(:combine(total, reducer.operator, total, next))
  body.push(:repeat(counter, body.size))
  @scopes[scope].push(:fill(total, starting_value(reducer, bounds)))
  @scopes[scope].append(body)
  :held(Held { register: total, scope })
}

// In 32 bits, a long sum of floats would stop growing once it dwarfed each pixel.
fn total_lane(reducer: Reducer, bounds: Bounds?, each: Value) -> Lane {
  if reducer is :sum_along and bounds is none {
    :float64
  } else {
    wider(lane_for(bounds), each.lane())
  }
}

fn starting_value(reducer: Reducer, bounds: Bounds?) -> Constant {
  match (reducer, bounds) {
    (:sum_along, _) => :integer(0)
    (:max_along, some(range)) => :integer(range.low)
    (:min_along, some(range)) => :integer(range.high)
    (:max_along | :min_along, none) => :float(F32.nan())
  }
}

fn Emitter.convert(edit self, from: Value, known: Bounds?, pixel_type: PixelType) -> Value {
  lane = lane_of(pixel_type)
  limits = bounds_of_type(pixel_type) else return :held(@in_lane(from, lane))

  // A cast clamps a float to its lane, which may still be wider than the pixel type.
  var value = if known is none { :held(@in_lane(from, lane)) } else { from }
  bounds = known else bounds_of_type(if lane is :int64 { :int64 } else { :int32 }) else limits
  if bounds.low < limits.low {
    value = @combine(:at_least, value.lane(), value, :constant(:integer(limits.low)))
  }

  if bounds.high > limits.high {
    value = @combine(:at_most, value.lane(), value, :constant(:integer(limits.high)))
  }

  :held(@in_lane(value, lane))
}

fn Emitter.in_lane(edit self, value: Value, lane: Lane) -> Held {
  from = match value {
    :held(held) => held
    :constant(constant) => {
      register = @new_register(value.lane())
      @scopes[setup_scope].push(:fill(register, constant))
      Held { register, scope: setup_scope }
    }
  }

  if from.register.lane == lane { return from }
  to = Held { register: @new_register(lane), scope: from.scope }
  @scopes[to.scope].push(:cast(to.register, from.register))
  to
}

fn Emitter.new_register(edit self, lane: Lane) -> Register {
  @register_counts[Int(lane)] += 1
  Register { lane, number: @register_counts[Int(lane)] - 1 }
}

fn Value.lane(self) -> Lane {
  match self {
    :held(held) => held.register.lane
    :constant(:integer(n)) => lane_for(Bounds { low: n, high: n })
    :constant(:float(_)) => :float32
  }
}

// Lane lists its cases so that each can take in those before it.
fn wider(a: Lane, b: Lane) -> Lane {
  if Int(a) < Int(b) { b } else { a }
}
