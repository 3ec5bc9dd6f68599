// Merges a checked recipe into one pass, by emitting tasks for each instruction in each view that
// it's needed in.

import ./bounds { Bounds, bounds_of_type }
import ./check { Node }
import ./emitter { Emitter, Held, Value, motion_of, task }
import ./lane { lane_for, wider }
import ./needs { Need, Needs, scope_of, scope_of_loop, tile_scope }
import ./nest { Access, Load, Nest }
import ./pass { Code, Constant, Operand, Step, first_load_stream, target_stream }
import ./recipe { Reducer }
import ./reuse { reuse_registers }
import ./schedule { Schedule }
import ./stack { PixelType }

type Lowering {
  nodes: [Node],
  needs: read Needs,
  nest: read Nest,
  loops: Schedule,
  emitter: Emitter,
  // The value of each need that has been emitted.
  values: List<Value>,
}

// The nest has a load for each need that's loaded, in the same order. If it has a fold, that works
// out the last node.
pub fn lower(
  nodes: [Node],
  needs: Needs,
  nest: Nest,
  loops: Schedule,
  pixel_type: PixelType,
) -> Code {
  var lowering = Lowering {
    nodes,
    needs,
    nest,
    loops,
    emitter: Emitter {
      tile: loops.tile(),
      scopes: List.filled(scope_of_loop(nest.lengths.size), []),
    },
    values: List.filled(needs.items.size, :constant(:integer(0))),
  }

  var loads_left = nest.loads.size
  for place, need in reverse needs.items {
    if need.is_loaded { loads_left -= 1 }
    value = if need.is_loaded { lowering.load(loads_left) } else { lowering.emit(need) }
    lowering.values[place] = value
  }

  var code = if nest.fold is none { lowering.finish(pixel_type) } else { lowering.fold(pixel_type) }
  reuse_registers(edit code)
  code
}

fn Lowering.value(self, request: Size) -> Value { @values[@needs.answers[request]] }

// Arithmetic reads memory where it lies, if its lines are sequential. The target is always copied,
// since it can't be read while it's written.
fn Lowering.load(edit self, number: Size) -> Value {
  Load { source, pixel_type, view, access } = @nest.loads[number]
  operand = Operand {
    source,
    stream: first_load_stream + number,
    strides: @loops.along_sides(access),
  }

  held = Held { operand, lane: pixel_type, scope: scope_of(view) }
  if operand.strides[0] is 0 | 1 and source is not :target { return :held(held) }
  :held(@emitter.apply(:move, held, pixel_type, motion_of(operand)))
}

fn Lowering.emit(edit self, need: Need) -> Value {
  node = @nodes[need.position]
  match node.work {
    :input(_) | :view(_, _) => panic("an input is loaded, and a view is never needed")
    :integer(n) => :constant(:integer(n))
    :float(x) => :constant(:float(x))
    :combine(operator, _, _) => {
      (left, right) = (@value(need.operands[0]), @value(need.operands[1]))
      lane = wider(lane_for(node.bounds), wider(left.lane(), right.lane()))
      combined = @emitter.combine(operator, lane, left, right)

      // A mask of floats is made in their lane, but is an integer.
      is_float_mask = operator is :above and lane is :float32
      :held(if is_float_mask { @emitter.in_lane(:held(combined), :uint16) } else { combined })
    }
    :convert(of, pixel_type) => {
      value = @value(need.operands[0])
      if fits(@nodes[of].bounds, pixel_type) {
        value
      } else {
        :held(@emitter.in_lane(value, pixel_type))
      }
    }
    :reduce(reducer, _, _) => :held(@reduce(reducer, node.bounds, need))
  }
}

fn fits(bounds: Bounds?, pixel_type: PixelType) -> Bool {
  bounds is some(range) and bounds_of_type(pixel_type) is some(limits) and limits.includes(range)
}

// Finishes a reduction's loop, and moves its code into the scope around it.
fn Lowering.reduce(edit self, reducer: Reducer, bounds: Bounds?, need: Need) -> Held {
  (each, start) = @prepare(reducer, bounds, @value(need.operands[0]))
  edit emitter = @emitter
  totals = emitter.new_register(start.lane, motion_of(each.operand), scope_of(need.view))
  var body = emitter.scopes[scope_of_loop(need.counter)].take()
  body.push(task(:reduce(reducer, :by_pixel), totals.operand, each.operand, each.operand))
  body.push(:repeat(need.counter, body.size))
  emitter.scopes[totals.scope].push(task(:move, totals.operand, start.operand, start.operand))
  emitter.scopes[totals.scope].append(body)
  if not is_float_sum(reducer, bounds) { return totals }
  emitter.apply(:round_sums, totals, :float32, motion_of(totals.operand))
}

// Returns a reduction's operand in a form that it can read, and the value that its totals start at.
fn Lowering.prepare(edit self, reducer: Reducer, bounds: Bounds?, each: Value) -> (Held, Held) {
  lane = wider(lane_for(bounds), each.lane())
  start: Constant = match (reducer, bounds) {
    (:sum_along, _) => :integer(0)
    (:max_along, some(range)) => :integer(range.low)
    (:min_along, some(range)) => :integer(range.high)
    (:max_along | :min_along, none) => :float(F32.nan())
  }

  totals_lane = if is_float_sum(reducer, bounds) { PixelType.int64 } else { lane }
  (@emitter.readable(each, lane), @emitter.constant(start, totals_lane))
}

fn is_float_sum(reducer: Reducer, bounds: Bounds?) -> Bool {
  reducer is :sum_along and bounds is none
}

fn Lowering.finish(edit self, pixel_type: PixelType) -> Code {
  @store(@value(0), pixel_type)
  Code { body: @emitter.scopes[tile_scope].take(), registers: @emitter.registers.take() }
}

// Folds each line of the tile into one total, which is stored after the line's last tile.
fn Lowering.fold(edit self, pixel_type: PixelType) -> Code {
  node = @nodes[@nodes.size - 1]
  :reduce(reducer, _, _) = node.work else panic("only a reduction is folded")
  (readable, start) = @prepare(reducer, node.bounds, @value(0))
  each = @emitter.spread(readable)
  motion = motion_of(each.operand)
  var totals = @emitter.new_register(start.lane, [false, motion[1], motion[2]], tile_scope)
  opening: List<Step> = [task(:move, totals.operand, start.operand, start.operand)]
  var body = @emitter.scopes[tile_scope].take()
  body.push(task(:reduce(reducer, :by_line), totals.operand, each.operand, each.operand))

  if is_float_sum(reducer, node.bounds) {
    totals = @emitter.apply(:round_sums, totals, :float32, motion_of(totals.operand))
  }

  @store(:held(totals), pixel_type)
  closing = @emitter.scopes[tile_scope].take()
  Code { opening, body, closing, registers: @emitter.registers.take() }
}

// The task that gives the result writes it straight to the target, if it can.
fn Lowering.store(edit self, value: Value, pixel_type: PixelType) {
  from = @emitter.in_lane(value, pixel_type).operand
  to = Operand { source: :target, stream: target_stream, strides: @loops.along_sides(@nest.target) }
  edit code = @emitter.scopes[tile_scope]
  if edit code.last() is some(:task(last))
      and last.to == from
      and last.a.source is not :target
      and to.strides[0] == 1
      and motion_of(to) == motion_of(from) {
    last.to = to
  } else {
    code.push(task(:move, to, from, from))
  }
}
