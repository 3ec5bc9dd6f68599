// Merges a checked recipe into one pass, by emitting tasks for each instruction in each view that
// it's needed in.

import ./bounds { Bounds, bounds_of_type }
import ./check { Node }
import ./emitter { Emitter, Held, Value, task }
import ./lane { holds, lane_for, takes_in, wider }
import ./needs { Answer, Need, Needs, scope_of, scope_of_loop, tile_scope }
import ./nest { Access, Load, Nest }
import ./pass { Code, Constant, Operand, Statement, Task, first_load_stream, target_stream }
import ./recipe { Reducer }
import ./reuse { reuse_registers }
import ./schedule { PerSide, Schedule }
import ./stack { PixelType }
import ./totals { Grouping }
import ./tuning { Tuning }

type Lowering {
  nodes: [Node],
  needs: read Needs,
  nest: read Nest,
  loops: Schedule,
  tuning: Tuning,
  emitter: Emitter,
  // The value of each need that has been emitted.
  values: List<Value>,
}

// The nest has a load for each need that's loaded, in the same order. If it has a fold, the results
// are the reductions that it works out, and the needs are those of their operands.
pub fn lower(
  nodes: [Node],
  results: [Size],
  needs: Needs,
  nest: Nest,
  loops: Schedule,
  pixel_type: PixelType,
  tuning: Tuning,
) -> Code {
  var lowering = Lowering {
    nodes,
    needs,
    nest,
    loops,
    tuning,
    emitter: Emitter {
      tile: loops.tile(),
      scopes: List.filled(scope_of_loop(nest.lengths.size), []),
    },
    values: List.filled(needs.items.size, :constant(:integer(0))),
  }

  var loads_before: List<Size> = [0]
  for place, need in needs.items {
    loads_before.push(loads_before[place] + if need.is_loaded { 1 } else { 0 })
  }

  order = needs.in_order(nodes)
  for of_one_rank in order.chunks_by(place => nodes[needs.items[place].position].rank) {
    for place in of_one_rank {
      need = needs.items[place]
      value = if need.is_loaded { lowering.load(loads_before[place]) } else { lowering.emit(need) }
      lowering.values[place] = value
    }

    if nodes[needs.items[of_one_rank[0]].position].rank % 2 == 1 {
      lowering.close_loops(of_one_rank.sorted())
    }
  }

  var code = if nest.fold is some(along) {
    lowering.fold(results, loops.sides.find(along), pixel_type)
  } else {
    lowering.finish(nodes[results[0]].bounds, pixel_type)
  }

  reuse_registers(edit code)
  for edit statement in code.body {
    if edit statement is :task(task) { orient(edit task, loops.tile()) }
  }

  code
}

// The vector code gets a task's first two extents. The second should be the one along which a
// strided array is sequential, or else the longer.
fn orient(edit task: Task, tile: PerSide) {
  strided = [task.to, task.a].first_where(operand => operand.strides[0].abs() > 1)
  is_better_turned = if strided is some(Operand { strides, .. }) {
    strides[1] == 0 or 0 < strides[2].abs() < strides[1].abs()
  } else {
    task.extents[1].length(tile) < task.extents[2].length(tile)
  }

  if not is_better_turned { return }
  task.extents.swap(1, 2)
  task.to.strides.swap(1, 2)
  task.a.strides.swap(1, 2)
  task.b.strides.swap(1, 2)
}

// The part of a need's value that a request is for.
fn Lowering.value(self, request: Size) -> Value {
  Answer { need, shift, margins } = @needs.answers[request]
  :held(whole) = @values[need] else return @values[need]
  var part = Held { ..whole, margins: @loops.along_sides(margins) }
  for side, i in @loops.sides {
    part.operand.offset += shift[i] * whole.operand.strides[side]

    // One pick out of several doesn't change along the side that they share.
    if @loops.lengths[i] + margins[i] == 1 { part.operand.strides[side] = 0 }
  }

  :held(part)
}

// Arithmetic reads memory where it lies, if its lines are sequential and long. The target is always
// copied, since it can't be read while it's written.
fn Lowering.load(edit self, number: Size) -> Value {
  Load { source, pixel_type, region, access } = @nest.loads[number]
  operand = Operand {
    source,
    stream: first_load_stream + number,
    strides: @loops.along_sides(access.strides),
  }

  held = Held {
    operand,
    lane: pixel_type,
    scope: scope_of(region.view),
    margins: @loops.along_sides(region.margins),
  }

  width = @emitter.tile[0]
  is_long = width >= @tuning.min_direct or operand.strides[1] == width or operand.strides[1] == 0
  is_direct = operand.strides[0] == 0 or operand.strides[0] == 1 and is_long
  if is_direct and source is not :target { return :held(held) }
  :held(@emitter.apply(:move, held, pixel_type, held.motion()))
}

fn Lowering.emit(edit self, need: Need) -> Value {
  spec planned = (old @nodes)[need.position]
  spec first = (old self).value(need.operand(0))

  // Integer arithmetic is given a register that holds its bounds, unless it only adds to 0.
  claim if planned.work is :combine(operator, _, _)
      and operator is not :divide_sum
      and planned.bounds is some(bounds)
      and first.lane() is not :float32
      and (old self).value(need.operand(1)).lane() is not :float32 {
    result is :held(held)
        and @emitter.has_register_for(held, held.lane)
        and holds(held.lane, bounds)
      or operator is :add
        and first == :constant(:integer(0))
        and result == (old self).value(need.operand(1))
  }

  // A conversion is only left out if it would change nothing.
  claim if planned.work is :convert(of, pixel_type) {
    result.lane() == pixel_type
      or result == first and @nodes[of].bounds is some(bounds) and holds(pixel_type, bounds)
  }

  node = @nodes[need.position]
  match node.work {
    :input(_) | :filter(_, _) | :view(_, _) => panic("these are loaded, and a view is never needed")
    :integer(n) => :constant(:integer(n))
    :float(x) => :constant(:float(x))
    :combine(:divide_sum, _, _) => {
      (:held(sums), :constant(:integer(count))) = (@value(need.operand(0)), @value(need.operand(1)))
        else panic("a mean divides a sum by a length")
      :held(@emitter.apply(:divide_sums(count), sums, :float32, sums.motion()))
    }
    :combine(operator, _, _) => {
      (left, right) = (@value(need.operand(0)), @value(need.operand(1)))
      lane = wider(lane_for(node.bounds), wider(left.lane(), right.lane()))
      if operator is :add and @sum(need, lane, left, right) is some(sum) { return sum }
      combined = @emitter.combine(operator, lane, left, right)

      // A mask of floats is made in their lane, but is an integer.
      is_float_mask = operator is :above and lane is :float32
      :held(if is_float_mask { @emitter.in_lane(:held(combined), :uint16) } else { combined })
    }
    :convert(of, pixel_type) => {
      value = @value(need.operand(0))
      if fits(@nodes[of].bounds, pixel_type) and wider(value.lane(), pixel_type) == pixel_type {
        value
      } else {
        :held(@emitter.in_lane(value, pixel_type))
      }
    }
    :reduce(reducer, _, _) => :held(@reduce(reducer, node.bounds, need))
  }
}

// The terms of a blur are added up together, and without storing the sums on the way.
fn Lowering.sum(edit self, need: Need, lane: PixelType, left: Value, right: Value) -> Value? {
  proved require takes_in(lane, left.lane()) and takes_in(lane, right.lane())

  if lane is not :float32 and left == :constant(:integer(0)) { return right }
  (:held(a), :held(b)) = (left, right) else return none
  earlier = @needs.items[@needs.answers[need.operand(0)].need]
  may_extend = earlier.readers == 1
    and not earlier.is_loaded
    and @nodes[earlier.position].work is :combine(:add, _, _)
    and @value(earlier.operand(0)) != :constant(:integer(0))
  :held(try @emitter.sum(lane, a, b, may_extend))
}

fn fits(bounds: Bounds?, pixel_type: PixelType) -> Bool {
  claim result == (bounds is some(range) and holds(pixel_type, range))

  bounds is some(range) and bounds_of_type(pixel_type) is some(limits) and limits.includes(range)
}

// Adds a reduction to its loop, and returns its totals.
fn Lowering.reduce(edit self, reducer: Reducer, bounds: Bounds?, need: Need) -> Held {
  claim if bounds is some(range) and (old self).value(need.operand(0)).lane() is not :float32 {
    @emitter.has_register_for(result, result.lane) and holds(result.lane, range)
  }

  (each, start) = @prepare(reducer, bounds, @value(need.operand(0)))
  inside = Held { ..each, scope: scope_of_loop(need.counter) }
  edit emitter = @emitter
  totals = emitter.new_register(start.lane, each.motion(), scope_of(need.region.view))
  emitter.scopes[totals.scope].push(task(:move, totals, start, start))
  emitter.scopes[inside.scope].push(task(:reduce(reducer, :by_pixel), totals, inside, inside))
  totals
}

// Ends the loops of the needs at these places, and moves their code into the scopes around them.
fn Lowering.close_loops(edit self, places: [Size]) {
  for place in places {
    need = @needs.items[place]
    if need.is_loaded { continue }
    var body = @emitter.close(scope_of_loop(need.counter))
    if not body.is_empty() { body.push(:repeat(need.counter, body.size)) }
    @emitter.scopes[scope_of(need.region.view)].append(body)

    :held(totals) = @values[place] else panic("totals are in a register")
    @values[place] = :held(@finished(@nodes[need.position], totals))
  }
}

fn Lowering.finished(edit self, node: Node, totals: Held) -> Held {
  if node.work is :reduce(reducer, of, axis) and is_float_sum(reducer, node.bounds) {
    count = if reducer is :mean_along { @nodes[of].shape[Int(axis)] } else { 1 }
    @emitter.apply(:round_sums(count), totals, :float32, totals.motion())
  } else {
    totals
  }
}

// Returns a reduction's operand in a form that it can read, and the value that its totals start at.
fn Lowering.prepare(edit self, reducer: Reducer, bounds: Bounds?, each: Value) -> (Held, Held) {
  claim if bounds is some(range) and each.lane() is not :float32 { holds(result.1.lane, range) }

  lane = wider(lane_for(bounds), each.lane())
  start: Constant = match (reducer, bounds) {
    (:sum_along | :mean_along, _) => :integer(0)
    (:max_along, some(range)) => :integer(range.low)
    (:min_along, some(range)) => :integer(range.high)
    (:max_along | :min_along, none) => :float(F32.nan())
  }

  totals_lane = if is_float_sum(reducer, bounds) { PixelType.int64 } else { lane }
  (@emitter.readable(each, lane), @emitter.constant(start, totals_lane))
}

fn is_float_sum(reducer: Reducer, bounds: Bounds?) -> Bool {
  reducer is :sum_along | :mean_along and bounds is none
}

fn Lowering.finish(edit self, bounds: Bounds?, pixel_type: PixelType) -> Code {
  value = @value(0)
  if bounds is not none and pixel_type is not :float32 and not fits(bounds, pixel_type) {
    held = @emitter.in_lane(value, value.lane())
    @emitter.scopes[tile_scope].push(task(:test_fit, held, held, held))
  }

  @store(value, pixel_type)
  body = @emitter.close(tile_scope)
  Code { body, registers: @emitter.registers.take() }
}

// Folds the tile into totals for each result, which are stored after the folded loop's last tile.
// `side` is the tile's side along that loop, if it has one. The results' pixels take turns in the
// target.
fn Lowering.fold(edit self, results: [Size], side: Size?, pixel_type: PixelType) -> Code {
  grouping: Grouping = if side == 0 { :by_line } else { :by_pixel }
  var opening = List<Statement>(), all_totals = List<Held>()
  for request, position in results {
    node = @nodes[position]
    :reduce(reducer, _, _) = node.work else panic("only a reduction is folded")
    (readable, start) = @prepare(reducer, node.bounds, @value(request))
    each = if side is some(folded) { @emitter.spread(readable, folded, 0) } else { readable }
    var motion = each.motion()
    if side is some(folded) { motion[folded] = none }
    totals = @emitter.new_register(start.lane, motion, tile_scope)
    opening.push(task(:move, totals, start, start))
    @emitter.scopes[tile_scope].push(task(:reduce(reducer, grouping), totals, each, each))
    all_totals.push(totals)
  }

  body = @emitter.close(tile_scope)
  for i, totals in all_totals {
    @store(:held(@finished(@nodes[results[i]], totals)), pixel_type, i)
  }

  closing = @emitter.close(tile_scope)
  Code { opening, body, closing, registers: @emitter.registers.take() }
}

// The task that gives the result writes it straight to the target, if it can.
fn Lowering.store(edit self, value: Value, pixel_type: PixelType, offset: Int = 0) {
  from = @emitter.in_lane(value, pixel_type)
  strides = @loops.along_sides(@nest.target.strides)
  to = Held {
    operand: Operand { source: :target, stream: target_stream, offset, strides },
    lane: pixel_type,
    scope: tile_scope,
  }

  edit code = @emitter.scopes[tile_scope]
  if edit code.last() is some(:task(last))
      and last.to == from.operand
      and last.action is not :test_fit
      and last.a.source is not :target
      and strides[0] == 1
      and to.motion() == from.motion() {
    last.to = to.operand
  } else {
    code.push(task(:move, to, from, from))
  }
}
