// Plans the passes that a recipe takes. There's just one, unless some filters, reductions or steps
// of arithmetic are stored, or a write overlaps its own input.

import ./check { Node, from_the_top, stores_nothing }
import ./compile { code_pass }
import ./filtering { filter_pass }
import ./grain { is_folded }
import ./grid { Loop }
import ./jobs { is_shared_well }
import ./lane { holds, lane_for, wider }
import ./lifetimes { peak_bytes }
import ./needs { Goal, Needs, needs_of, needs_of_filter }
import ./nest { Array, Load, Nest, PerLoop }
import ./overlap { any_orders, moves_with_every_loop }
import ./part { Part }
import ./pass { Pass }
import ./shape { Axis, Shape, all_axes, axis_count }
import ./stack { PixelType, Stack, Strides, standard_strides }
import ./tuning { Tuning }
import ./view { View, whole }

// The pixels that a pass writes: a view, of this shape, of an array with these strides.
pub data Target { shape: Shape, view: View, strides: Strides, pixel_type: PixelType }

// What a temporary array holds: one part of each of some instructions.
pub data Contents { positions: List<Size>, part: Part }

// A pass that fills a temporary array.
pub data Stage {
  contents: Contents,
  target: Target,
  pass: Pass,
  // Along how many of the axes that are cut the slabs have the same array.
  sharing: Int = 0,
}

pub data Plan { earlier: List<Stage>, last: Pass }

// The instructions that one pass stores, the part of them that's read, and what the pass needs.
pub data Stored { positions: List<Size>, part: Part, needs: Needs, fold: Loop? }

type Planner {
  nodes: [Node],
  tuning: Tuning,
  // Where each instruction's pixels are, if they're in memory.
  arrays: List<Array?>,
  earlier: List<Stage> = [],
}
  claim every array in @arrays { array?.source != :target }

// A whole new array, with standard strides.
pub fn Target.blank(shape: Shape, pixel_type: PixelType) -> Target {
  Target { shape, view: whole(shape), strides: standard_strides(shape), pixel_type }
}

// The pixel type of a temporary array that holds an instruction's result.
pub fn temporary_type(node: Node) -> PixelType {
  claim if node.bounds is some(bounds) { holds(result, bounds) } else { result is :float32 }

  if node.is_stored { lane_for(node.bounds) } else { wider(lane_for(node.bounds), :int32) }
}

// The target gets the part of the result that begins at `starts`.
pub fn plan_part(
  nodes: [Node],
  stacks: [Stack],
  target: Target,
  tuning: Tuning,
  starts: PerLoop = [0; axis_count],
) -> Plan {
  claim if stores_nothing(nodes) { result.earlier.is_empty() }

  needs = needs_of(nodes, Goal.of_result(nodes, Part { starts, shape: target.shape }), tuning)
  plan_with(needs, nodes, stacks, target, tuning)
}

// The same, if it's already known what the last pass needs.
pub fn plan_with(
  needs: Needs,
  nodes: [Node],
  stacks: [Stack],
  target: Target,
  tuning: Tuning,
) -> Plan {
  claim if stores_nothing(nodes) { result.earlier.is_empty() }

  planner = Planner(nodes, stacks, needs, tuning)
  last = code_pass(
    nodes,
    [nodes.size - 1],
    needs,
    planner.nest(needs, target),
    target.pixel_type,
    tuning,
  )
  Plan { earlier: take planner.earlier, last }
}

// Plans to write a view of the stack at position `written`, by a last pass with these needs.
pub fn plan_write(
  needs: Needs,
  nodes: [Node],
  stacks: [Stack],
  written: Size,
  target: Target,
  tuning: Tuning,
) -> Plan {
  proved require needs.are_for(target.shape)
  proved require moves_with_every_loop(target.view, target.shape.map(n => Int(n)))

  // Whatever the last pass reads of that stack, it reads in time.
  claim result.last.nest.reads_in_time(written, target.view)
  claim result.last.nest.orders == any_orders or result.last.loops.keeps_orders()

  // Arithmetic takes at most the one array that stands in for a copy of the input.
  claim if stores_nothing(nodes) { result.earlier.size <= 1 }

  // The earlier passes finish before anything is written, so only the last can go wrong.
  planner = Planner(nodes, stacks, needs, tuning)
  var nest = planner.nest(needs, target)
  nest.write_in_place(written, target.view)

  direct = code_pass(nodes, [nodes.size - 1], needs, nest, target.pixel_type, tuning)
  if nest.orders == any_orders
      or direct.loops.keeps_orders() and is_shared_well(direct.jobs, nest, tuning) {
    return Plan { earlier: take planner.earlier, last: direct }
  }

  // Finishing the result first has the same effect as copying the input, and takes no more memory
  // than the view.
  root = nodes[nodes.size - 1]
  temporary = Target.blank(root.shape, target.pixel_type)
  Plan { earlier, last } = plan_part(nodes, stacks, temporary, tuning)
  copier = Planner {
    nodes: [Node { ..root, work: :input(0), rank: 0 }],
    tuning,
    arrays: [temporary.array(earlier.size)],
  }

  copied =
    needs_of(copier.nodes, Goal.of_result(copier.nodes, Part { shape: target.shape }), tuning)
  contents = Contents { positions: [nodes.size - 1], part: Part { shape: root.shape } }
  Plan {
    earlier: earlier + [Stage { contents, target: temporary, pass: last }],
    last: code_pass(
      copier.nodes,
      [0],
      copied,
      copier.nest(copied, target),
      target.pixel_type,
      tuning,
    ),
  }
}

// Plans the passes that come before the one with these needs.
fn Planner.new(nodes: [Node], stacks: [Stack], needs: Needs, tuning: Tuning) -> Planner {
  from nodes
  claim if stores_nothing(nodes) { result.earlier.is_empty() }

  var planner = Planner { nodes, tuning, arrays: nodes.map(node => array_of(node, stacks)) }

  // Only these are ever read from a temporary array.
  if not nodes.any(node => node.is_stored or node.work is :reduce(_, _, _)) { return planner }
  stages = stored_for(nodes, needs, tuning, goal => needs_of(nodes, goal, tuning))
  for stored in reverse stages { planner.add_stage(stored) }
  planner
}

fn Planner.add_stage(edit self, stored: Stored) {
  Stored { positions, part, .. } = stored
  var target = Target.blank(part.shape, :uint8)
  for position in positions {
    target.pixel_type = wider(target.pixel_type, temporary_type(@nodes[position]))
  }

  for edit stride in target.strides { stride *= positions.size }

  // A filter may want a part that goes past the ends, but it never reads the pixels there.
  inside = part.within(@nodes[positions[0]].shape)
  pass = if inside == part {
    @pass_for(stored, target)
  } else {
    var place = copy inside
    for i, start in part.starts { place.starts[i] -= start }
    filled = stage_for(@nodes, positions[0], inside, positions, @tuning, goal => {
      needs_of(@nodes, goal, @tuning)
    })

    @pass_for(filled, Target { ..target, shape: place.shape, view: place.view() })
  }

  origin = all_axes.sum(i => part.starts[i] * target.strides[i])
  for i, position in positions {
    @arrays[position] = Array { ..target.array(@earlier.size), offset: i - origin }
  }

  @earlier.push(Stage { contents: Contents { positions, part }, target, pass })
}

fn Planner.pass_for(self, stored: Stored, target: Target) -> Pass {
  Stored { positions, part, needs, fold } = stored
  nest = Nest { ..@nest(needs, target), fold, results: positions.size }
  if @nodes[positions[0]].work is :filter(filter, of) {
    filter_pass(filter, @nodes[of].shape, part, nest, @tuning)
  } else {
    code_pass(@nodes, positions, needs, nest, target.pixel_type, @tuning)
  }
}

// The instructions that a pass reads from temporary arrays, and those that they read, last first.
// `needs_for` says what each of their passes needs.
pub fn stored_for(
  nodes: [Node],
  needs: Needs,
  tuning: Tuning,
  needs_for: fn(Goal) -> Needs,
) -> List<Stored> {
  var wanted = List<Part?>.filled(nodes.size, none), stored = List<Stored>()
  mark_loaded(needs, nodes, edit wanted)
  if wanted.all(part => part is none) { return stored }

  for of_one_rank in from_the_top(nodes).chunks_by(position => nodes[position].rank) {
    for position in of_one_rank {
      part = wanted[position] else continue
      others = of_one_rank.filter(other => wanted[other] == part)
      stage = stage_for(nodes, position, part, others, tuning, needs_for)
      for done in stage.positions { wanted[done] = none }
      mark_loaded(stage.needs, nodes, edit wanted)
      stored.push(stage)
    }
  }

  stored
}

// A fold takes along any of the others that read memory the same way, as the darkest and brightest
// pixels of a stack do.
fn stage_for(
  nodes: [Node],
  position: Size,
  part: Part,
  others: [Size],
  tuning: Tuning,
  needs_for: fn(Goal) -> Needs,
) -> Stored {
  if not is_folded(nodes[position], nodes, tuning) {
    needs = if nodes[position].work is :filter(filter, of) {
      needs_of_filter(filter, of, part, nodes)
    } else {
      needs_for(Goal { results: [position], part, is_stored: true })
    }

    return Stored { positions: [position], part, needs, fold: none }
  }

  (of, axis) = reduced_by(nodes[position])
  positions = others.filter(other => {
    (operand, along) = reduced_by(nodes[other])
    along == axis
      and nodes[operand].shape == nodes[of].shape
      and nodes[operand].grain == nodes[of].grain
      and (nodes[other].bounds is none) == (nodes[position].bounds is none)
  })

  operands = positions.map(other => reduced_by(nodes[other]).0)
  lines = part.with_range(Int(axis), 0, nodes[of].shape[Int(axis)])
  needs = needs_for(Goal { results: operands, part: lines })
  Stored { positions, part, needs, fold: Int(axis) }
}

fn reduced_by(node: Node) -> (Size, Axis) {
  :reduce(_, of, axis) = node.work else panic("only reductions are folded")
  (of, axis)
}

// Widens the part that's wanted of each stored instruction that a pass loads.
fn mark_loaded(needs: Needs, nodes: [Node], edit wanted: [Part?]) {
  for need in needs.items {
    if not need.is_loaded or nodes[need.position].work is :input(_) { continue }
    part = Part.around(need.region, needs.lengths)
    both = wanted[need.position]?.joined(part) else part
    wanted[need.position] = both.limited_to(nodes[need.position].shape)
  }
}

fn array_of(node: Node, stacks: [Stack]) -> Array? {
  :input(position) = node.work else return none
  stack = stacks[position]
  Array { source: :stack(position), pixel_type: stack.storage.pixel_type(), strides: stack.strides }
}

// The size of a new array that the target fills.
pub fn Target.pixel_count(self) -> Size { @strides[0] * @shape[0] }

// The temporary array that the pass with this number fills.
fn Target.array(self, number: Size) -> Array {
  Array { source: :temporary(number), pixel_type: @pixel_type, strides: @strides }
}

fn Planner.nest(self, needs: Needs, target: Target) -> Nest {
  claim every load in result.loads {
    any array in @arrays { array?.source == load.source }
  }

  claim result.orders == any_orders and result.lengths == needs.lengths

  var loads = List<Load>()
  for need in needs.items {
    if not need.is_loaded { continue }
    array = @arrays[need.position] else panic("an earlier pass stores it")
    access = array.access(need.region.view, needs.lengths.size)
    loads.push(Load {
      source: array.source,
      pixel_type: array.pixel_type,
      region: need.region,
      access,
    })
  }

  written = Array { source: :target, pixel_type: target.pixel_type, strides: target.strides }
  Nest {
    lengths: needs.lengths,
    loads,
    target: written.access(target.view, needs.lengths.size),
    fold: none,
  }
}

pub fn Stage.bytes(self) -> i128 { i128(@target.pixel_count()) * @target.pixel_type.bytes }

pub fn Plan.has_filter(self) -> Bool { @earlier.any(stage => stage.pass.method is :filter(_)) }

pub fn Plan.temporary_bytes(self) -> i128 { peak_bytes(self, _ => true) }
