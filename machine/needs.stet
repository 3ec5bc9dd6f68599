// Works out which views of each instruction a pass needs.
//
// It sweeps backward from the result, and pushes each view down through the arithmetic until only
// the inputs are viewed. A reduction adds a loop, which runs inside each tile, unless it's
// better stored by an earlier pass.

import ./check { Node, behind_views, from_the_top }
import ./grain { is_folded }
import ./grid { all_loops }
import ./neighbors { Filter }
import ./nest { PerLoop }
import ./part { Part }
import ./regions { Region, any_margin, max_shifted, merge, nearest_loops }
import ./shape { Axis, Shape, axis_count }
import ./tuning { Tuning }
import ./view { Track, View, compose, stretched, whole }

// What a pass works out: a part of the nodes at some positions, which are stretched to fit it.
pub data Goal {
  results: List<Size>,
  part: Part,
  // Whether this is the pass that stores them, and so mustn't load them as other passes do.
  is_stored: Bool = false,
}

// An instruction that's worked out, or else loaded, in one region.
pub data Need {
  position: Size,
  region: Region,
  is_loaded: Bool = false,
  // How many requests it answers.
  readers: Size = 0,
  // It makes a request for each operand, unless it's loaded. They're numbered from..to.
  requests: Requests = Requests { from: 0, to: 0 },
  // The counter of a reduction's loop.
  counter: Size = 0,
}

pub data Requests { from: Size, to: Size }

// The need that answers a request, and the part of it that was asked for.
pub data Answer { need: Size = 0, shift: PerLoop = [0; axis_count], margins: PerLoop }

pub data Needs {
  // Each comes before those that it reads.
  items: List<Need> = [],
  // The first requests are for the results.
  answers: List<Answer> = [],
  // How far each counter goes. The five of the outer loops come first.
  lengths: List<Int>,
}

data Request { number: Size, region: Region }

type Sweep {
  nodes: [Node],
  tuning: Tuning,
  // Views only share a tile if that takes no wider a margin than this.
  max_margin: Size,
  // The instruction that the pass stores, and so works out in any case.
  stored: Size?,
  needs: Needs,
  // The requests for each instruction.
  waiting: List<List<Request>>,
  // How many pixels each scope computes in all. These are estimates, which can outgrow an Int.
  work: List<F64>,
  // The counter of the loop for reductions of each rank, scope and length.
  loops: Map<(Size, Size, Int), Size> = Map(),
}
  claim every method { (old self).needs.lengths.is_prefix_of(@needs.lengths) }

// A scope is a stretch of code that runs once for each tile, or once for each step of a reduction.
// It has a higher number than those around it.
pub const tile_scope = 0

pub fn scope_of_loop(counter: Size) -> Size { max(counter + 1 - axis_count, tile_scope) }

// The scope of the innermost loop that moves a view.
pub fn scope_of(view: View) -> Size {
  var scope = tile_scope
  for track in view { scope = max(scope, scope_of_loop(track.counter)) }
  scope
}

// A part of the recipe's own result, which is its last node.
pub fn Goal.of_result(nodes: [Node], part: Part) -> Goal {
  Goal { results: [nodes.size - 1], part }
}

// If it returns more needs than the limit, it stopped there and left the rest of the requests
// unanswered.
pub fn needs_of(nodes: [Node], goal: Goal, tuning: Tuning, limit: Int = Int.max_value()) -> Needs {
  claim result.are_for(goal.part.shape)

  widest = shared_needs(nodes, goal, any_margin, tuning, limit)
  if widest.items.size > limit or widest.has_room(nodes, tuning) { return widest }

  // No tile is smaller than its margins, so fewer views have to share them.
  most = min(limit, tuning.max_growth * nodes.size + tuning.max_needs)
  var margin: Size = widest.items.flat_map(need => need.region.margins).max() else 0
  while margin > 0 {
    decreases margin

    margin /= 4
    needs = shared_needs(nodes, goal, margin, tuning, most)
    if needs.items.size > limit { return needs }
    if needs.items.size > most { break }
    if needs.has_room(nodes, tuning) { return needs }
  }

  // The views multiply too fast without them, and it's too late to store a step.
  widest
}

// The places of the needs, in the order that they're worked out, which is by rank and then as in
// the recipe. But each of an instruction's several views waits until it's about to be read, so that
// they don't all hold a register at once.
pub fn Needs.in_order(self, nodes: [Node]) -> List<Size> {
  var due = List.filled(@items.size, 0)
  for place, need in @items {
    has_others = [place - 1, place + 1].any(other => @items.get(other)?.position == need.position)
    if not has_others { due[place] = place }
    for request in need.requests.from..need.requests.to {
      operand = @answers[request].need
      due[operand] = max(due[operand], due[place])
    }
  }

  List
    .filled_by(@items.size, i => Size(@items.size - 1 - i))
    .sorted_by(place => (nodes[@items[place].position].rank, -due[place]))
}

// Whether the margins that are held at one time are small enough.
fn Needs.has_room(self, nodes: [Node], tuning: Tuning) -> Bool {
  most = F64(tuning.margin_pixels)
  if @items.sum(need => need.margin_pixels(tuning)) <= most { return true }
  var unread = @items.map(need => need.readers), held = 0.0
  for next in @in_order(nodes) {
    need = @items[next]
    held += need.margin_pixels(tuning)
    if held > most { return false }
    for request in need.requests.from..need.requests.to {
      place = @answers[request].need
      unread[place] -= 1
      if unread[place] == 0 { held -= @items[place].margin_pixels(tuning) }
    }
  }

  true
}

// What its margins take around a small tile, beyond the usual tile that any view may have.
fn Need.margin_pixels(self, tuning: Tuning) -> F64 {
  side = F64(tuning.min_run)
  var count = side * side
  for margin in @region.margins { count *= 1.0 + F64(margin) / side }
  max(count - max(F64(tuning.tile_size), side * side), 0.0)
}

// The number of its request for its first or its second operand.
pub fn Need.operand(self, which: Size) -> Size {
  require @requests.from + which < @requests.to

  @requests.from + which
}

fn shared_needs(nodes: [Node], goal: Goal, max_margin: Size, tuning: Tuning, limit: Int) -> Needs {
  claim result.are_for(goal.part.shape)

  Goal { results, part, is_stored } = goal
  shape = part.shape
  var start = Sweep {
    nodes,
    tuning,
    max_margin,
    stored: if is_stored { results[0] } else { none },
    needs: Needs { lengths: shape.map(n => Int(n)) },
    waiting: List.filled(nodes.size, []),
    work: [part.pixel_count()],
  }

  for result in results { start.request(result, Region { view: part.view() }) }
  nearest = nearest_loops(nodes[results[0]].grain, shape, tuning)
  var sweep = copy start
  if sweep.run(nearest, tuning.max_growth * nodes.size) { return take sweep.needs }

  // Views are multiplying, so see which loops they're shifted along, and share the best of those.
  sweep = copy start
  sweep.run(all_loops, limit)
  shifted = sweep.needs.shifted_loops(nearest, tuning)
  if shifted.size <= max_shifted { return take sweep.needs }

  start.run(shifted[..max_shifted], limit)
  take start.needs
}

// A filter's pass loads all that its windows reach, and its counters go over that.
internal fn needs_of_filter(filter: Filter, of: Size, part: Part, nodes: [Node]) -> Needs {
  reach = filter.reach(part, nodes[of].shape).limited_to(nodes[of].shape)
  (position, view) = filter_source(nodes, of)
  region = Region { view: compose(view, reach.view()) }
  Needs {
    items: [Need { position, region, is_loaded: true }],
    lengths: reach.shape.map(n => Int(n)),
  }
}

// The instruction that has to be in memory for a filter of this operand, and the view of it that's
// filtered. A sample of a step is stored by itself, so that the pixels between aren't worked out.
pub fn filter_source(nodes: [Node], operand: Size) -> (Size, View) {
  all = whole(nodes[operand].shape)
  (position, view) = behind_views(nodes, operand, all)
  is_dense = view.all(track => track.stride.abs() <= 1)
  if is_dense or nodes[position].work is :input(_) | :filter(_, _) {
    (position, view)
  } else {
    (operand, all)
  }
}

// The loops that have margins, beginning with those that save the most views. One of the nearest
// only gives way to a loop that saves several times as many.
fn Needs.shifted_loops(self, nearest: [Int], tuning: Tuning) -> List<Int> {
  savings = List.filled_by(axis_count, i => {
    weight = if nearest.has(i) { tuning.max_repeats } else { 1 }
    @items.sum(need => F64(need.region.margins[i])) * F64(weight)
  })

  all_loops.filter(i => savings[i] > 0.0).sorted_by(i => -savings[i])
}

// Answers every request, with margins along these loops. Returns false, and stops, once there are
// more than so many needs.
fn Sweep.run(edit self, shiftable: [Int], max_needs: Int) -> ignorable Bool {
  for position in from_the_top(@nodes) {
    @answer(position, shiftable)
    if @needs.items.size > max_needs { return false }
  }

  true
}

// Requests are numbered in the order that they're made. No need is ever for a rearrangement.
fn Sweep.request(edit self, position: Size, region: Region) {
  (of, view) = behind_views(@nodes, position, stretched(@nodes[position].shape, region.view))
  var margins = [0; axis_count]
  for track in view {
    if track.stride != 0 and track.counter < axis_count {
      margins[track.counter] = region.margins[track.counter]
    }
  }

  number = @needs.answers.size
  @needs.answers.push(Answer { margins })
  @waiting[of].push(Request { number, region: Region { view, margins } })
}

fn Sweep.answer(edit self, position: Size, shiftable: [Int]) {
  requests = @waiting[position].take()
  if requests.is_empty() { return }

  first = @needs.items.size
  (regions, placings) =
    merge(requests.map(request => request.region), shiftable, @needs.lengths, @max_margin, @tuning)
  for region in regions { @needs.items.push(Need { position, region }) }
  for i, placing in placings {
    edit answer = @needs.answers[requests[i].number]
    (answer.need, answer.shift) = (first + placing.region, placing.shift)
    @needs.items[first + placing.region].readers += 1
  }

  is_loaded = @stored != position and @is_in_memory(@nodes[position], @needs.items[first..])
  for place in first..@needs.items.size {
    need = @needs.items[place]
    @needs.items[place] = if is_loaded { Need { ..need, is_loaded } } else { @with_operands(need) }
  }
}

fn Sweep.is_in_memory(self, node: Node, needed: [Need]) -> Bool {
  if node.is_stored or node.work is :input(_) | :filter(_, _) { return true }
  if node.is_settled or node.work is not :reduce(_, _, _) { return false }
  cost = needed.sum(need => @work[scope_of(need.region.view)])
  part = Part.around_all(needed.map(need => need.region), @needs.lengths)
  cost > F64(@tuning.max_repeats) * part.pixel_count() or is_folded(node, @nodes, @tuning)
}

fn Sweep.with_operands(edit self, need: Need) -> Need {
  (region, from) = (need.region, @needs.answers.size)
  var counter = need.counter
  work = @nodes[need.position].work
  match work {
    :input(_) | :integer(_) | :float(_) | :view(_, _) | :filter(_, _) => {}
    :combine(_, a, b) => for of in [a, b] { @request(of, region) }
    :convert(of, _) => @request(of, region)
    :reduce(_, of, axis) => {
      counter =
        @loop_for(@nodes[need.position].rank, scope_of(region.view), @nodes[of].shape[Int(axis)])
      @request(of, with_loop(region, axis, counter))
    }
  }

  Need { ..need, requests: Requests { from, to: @needs.answers.size }, counter }
}

fn Sweep.loop_for(edit self, rank: Size, scope: Size, length: Int) -> Size {
  counter = @loops.get_or_insert((rank, scope, length), @needs.lengths.size)
  if counter == @needs.lengths.size {
    @work.push(@work[scope] * F64(length))
    @needs.lengths.push(length)
  }

  counter
}

fn with_loop(region: Region, axis: Axis, counter: Size) -> Region {
  var inside = region
  inside.view[Int(axis)] = Track { start: 0, stride: 1, counter }
  inside
}

// The outer loops cover this shape.
pub spec fn Needs.are_for(self, shape: Shape) -> Bool {
  @lengths.size >= axis_count and every i in 0..axis_count { @lengths[i] == shape[i] }
}
