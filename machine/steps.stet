// Chooses the steps of arithmetic that are stored, because one pass would cost far more.
//
// A pass works a step out once for each view that it can't share, and likewise all that goes into
// that step. So this estimates each pass as it is, and with such steps worked out once beforehand.
// It chooses for the whole result, so that every slab stores the same instructions.

import ./check { Node, behind_views, differ_only_in_marks }
import ./needs { Goal, Need, Needs, filter_source, needs_of }
import ./part { Part }
import ./plan { stored_for }
import ./regions { nearest_loops }
import ./shape { Shape, axis_count }
import ./tuning { Tuning }
import ./view { Track, View, stretched, whole }

// Times are estimated as so many operations on one pixel. This is that of storing a pixel, and
// reading it back.
const storing_time = 8.0

// That of a term, in a sum of shifted slices that's one task.
const term_time = 0.25

// A step that might be stored, and the time that this would save.
data Saving { position: Size, time: F64 }

// The saving that an instruction's work counts toward, and how many views its reader has.
data Reader { saving: Size, views: Size }

// A recipe's nodes, and what its last pass needs for the whole result.
pub data Marked { nodes: List<Node>, needs: Needs }

// The result is stretched to this shape.
pub fn with_steps_marked(take nodes: List<Node>, shape: Shape, tuning: Tuning) -> Marked {
  claim differ_only_in_marks(result.nodes, nodes) and result.needs.are_for(shape)
  claim if reads_each_step_one_way(nodes) { identical(result.nodes, nodes) }

  (shared, last) = (shared_steps(nodes), Goal.of_result(nodes, Part { shape }))
  if not shared.has(true) and not nodes.any(node => node.work is :filter(_, _)) {
    needs = needs_of(nodes, last, tuning)
    return Marked { nodes, needs }
  }

  // A filter is always stored, and so is the step that goes into it.
  var marked = copy nodes
  for position, node in nodes {
    invariant differ_only_in_marks(marked, nodes)

    :filter(_, of) = node.work else continue
    mark_stored(edit marked, [position, filter_source(nodes, of).0])
  }

  // Storing a step changes the passes that were looked at before, if they read it too.
  for _ in nodes {
    invariant differ_only_in_marks(marked, nodes)

    count = marked.count(node => node.is_stored)
    needs = mark_for_pass(edit marked, shared, last, tuning)
    stages =
      stored_for(nodes, needs, tuning, goal => { mark_for_pass(edit marked, shared, goal, tuning) })

    if not marked.any(node => node.is_stored) { return Marked { nodes: marked, needs } }

    // By itself, a slab might store other reductions than the whole does.
    mark_stored(edit marked, stages.flat_map(stage => stage.positions))
    if marked.count(node => node.is_stored) == count {
      return Marked { nodes: marked.map(node => Node { ..node, is_settled: true }), needs }
    }
  }

  panic("each round marks a node, and never an input")
}

// A constant that's stored for a filter is still a constant to every other pass.
fn mark_stored(edit nodes: [Node], positions: [Size]) {
  claim differ_only_in_marks(nodes, old nodes)

  for position in positions {
    if not is_leaf(nodes[position]) { nodes[position].is_stored = true }
  }
}

// Whether each node is a step that's read through more than one view, or goes into one that is.
fn shared_steps(nodes: [Node]) -> List<Bool> {
  claim every views: List<View> {
    if are_only_views(views, nodes) { not result.has(true) }
  }

  var shared = List.filled(nodes.size, false), seen = List<View?>.filled(nodes.size, none)
  (root, outermost) = operand_in(nodes, nodes.size - 1, whole(nodes[nodes.size - 1].shape))
  seen[root] = outermost
  for position in reverse 0..nodes.size {
    // If each step has only one view, that's the one that has been seen, so none is shared.
    invariant every views: List<View> {
      if are_only_views(views, nodes) { agree(views, nodes, shared, seen) }
    }

    outer = seen[position] else continue
    var view = copy outer
    operands = match nodes[position].work {
      :input(_) | :integer(_) | :float(_) | :view(_, _) => continue
      :combine(_, a, b) => [a, b]
      :convert(of, _) | :filter(_, of) => [of, of]
      :reduce(_, of, axis) => {
        view[Int(axis)] = Track { start: 0, stride: 1, counter: axis_count }
        [of, of]
      }
    }

    for operand in operands {
      invariant every views: List<View> {
        if are_only_views(views, nodes) { agree(views, nodes, shared, seen) }
      }

      (of, inner) = operand_in(nodes, operand, view)
      if shared[position] or seen[of] is some(other) and other != inner {
        shared[of] = not is_leaf(nodes[of])
      }

      seen[of] = inner
    }
  }

  shared
}

// What's really read for a view of an instruction that has this operand, and through which view.
fn operand_in(nodes: [Node], operand: Size, view: View) -> (Size, View) {
  behind_views(nodes, operand, stretched(nodes[operand].shape, view))
}

fn is_leaf(node: Node) -> Bool { node.work is :input(_) | :integer(_) | :float(_) }

// Marks steps until one pass is worth running as it is, and returns what it then needs. It looks at
// only a few of those at first, since there may be millions.
fn mark_for_pass(edit nodes: [Node], shared: [Bool], goal: Goal, tuning: Tuning) -> Needs {
  claim differ_only_in_marks(nodes, old nodes) and result.are_for(goal.part.shape)

  across = nearest_loops(nodes[goal.results[0]].grain, goal.part.shape, tuning).first()
  var extra = tuning.few_needs

  // Each round marks a step or looks further.
  for _ in 0..nodes.size + tuning.max_needs.bit_width() {
    limit = tuning.max_growth * nodes.size + extra
    needs = needs_of(nodes, goal, tuning, limit)
    (savings, time) = savings_in(needs, nodes, shared, across, tuning)
    var chosen = worth_making(savings, time, tuning)
    if chosen.is_empty() {
      if needs.items.size <= limit { return needs }
      if extra < tuning.max_needs {
        extra = min(4 * extra, tuning.max_needs)
        continue
      }

      // Whatever the time, so many views would take too much memory.
      chosen = [(savings.max_by(saving => saving.time) else break).position]
    }

    for position in chosen { nodes[position].is_stored = true }
  }

  needs_of(nodes, goal, tuning)
}

// The steps that save time, if they'd save most of the pass's.
fn worth_making(savings: [Saving], time: F64, tuning: Tuning) -> List<Size> {
  gains = savings.filter(saving => saving.time > 0.0)
  saved = gains.sum(saving => saving.time)
  if saved < F64(tuning.min_saving) or time < F64(tuning.max_slowdown) * (time - saved) {
    return []
  }

  gains.map(saving => saving.position)
}

// Returns what storing would save, for each step at which a pass starts to repeat its work, and the
// time of the whole pass. The lines of its tiles run along the loop `across`.
fn savings_in(
  needs: Needs,
  nodes: [Node],
  shared: [Bool],
  across: Int?,
  tuning: Tuning,
) -> (List<Saving>, F64) {
  var savings = List<Saving>(), readers = Map<Size, Reader>(), total = storing_time
  for length in needs.lengths[..axis_count] { total *= F64(length) }

  planning = F64(tuning.view_time)
  for views in needs.items.chunks_by(need => need.position) {
    (position, node) = (views[0].position, nodes[views[0].position])
    if views[0].is_loaded or is_leaf(node) { continue }

    // Several views take turns, which splits up their sums and crowds the cache.
    least = if is_term(views[0], node, needs) { term_time } else { 1.0 }
    each = if views.size == 1 { least } else { 1.0 + F64(views.size).log2() / 4.0 }
    merged =
      views.sum(need => each * pixels_in_tiles(need, needs.lengths, across, tuning) + planning)
    pixels = Part.around_all(views.map(need => need.region), needs.lengths).pixel_count()
    once = least * pixels + planning
    total += merged

    var saving = savings.size
    if readers.get(position) is some(reader) and reader.views <= views.size {
      saving = reader.saving
    } else if shared[position]
        and node.work is not :reduce(_, _, _)
        and not node.is_stored
        and (views.size > 1 or merged > 2.0 * once) {
      savings.push(Saving { position, time: -storing_time * pixels - planning * F64(views.size) })
    } else {
      continue
    }

    savings[saving].time += merged - once
    for request in views[0].requests.from..views[0].requests.to {
      readers[needs.items[needs.answers[request].need].position] = Reader {
        saving,
        views: views.size,
      }
    }
  }

  (savings, total)
}

// Whether a need adds on a shifted part of a larger tile.
fn is_term(need: Need, node: Node, needs: Needs) -> Bool {
  if node.work is not :combine(:add, _, _) { return false }
  answer = needs.answers[need.operand(1)]
  answer.margins != needs.items[answer.need].region.margins
}

// How many pixels a need works out, over all the tiles and with their margins.
fn pixels_in_tiles(need: Need, lengths: [Int], across: Int?, tuning: Tuning) -> F64 {
  var count = 1.0
  for i, margin in need.region.margins {
    tiles = F64(lengths[i].ceil_div(if across == i { tuning.tile_size } else { tuning.max_height }))
    is_still =
      across == i and not need.region.view.any(track => track.stride != 0 and track.counter == i)
    count *= if is_still { tiles } else { F64(lengths[i]) + tiles * F64(margin) }
  }

  for track in need.region.view {
    if track.counter >= axis_count { count *= F64(lengths[track.counter]) }
  }

  count
}

// There's no reduction or filter, and no step of arithmetic is read through more than one view.
pub spec fn reads_each_step_one_way(nodes: [Node]) -> Bool {
  opaque

  any views: List<View> { are_only_views(views, nodes) }
}

// Whatever reads a step, from the result on down, reads it through the view that's listed for it.
spec fn are_only_views(views: [View], nodes: [Node]) -> Bool {
  views.size == nodes.size > 0
    and reads_as_listed(views, nodes, nodes.size - 1, whole(nodes[nodes.size - 1].shape))
    and every i in 0..nodes.size {
      match nodes[i].work {
        :input(_) | :integer(_) | :float(_) | :view(_, _) => true
        :combine(_, a, b) =>
          reads_as_listed(views, nodes, a, views[i]) and reads_as_listed(views, nodes, b, views[i])
        :convert(of, _) => reads_as_listed(views, nodes, of, views[i])
        :reduce(_, _, _) | :filter(_, _) => false
      }
    }
}

spec fn reads_as_listed(views: [View], nodes: [Node], operand: Size, view: View) -> Bool {
  (of, inner) = operand_in(nodes, operand, view)
  of < views.size and (is_leaf(nodes[of]) or views[of] == inner)
}

spec fn agree(views: [View], nodes: [Node], shared: [Bool], seen: [View?]) -> Bool {
  views.size == nodes.size == shared.size == seen.size and every i in 0..nodes.size {
    not shared[i] and (seen[i] is none or is_leaf(nodes[i]) or seen[i] == views[i])
  }
}
