// Runs a recipe on one slab of its result after another, if that keeps its temporary arrays small
// and takes no more work. A mean over time is then stored for a plane or two, and not for them all.

import ./check { Node, stores_nothing }
import ./grid { Grid }
import ./needs { Needs }
import ./nest { PerLoop }
import ./part { Part }
import ./plan { Plan, Target, plan, plan_with }
import ./shape { Shape, axis_count }
import ./stack { PixelType, Stack }
import ./tuning { Tuning }

// Returns the first slab, which is the largest, and its plan. The needs are for the whole result.
pub fn first_slab(
  needs: Needs,
  nodes: [Node],
  stacks: [Stack],
  pixel_type: PixelType,
  tuning: Tuning,
) -> (Part, Plan) {
  claim every i in 0..axis_count {
    result.0.starts[i] == 0 and result.0.shape[i] <= nodes[nodes.size - 1].shape[i]
  }

  claim if stores_nothing(nodes) {
    result.1.earlier.is_empty() and result.0.shape == nodes[nodes.size - 1].shape
  }

  shape = nodes[nodes.size - 1].shape
  var slab = Part { shape }
  var steps = plan_with(needs, nodes, stacks, Target.blank(shape, pixel_type), tuning)
  for axis in 0..axis_count - 1 {
    (bytes, length) = (steps.temporary_bytes(), shape[axis])
    if bytes <= tuning.slab_bytes { break }

    // If every slab would need some stored pixel, the slice at one end or the other shows it.
    // They have to be alike too, or a later slab could take more than the first.
    ends = [0, length - 1].map(
      at => plan_slab(slab.with_range(axis, at, 1), nodes, stacks, pixel_type, tuning)
    )
    if stored_by(ends[0]) != stored_by(ends[1]) or not is_share_of(ends[0], steps, length) {
      continue
    }

    slab.shape[axis] = Int(max(i128(length) * tuning.slab_bytes / bytes, 1))
    steps = plan_slab(slab, nodes, stacks, pixel_type, tuning)
  }

  (slab, steps)
}

// Calls `visit` with the plan for each slab, from the first, for as long as it returns true.
pub fn for_each_slab(
  first: Part,
  steps: Plan,
  nodes: [Node],
  stacks: [Stack],
  pixel_type: PixelType,
  tuning: Tuning,
  visit: fn(Plan) -> Bool,
) -> Bool {
  shape = nodes[nodes.size - 1].shape
  if not visit(steps) { return false }
  slabs = Grid { from: [0; axis_count], to: per_loop(shape), extents: per_loop(first.shape) }

  var slab = Part { starts: slabs.first(), shape }
  while slabs.next(slab.starts) is some(starts) {
    invariant slabs.is_cell(slab.starts)
    decreases (
      slabs.left(slab.starts, 0),
      slabs.left(slab.starts, 1),
      slabs.left(slab.starts, 2),
      slabs.left(slab.starts, 3),
      slabs.left(slab.starts, 4),
    )

    slab.starts = starts
    for i in 0..axis_count { slab.shape[i] = slabs.length(starts, i) }
    if not visit(plan_slab(slab, nodes, stacks, pixel_type, tuning)) { return false }
  }

  true
}

fn per_loop(shape: Shape) -> PerLoop { [shape[0], shape[1], shape[2], shape[3], shape[4]] }

fn plan_slab(
  slab: Part,
  nodes: [Node],
  stacks: [Stack],
  pixel_type: PixelType,
  tuning: Tuning,
) -> Plan {
  whole = Target.blank(nodes[nodes.size - 1].shape, pixel_type)
  plan(nodes, stacks, Target { ..whole, shape: slab.shape, view: slab.view() }, tuning, slab.starts)
}

fn stored_by(steps: Plan) -> List<Target> { steps.earlier.map(stage => stage.target) }

// Whether so many slices, each with this plan, would store no more than the whole does.
fn is_share_of(slice: Plan, whole: Plan, count: Int) -> Bool {
  if slice.earlier.size != whole.earlier.size { return false }
  for i, stage in slice.earlier {
    if i128(stage.target.pixel_count()) * count > whole.earlier[i].target.pixel_count() {
      return false
    }
  }

  true
}
