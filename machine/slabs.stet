// Runs a recipe on one slab of its result after another, if that keeps its temporary arrays small
// and takes no more work. A mean over time is then stored for a plane or two, and not for them all.

import ./check { Node }
import ./part { Part }
import ./plan { Plan, Target, plan }
import ./shape { Shape, axis_count }
import ./stack { PixelType, Stack }
import ./tuning { Tuning }

// Returns the first slab, which is the largest, and its plan.
pub fn first_slab(
  nodes: [Node],
  stacks: [Stack],
  pixel_type: PixelType,
  tuning: Tuning,
) -> (Part, Plan) {
  shape = nodes[nodes.size - 1].shape
  var slab = Part { shape }, steps = plan_slab(slab, nodes, stacks, pixel_type, tuning)
  for axis in 0..axis_count - 1 {
    (bytes, length) = (steps.temporary_bytes(), shape[axis])
    if bytes <= tuning.slab_bytes { break }

    // If every slab would need some stored pixel, the slice at one end or the other shows it.
    ends = [0, length - 1].map(at => slab.with_range(axis, at, 1))
    if not ends.all(
      end => is_share_of(plan_slab(end, nodes, stacks, pixel_type, tuning), steps, length)
    ) {
      continue
    }

    slab.shape[axis] = Int(max(i128(length) * tuning.slab_bytes / bytes, 1))
    steps = plan_slab(slab, nodes, stacks, pixel_type, tuning)
  }

  (slab, steps)
}

// Calls `visit` with the plan for each slab, for as long as it returns true.
pub fn for_each_slab(
  nodes: [Node],
  stacks: [Stack],
  pixel_type: PixelType,
  tuning: Tuning,
  visit: fn(Plan) -> Bool,
) -> Bool {
  shape = nodes[nodes.size - 1].shape
  (first, steps) = first_slab(nodes, stacks, pixel_type, tuning)
  var slab = copy first
  if not visit(steps) { return false }
  while next_slab(slab, shape) is some(starts) {
    slab.starts = starts
    var inside = copy slab
    for i in 0..axis_count { inside.shape[i] = min(slab.shape[i], shape[i] - starts[i]) }
    if not visit(plan_slab(inside, nodes, stacks, pixel_type, tuning)) { return false }
  }

  true
}

fn plan_slab(
  slab: Part,
  nodes: [Node],
  stacks: [Stack],
  pixel_type: PixelType,
  tuning: Tuning,
) -> Plan {
  whole = Target.blank(nodes[nodes.size - 1].shape, pixel_type)
  plan(nodes, stacks, Target { ..whole, shape: slab.shape, view: slab.view() }, tuning, slab.starts)
}

// Whether so many slices, each with this plan, would store no more than the whole does.
fn is_share_of(slice: Plan, whole: Plan, count: Int) -> Bool {
  if slice.earlier.size != whole.earlier.size { return false }
  for i, stage in slice.earlier {
    if i128(stage.target.pixel_count()) * count > whole.earlier[i].target.pixel_count() {
      return false
    }
  }

  true
}

fn next_slab(slab: Part, shape: Shape) -> [Int; axis_count]? {
  var starts = slab.starts
  for i in reverse 0..axis_count {
    starts[i] += slab.shape[i]
    if starts[i] < shape[i] { return starts }
    starts[i] = 0
  }

  none
}
