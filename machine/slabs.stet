// Runs a recipe on one slab of its result after another, if that keeps its temporary arrays small
// and takes little more work. A mean over time is then stored for a plane or two, and not for them
// all.

import ./bounds { Bounds }
import ./check { Node, stores_nothing }
import ./grid { Grid }
import ./lifetimes { peak_bytes }
import ./needs { Needs }
import ./nest { PerLoop }
import ./part { Part }
import ./plan { Contents, Plan, Stage, Target, plan_part, plan_with }
import ./runner { Kept, extremes_of_slab, run_slab }
import ./shape { Shape, axis_count }
import ./stack { PixelType, Stack }
import ./tuning { Tuning }

// How many slices of an axis make a slab, and the arrays that are the same for every slab.
data Cut { thickness: Int, kept: List<Contents> }

// A recipe that's ready to run: the first slab of its result, which is the largest, and the plan
// for that. The others are planned as they come.
pub data Run { nodes: List<Node>, pixel_type: PixelType, first: Part, plan: Plan }

// Its one slab is the whole result, which is what the needs are for.
pub fn Run.uncut(
  take nodes: List<Node>,
  needs: Needs,
  stacks: [Stack],
  pixel_type: PixelType,
  tuning: Tuning,
) -> Run {
  claim result.first == Part { shape: nodes[nodes.size - 1].shape }
  claim if stores_nothing(nodes) { result.plan.earlier.is_empty() }

  shape = nodes[nodes.size - 1].shape
  plan = plan_with(needs, nodes, stacks, Target.blank(shape, pixel_type), tuning)
  Run { nodes, pixel_type, first: Part { shape }, plan }
}

pub fn Run.root(self) -> Node { @nodes[@nodes.size - 1] }

// Cuts the result along each axis for which that's worth it.
pub fn Run.in_slabs(take self, stacks: [Stack], tuning: Tuning) -> Run {
  claim result.first.starts == @first.starts
  claim every i in 0..axis_count { result.first.shape[i] <= @first.shape[i] }
  claim if @plan.earlier.is_empty() { result.plan.earlier.is_empty() and result.first == @first }

  var run = self
  has_steps = run.nodes.any(node => node.is_stored)

  // The arrays that are kept from one slab to the next. Cutting one would have it filled again.
  var kept = List<Contents>(), sharing = Map<List<Size>, Int>()
  for axis in 0..if has_steps { axis_count } else { axis_count - 1 } {
    length = run.first.shape[axis]
    if run.plan.temporary_bytes() <= tuning.slab_bytes { break }
    if length == 1 { continue }

    // The slices have to be alike, or a later slab could take more than the first.
    slices = [0, length / 2, length - 1].map(
      at => run.plan_slab(run.first.with_range(axis, at, 1), stacks, tuning)
    )
    if slices.any(slice => stored_by(slice) != stored_by(slices[0])) { continue }

    cut = cut_for(slices[0], run.plan, length, has_steps, tuning) else continue
    if not kept.all(contents => cut.kept.has(contents)) { continue }

    // Only columns that aren't next to each other in memory are worth parting.
    spacing = max(run.root().grain[axis].abs(), 1)
    thickness =
      max(cut.thickness, if axis == axis_count - 1 { tuning.tile_size / spacing } else { 1 })
    if thickness >= length { continue }

    thick = run.plan_slab(run.first.with_range(axis, 0, thickness), stacks, tuning)
    if run.plan.has_filter() and reaches_both_ends(thick, slices[0], run.plan) { continue }
    (run.first.shape[axis], kept) = (thickness, cut.kept)
    for contents in kept { sharing.increment(contents.positions) }
    run.plan = with_sharing(thick, sharing)
  }

  run
}

// Returns none if an integer doesn't fit the pixel type.
pub fn Run.evaluate(self, stacks: [Stack], tuning: Tuning) -> Stack? {
  claim if result is some(stack) { stack.shape == @root().shape }

  var result = Stack.blank(@root().shape, @pixel_type)
  fits = @for_each_slab(stacks, tuning, (plan, edit kept) => {
    run_slab(plan, stacks, edit kept, edit result.storage)
  })

  if fits { result } else { none }
}

// The darkest and brightest integers of the result, if they might not fit the pixel type.
pub fn Run.extremes(self, stacks: [Stack], tuning: Tuning) -> Bounds {
  var found: Bounds? = none
  _ = @for_each_slab(stacks, tuning, (plan, edit kept) => {
    found = extremes_of_slab(plan, stacks, edit kept).joined(found)
    true
  })

  found else panic("there's a slab")
}

// Calls `visit` with the plan for each slab, from the first, for as long as it returns true. It
// hands on the arrays that are kept from one to the next.
fn Run.for_each_slab(
  self,
  stacks: [Stack],
  tuning: Tuning,
  visit: fn(Plan, edit Kept) -> Bool,
) -> Bool {
  shape = @root().shape
  var kept = Kept()
  if not visit(@plan, edit kept) { return false }
  slabs = Grid { from: [0; axis_count], to: per_loop(shape), extents: per_loop(@first.shape) }

  sharing = Map.of(@plan.earlier, stage => (stage.contents.positions, stage.sharing))
  var slab = Part { starts: slabs.first(), shape }
  while slabs.next(slab.starts) is some(starts) {
    invariant slabs.is_cell(slab.starts)
    decreases (
      slabs.left(slab.starts, 0),
      slabs.left(slab.starts, 1),
      slabs.left(slab.starts, 2),
      slabs.left(slab.starts, 3),
      slabs.left(slab.starts, 4),
    )

    slab.starts = starts
    for i in 0..axis_count { slab.shape[i] = slabs.length(starts, i) }
    planned = @plan_slab(slab, stacks, tuning)
    if not visit(with_sharing(planned, sharing), edit kept) { return false }
  }

  true
}

fn per_loop(shape: Shape) -> PerLoop { [shape[0], shape[1], shape[2], shape[3], shape[4]] }

fn Run.plan_slab(self, slab: Part, stacks: [Stack], tuning: Tuning) -> Plan {
  whole = Target.blank(@root().shape, @pixel_type)
  target = Target { ..whole, shape: slab.shape, view: slab.view() }
  plan_part(@nodes, stacks, target, tuning, slab.starts)
}

// Says of each array how widely it's shared, given that for the instructions that it holds.
fn with_sharing(take plan: Plan, sharing: Map<List<Size>, Int>) -> Plan {
  var marked = plan
  for edit stage in marked.earlier { stage.sharing = sharing.get(stage.contents.positions) else 0 }
  marked
}

fn stored_by(plan: Plan) -> List<Target> { plan.earlier.map(stage => stage.target) }

// Whether a slab's windows reach all along some axis of an array, though a slice's don't. That
// array then stays put while others move, so the slabs needn't be alike as the slices are.
fn reaches_both_ends(slab: Plan, slice: Plan, whole: Plan) -> Bool {
  if slab.earlier.size != whole.earlier.size { return true }
  for i, stage in whole.earlier {
    for axis, length in stage.target.shape {
      if slice.earlier[i].target.shape[axis] < length == slab.earlier[i].target.shape[axis] {
        return true
      }
    }
  }

  false
}

// Compares the plan for one slice of an axis with the whole's, and returns none if slabs would take
// more work. Steps of arithmetic are as large as their inputs, so they're worth more trouble. An
// array that every slice needs is kept for them all, and slabs may overlap by a little.
fn cut_for(slice: Plan, whole: Plan, length: Int, has_steps: Bool, tuning: Tuning) -> Cut? {
  if slice.earlier.size != whole.earlier.size { return none }
  var kept = List<Contents>(), thickness = i128(1), aim = tuning.slab_bytes
  for i, stage in whole.earlier {
    if has_steps and slice.earlier[i].contents == stage.contents {
      kept.push(stage.contents)
      continue
    }

    (again, new) =
      overlap_of(slice.earlier[i].target.pixel_count(), stage.target.pixel_count(), length)
    if again > 0 {
      if not has_steps or new <= 0 { return none }
      thickness = max(thickness, tuning.overlap_ratio * again / new)
      aim = tuning.overlap_bytes
    }

    // A filter reads the pixels around each slab again, even if they're in a stack.
    (reread, fresh) = overlap_of(pixels_read(slice.earlier[i]), pixels_read(stage), length)
    if fresh > 0 {
      thickness = max(thickness, tuning.overlap_ratio * reread / fresh)
    }
  }

  bytes = peak_bytes(whole, stage => not kept.has(stage.contents))
  if bytes <= aim { return none }
  thickness = max(thickness, i128(length) * aim / bytes)
  Cut { thickness: Int(min(thickness, length)), kept }
}

// If one slice takes so many pixels and the whole so many, returns how many each slice would take
// again, and how many that are new, both times `length - 1`.
fn overlap_of(one: i128, all: i128, length: Int) -> (i128, i128) { (one * length - all, all - one) }

// It's 0 for a pass that isn't a filter's.
fn pixels_read(stage: Stage) -> i128 {
  :filter(filtering) = stage.pass.method else return 0
  var count = i128(1)
  for i, width in filtering.widths { count *= stage.target.shape[i] + width - 1 }
  count
}
