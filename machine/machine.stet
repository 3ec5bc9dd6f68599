// The machine, which holds named stacks and runs recipes over them.

part judging, lists

import ./blurs { with_blurs_marked }
import ./bounds { Bounds, bounds_of_type, can_hold }
import ./check { Measurements, Node, are_sound, are_true, behind_views, check, stores_nothing }
import ./footprint { Footprint, may_read }
import ./measuring { Scope, measurements_for, remember }
import ./narrowing { with_windows_narrowed }
import ./overlap { moves_with_every_loop }
import ./plan { Plan, Target, plan_write, temporary_type }
import ./recipe { Recipe }
import ./refusal { Reason, Refusal, RefusedWrite }
import ./runner { extremes_of_write, run_write }
import ./shape { Axis, Shape, axis_count, check_stretch, single_pixel }
import ./simplify { simplified }
import ./slabs { Run }
import ./stack { PixelType, Stack, bytes_of, standard_strides }
import ./steps { Marked, reads_each_step_one_way, with_steps_marked }
import ./tuning { Tuning }
import ./undo { Place, Undo, places_to_copy }
import ./view { whole }

pub type Machine {
  names: List<Text>,
  internal readonly stacks: List<Stack>,
  // What writes have measured of stacks that haven't changed since.
  remembered: Measurements = Map(),
  // The most bytes that one call may need for its result and its temporary arrays.
  pub memory_limit: Int = 16 << 30,
  internal tuning: Tuning = Tuning {},
} where names.size == stacks.size
  claim are_true(@remembered, @stacks)

pub fn Machine.new() -> Machine { Machine { names: [], stacks: [] } }

// Gives the machine a stack, in place of any that had this name.
pub fn Machine.put(edit self, name: Str, take stack: Stack) {
  if @names.find(name) is some(position) {
    @remembered.swap_remove(position)
    @stacks[position] = stack
  } else {
    @names.push(name)
    @stacks.push(stack)
  }
}

pub fn Machine.get(self, name: Str) -> read Stack? { @stacks[try @names.find(name)] }

pub fn Machine.remove(edit self, name: Str) -> Stack? {
  position = try @names.find(name)
  @remembered.clear()
  @names.remove(position)
  @stacks.remove(position)
}

// Returns a recipe's result as a new stack, whose pixels lie in the order time, depth, color, row,
// column. It's refused if that and its temporary arrays need more than the machine's limit, or if
// the pixel type can't hold some value of the result.
pub fn Machine.run(self, recipe: Recipe, pixel_type: PixelType) -> Stack fails Refusal {
  claim if succeeds { bytes_of(result.shape, pixel_type) <= @memory_limit }

  planned = @plan_run(recipe, pixel_type)
  root = planned.root()
  @check_limit("run", bytes_of(root.shape, pixel_type) + planned.plan.temporary_bytes())

  // Values are tested as they're stored. But a result that's larger than its inputs might not fit
  // in memory, and that mustn't end the program if it's going to be refused anyway.
  is_modest =
    standard_strides(root.shape)[0] * root.shape[0] <= @stacks.sum(stack => stack.storage.count())
  if root.bounds is none or not is_modest {
    @check_fit("run", recipe, root, pixel_type, () => planned.extremes(@stacks, @tuning))
  }

  if planned.evaluate(@stacks, @tuning) is some(result) { return result }

  @check_fit("run", recipe, root, pixel_type, () => planned.extremes(@stacks, @tuning))
  panic("some value didn't fit, so the darkest or the brightest doesn't")
}

// Writes a recipe's result into a view of one of the machine's stacks, stretching it to fit. The
// view is an input with any slices, picks, flips and transposes. The recipe may read the same
// pixels, and sees them as they were before the call. Its values have to fit, as they do for `run`.
// Finding that out works the recipe out twice, unless it ends in `convert` or is sure to fit.
// It's refused if its temporary arrays need more than the machine's limit.
pub fn Machine.write(edit self, view: Recipe, recipe: Recipe) fails Refusal {
  claim if fails { identical(self, old self) }
  claim if succeeds and (old self).cost_of_write(view, recipe) returns cost {
    cost.temporary_bytes <= old @memory_limit
  }

  // Only a stack that the view names is changed, and it keeps its shape.
  claim @names == old @names
  claim every i, stack in @stacks {
    stack.shape == (old @stacks)[i].shape
      and (view.code.has(:input(@names[i])) or identical(stack, (old @stacks)[i]))
  }

  planned = @plan_write(view, recipe)
  @judge(recipe, planned)
  @make(planned)
}

fn Machine.make(edit self, planned: Write) {
  proved require are_true(planned.measured, @stacks)

  remember(edit @remembered, planned.measured)
  @remembered.swap_remove(planned.written)
  run_write(planned.plan, edit @stacks, planned.written)
}

// What running a recipe takes, beyond its result and a few tiles for each core.
pub data Cost { passes: Int, temporary_bytes: i128 }

// Checks a recipe, and says what `run` would take without running it. Finding out whether the
// result fits its pixel type may repeat those passes, but takes no more bytes. It answers even if
// that's over the limit.
pub fn Machine.cost(self, recipe: Recipe) -> Cost fails Refusal {
  claim terminates
  claim if succeeds and @is_straight(recipe) { result == Cost { passes: 1, temporary_bytes: 0 } }

  cost_of(@plan_run(recipe).plan)
}

// The same for `write`.
pub fn Machine.cost_of_write(self, view: Recipe, recipe: Recipe) -> Cost fails Refusal {
  claim terminates
  claim if succeeds and @is_straight(recipe) { result.passes <= 2 }

  cost_of(@plan_write(view, recipe).plan)
}

fn Machine.measure(self, recipe: Recipe, scope: Scope = :useful) -> Measurements {
  claim are_true(result, @stacks)

  measurements_for(recipe, @names, @stacks, @remembered, scope)
}

fn Machine.nodes_of(self, recipe: Recipe, measured: Measurements) -> List<Node> fails Refusal {
  proved require are_true(measured, @stacks)
  claim if succeeds { are_sound(result, @stacks) }
  claim if succeeds and recipe.never_reduces() { stores_nothing(result) }
  claim if recipe.never_reduces() and check(recipe, @names, @stacks, measured) returns nodes {
    succeeds and identical(result, nodes)
  }

  nodes = simplified(check(recipe, @names, @stacks, measured), @stacks)
  with_blurs_marked(with_windows_narrowed(nodes, @stacks), @tuning)
}

// What `run` carries out. If no pixel type is given, it takes one that holds the result.
internal fn Machine.plan_run(self, recipe: Recipe, pixel_type: PixelType? = none) -> Run
    fails Refusal {
  claim if succeeds and @is_straight(recipe) { result.plan.earlier.is_empty() }

  @plan_uncut(recipe, pixel_type).in_slabs(@stacks, @tuning)
}

// The same, before the result is cut into slabs.
internal fn Machine.plan_uncut(self, recipe: Recipe, pixel_type: PixelType? = none) -> Run
    fails Refusal {
  claim if succeeds and @is_straight(recipe) {
    stores_nothing(result.nodes) and result.plan.earlier.is_empty()
  }

  unmarked = @nodes_of(recipe, @measure(recipe))
  shape = unmarked[unmarked.size - 1].shape
  Marked { nodes, needs } = with_steps_marked(unmarked, shape, @tuning)
  stored_as = pixel_type else temporary_type(nodes[nodes.size - 1])
  Run.uncut(nodes, needs, @stacks, stored_as, @tuning)
}

fn cost_of(plan: Plan) -> Cost {
  Cost { passes: plan.earlier.size + 1, temporary_bytes: plan.temporary_bytes() }
}

// It has no reduction or filter, and no step of its arithmetic is read through more than one view.
spec fn Machine.is_straight(self, recipe: Recipe) -> Bool {
  recipe.never_reduces()
    and @nodes_of(recipe, @measure(recipe)) returns nodes
    and reads_each_step_one_way(nodes)
}
