// Decides whether a write is accepted. Its recipe is checked and then its view, as it's planned.
// Then it's held to the limit on memory, and last, its values have to fit. A run has the last two.

part of machine

// A write that has been planned: its result, the position of its stack, and what it was judged by.
internal data Write { root: Node, written: Size, plan: Plan, measured: Measurements }

// What `write` carries out, on the pixels as they are.
internal fn Machine.plan_write(self, view: Recipe, recipe: Recipe) -> Write fails Refusal {
  @plan_write_by(view, recipe, @measure(recipe))
}

fn Machine.plan_write_by(self, view: Recipe, recipe: Recipe, take measured: Measurements) -> Write
    fails Refusal {
  proved require are_true(measured, @stacks)

  unmarked = @nodes_of(recipe, measured)
  root = unmarked[unmarked.size - 1]
  (written, target) = @target_of(view, root)
  Marked { nodes, needs } = with_steps_marked(unmarked, target.shape, @tuning)
  plan = plan_write(needs, nodes, @stacks, written, target, @tuning)
  Write { root, written, plan, measured }
}

// `copied` is the bytes of any copies that a list holds while the write's values are looked at.
fn Machine.judge(self, recipe: Recipe, planned: Write, copied: i128 = 0) fails Refusal {
  bytes = planned.plan.temporary_bytes()
  @check_limit("write", bytes)
  @check_limit("write_all", bytes + copied)
  @check_fit("write", recipe, planned.root, @type_of(planned.written), () => {
    extremes_of_write(planned.plan, @stacks, planned.written)
  })
}

// Judges a write of a list before those ahead of it are made. Returns false if it's in doubt, which
// is if the verdict may turn on pixels that will have changed by then. `changed` has the footprint
// of those, for each stack. What's measured is added to `remembered`.
fn Machine.judge_ahead(
  self,
  view: Recipe,
  recipe: Recipe,
  changed: [Footprint],
  edit remembered: Measurements,
) -> Bool fails Refusal {
  proved require are_true(remembered, @stacks)
  claim are_true(remembered, @stacks)

  measured = @measure_ahead(view, recipe, changed, edit remembered) else return false
  planned = @plan_write_by(view, recipe, measured)
  if @turns_on_values(planned) and may_read(planned.plan, changed, planned.written) { return false }

  @judge(recipe, planned) catch refusal {
    // The numbers in these refusals can turn on any input that might be measured.
    if not planned.measured.is_empty() and @names_any(recipe, changed) { return false }
    fail refusal
  }

  true
}

// What a write is judged by ahead of its turn, or none if it needs a stack that will have changed.
fn Machine.measure_ahead(
  self,
  view: Recipe,
  recipe: Recipe,
  changed: [Footprint],
  edit remembered: Measurements,
) -> Measurements? {
  proved require are_true(remembered, @stacks)
  claim are_true(remembered, @stacks)
  claim if result is some(measured) { are_true(measured, @stacks) }

  needed = measurements_for(recipe, @names, @stacks, remembered, :needed)
  remember(edit remembered, needed)
  for stack in needed.keys() + measurements_for(view, @names, @stacks, remembered, :needed).keys() {
    if not changed[stack].is_empty() { return none }
  }

  if needed.is_empty() { return needed }
  var useful = measurements_for(recipe, @names, @stacks, remembered, :useful)
  remember(edit remembered, useful)
  useful.retain((stack, _) => changed[stack].is_empty())
  useful
}

fn Machine.names_any(self, recipe: Recipe, changed: [Footprint]) -> Bool {
  recipe.inputs().any(name => @names.find(name) is some(stack) and not changed[stack].is_empty())
}

// Whether judging a write comes to working out its values, since they might not fit.
fn Machine.turns_on_values(self, planned: Write) -> Bool {
  planned.root.bounds is some(bounds)
    and bounds_of_type(@type_of(planned.written)) is some(limits)
    and not limits.includes(bounds)
    and @allows(planned.plan.temporary_bytes())
}

fn Machine.type_of(self, stack: Size) -> PixelType { @stacks[stack].storage.pixel_type() }

// Returns the position of the stack that's viewed, and the pixels to write.
fn Machine.target_of(self, view: Recipe, source: Node) -> (Size, Target) fails Refusal {
  claim if succeeds {
    result.0 < @names.size and view.code.has(:input(@names[result.0]))
  }

  claim if succeeds {
    moves_with_every_loop(result.1.view, result.1.shape.map(n => Int(n)))
  }

  nodes = check(view, @names, @stacks, @measure(view, :needed))
  writable(nodes, @stacks, source.shape) catch reason {
    fail Refusal { operation: "write", reason }
  }
}

fn writable(nodes: [Node], stacks: [Stack], source: Shape) -> (Size, Target) fails Reason {
  claim if succeeds {
    any node in nodes { node.work == :input(result.0) }
  }

  claim if succeeds {
    moves_with_every_loop(result.1.view, result.1.shape.map(n => Int(n)))
  }

  // The recipe is stretched to fit the view, and never the view to fit the recipe.
  claim if succeeds {
    result.1.shape == nodes[nodes.size - 1].shape
      and every i in 0..axis_count { source[i] == result.1.shape[i] or source[i] == 1 }
  }

  shape = nodes[nodes.size - 1].shape
  (position, view) = behind_views(nodes, nodes.size - 1, whole(shape))
  :input(written) = nodes[position].work else fail :not_a_view

  // Several values would land on the same pixel.
  for i, length in shape {
    if length > 1 and not view.any(track => track.stride != 0 and track.counter == i) {
      fail :stretched_view(Axis.all[i])
    }
  }

  check_stretch(source, shape)
  stack = stacks[written]
  (written, Target { shape, view, strides: stack.strides, pixel_type: stack.storage.pixel_type() })
}

fn Machine.allows(self, bytes: i128) -> Bool { bytes <= @memory_limit }

fn Machine.check_limit(self, operation: Str, needed: i128) fails Refusal {
  if not @allows(needed) {
    fail Refusal { operation, reason: :over_limit(needed, @memory_limit) }
  }
}

// Where the bounds leave room for doubt, this finds the actual extremes before anything is stored.
fn Machine.check_fit(
  self,
  operation: Str,
  recipe: Recipe,
  root: Node,
  pixel_type: PixelType,
  extremes: pure fn() -> Bounds,
) fails Refusal {
  claim if pixel_type is :float32 { succeeds }

  // At each end, either the bound fits or the value that was found does.
  claim if succeeds and pixel_type is not :float32 {
    root.bounds is some(bounds)
      and (can_hold(pixel_type, bounds.low) or can_hold(pixel_type, extremes().low))
      and (can_hold(pixel_type, bounds.high) or can_hold(pixel_type, extremes().high))
  }

  // A result is never refused for its bounds alone.
  claim if root.bounds is not none
      and extremes() returns found
      and can_hold(pixel_type, found.low)
      and can_hold(pixel_type, found.high) {
    succeeds
  }

  limits = bounds_of_type(pixel_type) else return
  bounds = root.bounds else fail Refusal { operation, reason: :needs_integers }
  if limits.includes(bounds) { return }
  found = extremes()
  if limits.includes(found) { return }
  fail Refusal { operation, reason: :does_not_fit(pixel_type, @misfit(recipe, found, limits)) }
}

// Which of a result's extremes a refusal names, if they aren't both within a pixel type's limits.
fn Machine.misfit(self, recipe: Recipe, found: Bounds, limits: Bounds) -> Int {
  if found.low < limits.low { return found.low }
  if found.low <= limits.high or found.low == found.high { return found.high }

  // Every value is too bright, and the darkest is named if the recipe's lower bound doesn't fit
  // either. That mustn't turn on which stacks happened to be measured, so it takes all of them.
  bounds = check(recipe, @names, @stacks, @measure(recipe, :all)).last()?.bounds
    else panic("measuring leaves integers as they are")
  if limits.low <= bounds.low <= limits.high { found.high } else { found.low }
}
