import ./machine { Machine }
import ./model { changed }
import ./planning { machine_of }
import ./recipe { Recipe }
import ./samples { Lab, holds }
import ./stack { Pixels }

// The passes and the bytes of temporary arrays that each slab of a run takes.
fn slab_costs(recipe: Recipe, machine: Machine) -> List<(Int, i128)> {
  var costs = List<(Int, i128)>()
  run = machine.plan_run(recipe, :float32)
  _ = run.for_each_slab(machine.stacks, machine.tuning, (plan, edit _kept) => {
    costs.push((plan.earlier.size + 1, plan.temporary_bytes()))
    true
  })

  costs
}

fn machine_with(take raw: Stack, slab_bytes: Int) -> Machine {
  var machine = machine_of(raw)
  machine.tuning.slab_bytes = slab_bytes
  machine
}

// The bytes that each slab takes, over a stack of 8 time points and 5 planes.
fn slab_bytes(recipe: Recipe) -> List<i128> {
  stack = Stack([(:time, 8), (:depth, 5), (:column, 100)], :uint8(List.filled(4000, u8(0))))
  slab_costs(recipe, machine_with(stack, 900)).map(cost => cost.1)
}

test "a mean over time is stored a few planes at a time" {
  raw = Recipe.input("raw")
  expect slab_bytes(raw.divide(raw.mean_along(:time))) == [800, 800, 400]
}

test "there's one slab if each would store the same pixels again" {
  raw = Recipe.input("raw")
  mean = raw.mean_along(:time)
  expect slab_bytes(raw.divide(mean).add(mean.pick(:depth, each(0, 2, 4)))) == [2000]
}

// Whether no slab takes more passes or bytes than the first, which is the one that `cost`
// describes.
fn first_is_largest(recipe: Recipe, machine: Machine) -> Bool {
  costs = slab_costs(recipe, machine)
  costs.all(((passes, bytes)) => passes <= costs[0].0 and bytes <= costs[0].1)
}

test "no slab takes more than the first" (seed: u32) {
  var lab = Lab(seed)
  lab.machine.tuning.slab_bytes = 1 + lab.below(100)
  recipes = List.filled_by(6, depth => lab.any_sample(lab.any_lengths(), depth).recipe)
  for recipe in recipes { expect first_is_largest(recipe, lab.machine) }
}

test "no slab of blurs whose steps are stored takes more than the first" (seed: u32) {
  var lab = Lab(seed)
  lab.tune_to_store()
  lab.machine.tuning.slab_bytes = 1 + lab.below(100)
  recipe = lab.any_blur(changed(lab.any_lengths(), lab.below(5), 12), 3).recipe
  expect first_is_largest(recipe, lab.machine)
}

test "no slab of filters takes more than the first, though only some reach past the ends" (
  seed: u32,
) {
  var lab = Lab(seed)
  lab.tune_to_store()
  lab.machine.tuning.slab_bytes = 1 + lab.below(100)
  axis = lab.below(5)
  var lengths = changed(changed([1; 5], lab.below(5), 2), axis, 20 + lab.below(30))
  var chain = lab.any_filter(lab.new_input(lengths, :uint8))
  for _ in 0..1 + lab.below(3) {
    lengths[axis] -= lab.below(lengths[axis].ceil_div(2))
    filtered =
      lab.any_filter(lab.any_combination(lab.shifted(chain, lengths), lab.any_sample([1; 5], 0)))
    chain = lab.any_combination(filtered, lab.shifted(chain, lengths))
  }

  expect holds(lab.machine.run(chain.recipe, :float32), chain.expected.convert("float32"))
  expect first_is_largest(chain.recipe, lab.machine)
}

test "a slab is several times as thick as a window that's read from a stack" {
  // A slab of one time point would read nine, so the planes are parted instead.
  expect slab_bytes(Recipe.input("raw").max_filter([(:time, 9)])) == List.filled(5, i128(800))
}

test "no slab takes more than the first if it reads two planes of a projection that drift apart" {
  stack = Stack([(:depth, 5), (:column, 100)], :uint8(List.filled(500, u8(0))))
  brightest = Recipe.input("raw").max_along(:column)
  recipe = brightest.slice(:depth, 0, 4, 3).add(brightest.slice(:depth, 0, 5, 4))
  expect first_is_largest(recipe, machine_with(stack, 4))
}

test "a step that every slab needs is worked out only once" {
  names: List<Text> = ["lapse", "flat"]
  lapse = Stack([(:time, 3), (:column, 2)], :uint8([1, 2, 3, 4, 5, 6]))
  [stacks, blanked] = [100, 0].map(n => [lapse, Stack([(:column, 2)], :uint8([u8(n), 0]))])
    else panic("there are two")
  [moving, still] = names.map(name => {
    var step = Recipe.input(name).multiply(Recipe.integer(2))
    for i in 0..4 { step = step.at_most(Recipe.integer(300 + i)) }
    step.add(step.flip(:column))
  }) else panic("there are two")

  var machine = Machine()
  machine.tuning = Tuning { max_slowdown: 1, min_saving: 1, slab_bytes: 1 }
  for i, name in names { machine.put(name, copy stacks[i]) }
  run = machine.plan_run(moving.add(still), :uint16)
  expect run.first.shape == [1, 1, 1, 1, 2] and run.plan.earlier.size == 2

  // After the first slab, the flat field is blank.
  var result = Pixels.blank(6, :uint16), held = 0
  expect run.for_each_slab(stacks, machine.tuning, (plan, edit kept) => {
    source = if kept.is_empty() { stacks } else { blanked }
    fits = run_slab(plan, source, edit kept, edit result)
    held = kept.size
    fits
  })

  expect result == :uint16([206, 206, 214, 214, 222, 222]) and held == 2
}
