// Runs long recipes at their real size, and compares their pixels, time and memory with those of
// the same work in stages.

import stacks { Axis, Machine, PixelType, Recipe, Refusal, Stack }
import ./support/checks { Wrong, check_memory, megabyte, peak_bytes }
import ./support/samples { binned, blurred, noisy_machine, raw }

// A recipe that has been run whole.
data Trial { title: Text, result: Stack, spent: Duration }

fn main() {
  // Only the peak of memory can be read, so the smaller stack goes first.
  try_plane()
  try_volume()
}

// So many steps as one recipe.
fn chain(count: Int, step: fn(Recipe, Int) -> Recipe) -> Recipe {
  var recipe = raw()
  for done in 0..count { recipe = step(recipe, done) }
  recipe
}

// Runs them one at a time into the stack "staged", and returns how long that took.
fn in_stages(edit machine: Machine, count: Int, step: fn(Recipe, Int) -> Recipe) -> Duration {
  start = Clock.monotonic()
  for done in 0..count {
    input = Recipe.input(if done == 0 { "raw" } else { "staged" })
    machine.put("staged", machine.run(step(input, done), :uint16))
  }

  Clock.monotonic() - start
}

fn over_own_pixel(recipe: Recipe) -> Recipe {
  recipe.divide(recipe.pick(:row, 900).pick(:column, 900))
}

fn every_64th(recipe: Recipe) -> Recipe { recipe.slice(:row, step: 64).slice(:column, step: 64) }

fn try_plane() {
  axes: [(Axis, Int); 2] = [(:row, 2048), (:column, 2048)]
  var machine = noisy_machine(axes)
  smooth = chain(10, (recipe, done) => blurred(recipe, axes, 17, done))
  bins = trial("ten binnings", machine, chain(10, (recipe, _) => binned(recipe)), :uint16, 50)
  sparse = trial("every 64th pixel", machine, every_64th(smooth), :uint16, 50)
  ratio = trial("over its own pixel", machine, over_own_pixel(smooth), :float32, 50)
  cost = machine.cost(smooth)
  if cost.passes != 1 or cost.temporary_bytes != 0 {
    fail Wrong { title: "ten blurs", what: "cost" }
  }

  staged = Recipe.input("staged")
  binning = in_stages(edit machine, 10, (recipe, _) => binned(recipe))
  bins.compare(machine.run(staged, :uint16), binning)
  blurring = in_stages(edit machine, 10, (recipe, done) => blurred(recipe, axes, 17, done))
  sparse.compare(machine.run(every_64th(staged), :uint16), blurring)
  ratio.compare(machine.run(over_own_pixel(staged), :float32), blurring)
}

fn try_volume() {
  axes: [(Axis, Int); 3] = [(:depth, 128), (:row, 512), (:column, 512)]
  var machine = noisy_machine(axes)
  smooth = chain(6, (recipe, done) => blurred(recipe, axes, 9, done))
  volume = trial("six blurs in 3-D", machine, smooth, :uint16, 300)
  try_refusal(machine, axes)
  blurring = in_stages(edit machine, 6, (recipe, done) => blurred(recipe, axes, 9, done))
  volume.compare(machine.run(Recipe.input("staged"), :uint16), blurring)

  // Writing the recipe into its own input is like writing its result there.
  machine.put("wanted", machine.run(raw(), :uint16))
  machine.write(middle(Recipe.input("wanted")), Recipe.input("staged"))
  machine.write(middle(raw()), smooth)
  if machine.get("raw")?.pixels() != machine.get("wanted")?.pixels() {
    fail Wrong { title: "writing six blurs", what: "pixels" }
  }
}

// Finding the value that doesn't fit takes no more memory for three time points than one took.
fn try_refusal(machine: Machine, axes: [(Axis, Int)]) {
  lapse = chain(6, (recipe, done) => blurred(recipe.broadcast(:time, 3), axes, 9, done))
  before = peak_bytes()
  _ = machine.run(lapse, :uint8) catch Refusal { reason: :does_not_fit(_, _), .. } {
    if peak_bytes() - before < 50 * megabyte { return }
  }

  fail Wrong { title: "refusing six blurs", what: "memory" }
}

fn middle(volume: Recipe) -> Recipe {
  volume.slice(:depth, 24, 104).slice(:row, 24, 488).slice(:column, 24, 488)
}

fn trial(
  title: Str,
  machine: Machine,
  recipe: Recipe,
  pixel_type: PixelType,
  max_megabytes: Int,
) -> Trial {
  start = Clock.monotonic()
  result = machine.run(recipe, pixel_type)
  spent = Clock.monotonic() - start

  reported = Int(machine.cost(recipe).temporary_bytes)
  held = 2 * (machine.get("raw")?.pixels().count() else panic("it was put there"))
  Console.print("{title}: {spent.ms()} ms, and {reported / megabyte} MB of temporary arrays")
  check_memory(title, held + result.pixels().count() * pixel_type.bytes + reported)
  if reported >= max_megabytes * megabyte { fail Wrong { title, what: "cost" } }
  Trial { title, result, spent }
}

// The gate builds this without vector code, so the time is judged by that of the stages.
fn Trial.compare(self, staged: Stack, staged_time: Duration) {
  if staged.pixels() != @result.pixels()
      or Axis.all.any(axis => staged.length(axis) != @result.length(axis)) {
    fail Wrong { title: @title, what: "pixels" }
  }

  if @spent > 1s + staged_time * 5 { fail Wrong { title: @title, what: "time" } }
}
