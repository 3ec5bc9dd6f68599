import random
import ./machine { Machine }
import ./model { changed }
import ./recipe { Recipe }
import ./samples { Lab, Sample, holds }
import ./shape { Axis }
import ./stack { PixelType, Stack }

fn gives_its_model(lab: Lab, sample: Sample) -> Bool {
  widest: PixelType = if sample.expected.is_whole() { :int64 } else { :float32 }
  holds(lab.machine.run(sample.recipe, widest), sample.expected)
}

fn any_smaller(edit lab: Lab, lengths: PerLoop) -> PerLoop {
  var smaller = lengths
  for edit length in smaller { length -= lab.below(length) }
  smaller
}

test "a filtered pixel is that of its window, in any layout and whichever part is taken" (
  seed: u32,
) {
  var lab = Lab(seed)
  lengths = lab.any_lengths()
  stack = lab.new_input(lengths, lab.any_type())
  view =
    lab.any_view(stack, if lab.below(2) == 0 { lengths } else { any_smaller(edit lab, lengths) })
  filtered = lab.any_filter(view)
  expect gives_its_model(lab, filtered)
  part = lab.any_view(filtered, any_smaller(edit lab, view.expected.lengths))
  expect gives_its_model(lab, part)
}

test "a filtered pixel is that of its window if lines take several blocks, tiles and jobs" (
  seed: u32,
) {
  var lab = Lab(seed)
  lab.tune_for_blocks()
  lengths = [1, 1, 1 + lab.below(2), 1 + lab.below(18), 33 + lab.below(100)]
  filtered = lab.any_filter(lab.new_input(lengths, lab.any_type()))
  expect gives_its_model(lab, filtered)
}

test "a median along any axis is the same, whether its lines are copied whole or in pieces" (
  seed: u32,
) {
  var lab = Lab(seed)
  axis = lab.below(5)
  lengths =
    changed(changed([1, 2, 1, 1, 1], lab.below(5), 1 + lab.below(70)), axis, 1 + lab.below(40))
  view = lab.any_view(lab.new_input(lengths, lab.any_type()), lengths)
  lab.machine.tuning.max_median_line = each(0, 100)
  expected = view.expected.reduce("median", axis)
  expect gives_its_model(lab, Sample {
    ..view,
    recipe: view.recipe.median_along(Axis.all[axis]),
    expected,
  })
}

test "pixels outside a window play no part, even NaN or huge ones" (seed: u32) {
  var rng = random.new(seed), machine = Machine()
  widths = [(Axis.row, 3), (Axis.column, 5)]
  center = (2 + rng.below(5), 2 + rng.below(66))
  pixels = List.filled_by(9 * 70, _ => F32(rng.float()))
  spoiled = List.filled_by(pixels.size, i => {
    is_inside = (i / 70 - center.0).abs() <= 1 and (i % 70 - center.1).abs() <= 2
    if is_inside { pixels[i] } else { [F32.nan(), 3e38, -F32.infinity()][rng.below(3)] }
  })

  raw = Recipe.input("raw")
  recipe = each(
    raw.sum_filter(widths),
    raw.mean_filter(widths),
    raw.min_filter(widths),
    raw.max_filter(widths),
    raw.median_filter(widths),
  )

  [before, after] = [pixels, spoiled].map(plane => {
    machine.put("raw", Stack([(:row, 9), (:column, 70)], :float32(plane)))
    machine.run(recipe, :float32).at(row: center.0, column: center.1)
  }) else panic("there are two")

  expect after == before
}

// The windows of each pass that works out a whole recipe over the lab's one stack.
fn windows_of(recipe: Recipe, lab: Lab) -> List<PerLoop?> {
  lab.machine.plan_uncut(recipe, :float32).plan.earlier.map(stage => {
    if stage.pass.method is :filter(filtering) { some(filtering.widths) } else { none }
  })
}

test "a median, darkest or brightest does no more for widths along axes of length 1" (seed: u32) {
  var lab = Lab(seed), lengths = lab.any_lengths()
  stack = lab.new_input(lengths, lab.any_type())
  lengths[lab.below(5)] = 1
  view = lab.any_view(if lab.below(2) == 0 { stack } else { stack.convert(:int32) }, lengths).recipe

  var all = List<(Axis, Int)>()
  for axis in Axis.all {
    if lab.below(2) == 0 and all.size < 3 { all.push((axis, 3 + 2 * lab.below(2))) }
  }

  kind = lab.below(3)
  [listed, fewer] = [all, all.filter(((axis, _)) => lengths[Int(axis)] > 1)].map(widths => {
    [view.median_filter(widths), view.min_filter(widths), view.max_filter(widths)][kind]
  }) else panic("there are two")

  expect windows_of(listed, lab) == windows_of(fewer, lab)
}
