import sim
import /test/support/samples { raw, square }
import ./machine { Cost, Machine }
import ./planning { hollow_machine, hollow_stack }
import ./recipe { Recipe }
import ./shape { Axis }
import ./stack { Stack }
import ./tuning { Tuning }

const plane_bytes = 2 * 1024 * 1024

fn time_lapse(times: Int) -> Machine {
  var machine = hollow_machine([times, 1, 1, 1024, 1024])
  machine.put("flat", hollow_stack([1, 1, 1, 1024, 1024]))
  machine
}

fn opened(recipe: Recipe, count: Int) -> Recipe {
  var chain = recipe
  for _ in 0..count { chain = chain.min_filter(square(3)).max_filter(square(3)) }
  chain
}

test "a chain of filters holds two arrays at a time, however long it is" {
  count = each(1, 20)
  expect time_lapse(64).cost(opened(raw(), count))
    == Cost { passes: 4 * count + 1, temporary_bytes: 2 * plane_bytes }
  expect time_lapse(64).cost_of_write(raw(), opened(raw(), count)).temporary_bytes
    == 64 * 2 * plane_bytes
}

test "an array is held until its last reader, and that doesn't grow with the time points" {
  clean = raw().median_filter(square(3))
  background = clean.min_filter(square(51)).max_filter(square(51))
  expect time_lapse(each(64, 256, 1_000_000)).cost(clean.subtract(background))
    == Cost { passes: 6, temporary_bytes: 3 * plane_bytes }
}

test "what filters hold doesn't grow with time points that are worked out apart" {
  (clean, flat) = (raw().subtract(Recipe.input("flat")), opened(Recipe.input("flat"), 5))
  recipe = each(
    clean.mean_filter(square(51)),
    clean.divide(flat).median_filter(square(5)),
    opened(clean, 2).median_along(each(Axis.row, :column)),
    opened(clean, 2).slice(:time, 1, step: 3).slice(:row, 0, 500).flip(:time),
    opened(clean, 2).transpose(:time, each(Axis.depth, :row)),
    opened(clean, 2).subtract(flat.max_along(:row)).sum_along(:column),
    clean.subtract(raw().slice(:time, 0, 9).median_along(:time)).max_filter(square(9)),
  )

  cost = time_lapse(256).cost(recipe)
  expect cost == time_lapse(100_000).cost(recipe) and cost.temporary_bytes < 50_000_000
}

// Time is then the last axis to be cut, so the slabs have other shapes, but are as small.
test "what filters hold doesn't grow with time points that end up as columns" {
  recipe = opened(raw().subtract(Recipe.input("flat")), 2).transpose(:time, :column)
  expect time_lapse(each(256, 100_000)).cost(recipe).temporary_bytes <= 2 * plane_bytes
}

test "a median through time is worked out in bands, even of a step of arithmetic" {
  clean = raw().subtract(Recipe.input("flat"))
  expect time_lapse(each(64, 256)).cost(clean.subtract(clean.median_along(:time))).temporary_bytes
    < 5_000_000
}

test "a sample of a step is stored without the time points between" {
  sample = raw().subtract(Recipe.input("flat")).slice(:time, step: 16).median_along(:time)
  expect time_lapse(64).cost_of_write(raw(), sample).temporary_bytes == 5 * 2 * plane_bytes
}

test "a chain that every slab needs is worked out only once" {
  [one, many] = [2, 12].map(times => {
    var machine = Machine()
    machine.tuning = Tuning { slab_bytes: 1 }
    machine.put("raw", Stack([(:time, times)], :uint8(List.filled(times, u8(1)))))
    machine.put("flat", Stack([(:column, 60_000)], :uint8(List.filled(60_000, u8(1)))))
    flat = opened(Recipe.input("flat"), 1).median_along(:column)
    sim.bytes_allocated(() => { _ = machine.run(raw().max_filter([]).add(flat), :uint8) })
  }) else panic("there are two")

  expect many < 2 * one
}
