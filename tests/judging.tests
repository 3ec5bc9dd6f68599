// A write is judged alike by itself, by its cost and in a list, as a user sees it.

import stacks { Cost, Machine, Reason, Recipe, Refusal, RefusedWrite, Stack }

fn fresh() -> Machine {
  var machine = Machine()
  machine.put("line", Stack([(:column, 5)], :uint8([10, 50, 20, 90, 30])))
  machine.put("flat", Stack([(:column, 5)], :uint8([2, 5, 4, 9, 3])))
  machine
}

fn is_fresh(machine: Machine) -> Bool {
  ["line", "flat"].all(name => machine.get(name)?.pixels() == fresh().get(name)?.pixels())
}

fn line() -> Recipe { Recipe.input("line") }

fn flat() -> Recipe { Recipe.input("flat") }

fn number(n: Int) -> Recipe { Recipe.integer(n) }

test "a fault in a write's recipe goes before one in its view" {
  var machine = fresh()
  (view, recipe) = (line().add(number(1)), Recipe.input("dark"))
  message = `input: there's no stack named "dark"`
  expect machine.write(view, recipe) fails Refusal(refusal) and "{refusal}" == message
  expect machine.cost_of_write(view, recipe) fails Refusal(same) and "{same}" == message
  expect machine.write_all([(line(), number(7)), (view, recipe)]) fails RefusedWrite {
    position: 1,
    refusal: listed,
  } and "{listed}" == message

  expect is_fresh(machine)
}

test "a view that's really a division is judged on the divisor that earlier writes leave" {
  var machine = fresh()
  (earlier, operation, reason) = each(
    ((line(), number(7)), "write", Reason.not_a_view),
    ((flat().pick(:column, 0), number(0)), "floor_divide", Reason.may_divide_by_less_than_one),
  )

  expect machine.write_all([earlier, (line().floor_divide(flat()), number(1))]) fails RefusedWrite {
    position: 1,
    refusal,
  } and refusal == Refusal { operation, reason }

  expect is_fresh(machine)
}

test "a divisor is measured again after each list that changes it" {
  var machine = fresh()
  division = line().floor_divide(flat())
  dim = (flat(), flat().subtract(number(1)))
  machine.write(line(), division)
  expect machine.get("line")?.pixels() == :uint8([5, 10, 5, 10, 10])
  machine.write_all([dim, (line(), division)])
  expect machine.get("line")?.pixels() == :uint8([5, 2, 1, 1, 5])
  machine.write_all([dim])
  expect machine.get("flat")?.pixels() == :uint8([0, 3, 2, 7, 1])

  expect machine.run(division, :uint8) fails Refusal { reason: :may_divide_by_less_than_one, .. }
  expect machine.cost(division) fails Refusal { reason: :may_divide_by_less_than_one, .. }
  expect machine.write(line(), division) fails Refusal { reason: :may_divide_by_less_than_one, .. }
  expect machine.get("line")?.pixels() == :uint8([5, 2, 1, 1, 5])
}

test "a list refuses floats for a stack of integers, unless they're converted" {
  var machine = fresh()
  fill = (flat(), number(4))
  quotient = line().divide(flat())
  expect machine.write_all([fill, (line(), quotient)]) fails RefusedWrite { position: 1, refusal }
    and "{refusal}" == "write: it needs integers and has floats, so convert them first"
  expect is_fresh(machine)

  machine.write_all([fill, (line(), quotient.convert(:uint8))])
  expect machine.get("line")?.pixels() == :uint8([2, 12, 5, 22, 8])
}

test "filters along axes of length 1 cost one pass, or none beside another filter" {
  machine = fresh()
  darkest = line().min_filter([(:depth, 3), (:color, 5)])
  brightest = darkest.max_filter([(:time, 3), (:column, 3)])
  expect machine.run(darkest, :uint8).pixels() == :uint8([10, 50, 20, 90, 30])
  expect machine.run(brightest, :uint8).pixels() == :uint8([50, 50, 90, 90, 90])
  expect machine.cost(each(darkest, brightest)) == Cost { passes: 2, temporary_bytes: 5 }
}

test "a write is held to the limit first, and then its values have to fit" {
  var machine = fresh()
  sum = line().sum_filter([(:column, 3)])
  doubled = sum.multiply(number(2))
  expect machine.cost_of_write(line(), doubled) == Cost { passes: 2, temporary_bytes: 10 }

  machine.memory_limit = 9
  expect machine.write(line(), doubled) fails Refusal(refusal)
    and "{refusal}" == "write: it needs 10 bytes, which is more than the limit of 9"
  machine.memory_limit = 10
  expect machine.write(line(), doubled) fails Refusal { reason: :does_not_fit(:uint8, 320), .. }
  expect is_fresh(machine)

  machine.write(line(), sum)
  expect machine.get("line")?.pixels() == :uint8([70, 80, 160, 140, 150])
}
