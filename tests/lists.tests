// Lists of writes, as a user sees them.

import stacks { Axis, Machine, Pixels, Reason, Recipe, Refusal, RefusedWrite, Stack }
import ./helpers { machine_with, raw }

fn mask() -> Recipe { Recipe.input("mask") }

fn line() -> Machine {
  var machine = machine_with([(:column, 5)], :uint8([10, 50, 20, 90, 30]))
  machine.put("mask", Stack([(:column, 5)], :uint8([0, 0, 0, 0, 0])))
  machine
}

fn is_fresh(machine: Machine) -> Bool {
  ["raw", "mask"].all(name => machine.get(name)?.pixels() == line().get(name)?.pixels())
}

fn line_after(writes: [(Recipe, Recipe)]) -> Pixels? {
  var machine = line()
  machine.write_all(writes)
  machine.remove("raw")?.into_pixels()
}

// Both ends are included.
fn columns(first: Int, last: Int) -> Recipe { raw().slice(:column, first, last + 1) }

fn times(n: Int) -> Recipe { raw().multiply(Recipe.integer(n)) }

fn plus(n: Int) -> Recipe { raw().add(Recipe.integer(n)) }

test "each time point is moved by its own amount" {
  var machine =
    machine_with([(:time, 3), (:column, 4)], :uint16([1, 9, 2, 3, 4, 1, 9, 2, 5, 4, 1, 9]))
  machine.write_all([
    (columns(0, 2).pick(:time, 1), columns(1, 3).pick(:time, 1)),
    (columns(0, 1).pick(:time, 2), columns(2, 3).pick(:time, 2)),
  ])

  expect machine.get("raw")?.pixels() == :uint16([1, 9, 2, 3, 1, 9, 2, 2, 1, 9, 1, 9])
}

test "writes are made in the order listed" {
  shift = (columns(1, 4), columns(0, 3))
  mirror = (raw(), raw().flip(:column))
  expect line_after([shift, mirror]) == :uint8([90, 20, 50, 10, 10])
  expect line_after([mirror, shift]) == :uint8([30, 30, 90, 20, 50])
}

test "a mask is made and then applied" {
  var machine = line()
  machine.write_all([
    (raw(), raw().median_filter([(:column, 3)])),
    (mask(), raw().above(Recipe.integer(25))),
    (raw(), raw().multiply(mask())),
  ])

  expect machine.get("mask")?.pixels() == :uint8([0, 0, 1, 1, 1])
  expect machine.get("raw")?.pixels() == :uint8([0, 0, 50, 30, 30])
}

test "a write fits if the pixels that it finds do, though the first ones wouldn't" {
  expect line_after([(raw(), raw().subtract(raw().min_along(:column))), (raw(), times(3))])
    == :uint8([0, 120, 30, 240, 60])
}

test "a divisor may be made safe by an earlier write, or unsafe" {
  divide = (raw(), raw().floor_divide(mask()))
  expect line_after([(mask(), Recipe.integer(10)), divide]) == :uint8([1, 5, 2, 9, 3])

  var machine = line()
  expect machine.write_all([
    (columns(2, 2), Recipe.integer(0)),
    (mask(), mask().floor_divide(raw())),
  ]) fails RefusedWrite {
    position: 1,
    refusal: Refusal { operation: "floor_divide", reason: :may_divide_by_less_than_one },
  }

  expect is_fresh(machine)
}

test "an empty list does nothing" {
  var machine = line()
  machine.write_all([])
  expect is_fresh(machine)
}

fn message_for(writes: [(Recipe, Recipe)]) -> Text {
  var machine = line()
  machine.write_all(writes) catch refused { return "{refused}" }
  "accepted"
}

test "a refusal has the write's position, call and reason" {
  var machine = line()
  expect machine.write_all([(columns(0, 2), raw())]) fails RefusedWrite {
    position: 0,
    refusal: Refusal { operation: "write", reason: :mismatch(:column, 5, 3) },
  }

  expect message_for([(columns(0, 2), raw())])
    == "at position 0 of the list, write: the column axis has length 5, which doesn't fit length 3"
  expect message_for([(raw(), plus(1)), (mask(), raw()), (raw(), columns(0, 8))])
    == "at position 2 of the list, slice: 9 is outside the column axis, of length 5"
}

test "a refused list leaves every stack as it was" {
  (last, reason) = each(
    ((columns(0, 2), raw()), Reason.mismatch(:column, 5, 3)),
    ((raw(), times(2)), Reason.does_not_fit(:uint8, 380)),
    ((raw(), Recipe.input("dark")), Reason.unknown_stack("dark")),
    ((plus(1), raw()), Reason.not_a_view),
  )

  var machine = line()
  expect machine.write_all([
    (columns(1, 4), columns(0, 3)),
    (mask(), raw()),
    (raw().flip(:column), plus(100)),
    last,
    (mask(), Recipe.integer(7)),
  ]) fails RefusedWrite { position: 3, refusal } and refusal.reason == reason
  expect is_fresh(machine)
}

test "it's the first refused write that's reported, though a later one is plainly wrong" {
  expect message_for([(raw(), plus(100)), (raw(), plus(100)), (columns(0, 2), raw())])
    == "at position 1 of the list, write: 290 doesn't fit in uint8, so convert it first"
}

test "a median is judged on the whole line that earlier writes leave" {
  scaled = (mask(), raw().median_along(:column).multiply(Recipe.integer(6)))
  expect message_for([scaled]) == "accepted"
  expect message_for([(columns(2, 2), Recipe.integer(200)), scaled])
    == "at position 1 of the list, write: 300 doesn't fit in uint8, so convert it first"
}

test "floats are put back bit for bit" {
  floats: List<F32> = [-0.0, F32.nan(), F32.infinity(), 1e-45]
  var machine = line()
  machine.put("floats", Stack([(:column, 4)], :float32(floats)))
  expect machine.write_all([
    (Recipe.input("floats").flip(:column), Recipe.float(2.0)),
    (raw(), plus(100)),
    (raw(), times(2)),
  ]) fails RefusedWrite { position: 2, .. }
  expect machine.get("floats")?.pixels() is some(:float32(items))
    and items.map(x => x.bits()) == floats.map(x => x.bits())
}

test "each write has the limit to itself, if none is in doubt" {
  var machine = machine_with([(:row, 2), (:column, 2)], :uint8([1, 2, 3, 4]))
  turn = (raw(), raw().transpose(:row, :column))
  machine.memory_limit = Int(machine.cost_of_write(turn.0, turn.1).temporary_bytes)
  machine.write_all([turn, turn, turn])
  expect machine.get("raw")?.pixels() == :uint8([1, 3, 2, 4])

  machine.memory_limit = 0
  blur = raw().max_filter([(:column, 3)])
  expect machine.write_all([(raw(), plus(1).convert(:uint8)), (raw(), blur)]) fails RefusedWrite {
    position: 1,
    refusal: Refusal { operation: "write", reason: :over_limit(4, 0) },
  }

  expect machine.get("raw")?.pixels() == :uint8([1, 3, 2, 4])
}

// The least limit under which the line accepts a list. Under any less, it has to be left as it was.
fn bytes_for(writes: [(Recipe, Recipe)]) -> Int {
  var machine = line()
  machine.memory_limit = 0
  loop {
    machine.write_all(writes) catch refused {
      expect refused.refusal.reason is :over_limit(_, _) and is_fresh(machine)
      machine.memory_limit += 1
      continue
    }

    return machine.memory_limit
  }
}

fn fill(view: Recipe) -> (Recipe, Recipe) { (view, Recipe.integer(1)) }

test "only the views before the last write in doubt are copied, and each just once" {
  in_doubt = (raw(), plus(1))
  expect bytes_for([in_doubt, fill(raw())]) == 0
  expect bytes_for([fill(columns(0, 1)), in_doubt, fill(mask())]) == 2
  expect bytes_for([fill(columns(0, 0)), fill(columns(4, 4)), in_doubt]) == 2
  expect bytes_for(List.filled(50, fill(columns(0, 1))) + [in_doubt]) == 2
}

test "no more than a whole stack is copied" {
  expect bytes_for([fill(columns(0, 2)), fill(columns(1, 3)), (raw(), plus(1))]) == 5
  expect bytes_for([fill(mask())] + List.filled(100, (raw(), plus(1)))) == 10
}

test "a write isn't in doubt if it's sure to fit, or if its inputs haven't been written" {
  expect bytes_for([fill(raw()), (raw(), plus(1).convert(:uint8))]) == 0
  expect bytes_for([fill(mask()), (raw(), plus(1))]) == 0
  expect bytes_for([fill(mask()), (mask(), Recipe.integer(200).floor_divide(raw()))]) == 0
}

test "copies that are over the limit are refused in the list's own name" {
  var machine = line()
  machine.memory_limit = 9
  writes = [fill(mask()), (raw(), plus(1)), (raw(), plus(1))]
  expect machine.write_all(writes) fails RefusedWrite {
    position: 1,
    refusal: Refusal { operation: "write_all", reason: :over_limit(10, 9) },
  }

  expect is_fresh(machine)
}

test "a write's own refusal goes before a copy that it would have needed" {
  var machine = line()
  machine.memory_limit = 1
  expect machine.write_all([
    fill(mask().pick(:column, 0)),
    (raw(), times(3).add(mask())),
    (raw(), plus(1)),
  ]) fails RefusedWrite { position: 1, refusal: Refusal { reason: :does_not_fit(_, 270), .. } }
}

test "a write's temporary arrays count together with the copies" {
  brightest = raw().max_filter([(:column, 3)])
  expect bytes_for([(raw(), brightest)]) == 5
  expect bytes_for([fill(columns(0, 1)), (raw(), brightest.add(Recipe.integer(1)))]) == 7
  expect bytes_for([(raw(), brightest), (raw(), plus(1))]) == 10

  // They're dropped once no write is in doubt.
  expect bytes_for([fill(columns(0, 1)), (raw(), plus(1)), (raw(), brightest)]) == 5
}

test "a write isn't in doubt if it reads only beyond what earlier ones have written" {
  brighten = List.filled_by(5, x => (columns(x, x), columns(x, x).add(Recipe.integer(1))))
  expect bytes_for(brighten) == 0
  expect bytes_for(brighten.reversed()) == 0
  expect line_after(brighten) == :uint8([11, 51, 21, 91, 31])
}

test "a filter is in doubt only if its windows reach what earlier writes have changed" {
  var machine = machine_with([(:column, 5)], :uint8([10, 10, 10, 10, 100]))
  [narrow, wide] = [3, 5].map(width => {
    doubled = raw().max_filter([(:column, width)]).pick(:column, 2).multiply(Recipe.integer(2))
    [(columns(0, 0), Recipe.integer(200)), (columns(2, 2), doubled)]
  }) else panic("there are two")

  expect machine.write_all(wide) fails RefusedWrite { position: 1, refusal }
    and refusal.reason == :does_not_fit(:uint8, 400)
  expect machine.get("raw")?.pixels() == :uint8([10, 10, 10, 10, 100])

  // That's the filter's one pixel, and no copy.
  machine.memory_limit = 1
  machine.write_all(narrow)
  expect machine.get("raw")?.pixels() == :uint8([200, 10, 20, 10, 100])
}

test "a gain for each time point needs no copy, unless its flat field might be 0" {
  var machine = machine_with([(:time, 3), (:column, 2)], :uint16([100, 143, 200, 143, 300, 143]))
  machine.memory_limit = 0
  gains = List.filled_by(3, t => {
    frame = raw().pick(:time, t)
    scaled = (copy frame).multiply(Recipe.integer(1253 + t)).floor_divide(Recipe.input("flat"))
    (frame, scaled.convert(:uint16))
  })

  machine.put("flat", Stack([(:column, 2)], :uint16([0, 175])))
  expect machine.write_all(gains) fails RefusedWrite {
    position: 0,
    refusal: Refusal { operation: "floor_divide", reason: :may_divide_by_less_than_one },
  }

  machine.put("flat", Stack([(:column, 2)], :uint16([900, 1075])))
  machine.write_all(gains)
  expect machine.get("raw")?.pixels() == :uint16([139, 166, 278, 166, 418, 166])
}

// Each time point has moved down and to the right by its own amounts, which may be negative.
fn undoing(drifts: [(Int, Int)], height: Int, width: Int) -> List<(Recipe, Recipe)> {
  var writes = List<(Recipe, Recipe)>()
  for t, (down, right) in drifts {
    frame = Recipe.input("raw").pick(:time, t)
    home = frame
      .slice(:row, max(-down, 0), height - max(down, 0))
      .slice(:column, max(-right, 0), width - max(right, 0))
    drifted = frame
      .slice(:row, max(down, 0), height - max(-down, 0))
      .slice(:column, max(right, 0), width - max(-right, 0))
    writes.push((home, drifted))
  }

  writes
}

test "drift in any direction is undone" {
  // One bright pixel starts at row 2 and column 4, and stays clear of the edges that are uncovered.
  drifts = [(0, 0), (1, 2), (-1, 1), (1, -2)]
  var pixels = List.filled(4 * 5 * 9, u8(0)), still = copy pixels
  for t, (down, right) in drifts {
    pixels[(t * 5 + 2 + down) * 9 + 4 + right] = 9
    still[(t * 5 + 2) * 9 + 4] = 9
  }

  var machine = machine_with([(:time, 4), (:row, 5), (:column, 9)], :uint8(pixels))
  machine.write_all(undoing(drifts, 5, 9))
  expect machine.get("raw")?.pixels() == :uint8(still)
}

test "README.md's list undoes a drift of one column for each time point" {
  (count, width) = (3, 4)
  var machine =
    machine_with([(:time, count), (:column, width)], :uint8([9, 1, 2, 3, 4, 9, 1, 2, 5, 4, 9, 1]))
  machine.write_all(List.filled_by(count, t => {
    frame = Recipe.input("raw").pick(:time, t)
    (frame.slice(:column, 0, width - t), frame.slice(:column, t))
  }))

  expect machine.get("raw")?.pixels() == :uint8([9, 1, 2, 3, 9, 1, 2, 2, 9, 1, 9, 1])
}
