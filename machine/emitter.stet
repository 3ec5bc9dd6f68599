// Builds a pass's code a task at a time, and gives each value a register of its own.

import ./arithmetic { can_sum, total_at }
import ./bounds { Bounds, Operator, can_hold }
import ./lane { lane_for, reads_directly, takes_in }
import ./needs { tile_scope }
import ./pass { Action, Constant, Extent, Operand, Register, Statement, Task }
import ./raster { block }
import ./schedule { PerSide, side_count }
import ./stack { PixelType }

// A tile of pixels, and the scope whose code gives them. It has a stride of 0 along a side where it
// doesn't change, and so is worked out only once.
pub data Held { operand: Operand, lane: PixelType, scope: Size, margins: PerSide = [0; side_count] }

// A constant gets no register until it's known which lane it's needed in.
pub type Value = constant(Constant) | held(Held)

// For each side of the tile, a value's margin, or none if it doesn't change along that side.
pub type Motion = [Int?; side_count]

const still: Motion = [none; side_count]

pub data Emitter {
  // The lengths of a whole tile's sides.
  tile: PerSide,
  // The code of each scope. A task goes in the innermost one that has one of its operands, so work
  // that a loop doesn't change is done before that loop.
  scopes: List<List<Statement>>,
  registers: List<Register> = [],
}

pub fn Value.lane(self) -> PixelType {
  claim if self is :constant(:integer(n)) { can_hold(result, n) }

  match self {
    :held(held) => held.lane
    :constant(:integer(n)) => lane_for(Bounds { low: n, high: n })
    :constant(:float(_)) => :float32
  }
}

pub fn Held.motion(self) -> Motion {
  var motion = still
  for side, stride in @operand.strides {
    if stride != 0 { motion[side] = @margins[side] }
  }

  motion
}

pub fn Emitter.new_register(edit self, lane: PixelType, motion: Motion, scope: Size) -> Held {
  claim @has_register_for(result, lane)

  var strides = [0; side_count], margins = [0; side_count], size = 1
  for side, reach in motion {
    margin = reach else continue
    (strides[side], margins[side]) = (size, margin)
    size *= @tile[side] + margin
  }

  @registers.push(Register { lane, size })
  Held {
    operand: Operand { source: :register(@registers.size - 1), strides },
    lane,
    scope,
    margins,
  }
}

pub fn Emitter.constant(edit self, constant: Constant, lane: PixelType) -> Held {
  held = @new_register(lane, still, tile_scope)
  @registers[@registers.size - 1].constant = constant
  held
}

// The task covers the sides along which any of its operands changes.
pub fn task(action: Action, to: Held, a: Held, b: Held) -> Statement {
  (written, read) = (to.motion(), a.motion())
  var extents = [Extent { side: none }; side_count]
  for side in 0..side_count {
    if (written[side] else read[side]) is some(margin) { extents[side] = Extent { side, margin } }
  }

  :task(Task {
    action,
    to: to.operand,
    a: a.operand,
    b: b.operand,
    extents,
    scope: max(to.scope, a.scope),
  })
}

// Puts the result of an action on one operand in a new register.
pub fn Emitter.apply(
  edit self,
  action: Action,
  from: Held,
  lane: PixelType,
  motion: Motion,
) -> Held {
  to = @new_register(lane, motion, from.scope)
  @scopes[to.scope].push(task(action, to, from, from))
  to
}

// Converts a value, which clamps and rounds it if the lane can't hold it.
pub fn Emitter.in_lane(edit self, value: Value, lane: PixelType) -> Held {
  claim result.lane == lane

  match value {
    :constant(constant) => @constant(constant, lane)
    :held(held) if held.lane == lane => held
    :held(held) => @apply(:convert, held, lane, held.motion())
  }
}

// The value in a form that arithmetic in this lane can read.
pub fn Emitter.readable(edit self, value: Value, lane: PixelType) -> Held {
  proved require takes_in(lane, value.lane())

  if value is :held(held) and reads_directly(lane, held.lane) {
    held
  } else {
    @in_lane(value, lane)
  }
}

// Repeats a value along a side of the tile, if it doesn't change along that side.
pub fn Emitter.spread(edit self, held: Held, side: Size, margin: Int) -> Held {
  var motion = held.motion()
  if motion[side] is not none { return held }
  motion[side] = margin
  @apply(:move, held, held.lane, motion)
}

pub fn Emitter.combine(
  edit self,
  operator: Operator,
  lane: PixelType,
  left: Value,
  right: Value,
) -> Held {
  proved require takes_in(lane, left.lane()) and takes_in(lane, right.lane())
  claim @has_register_for(result, lane)

  // Only the second operand can be one number for each line.
  is_swapped = not moves_across(left) and commutes(operator, lane)
  (first, second) = if is_swapped { (right, left) } else { (left, right) }

  var a = @readable(first, lane)
  b = if moves_across(second) { @readable(second, lane) } else { @in_lane(second, lane) }
  if moves_across(second) { a = @spread(a, 0, b.margins[0]) }

  var motion = a.motion()
  for side, reach in b.motion() { motion[side] = motion[side] else reach }
  to = @new_register(lane, motion, max(a.scope, b.scope))
  @scopes[to.scope].push(task(:combine(operator), to, a, b))
  to
}

// Adds two parts of one array in a single task. If `may_extend`, and the left one is a sum of such
// parts that has only just been emitted, that task takes on another. Returns none otherwise.
pub fn Emitter.sum(edit self, lane: PixelType, left: Held, right: Held, may_extend: Bool) -> Held? {
  proved require takes_in(lane, left.lane) and takes_in(lane, right.lane)
  claim if result is some(total) { @has_register_for(total, lane) }

  if right.operand.strides[0] == 0 or not can_sum(lane, right.lane) { return none }
  offsets: List<Int> = if is_same_array(left.operand, right.operand) {
    [left.operand.offset - right.operand.offset, 0]
  } else {
    :task(Task { action: :sum(earlier), to, a, .. }) =
      try @scopes[right.scope].last() else return none
    if not may_extend or to != left.operand or not is_same_array(a, right.operand) { return none }
    earlier.map(offset => offset + a.offset - right.operand.offset) + [0]
  }

  if offsets.size > 2 { @scopes[right.scope].pop() }
  @apply(:sum(offsets), right, lane, right.motion())
}

// Takes a scope's finished code.
pub fn Emitter.close(edit self, scope: Size) -> List<Statement> {
  var statements = List<Statement>()
  for statement in @scopes[scope].take() {
    if statement is :task(sum) and sum.scope == scope and @separated(sum) is some(pair) {
      statements.append(pair)
    } else {
      statements.push(statement)
    }
  }

  statements
}

// Integers can be added in any order, so a box of them is added down its columns and then across.
// That takes 6 terms for a box of 3 x 3, and 10 for one of 5 x 5.
fn Emitter.separated(edit self, sum: Task) -> List<Statement>? {
  // The second task adds up the first one's columns, which go far enough, and gets the same total.
  claim if result is some(statements) {
    statements is [:task(first), :task(second)]
      and sum.action is :sum(terms)
      and first.action is :sum(down)
      and second.action is :sum(across)
      and (first.a, second.a, second.to, second.extents) == (sum.a, first.to, sum.to, sum.extents)
      and (every x in across { 0 <= x <= first.extents[0].margin - sum.extents[0].margin })
      and adds_the_same(down, across, terms)
  }

  (:sum(offsets), :register(number)) = (sum.action, sum.to.source) else return none
  lane = @registers[number].lane
  if lane is :float32 { return none }
  (down, across) = try as_box(offsets.sorted())

  var wider = sum.extents, motion = still
  wider[0].margin += across[across.size - 1]
  for side, extent in wider {
    if extent.side is not none { motion[side] = extent.margin }
  }

  columns = @new_register(lane, motion, sum.scope).operand
  [
    :task(Task { ..sum, action: :sum(down), to: columns, extents: wider }),
    :task(Task { ..sum, action: :sum(across), a: columns, b: columns }),
  ]
}

// Finds two lists whose sums of pairs are these sorted offsets. The second starts at 0, and stays
// near it.
fn as_box(offsets: [Int]) -> (List<Int>, List<Int>)? {
  proved require offsets.is_sorted()
  claim if result is some((down, across)) {
    adds_the_same(down, across, offsets) and every x in across { 0 <= x <= across[across.size - 1] }
  }

  width = offsets.count(offset => offset - offsets[0] < block)
  height = offsets.size / width
  if width + height >= offsets.size - 1 { return none }

  down = List.filled_by(height, y => offsets[y * width])
  across = offsets[..width].map(offset => offset - offsets[0])
  if down.flat_map(y => across.map(x => y + x)) != offsets { return none }
  prove every pixels: List<Int>, at: Int {
    total_by_columns(pixels, at, down, across) == total_at(pixels, at, offsets)
  } by {
    box_adds_by_columns(pixels, at, down, across)
  }

  (down, across)
}

fn is_same_array(a: Operand, b: Operand) -> Bool { Operand { ..a, offset: b.offset } == b }

fn moves_across(value: Value) -> Bool { value is :held(held) and held.operand.strides[0] != 0 }

// Of two floats that tie, `at_least` keeps the first, which shows between 0 and -0.
fn commutes(operator: Operator, lane: PixelType) -> Bool {
  operator is :add | :multiply or operator is :at_least | :at_most and lane is not :float32
}

// A task is worked out in the lane of the register that it writes.
pub spec fn Emitter.has_register_for(self, held: Held, lane: PixelType) -> Bool {
  held.lane == lane
    and held.operand.source is :register(number)
    and number < @registers.size
    and @registers[number].lane == lane
}

// Whatever the pixels are, adding down and then across gives the total of the terms.
spec fn adds_the_same(down: [Int], across: [Int], terms: [Int]) -> Bool {
  every pixels: List<Int>, at: Int {
    total_by_columns(pixels, at, down, across) == total_at(pixels, at, terms)
  }
}

spec fn total_by_columns(pixels: [Int], at: Int, down: [Int], across: [Int]) -> Int {
  across.sum(x => total_at(pixels, at + x, down))
}

proof fn box_adds_by_columns(pixels: [Int], at: Int, down: [Int], across: [Int]) {
  decreases down.size

  claim total_by_columns(pixels, at, down, across)
    == total_at(pixels, at, down.flat_map(y => across.map(x => y + x)))

  if down.last() is some(y) {
    above = down[..down.size - 1]
    box_adds_by_columns(pixels, at, above, across)
    one_more_line(pixels, at, above, y, across)
  }
}

proof fn one_more_line(pixels: [Int], at: Int, above: [Int], y: Int, across: [Int]) {
  decreases across.size

  claim total_by_columns(pixels, at, above + [y], across)
    == total_by_columns(pixels, at, above, across) + total_at(pixels, at, across.map(x => y + x))

  if across.size > 0 {
    one_more_line(pixels, at, above, y, across[..across.size - 1])
  }
}
