// The machine's registers, and the arithmetic on them. A register holds one tile of an array, which
// is small enough to stay in the processor's cache.

import ./bounds { Bounds, Operator }

// What a register holds. Only sums of floats use float64.
pub type Lane = int32 | int64 | float32 | float64

pub const lane_count = 4

pub data Register { lane: Lane, number: Size }

pub type Constant = integer(Int) | float(F32)

// The narrowest lane for values with these bounds, or for floats if there are none.
pub fn lane_for(bounds: Bounds?) -> Lane {
  claim (result is :float32) == (bounds is none) and result is not :float64
  claim if bounds is some(range) and result is :int32 {
    -(1 << 31) <= range.low and range.high < 1 << 31
  }

  range = bounds else return :float32
  if i32.min_value() <= range.low and range.high <= i32.max_value() { :int32 } else { :int64 }
}

// A result is computed in the spare, which then changes places with its register. So an instruction
// may write to one of its own operands.
pub data Bank<T: Plain> { tiles: List<List<T>>, spare: List<T> }

pub data Registers { int32: Bank<i32>, int64: Bank<Int>, float32: Bank<F32>, float64: Bank<F64> }

// `counts` says how many registers each lane has.
pub fn Registers.new(counts: [Size; lane_count], tile_size: Size) -> Registers {
  Registers {
    int32: new_bank(counts[Int(Lane.int32)], tile_size, i32(0)),
    int64: new_bank(counts[Int(Lane.int64)], tile_size, 0),
    float32: new_bank(counts[Int(Lane.float32)], tile_size, F32(0)),
    float64: new_bank(counts[Int(Lane.float64)], tile_size, 0.0),
  }
}

fn new_bank<T: Plain>(count: Size, tile_size: Size, zero: T) -> Bank<T> {
  Bank {
    tiles: List.filled_by(count, _ => List.filled(tile_size, zero)),
    spare: List.filled(if count > 0 { tile_size } else { 0 }, zero),
  }
}

// Each of these methods works on the first `size` values of its registers.

pub fn Registers.fill(edit self, to: Register, constant: Constant, size: Size) {
  match (to.lane, constant) {
    (:int32, :integer(n)) => fill(edit @int32.tiles[to.number][..size], i32(n))
    (:int64, :integer(n)) => fill(edit @int64.tiles[to.number][..size], n)
    (:float64, :integer(n)) => fill(edit @float64.tiles[to.number][..size], F64(n))
    (:float32, :float(x)) => fill(edit @float32.tiles[to.number][..size], x)
    else => panic("no instruction puts this constant in this lane")
  }
}

// The operands are in the same lane as the result.
pub fn Registers.combine(
  edit self,
  operator: Operator,
  to: Register,
  a: Size,
  b: Size,
  size: Size,
) {
  match to.lane {
    :int32 => @int32.combine(
      to.number,
      a,
      b,
      size,
      (x, y, edit out) => combine_int32(operator, x, y, edit out),
    )
    :int64 => @int64.combine(
      to.number,
      a,
      b,
      size,
      (x, y, edit out) => combine_int64(operator, x, y, edit out),
    )
    :float32 => @float32.combine(
      to.number,
      a,
      b,
      size,
      (x, y, edit out) => combine_float32(operator, x, y, edit out),
    )
    :float64 => @float64.combine(
      to.number,
      a,
      b,
      size,
      (x, y, edit out) => combine_float64(operator, x, y, edit out),
    )
  }
}

inline fn Bank.combine(
  edit self,
  to: Size,
  a: Size,
  b: Size,
  size: Size,
  kernel: fn([T], [T], edit [T]),
) {
  kernel(@tiles[a][..size], @tiles[b][..size], edit @spare[..size])
  swap(edit @tiles[to], edit @spare)
}

// Moves values to another lane. A float becomes the nearest integer that the lane can hold. An
// integer is only narrowed if it's known to fit.
pub simd fn Registers.cast(edit self, to: Register, from: Register, size: Size) {
  (i, o) = (from.number, to.number)
  match (from.lane, to.lane) {
    (:int32, :int64) => map(@int32.tiles[i], edit @int64.tiles[o][..size], n => Int(n))
    (:int32, :float32) => map(@int32.tiles[i], edit @float32.tiles[o][..size], n => F32(n))
    (:int64, :int32) => map(@int64.tiles[i], edit @int32.tiles[o][..size], n => i32(n))
    (:int64, :float32) => map(@int64.tiles[i], edit @float32.tiles[o][..size], n => F32(n))
    (:float32, :int32) => map(@float32.tiles[i], edit @int32.tiles[o][..size], nearest_int32)
    (:float32, :int64) => map(@float32.tiles[i], edit @int64.tiles[o][..size], nearest_int64)
    (:float32, :float64) => map(@float32.tiles[i], edit @float64.tiles[o][..size], x => F64(x))
    (:float64, :float32) => map(@float64.tiles[i], edit @float32.tiles[o][..size], x => F32(x))
    else => panic("no instruction casts between these lanes")
  }
}

// Folds each line of a tile into one of the totals, with the result of doing so in order.
pub fn Registers.fold(
  edit self,
  operator: Operator,
  to: Register,
  from: Size,
  width: Size,
  height: Size,
) {
  lines = Lines { from, to: to.number, width, height }
  match to.lane {
    :int32 => @int32.fold(lines, (start, line) => fold_int32(operator, start, line))
    :int64 => @int64.fold(lines, (start, line) => fold_int64(operator, start, line))
    :float32 => @float32.fold(lines, (start, line) => fold_float32(operator, start, line))
    :float64 => @float64.fold(lines, (start, line) => in_order(start, line, (x, y) => x + y))
  }
}

data Lines { from: Size, to: Size, width: Size, height: Size }

inline fn Bank.fold(edit self, lines: Lines, kernel: fn(T, [T]) -> T) {
  for row in 0..lines.height {
    total = kernel(@tiles[lines.to][row], @tiles[lines.from].chunk(row, lines.width))
    @tiles[lines.to][row] = total
  }
}

inline fn nearest_int32(x: F32) -> i32 {
  number = if x.is_nan() { 0.0 } else { x.round_half_even() }
  i32(number.to_int_clamped(i32.min_value(), i32.max_value()))
}

inline fn nearest_int64(x: F32) -> Int {
  if x.is_nan() { 0 } else { x.round_half_even().to_int_clamped() }
}

// The wrapping operators here never wrap, since a lane is chosen to hold its instruction's bounds.
// Plain ones would test every pixel for an overflow that has already been ruled out.
simd fn combine_int32(operator: Operator, a: [i32], b: [i32], edit out: [i32]) {
  match operator {
    :add => zip(a, b, edit out, (x, y) => x +% y)
    :subtract => zip(a, b, edit out, (x, y) => x -% y)
    :multiply => zip(a, b, edit out, (x, y) => x *% y)
    :divide => panic("division is done in floats")
    :floor_divide => zip(a, b, edit out, floor_quotient)
    :at_least => zip(a, b, edit out, (x, y) => max(x, y))
    :at_most => zip(a, b, edit out, (x, y) => min(x, y))
    :above => zip(a, b, edit out, (x, y) => if x > y { 1 } else { 0 })
  }
}

// Processors have no vector division of integers. This is exact: a quotient that isn't whole is at
// least 1 / y from a whole number, and rounding it to 64 bits moves it by less than 2^-22 / y.
inline fn floor_quotient(x: i32, y: i32) -> i32 {
  i32((F64(x) / F64(y)).floor().to_int_clamped(i32.min_value(), i32.max_value()))
}

simd fn combine_int64(operator: Operator, a: [Int], b: [Int], edit out: [Int]) {
  match operator {
    :add => zip(a, b, edit out, (x, y) => x +% y)
    :subtract => zip(a, b, edit out, (x, y) => x -% y)
    :multiply => zip(a, b, edit out, (x, y) => x *% y)
    :divide => panic("division is done in floats")
    :floor_divide => zip(a, b, edit out, (x, y) => x.floor_div(y))
    :at_least => zip(a, b, edit out, (x, y) => max(x, y))
    :at_most => zip(a, b, edit out, (x, y) => min(x, y))
    :above => zip(a, b, edit out, (x, y) => if x > y { 1 } else { 0 })
  }
}

simd fn combine_float32(operator: Operator, a: [F32], b: [F32], edit out: [F32]) {
  match operator {
    :add => zip(a, b, edit out, (x, y) => x + y)
    :subtract => zip(a, b, edit out, (x, y) => x - y)
    :multiply => zip(a, b, edit out, (x, y) => x * y)
    :divide => zip(a, b, edit out, (x, y) => x / y)
    :floor_divide => panic("floor_divide is refused for floats")
    :at_least => zip(a, b, edit out, (x, y) => larger(x, y))
    :at_most => zip(a, b, edit out, (x, y) => smaller(x, y))
    :above => zip(a, b, edit out, (x, y) => if x > y { 1.0 } else { 0.0 })
  }
}

simd fn combine_float64(operator: Operator, a: [F64], b: [F64], edit out: [F64]) {
  require operator is :add

  zip(a, b, edit out, (x, y) => x + y)
}

simd fn fold_int32(operator: Operator, start: i32, line: [i32]) -> i32 {
  match operator {
    :add => in_order(start, line, (x, y) => x +% y)
    :at_least => in_order(start, line, (x, y) => max(x, y))
    :at_most => in_order(start, line, (x, y) => min(x, y))
    else => panic("no reduction uses this operator")
  }
}

simd fn fold_int64(operator: Operator, start: Int, line: [Int]) -> Int {
  match operator {
    :add => in_order(start, line, (x, y) => x +% y)
    :at_least => in_order(start, line, (x, y) => max(x, y))
    :at_most => in_order(start, line, (x, y) => min(x, y))
    else => panic("no reduction uses this operator")
  }
}

simd fn fold_float32(operator: Operator, start: F32, line: [F32]) -> F32 {
  match operator {
    :at_least => extreme(start, line, larger)
    :at_most => extreme(start, line, smaller)
    else => panic("floats are added up in float64")
  }
}

inline fn in_order<T: Plain>(start: T, line: [T], f: fn(T, T) -> T) -> T {
  var total = start
  for value in line { total = f(total, value) }
  total
}

// The compiler keeps floats in order, so this runs 32 searches side by side itself.
inline fn extreme(start: F32, line: [F32], better: fn(F32, F32) -> F32) -> F32 {
  var best = [F32.nan(); 32], at: Size = 0
  while at + 32 <= line.size {
    for k in 0..32 { best[k] = better(best[k], line[at + k]) }
    at += 32
  }

  var halved = [F32(0); 8]
  for k in 0..8 {
    halved[k] = better(better(best[k], best[k + 8]), better(best[k + 16], best[k + 24]))
  }

  found = in_order(in_order(F32.nan(), halved, better), line[at..], better)

  // Only a zero can show the order of the search, by its sign.
  better(
    start,
    if found == 0.0 and line.first_where(x => x == 0.0) is some(zero) { zero } else { found },
  )
}

// These skip NaN. In a tie they keep the first, which only shows between 0 and -0.
pub inline fn larger(x: F32, y: F32) -> F32 {
  if (y > x) | x.is_nan() { y } else { x }
}

pub inline fn smaller(x: F32, y: F32) -> F32 {
  if (y < x) | x.is_nan() { y } else { x }
}

simd fn fill<T: Plain>(edit out: [T], value: T) {
  for edit item in out { item = value }
}

pub inline fn map<A: Plain, B: Plain>(from: [A], edit out: [B], f: fn(A) -> B) {
  require from.size >= out.size

  for i in 0..out.size { out[i] = f(from[i]) }
}

inline fn zip<T: Plain>(a: [T], b: [T], edit out: [T], f: fn(T, T) -> T) {
  require a.size == out.size, b.size == out.size

  for i in 0..out.size { out[i] = f(a[i], b[i]) }
}
