// The plain version of the machine, written from SPEC.md and README.md. It evaluates each
// instruction separately, into a whole new array, and calls none of the machine's code.

pub type Number = whole(i128) | real(F32)

// An index, or a length, for each of time, depth, color, row and column.
pub type Point = [Int; 5]

pub data Array { lengths: Point, numbers: List<Number> }

pub fn points(lengths: Point) -> List<Point> {
  var all: List<Point> = [[0; 5]]
  for axis in 0..5 {
    all = all.flat_map(point => List.filled_by(lengths[axis], i => changed(point, axis, i)))
  }

  all
}

pub fn changed(point: Point, axis: Int, index: Int) -> Point {
  var other = point
  other[axis] = index
  other
}

pub fn swapped(point: Point, a: Int, b: Int) -> Point {
  changed(changed(point, a, point[b]), b, point[a])
}

pub fn Array.of(lengths: Point, f: fn(Point) -> Number) -> Array {
  Array { lengths, numbers: points(lengths).map(point => f(point)) }
}

// An axis of length one gives its only pixel for any index.
pub fn Array.at(self, point: Point) -> Number {
  var position = 0
  for axis, length in @lengths {
    position = position * length + if length == 1 { 0 } else { point[axis] }
  }

  @numbers[position]
}

pub fn Array.is_whole(self) -> Bool { @numbers[0] is :whole(_) }

// Keeps the listed positions of an axis.
pub fn Array.select(self, axis: Int, kept: [Int]) -> Array {
  Array.of(
    changed(@lengths, axis, kept.size),
    point => @at(changed(point, axis, kept[point[axis]])),
  )
}

pub fn Array.transpose(self, a: Int, b: Int) -> Array {
  Array.of(swapped(@lengths, a, b), point => @at(swapped(point, a, b)))
}

pub fn Array.combine(self, operation: Str, other: Array) -> Array {
  var lengths = @lengths
  for axis in 0..5 { lengths[axis] = max(lengths[axis], other.lengths[axis]) }
  Array.of(lengths, point => apply(operation, @at(point), other.at(point)))
}

pub fn Array.convert(self, type_name: Str) -> Array {
  Array.of(@lengths, point => converted(@at(point), type_name))
}

pub fn Array.reduce(self, operation: Str, axis: Int) -> Array {
  Array.of(changed(@lengths, axis, 1), point => {
    line = List.filled_by(@lengths[axis], i => @at(changed(point, axis, i)))
    if operation == "median" { return median_of(line) }
    if operation == "mean" { return :real(F32(sum_of(line) / F64(line.size))) }
    if operation == "add" and not @is_whole() { return :real(F32(sum_of(line))) }

    var total = line[0]
    for number in line[1..] { total = apply(operation, total, number) }
    total
  })
}

// The operation is "add", "mean", "at_least", "at_most" or "median".
pub fn Array.filter(self, operation: Str, widths: Point) -> Array {
  if @is_whole() or operation is not "add" | "mean" { return @over_windows(operation, widths) }
  var result = self
  for axis in [4, 3, 2, 1, 0] {
    if widths[axis] == 1 { continue }
    result = result.over_windows(operation, changed([1; 5], axis, widths[axis]))
  }

  result
}

// Lays each whole window out as a line, and reduces that.
fn Array.over_windows(self, operation: Str, widths: Point) -> Array {
  places = points(widths)
  Array.of(@lengths, center => {
    numbers = places.map(place => {
      var point = center
      for axis, length in @lengths {
        point[axis] = min(max(center[axis] + place[axis] - (widths[axis] - 1) / 2, 0), length - 1)
      }

      @at(point)
    })

    Array { lengths: [1, 1, 1, 1, numbers.size], numbers }.reduce(operation, 4).numbers[0]
  })
}

// The lower middle one of those that aren't NaN, with -0 before 0.
fn median_of(line: [Number]) -> Number {
  var kept = line.filter(number => not (number is :real(x) and x.is_nan()))
  kept.sort_with((a, b) => match (a, b) {
    (:whole(m), :whole(n)) => m < n
    (:real(x), :real(y)) => x < y or x == y and 1.0 / x < 1.0 / y
    else => panic("an array has one kind of number")
  })

  if kept.is_empty() { line[0] } else { kept[(kept.size - 1) / 2] }
}

// Integers are added exactly, and floats in order.
fn sum_of(line: [Number]) -> F64 {
  var whole = i128(0), real = 0.0
  for number in line {
    match number {
      :whole(n) => whole += n
      :real(x) => real += F64(x)
    }
  }

  if line[0] is :whole(_) { F64(Int(whole)) } else { real }
}

fn apply(operation: Str, left: Number, right: Number) -> Number {
  if left is :whole(a) and right is :whole(b) and operation != "divide" {
    return :whole(match operation {
      "add" => a + b
      "subtract" => a - b
      "multiply" => a * b
      "floor_divide" => if a % b < 0 { a / b - 1 } else { a / b }
      "at_least" => if a < b { b } else { a }
      "at_most" => if a > b { b } else { a }
      "above" => if a > b { 1 } else { 0 }
      else => panic("unknown operation")
    })
  }

  (x, y) = (as_real(left), as_real(right))
  match operation {
    "add" => :real(x + y)
    "subtract" => :real(x - y)
    "multiply" => :real(x * y)
    "divide" => :real(x / y)
    "at_least" => :real(if y.is_nan() or x >= y { x } else { y })
    "at_most" => :real(if y.is_nan() or x <= y { x } else { y })
    "above" => :whole(if x > y { 1 } else { 0 })
    else => panic("unknown operation")
  }
}

fn as_real(number: Number) -> F32 {
  match number {
    :whole(n) => F32(Int(n))
    :real(x) => x
  }
}

pub fn converted(number: Number, type_name: Str) -> Number {
  (low, high) = match type_name {
    "uint8" => (i128(0), i128(255))
    "uint16" => (i128(0), i128(65_535))
    "int32" => (-(i128(1) << 31), (i128(1) << 31) - 1)
    "int64" => (-(i128(1) << 63), (i128(1) << 63) - 1)
    else => return :real(as_real(number))
  }

  nearest = match number {
    :whole(n) => n
    :real(x) if x.is_nan() => 0
    :real(x) => if x.round_half_even().to_int() is some(n) {
      i128(n)
    } else if x > 0.0 {
      high
    } else {
      low
    }
  }

  :whole(min(max(nearest, low), high))
}
