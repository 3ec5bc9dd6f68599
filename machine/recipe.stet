// Recipes: the calls that users make, and the bytecode that those calls build.

import ./bounds { Operator }
import ./neighbors { Filter, checked_widths, median_widths, window_size }
import ./refusal { Reason, Refusal }
import ./shape { Axis }
import ./stack { PixelType }

// An operand is the position of an earlier instruction.
internal type Instruction =
  | input(Text)
  | integer(Int)
  | float(u32)  // The number's bits, so that an instruction can be a key.
  | rearrange(Size, Rearrangement)
  | combine(Operator, Size, Size)
  | convert(Size, PixelType)
  | reduce(Reducer, Size, Axis)
  | length(Size, Axis)
  | mean(Size, Size)  // A sum, and the length of its axis or the size of its window.
  | filter(Filter, Size)
  | refused(Refusal)  // A call that's wrong for any stack.

// Only a mean of floats is a reduction of its own. One of integers divides their exact sum.
internal table Reducer | operator: Operator | filter_name: Str {
  sum_along            | :add               | "sum_filter"
  mean_along           | :add               | "mean_filter"
  max_along            | :at_least          | "max_filter"
  min_along            | :at_most           | "min_filter"
}

internal type Rearrangement =
  | slice(Axis, Span)
  | pick(Axis, Int)
  | flip(Axis)
  | transpose(Axis, Axis)
  | broadcast(Axis, Int)

internal data Span { from: Int, to: Int?, step: Int }

// A formula over named stacks. It holds no pixels, so one recipe serves stacks of any size.
// Building one never fails: the machine checks all of it before it runs any.
pub type Recipe {
  // The last instruction gives the result, and no instruction appears twice.
  internal code: List<Instruction>,
  positions: Map<Instruction, Size>,
}

// The stack that has this name when the recipe is run.
pub fn Recipe.input(name: Str) -> Recipe { starting_with(:input(name)) }

// A constant, which stretches to fit anything.
pub fn Recipe.integer(value: Int) -> Recipe { starting_with(:integer(value)) }

pub fn Recipe.float(value: F32) -> Recipe { starting_with(:float(value.bits())) }

// Keeps the positions from, from + step and so on, up to but not including `to`, which is the end
// of the axis if it's left out.
pub fn Recipe.slice(
  take self,
  axis: Axis,
  from: Int = 0,
  to: Int? = none,
  step: Int = 1,
) -> Recipe {
  @rearranged(:slice(axis, Span { from, to, step }))
}

// Keeps one position, which leaves the axis with a length of 1.
pub fn Recipe.pick(take self, axis: Axis, index: Int) -> Recipe { @rearranged(:pick(axis, index)) }

pub fn Recipe.flip(take self, axis: Axis) -> Recipe { @rearranged(:flip(axis)) }

// Exchanges two axes. For a side view of a stack, exchange depth and row.
pub fn Recipe.transpose(take self, a: Axis, b: Axis) -> Recipe { @rearranged(:transpose(a, b)) }

// Stretches an axis of length 1. Arithmetic does that by itself where it's needed.
pub fn Recipe.broadcast(take self, axis: Axis, length: Int) -> Recipe {
  @rearranged(:broadcast(axis, length))
}

// Arithmetic on two integers is exact. If either side is a float, both are taken as 32-bit floats.
pub fn Recipe.add(take self, other: Recipe) -> Recipe { @combined(:add, other) }

pub fn Recipe.subtract(take self, other: Recipe) -> Recipe { @combined(:subtract, other) }

pub fn Recipe.multiply(take self, other: Recipe) -> Recipe { @combined(:multiply, other) }

// Always gives floats. Dividing by zero gives an infinity, or NaN for 0 / 0.
pub fn Recipe.divide(take self, other: Recipe) -> Recipe { @combined(:divide, other) }

// Divides integers and rounds down. It's refused unless the divisor is sure to be 1 or more.
pub fn Recipe.floor_divide(take self, other: Recipe) -> Recipe { @combined(:floor_divide, other) }

// The larger of the two. If one of them is NaN, it's the other.
pub fn Recipe.at_least(take self, other: Recipe) -> Recipe { @combined(:at_least, other) }

// The smaller of the two. If one of them is NaN, it's the other.
pub fn Recipe.at_most(take self, other: Recipe) -> Recipe { @combined(:at_most, other) }

// A mask: the integer 1 where this is greater than the other, and 0 elsewhere.
pub fn Recipe.above(take self, other: Recipe) -> Recipe { @combined(:above, other) }

// Gives the nearest value that a pixel type can hold, so it clamps. Floats that become integers are
// rounded, with a half going to the even neighbor, and NaN becomes 0.
pub fn Recipe.convert(take self, pixel_type: PixelType) -> Recipe {
  last = @last()
  @followed_by(:convert(last, pixel_type))
}

// The brightest value along an axis, which is left with a length of 1. It's NaN only if all are.
pub fn Recipe.max_along(take self, axis: Axis) -> Recipe { @reduced(:max_along, axis) }

// The darkest value along an axis. It's NaN only if all are.
pub fn Recipe.min_along(take self, axis: Axis) -> Recipe { @reduced(:min_along, axis) }

// A sum of integers is exact. Floats are added in order, in 64 bits, and then rounded to 32.
pub fn Recipe.sum_along(take self, axis: Axis) -> Recipe { @reduced(:sum_along, axis) }

// The sum divided by the axis's length, as 64-bit floats. Only the quotient is rounded to 32 bits.
pub fn Recipe.mean_along(self, axis: Axis) -> Recipe {
  counted = @sum_along(axis).followed_by(:length(@last(), axis))
  (sum, length) = (counted.last() - 1, counted.last())
  counted.followed_by(:mean(sum, length))
}

// The middle value along an axis of any length. It skips NaN, and is the lower of the middle two if
// that leaves an even number.
pub fn Recipe.median_along(take self, axis: Axis) -> Recipe { @filtered(:median_along(axis)) }

// A filter replaces each pixel by the sum, or the like, of a window that's centered on it, and
// keeps the shape. List the window's widths as in `[(:row, 5), (:column, 5)]`. Each is odd, from 1
// to 255, and the other axes have a width of 1. A position past an end takes the pixel at that end.
//
// A sum of integers is exact. Floats are added up and rounded as by `sum_along`, an axis at a time,
// in the order column, row, color, depth, time.
pub fn Recipe.sum_filter(take self, widths: [(Axis, Int)]) -> Recipe { @slid(:sum_along, widths) }

// The whole sum of integers over the window's count, divided and rounded as by `mean_along`. Of
// floats, it's such a mean along each axis, in the order of `sum_filter`.
pub fn Recipe.mean_filter(take self, widths: [(Axis, Int)]) -> Recipe { @slid(:mean_along, widths) }

// The brightest pixel of each window. It's NaN only if all are.
pub fn Recipe.max_filter(take self, widths: [(Axis, Int)]) -> Recipe { @slid(:max_along, widths) }

// The darkest pixel of each window. It's NaN only if all are.
pub fn Recipe.min_filter(take self, widths: [(Axis, Int)]) -> Recipe { @slid(:min_along, widths) }

// The median of each whole window, which may hold up to 1,024 pixels. It skips NaN, and is the
// lower of the middle two if that leaves an even number.
pub fn Recipe.median_filter(take self, widths: [(Axis, Int)]) -> Recipe {
  checked = median_widths(widths) catch reason { return @refused("median_filter", reason) }
  @filtered(:median(checked))
}

fn Recipe.slid(take self, reducer: Reducer, listed: [(Axis, Int)]) -> Recipe {
  widths = checked_widths(listed) catch reason { return @refused(reducer.filter_name, reason) }
  var recipe = self, axes = Axis.all.filter(axis => widths[Int(axis)] > 1)

  // A window of one pixel still makes a filter, which isn't a view.
  if axes.is_empty() { axes.push(:column) }
  for axis in reverse axes {
    recipe = recipe.filtered(:sliding(reducer, axis, widths[Int(axis)]))
  }

  if reducer is not :mean_along { return recipe }
  sum = recipe.last()
  count = recipe.include(:integer(window_size(widths)))
  recipe.followed_by(:mean(sum, count))
}

fn Recipe.filtered(take self, filter: Filter) -> Recipe {
  last = @last()
  @followed_by(:filter(filter, last))
}

fn Recipe.refused(take self, operation: Str, take reason: Reason) -> Recipe {
  var longer = self
  _ = longer.include(:refused(Refusal { operation, reason }))
  longer
}

fn Recipe.reduced(take self, reducer: Reducer, axis: Axis) -> Recipe {
  last = @last()
  @followed_by(:reduce(reducer, last, axis))
}

fn starting_with(take instruction: Instruction) -> Recipe {
  Recipe { code: [], positions: Map() }.followed_by(instruction)
}

fn Recipe.last(self) -> Size { @code.size - 1 }

fn Recipe.rearranged(take self, how: Rearrangement) -> Recipe {
  last = @last()
  @followed_by(:rearrange(last, how))
}

// The two recipes share the instructions that they have in common, so a part that's used twice is
// still one piece of code.
fn Recipe.combined(take self, operator: Operator, other: Recipe) -> Recipe {
  left = @last()
  var merged = self, moved_to = List<Size>()
  for instruction in other.code {
    moved_to.push(merged.include(renumbered(instruction, moved_to)))
  }

  merged.followed_by(:combine(operator, left, moved_to[other.last()]))
}

fn Recipe.followed_by(take self, take instruction: Instruction) -> Recipe {
  var longer = self
  longer.positions[instruction] = longer.code.size
  longer.code.push(instruction)
  longer
}

fn Recipe.include(edit self, take instruction: Instruction) -> Size {
  position = @positions.get_or_insert(instruction, @code.size)
  if position == @code.size { @code.push(instruction) }
  position
}

fn renumbered(instruction: Instruction, moved_to: [Size]) -> Instruction {
  match instruction {
    :input(_) | :integer(_) | :float(_) | :refused(_) => instruction
    :rearrange(of, how) => :rearrange(moved_to[of], how)
    :combine(operator, a, b) => :combine(operator, moved_to[a], moved_to[b])
    :convert(of, pixel_type) => :convert(moved_to[of], pixel_type)
    :reduce(reducer, of, axis) => :reduce(reducer, moved_to[of], axis)
    :length(of, axis) => :length(moved_to[of], axis)
    :mean(sum, length) => :mean(moved_to[sum], moved_to[length])
    :filter(filter, of) => :filter(filter, moved_to[of])
  }
}

// The names of the stacks that it reads.
internal fn Recipe.inputs(self) -> List<Text> {
  @code.filter_map(instruction => if instruction is :input(name) { some(name) } else { none })
}

// The name of the call that made an instruction.
internal fn Recipe.operation(self, instruction: Instruction) -> Str {
  match instruction {
    :input(_) => "input"
    :integer(_) => "integer"
    :float(_) => "float"
    :rearrange(_, :slice(_, _)) => "slice"
    :rearrange(_, :pick(_, _)) => "pick"
    :rearrange(_, :flip(_)) => "flip"
    :rearrange(_, :transpose(_, _)) => "transpose"
    :rearrange(_, :broadcast(_, _)) => "broadcast"
    :combine(operator, _, _) => operator.name
    :convert(_, _) => "convert"
    :reduce(:sum_along, of, axis) if @positions.has(:length(of, axis)) => "mean_along"
    :reduce(reducer, _, _) => reducer.name
    :length(_, _) | :mean(_, _) => "mean_along"
    :filter(filter, _) => filter.operation()
    :refused(refusal) => refusal.operation
  }
}

// It's made of views, arithmetic and conversions alone.
internal spec fn Recipe.never_reduces(self) -> Bool {
  every instruction in @code {
    instruction is not :reduce(_, _, _) | :mean(_, _) | :filter(_, _)
  }
}
