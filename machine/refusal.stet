// Why the machine turns work down.

import ./neighbors { max_median_pixels, max_width }
import ./shape { Axis }
import ./stack { PixelType }

// The operation is the name of the call at fault, such as "subtract".
pub data Refusal { operation: Text, reason: Reason }

// The write that stopped a list of them. Its position in the list counts from 0.
pub data RefusedWrite { position: Size, refusal: Refusal }

pub type Reason =
  | mismatch(Axis, Int, Int)      // The two lengths that don't fit each other.
  | out_of_range(Axis, Int, Int)  // The position, and the axis's length.
  | bad_step(Axis, Int)
  | empty(Axis)
  | repeated_axis(Axis)
  | wrong_pixel_count(Int, Int)  // How many the axes call for, and how many were given.
  | too_large
  | over_limit(i128, Int)  // The bytes that a call needs, and the machine's limit.
  | unknown_stack(Text)
  | not_a_view
  | stretched_view(Axis)
  | needs_integers
  | does_not_fit(PixelType, Int)  // A value that the pixel type can't hold.
  | may_overflow
  | may_divide_by_less_than_one
  | bad_width(Axis, Int)
  | large_window(Int)  // How many pixels a median's window would hold.

Refusal is Shown {
  fn text(self) -> Text { "{@operation}: {explanation(@reason)}" }
}

RefusedWrite is Shown {
  fn text(self) -> Text { "at position {@position} of the list, {@refusal}" }
}

fn explanation(reason: Reason) -> Text {
  match reason {
    :mismatch(axis, a, b) => "the {axis.name} axis has length {a}, which doesn't fit length {b}"
    :out_of_range(axis, at, length) => "{at} is outside the {axis.name} axis, of length {length}"
    :bad_step(axis, step) => "the step along the {axis.name} axis is {step}, which is less than 1"
    :empty(axis) => "the {axis.name} axis would have no pixels"
    :repeated_axis(axis) => "the {axis.name} axis is listed twice"
    :wrong_pixel_count(wanted, given) => "the axes call for {wanted} pixels, but there are {given}"
    :too_large => "the array would have more than 2^48 pixels"
    :over_limit(needed, limit) => "it needs {needed} bytes, which is more than the limit of {limit}"
    :unknown_stack(name) => "there's no stack named \"{name}\""
    :not_a_view => "only a stack can be written, or a slice, pick, flip or transpose of one"
    :stretched_view(axis) =>
      "the view is broadcast along the {axis.name} axis, so it can't be written"
    :needs_integers => "it needs integers and has floats, so convert them first"
    :does_not_fit(pixel_type, n) => "{n} doesn't fit in {pixel_type.name}, so convert it first"
    :may_overflow => "the result might not fit in 64 bits, so convert or limit an operand first"
    :may_divide_by_less_than_one => "the divisor might be less than 1, so limit it with at_least"
    :bad_width(axis, width) =>
      "the width along the {axis.name} axis is {width}, which isn't odd and from 1 to {max_width}"
    :large_window(count) =>
      "the window has {count} pixels, which is more than the limit of {max_median_pixels}"
  }
}
