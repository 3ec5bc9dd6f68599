# Notes

## Open questions about the spec
- **If every value of a result is too bright, may its refusal always name the brightest?** I took it
  not to, since every refusal has to stay as it was. So in just that case the recipe is checked once
  more, with all of its inputs measured, to choose between the darkest and the brightest.

## Rules that must always hold
- My integer results, a filter's too, are the exact ones that I'd get by running each instruction by
  itself. None ever wraps around.
- An axis is stretched only if its length is one. Any other mismatch is refused, and I'm told the
  axis's name.
- A write gives what I'd get if I had copied its input first, even if it overlaps or filters that
  input, and it changes no pixel outside its view. That holds for each write of a list, whose input
  is the pixels that the writes before it left.
- A call that's refused leaves my stacks as they were. So does a list of writes, whichever of them
  is refused.
- A call that needs more than my machine's limit is refused.
- Slicing, transposing and broadcasting make no large temporary arrays. Nor does arithmetic, except
  for a step that's read through so many views that one pass would cost far more time or memory, or
  one that goes into a filter or a median. Whether a step is stored never changes a pixel, even in a
  write that overlaps its input, and `cost` tells me of every step that is.
- Apart from the darkest and brightest of each line, the working memory that a call's cost leaves
  out doesn't grow with the size of my stacks. The plan may grow with the recipe, but not with the
  pixels.
- My stacks are read in the order that they lie in memory, however a recipe turns them.
- A filtered pixel depends only on the pixels of its own window. It's the same however the stack
  lies in memory, and whichever part of the result I take afterward.

## Other rules that a user would notice
- Every axis has at least one pixel, so an empty stack or slice is refused.
- A position counts from 0. One that's negative or past the end is refused, and never clipped.
- A slice's step is 1 or more. `flip` reverses an axis.
- `floor_divide` takes only integers, rounds down, and is refused unless the divisor is sure to be 1
  or more. `at_least(Recipe.integer(1))` makes it so.
- Whether a recipe might outgrow 64 bits, or divide by less than 1, is judged from the darkest and
  brightest pixel of each whole input. So it can be refused though no one pixel would go wrong.
- `divide` by zero gives an infinity, or NaN for 0 / 0. `convert` takes an infinity to the end of an
  integer type, NaN to 0, and a half to its even neighbor.
- Floats are summed in the order of their axis, in 64 bits, so no result depends on a stack's layout
  or on the number of cores.
- If a window has both 0 and -0, a median counts -0 as the darker. The darkest and the brightest are
  whichever comes first, in the order time, depth, color, row, column.
- A filter may list no axes, or only widths of 1. It then changes no pixel, though a mean still gives
  floats, and it still can't be the view that's written into.
- A write stretches the recipe to fit the view, and never the view. A broadcast view can't be written.
- If a result doesn't fit its pixel type, the refusal names its darkest value if that's too dark, and
  otherwise its brightest. But if every value is too bright, and the recipe's lower bound is outside
  the pixel type too, it names the darkest.
- A call that has to measure takes only the stacks behind the divisor or step in question, smallest
  first, and then any that it reads at least half of. That can narrow its temporary arrays.
- A median, darkest or brightest takes no longer for a width along an axis of length 1. A sum or a
  mean does. An axis with a width of 1 is left alone, so a zero keeps its sign.
- A temporary array holds only the box around the part that's read. If a run works in parts, `cost`
  describes the first, which is the largest.
- An array of more than 2^48 pixels is refused.
- Reading in order is done a tile at a time, by the layout of the largest input. A flipped axis is
  read backward, and so is one that a shift in place moves forward along. A projection reads the same
  tile of each plane before it moves on, and a recipe with a large dark frame reads the same strip of
  a few planes. A projection along the rows reads a strip of columns from top to bottom. A
  stretched input is read again for each repeat. A filter reads each tile with the pixels around it,
  and a median along a very long axis reads it once for each byte of a pixel.
