# Notes

## Open questions about the spec
- **Does rule 14 cover the plan of a recipe that has a term for each time point?** I took it not to.
  The plan grows with the recipe, as the recipe itself does, by a few KB for each view. It doesn't
  grow with the pixels that those views read.

## Rules that must always hold
1. My integer results are the ones I'd get by running each instruction by itself. None ever wraps
   around.
2. An axis is stretched only if its length is one. Any other mismatch is refused, and I'm told the
   axis's name.
3. Writing into a view that overlaps its own input gives what I'd get if I had copied the input
   first, and changes no pixel outside the view.
4. A recipe that's refused leaves my stacks as they were. So does a list of writes, whichever of
   them is refused.
5. Slicing, transposing and broadcasting make no large temporary arrays. Nor does arithmetic, except
   for a step that's read through so many views that one pass would cost far more time or memory,
   or one that goes into a filter or a median.
6. My stacks are read in the order that they lie in memory, however a recipe turns them.
7. A call that needs more than my machine's limit is refused, and leaves my stacks as they were.
8. Whether a step is stored never changes a pixel, even in a write that overlaps its input, and
   `cost` tells me of every step that is.
9. A filtered pixel depends only on the pixels of its own window. It's the same however the stack
   lies in memory, and whichever part of the result I take afterward.
10. Filtering a stack onto itself gives what I'd get if I had copied it first, and changes no pixel
    outside the view.
11. A filter's integers are exact, and never wrap around.
12. Each write of a list sees the pixels that the writes before it left.
13. A list of writes changes no pixel outside its views.
14. Apart from the darkest and brightest of each line, the working memory that a call's cost leaves
    out doesn't grow with the size of my stacks.

## Other rules that a user would notice
- Every axis has at least one pixel, so an empty stack or slice is refused.
- A position counts from 0. One that's negative or past the end is refused, and never clipped.
- A slice's step is 1 or more. `flip` reverses an axis.
- `floor_divide` takes only integers, rounds down, and is refused unless the divisor is sure to be 1
  or more. `at_least(Recipe.integer(1))` makes it so.
- Whether a recipe might outgrow 64 bits, or divide by less than 1, is judged from the darkest and
  brightest pixel of each whole input. So it can be refused though no one pixel would go wrong.
- `divide` by zero gives an infinity, or NaN for 0 / 0. `convert` takes an infinity to the end of an
  integer type, NaN to 0, and a half to its even neighbor.
- Floats are summed in the order of their axis, in 64 bits, so no result depends on a stack's layout
  or on the number of cores.
- If a window has both 0 and -0, a median counts -0 as the darker. The darkest and the brightest are
  whichever comes first, in the order time, depth, color, row, column.
- A filter may list no axes, or only widths of 1. It then changes no pixel, though a mean still gives
  floats, and it still can't be the view that's written into.
- A write stretches the recipe to fit the view, and never the view. A broadcast view can't be written.
- A list of writes is refused at the first write that would be, though a later one is plainly wrong.
- A list's copies count toward the limit, so it can be refused though each of its writes would fit.
- An array of more than 2^48 pixels is refused.
- Reading in order is done a tile at a time, by the layout of the largest input. A flipped axis is
  read backward, and so is one that a shift in place moves forward along. A projection reads the same
  tile of each plane before it moves on, and a recipe with a large dark frame reads the same strip of
  a few planes. A projection along the rows reads a strip of columns from top to bottom. A
  stretched input is read again for each repeat. A filter reads each tile with the pixels around it,
  and a median along a very long axis reads it once for each byte of a pixel.
