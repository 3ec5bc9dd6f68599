# Notes

## Open questions about the spec
- **What is an integer result that outgrows its pixel type?** The spec doesn't say whether 16-bit
  arithmetic wraps or saturates. Either would spoil a measurement silently, so here it's exact:
  `3 - 5` is -2 whatever the pixels were, and only `convert` clamps.
- **Does dividing two channels give an integer?** Here `divide` gives a 32-bit float, and
  `floor_divide` gives an integer.
- **What is the brightest value where a ratio is 0 / 0?** That ratio is NaN, and the brightest and
  darkest values skip it, so one empty plane doesn't blank a projection.

## Rules that must always hold
1. My integer results are the ones I'd get by running each instruction by itself. None ever wraps
   around.
2. An axis is stretched only if its length is one. Any other mismatch is refused, and I'm told the
   axis's name.
3. Writing into a view that overlaps its own input gives what I'd get if I had copied the input
   first, and changes no pixel outside the view.
4. A recipe that's refused leaves my stacks as they were.
5. Slicing, transposing, broadcasting and arithmetic make no large temporary arrays.
6. My stacks are read in the order that they lie in memory, however a recipe turns them.
