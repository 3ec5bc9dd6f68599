# Reviews

## 2027-01-07, after `write_all`
Two bugs, one of memory and one of time. I saw no wrong pixel, wrong refusal or panic.

### What I tried
All of it went through the public calls, in a `stet build` on four cores, with the usual tuning.
- About 750,000 generated sets of two runs and a list of up to four writes, against a plain version
  of my own. About 1,100 of them had stacks of 1.5 to 4 million pixels, and most were small. They
  had every pixel type and layout, ties, NaN and -0, overlapping views, reductions, blurs, and
  filters up to 255 wide. Each list was also compared with its writes made in turn, for its pixels,
  position and reason, and for changing nothing when it's refused.
- About 10,000 generated recipes on 40 million pixels, with their time, and their peak memory
  against `cost`.
- Lists by time point, row, column and hot pixel on 256 × 1024 × 1024, and the gaps that README.md
  and NOTES.md name.

### Bug 1: a call can take gigabytes beyond its `cost` and the limit, and isn't refused
**Input.** `raw` is uint16, with time 64, depth 32, row 512 and column 512, in that order (1 GiB).
The pixel at address i is `i % 101`. `out` is uint16, of 64 × 28 × 504 × 504. The recipe adds up a
box of 9 × 9 × 5 from slices, and every sum fits uint16.

```stet
fn blur(x: Recipe, axis: Axis, width: Int, length: Int) -> Recipe {
  var sum = x.slice(axis, 0, length - width + 1)
  for i in 1..width { sum = sum.add(x.slice(axis, i, length - width + 1 + i)) }
  sum
}

sums = blur(blur(blur(Recipe.input("raw"), :column, 9, 512), :row, 9, 512), :depth, 5, 32)
machine.memory_limit = 1 << 20
machine.write(Recipe.input("out"), sums)
```

**Right answer.** Either the write stores nothing large, as `cost_of_write` says, or that reports
what it stores and the write is refused with `:over_limit`. Rule 7 of NOTES.md refuses a call that
needs more than the limit, and by rule 8 `cost` tells of every stored step. README.md lets the limit
leave out only tiles, the plan, and the darkest and brightest of each line, which are a few MB here.

**What it did.** `cost_of_write` gave 1 pass and 0 bytes. The write was accepted under the limit of
1 MiB, and the process's peak memory grew by **2,086 MB**, which is twice the stack. With 8 time
points it grew by 262 MB, so a long time-lapse could end the program, whatever the limit.
- `write_all` with that one entry did the same.
- `run(sums, :uint8)`, with a limit of just its result's 455 MB, has a `cost` of 0 bytes. It grew by
  2,087 MB on the way to its correct refusal, that 22591 doesn't fit.
- With boxes of 7 × 7 × 7 or 9 × 9 × 9 and 8 time points, the write grew by only 4 MB.

### Bug 2: a correction for each time point takes minutes if it divides by a flat field
**Input.** `raw` is uint16 of 12 bits, with 1,024 time points of 1024 × 1024. `flat` is one uint16
plane, with pixels from 900 to 1,099. Each time point has its own gain, so the list has this entry
for each t, where `frame` is `raw.pick(:time, t)`.

```stet
(frame, frame.multiply(Recipe.integer(1000 + t)).floor_divide(flat).convert(:uint16))
```

**Right answer.** It should take seconds at most, in proportion to the time points. Each entry
touches one plane, and lists like this are what the ticket is for. With
`flat.at_least(Recipe.integer(1))`, which changes no pixel, 256 time points take 48 ms. NOTES.md
says that such a divisor is judged on whole inputs, but nothing warns of this time.

**What it did.** It was accepted, in a time that grows with the square of the time points.

| Time points | `write_all` | A loop of `write` |
|-|-|-|
| 64 | 0.5 s | 0.5 s |
| 256 | 8.7 s | 8.6 s |
| 1,024 | **139 s** | 137 s |

The list also took a whole copy of `raw` (2.1 GB), as README.md says that it may.

### For the owner to decide
README.md or NOTES.md names each of these, so I don't count them as bugs.
1. **A list can be refused for memory though each of its writes is accepted.** The ticket says that
   the call does what those writes would do. Take 256 time points of 1024 × 1024 in uint16, and a
   limit of 256 MiB. Writing each frame minus its 3 × 3 `min_filter` onto itself works in a loop of
   `write`, with a few MB. As a list it's refused at position 126, with `write_all: it needs
   270532608 bytes`. Under the usual limit it's accepted, and copies the whole stack, so a stack of
   over 16 GiB would be refused. This is the price of the open question in NOTES.md.
2. **A filter works out the whole box around what's read.** On that stack, a 31 × 31 median of the
   first time point takes 47 ms. `m.pick(:time, 0).subtract(m.pick(:time, 255))`, where m is that
   median of `raw`, takes 12 s. So does every 64th row and column of m.
3. **A window along an axis of length 1 changes no pixel of a median or a brightest, but is slow.**
   On 64 planes with no depth, a width of 255 along depth takes 46 s for `median_filter`, and 3 s
   for `max_filter`. Along time they take 1.5 s and 0.14 s. A recipe that's written for z-stacks
   meets this when it's run on single planes.
