# Reviews

## 2027-01-07, after `write_all`
Two bugs, one of memory and one of time. I saw no wrong pixel, wrong refusal or panic.

### What I tried
All of it went through the public calls, in a `stet build` on four cores, with the usual tuning.
- About 750,000 generated sets of two runs and a list of up to four writes, against a plain version
  of my own. About 1,100 of them had stacks of 1.5 to 4 million pixels, and most were small. They
  had every pixel type and layout, ties, NaN and -0, overlapping views, reductions, blurs, and
  filters up to 255 wide. Each list was also compared with its writes made in turn, for its pixels,
  position and reason, and for changing nothing when it's refused.
- About 10,000 generated recipes on 40 million pixels, with their time, and their peak memory
  against `cost`.
- Lists by time point, row, column and hot pixel on 256 × 1024 × 1024, and the gaps that README.md
  and NOTES.md name.

### Bug 1: a call can take gigabytes beyond its `cost` and the limit, and isn't refused
**Input.** `raw` is uint16, with time 64, depth 32, row 512 and column 512, in that order (1 GiB).
The pixel at address i is `i % 101`. `out` is uint16, of 64 × 28 × 504 × 504. The recipe adds up a
box of 9 × 9 × 5 from slices, and every sum fits uint16.

```stet
fn blur(x: Recipe, axis: Axis, width: Int, length: Int) -> Recipe {
  var sum = x.slice(axis, 0, length - width + 1)
  for i in 1..width { sum = sum.add(x.slice(axis, i, length - width + 1 + i)) }
  sum
}

sums = blur(blur(blur(Recipe.input("raw"), :column, 9, 512), :row, 9, 512), :depth, 5, 32)
machine.memory_limit = 1 << 20
machine.write(Recipe.input("out"), sums)
```

**Right answer.** Either the write stores nothing large, as `cost_of_write` says, or that reports
what it stores and the write is refused with `:over_limit`. Rule 7 of NOTES.md refuses a call that
needs more than the limit, and by rule 8 `cost` tells of every stored step. README.md lets the limit
leave out only tiles, the plan, and the darkest and brightest of each line, which are a few MB here.

**What it did.** `cost_of_write` gave 1 pass and 0 bytes. The write was accepted under the limit of
1 MiB, and the process's peak memory grew by **2,086 MB**, which is twice the stack. With 8 time
points it grew by 262 MB, so a long time-lapse could end the program, whatever the limit.
- `write_all` with that one entry did the same.
- `run(sums, :uint8)`, with a limit of just its result's 455 MB, has a `cost` of 0 bytes. It grew by
  2,087 MB on the way to its correct refusal, that 22591 doesn't fit.
- With boxes of 7 × 7 × 7 or 9 × 9 × 9 and 8 time points, the write grew by only 4 MB.

### Bug 2: a correction for each time point takes minutes if it divides by a flat field
**Input.** `raw` is uint16 of 12 bits, with 1,024 time points of 1024 × 1024. `flat` is one uint16
plane, with pixels from 900 to 1,099. Each time point has its own gain, so the list has this entry
for each t, where `frame` is `raw.pick(:time, t)`.

```stet
(frame, frame.multiply(Recipe.integer(1000 + t)).floor_divide(flat).convert(:uint16))
```

**Right answer.** It should take seconds at most, in proportion to the time points. Each entry
touches one plane, and lists like this are what the ticket is for. With
`flat.at_least(Recipe.integer(1))`, which changes no pixel, 256 time points take 48 ms. NOTES.md
says that such a divisor is judged on whole inputs, but nothing warns of this time.

**What it did.** It was accepted, in a time that grows with the square of the time points.

| Time points | `write_all` | A loop of `write` |
|-|-|-|
| 64 | 0.5 s | 0.5 s |
| 256 | 8.7 s | 8.6 s |
| 1,024 | **139 s** | 137 s |

The list also took a whole copy of `raw` (2.1 GB), as README.md says that it may.

### For the owner to decide
README.md or NOTES.md names each of these, so I don't count them as bugs.
1. **A list can be refused for memory though each of its writes is accepted.** The ticket says that
   the call does what those writes would do. Take 256 time points of 1024 × 1024 in uint16, and a
   limit of 256 MiB. Writing each frame minus its 3 × 3 `min_filter` onto itself works in a loop of
   `write`, with a few MB. As a list it's refused at position 126, with `write_all: it needs
   270532608 bytes`. Under the usual limit it's accepted, and copies the whole stack, so a stack of
   over 16 GiB would be refused. This is the price of the open question in NOTES.md.
2. **A filter works out the whole box around what's read.** On that stack, a 31 × 31 median of the
   first time point takes 47 ms. `m.pick(:time, 0).subtract(m.pick(:time, 255))`, where m is that
   median of `raw`, takes 12 s. So does every 64th row and column of m.
3. **A window along an axis of length 1 changes no pixel of a median or a brightest, but is slow.**
   On 64 planes with no depth, a width of 255 along depth takes 46 s for `median_filter`, and 3 s
   for `max_filter`. Along time they take 1.5 s and 0.14 s. A recipe that's written for z-stacks
   meets this when it's run on single planes.

## 2027-01-07, a second look, at long recipes
One more bug, of memory. I saw no wrong pixel or panic. The program hasn't changed since the review
above, so its two bugs are still open.

### What I tried
All of it went through the public calls, in a `stet build` on four cores, with the usual tuning.
- About 55 long recipes of the kind that a facility writes, for their time and peak memory. They
  include sigma clipping, median polish, 200 rounds of deconvolution, running means, histograms,
  unmixing, and convolutions of up to 31 × 31 and 11 × 11 × 11.
- About 108,000 generated runs and writes in place, of up to 40 steps that share their parts. Each
  matched, bit for bit, its instructions run one at a time. They had every pixel type and layout,
  integers up to 2^61, NaN and -0. About 4,500 had stacks of some 3 or 8 million pixels. Another
  5,400 were refused as they might outgrow 64 bits, and I didn't check those refusals.
- Odd shapes: 2 million time points of 3 pixels, lines of 200,000, time as the fastest axis, and
  30,000 stacks in one recipe. They had medians along the long axis, and windows of 255.
- Sums of hundreds or thousands of frames or blocks, with a correction before or after the pick.

### Bug 3: adding up aligned frames of a corrected stack takes gigabytes, with a `cost` of 0
**Input.** `raw` is uint16, with 1,000 time points of 1024 × 1024 (2.1 GB), in the usual order.
`dark` and `flat` are uint16 planes. The pixel at address i is `200 + i % 101`, `90 + i % 21` and
`900 + i % 199`. The recipe corrects the stack, and adds up its frames, undoing a slow drift.

```stet
clean = raw.subtract(dark).divide(flat)
var sum = Recipe.integer(0)
for t in 0..times {
  (down, right) = (40 * t / times, 20 * t / times)
  frame = clean.pick(:time, t)
  sum = sum.add(frame.slice(:row, down, down + 984).slice(:column, right, right + 984))
}

machine.memory_limit = 16 << 20
machine.run(sum, :float32)
```

**Right answer.** It should take its result of 4 MB and some tens of MB more, for any number of time
points. SPEC.md says that whole expressions run without large temporary arrays. If it does need
more, `cost` should say so, and the call should be refused with `:over_limit` (rules 5, 7 and 8 of
NOTES.md). README.md leaves tiles and the plan out of `cost`, but puts them at under 50 MB, or a few
hundred for two kinds of blur, and this is no blur.

**What it did.** `cost` gave 1 pass and 0 bytes, and the run was accepted under the limit of 16 MiB.
Its pixels were right, but the process's peak memory grew by nearly twice the stack. The last column
is for `frame = raw.pick(:time, t).subtract(dark).divide(flat)`, which gives the same pixels.

| Time points | `raw` | The peak grew by | If it picks first |
|-|-|-|-|
| 250 | 524 MB | 940 MB, in 0.3 s | 14 MB, in 0.03 s |
| 1,000 | 2,097 MB | **3,642 MB**, in 1.3 s | 17 MB, in 0.1 s |
| 2,000 | 4,194 MB | **7,475 MB**, in 2.8 s | 23 MB, in 0.2 s |

- It grows with the cores too. For 1,000 time points it's 941 MB on one, and 1,879 MB on two. So a
  long time-lapse or a larger server could end the program, whatever the limit.
- `write` into a float32 plane of 984 × 984 did the same: `cost_of_write` gave 0 bytes, and it took
  3,743 MB.
- It's a different case from bug 1, since a float32 result needs no passes to find out if it fits.
- Adding up the 128 × 128 blocks of `raw.subtract(Recipe.integer(100)).divide(flat)`, where both
  are planes of 16,384 × 16,384, also has a `cost` of 0 bytes, and took 2,115 MB. Planes of
  8,192 × 8,192 took 532 MB, but only 18 MB with blocks of 256 × 256.

### Too small to count
Building a recipe takes time that grows with the square of its length if the long part is the
argument, as in `mean = frame.multiply(a).add(mean.multiply(b))`. For 20,000 time points that took
23 s, and 0.04 s with the two sides swapped. README.md doesn't say which way to write it.
