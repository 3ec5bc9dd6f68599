// A pass is one nest of loops, with the code or the filter that it runs on each tile.

import ./bounds { Operator }
import ./filtering { Filtering }
import ./grid { all_loops }
import ./jobs { Job }
import ./moves { square }
import ./nest { Nest, Source }
import ./recipe { Reducer }
import ./schedule { PerSide, Schedule, side_count }
import ./stack { PixelType }
import ./totals { Grouping }

pub type Constant = integer(Int) | float(F32)

// An array that's small enough to stay in the processor's cache. Each job has its own.
pub data Register { lane: PixelType, size: Size, constant: Constant? = none }

// A stream is an address that moves with the loops. Each load has one, and these two come first.
pub const still_stream = 0
pub const target_stream = 1
pub const first_load_stream = 2

// A tile of pixels, whose first is at an offset from a stream's address.
pub data Operand { source: Source, stream: Size = still_stream, offset: Int = 0, strides: PerSide }

// How far a task goes in one direction: as far as a side of the tile and a margin, or else one
// pixel.
pub data Extent { side: Int?, margin: Int = 0 }

pub inline fn Extent.length(self, tile: PerSide) -> Size {
  if @side is some(side) { tile[side] + @margin } else { 1 }
}

// Only a move takes any strides. For the others, pixels lie side by side along the first extent.
pub type Action =
  | move
  | convert
  | round_sums(Int)   // Divides sums of floats by a count, and rounds them to 32 bits.
  | divide_sums(Int)  // The same for sums of integers.
  | test_fit          // Tests whether the target's type can hold some integers, and writes nothing.
  | note_extremes     // Notes their darkest and brightest instead.
  | combine(Operator)
  | sum(List<Int>)  // Adds up the tiles at these offsets from its operand.
  | reduce(Reducer, Grouping)

// The offset of a pixel in each cache line of the tile that a stream comes to next.
pub data Fetch { source: Source, stream: Size, offsets: List<Int> }

// An action that has one operand has it as both `a` and `b`.
pub data Task {
  action: Action,
  to: Operand,
  a: Operand,
  b: Operand,
  extents: [Extent; side_count],
  scope: Size,
  // The range of cache lines that it prefetches, counting through all the pass's fetches.
  fetches: (Size, Size) = (0, 0),
  // About how many pieces it's done in, with some of those before each.
  pieces: Size = 1,
}

// Dividing by one number for each line is done by multiplying.
pub fn Task.is_slow(self) -> Bool {
  @action is :combine(:divide | :floor_divide) and @b.strides[0] != 0
}

// How many lines the vector code has to be given at once, to transpose or to interleave them.
pub fn Task.least_band(self) -> Size {
  if @action is not :move { return 1 }
  if [@a, @to].any(operand => operand.strides[0].abs() > 4) { return square }
  if @to.strides[0].abs() == 2 { 2 } else { 1 }
}

pub type Statement =
  | task(Task)
  // Advances a counter, and goes back so many statements unless it's at its end.
  | repeat(Size, Size)

// What one call of the vector code takes in a core's scripts, of which it has one for each size of
// tile.
const call_bytes = 1024

pub data Code {
  // These run before the first tile of the lines that are folded, and after the last.
  opening: List<Statement> = [],
  closing: List<Statement> = [],
  body: List<Statement>,
  registers: List<Register>,
  fetches: List<Fetch> = [],
}

// About what a core takes for tiles of this size: its registers, and the calls for each layer of a
// task after the first. Layers that have a margin aren't counted, since fewer would mean more work.
pub fn Code.tile_bytes(self, tile: PerSide) -> Size {
  layers = @body.sum(statement => {
    if statement is :task(Task { extents, .. }) and extents[2].margin == 0 {
      extents[2].length(tile) - 1
    } else {
      0
    }
  })

  @registers.sum(register => register.bytes()) + layers * call_bytes
}

// How far its tasks go beyond each side of a tile, on average.
pub fn Code.mean_margins(self) -> [F64; side_count] {
  var means = [0.0; side_count]
  for statement in @body {
    :task(task) = statement else continue
    for extent in task.extents {
      if extent.side is some(side) { means[side] += F64(extent.margin) / F64(@body.size) }
    }
  }

  means
}

pub fn Register.bytes(self) -> Int { @size * @lane.bytes }

// How a pass works out each tile.
pub type Method = code(Code) | filter(Filtering)

pub data Pass { nest: Nest, loops: Schedule, jobs: List<Job>, method: Method }

// Whether it gives integers that might not fit its target.
pub fn Pass.tests_fit(self) -> Bool { @method is :code(code) and code.fit_test() is not none }

// The statement that tests whether the values fit. Only those that store them follow it.
fn Code.fit_test(self) -> Size? {
  @body.find_last_where(statement => statement is :task(task) and task.action is :test_fit)
}

// The same pass, but it finds the extremes of the values that it would test, and has no target.
// What it would read from that, it reads from the stack at position `written`.
pub fn Pass.for_extremes(self, written: Size?) -> Pass {
  var pass = copy self
  if edit pass.method is :code(code) {
    code.body.truncate((code.fit_test() else panic("its values might not fit")) + 1)
    if edit code.body.last() is some(:task(test)) { test.action = :note_extremes }
    if written is some(stack) { read_target_from(stack, edit code, edit pass.nest) }
  }

  // Values that are stretched along a loop only have to be seen once.
  for i in all_loops {
    if @nest.loads.any(load => load.access.strides[i] != 0) { continue }
    for edit job in pass.jobs {
      job.blocks.retain(block => block.from[i] == 0)
      for edit block in job.blocks { block.to[i] = 1 }
    }
  }

  pass
}

fn read_target_from(stack: Size, edit code: Code, edit nest: Nest) {
  for edit load in nest.loads {
    if load.source is :target { load.source = :stack(stack) }
  }

  for edit statement in code.body {
    if edit statement is :task(task) and task.a.source is :target { task.a.source = :stack(stack) }
  }

  for edit fetch in code.fetches {
    if fetch.source is :target and fetch.stream != target_stream { fetch.source = :stack(stack) }
  }
}

// The numbers of the temporary arrays that it reads.
pub fn Pass.temporaries(self) -> List<Size> {
  @nest.loads.filter_map(load => if load.source is :temporary(number) {
    some(number)
  } else {
    none
  })
}
