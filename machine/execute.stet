// Runs a pass, a tile at a time, on all cores.

import parallel
import ./jobs { Block, Job, jobs_of }
import ./pass { Access, Fold, Pass, Step }
import ./registers { Registers }
import ./schedule { Schedule, schedule }
import ./stack { Pixels, Stack }
import ./tiles { Pixel, Window, load }
import ./tuning { Tuning }

// The arrays that a pass can read, apart from its target.
pub data Memory { stacks: [Stack], temporaries: read Map<Size, Stack> }

// One job's state.
type Worker {
  pass: read Pass,
  loops: Schedule,
  memory: Memory,
  // The address in the target at which the job's stretch begins.
  base: Int,
  registers: Registers,
  // The tile that's being worked on. The counters are those of its first pixel.
  counters: List<Int>,
  width: Size,
  height: Size,
}

pub fn execute(pass: Pass, memory: Memory, edit target: Pixels, tuning: Tuning) {
  loops = schedule(pass, tuning)
  jobs = jobs_of(pass, loops, tuning)
  match edit target {
    :uint8(items) => run_jobs(jobs, pass, loops, memory, edit items)
    :uint16(items) => run_jobs(jobs, pass, loops, memory, edit items)
    :int32(items) => run_jobs(jobs, pass, loops, memory, edit items)
    :int64(items) => run_jobs(jobs, pass, loops, memory, edit items)
    :float32(items) => run_jobs(jobs, pass, loops, memory, edit items)
  }
}

fn run_jobs<T: Pixel>(jobs: [Job], pass: Pass, loops: Schedule, memory: Memory, edit target: [T]) {
  bounds = jobs.map(job => job.start) + [jobs[jobs.size - 1].end]
  parallel.parts(
    edit target,
    bounds,
    (k, edit stretch) => run_job(jobs[k], pass, loops, memory, edit stretch),
  )
}

fn run_job<T: Pixel>(job: Job, pass: Pass, loops: Schedule, memory: Memory, edit stretch: [T]) {
  (width, height) = (loops.extents[loops.across], loops.extents[loops.down])
  var worker = Worker {
    pass,
    loops,
    memory,
    base: job.start,
    registers: Registers(pass.register_counts, width * height),
    counters: List.filled(pass.lengths.size, 0),
    width,
    height,
  }

  worker.run_code(pass.code[..pass.entry], stretch)
  for block in job.blocks { worker.run_block(block, edit stretch) }
}

fn Worker.run_block<T: Pixel>(edit self, block: Block, edit stretch: [T]) {
  Schedule { across, down, extents, .. } = @loops
  code = @pass.code[@pass.entry..]
  @counters[..block.from.size].copy_from(block.from)
  loop {
    @width = min(extents[across], block.to[across] - @counters[across])
    @height = min(extents[down], block.to[down] - @counters[down])
    @run_code(code, stretch)
    window = @window(@pass.target, @base)
    if @pass.fold is some(fold) {
      if @fold(fold) {
        totals = Window { ..window, across: window.down, width: window.height, height: 1 }
        T.store(edit stretch, totals, @registers, fold.stored.number)
      }
    } else {
      T.store(edit stretch, window, @registers, @pass.result.number)
    }

    if not @advance(block) { return }
  }
}

fn Worker.run_code<T: Pixel>(edit self, code: [Step], stretch: [T]) {
  size = @width * @height
  var next = 0
  while code.get(next) is some(step) {
    next += 1
    match step {
      :load(to, position) => @load(position, to.number, stretch)
      :fill(to, constant) => @registers.fill(to, constant, size)
      :combine(to, operator, a, b) => @registers.combine(operator, to, a.number, b.number, size)
      :cast(to, from) => @registers.cast(to, from, size)
      :repeat(counter, body_size) => {
        @counters[counter] += 1
        if @counters[counter] < @pass.lengths[counter] {
          next -= body_size + 1
        } else {
          @counters[counter] = 0
        }
      }
    }
  }
}

fn Worker.load<T: Pixel>(edit self, position: Size, to: Size, stretch: [T]) {
  source = @pass.loads[position].source
  window = @window(@pass.loads[position].access, if source is :target { @base } else { 0 })
  match source {
    :stack(stack) => load(@memory.stacks[stack].storage, window, edit @registers, to)
    :temporary(node) => {
      array = @memory.temporaries.get(node) else panic("an earlier pass stored it")
      load(array.storage, window, edit @registers, to)
    }
    :target => T.load(stretch, window, edit @registers, to)
  }
}

// Returns true once the tile's lines have been folded to their ends. The loop that's folded is the
// innermost, so the tiles of those lines come one after another.
fn Worker.fold(edit self, fold: Fold) -> Bool {
  done = @counters[fold.along]
  if done == 0 { @registers.fill(fold.totals, fold.start, @height) }
  @registers.fold(fold.operator, fold.totals, @pass.result.number, @width, @height)
  if done + @width < @loops.lengths[fold.along] { return false }
  if fold.stored != fold.totals { @registers.cast(fold.stored, fold.totals, @height) }
  true
}

fn Worker.window(self, access: Access, base: Int) -> Window {
  Window {
    start: access.address(@counters) - base,
    across: access.strides[@loops.across],
    down: access.strides[@loops.down],
    width: @width,
    height: @height,
  }
}

// Moves to the block's next tile. Returns false if there isn't one.
fn Worker.advance(edit self, block: Block) -> Bool {
  for i in reverse @loops.order {
    @counters[i] += @loops.extents[i]
    if @counters[i] < block.to[i] { return true }
    @counters[i] = block.from[i]
  }

  false
}
