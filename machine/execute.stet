// Runs a pass, a tile at a time, on all cores.

import parallel
import ./arithmetic { Layout, combine, sum }
import ./jobs { Block, Job }
import ./lane { Lane }
import ./moves { move }
import ./nest { PerLoop, Source }
import ./pass {
  Action, Constant, Fetch, Operand, Pass, Register, Step, Task, first_load_stream, target_stream,
}
import ./pixel { Pixel, convert, fits }
import ./schedule { PerSide }
import ./shape { axis_count }
import ./stack { Pixels, Stack }
import ./totals { Reduction, reduce, round_sums }
import ./window { Area, Window }

// The arrays that a pass can read, apart from its target.
pub data Memory { stacks: [Stack], temporaries: [Pixels] }

// One job's state.
type Worker {
  pass: read Pass,
  memory: Memory,
  // The address in the target at which the job's stretch begins.
  base: Int,
  registers: List<Pixels>,
  // The lengths of this tile's sides, and each stream's address at its first pixel.
  tile: PerSide = [0, 0, 0],
  addresses: List<Int>,
  // Each stream's address in the next tile.
  upcoming: List<Int>,
  // How far each reduction's loop has come.
  counters: List<Int>,
  all_fit: Bool = true,
}

// Returns false, and leaves the target unfinished, if an integer doesn't fit its pixel type.
pub fn execute(pass: Pass, memory: Memory, edit target: Pixels) -> Bool {
  match edit target {
    :uint8(items) => run_jobs(pass, memory, edit items)
    :uint16(items) => run_jobs(pass, memory, edit items)
    :int32(items) => run_jobs(pass, memory, edit items)
    :int64(items) => run_jobs(pass, memory, edit items)
    :float32(items) => run_jobs(pass, memory, edit items)
  }
}

fn run_jobs<T: Lane>(pass: Pass, memory: Memory, edit target: [T]) -> Bool {
  jobs = pass.jobs
  bounds = jobs.map(job => job.start) + [jobs[jobs.size - 1].end]
  fits = parallel.map_parts(
    edit target,
    bounds,
    (k, edit stretch) => run_job(jobs[k], pass, memory, edit stretch),
  )

  fits.all(fit => fit)
}

fn run_job<T: Lane>(job: Job, pass: Pass, memory: Memory, edit stretch: [T]) -> Bool {
  var worker = Worker {
    pass,
    memory,
    base: job.start,
    registers: pass.code.registers.map(register => new_register(register)),
    addresses: List.filled(first_load_stream + pass.nest.loads.size, 0),
    upcoming: List.filled(first_load_stream + pass.nest.loads.size, 0),
    counters: List.filled(pass.nest.lengths.size, 0),
  }

  for block in job.blocks {
    if pass.loops.strips is some(strips) {
      for strip in block.cut(strips.along, strips.length) { worker.run_block(strip, edit stretch) }
    } else {
      worker.run_block(block, edit stretch)
    }
  }

  worker.all_fit
}

fn new_register(register: Register) -> Pixels {
  constant = register.constant else :integer(0)
  match register.lane {
    :uint8 => :uint8(filled(register.size, constant))
    :uint16 => :uint16(filled(register.size, constant))
    :int32 => :int32(filled(register.size, constant))
    :int64 => :int64(filled(register.size, constant))
    :float32 => :float32(filled(register.size, constant))
  }
}

fn filled<T: Pixel>(size: Size, constant: Constant) -> List<T> {
  List.filled(size, match constant {
    :integer(n) => T.of_int64(n)
    :float(x) => T.of_float32(x)
  })
}

fn Worker.run_block<T: Lane>(edit self, block: Block, edit stretch: [T]) {
  Pass { code, loops, .. } = @pass
  across = loops.sides[0]
  var corner = loops.first_tile(block.from, block.to)
  @look_ahead(corner)
  while @all_fit {
    for side, i in loops.sides { @tile[side] = min(loops.extents[i], block.to[i] - corner[i]) }
    swap(edit @addresses, edit @upcoming)
    next = loops.next_tile(corner, block.from, block.to)
    @look_ahead(next else corner)

    if corner[across] == 0 { @run_code(code.opening, edit stretch) }
    @run_code(code.body, edit stretch)
    if corner[across] + @tile[0] == block.to[across] { @run_code(code.closing, edit stretch) }
    corner = next else return
  }
}

fn Worker.look_ahead(edit self, corner: PerLoop) {
  nest = @pass.nest
  @upcoming[target_stream] = nest.target.address(corner) - @base
  for i, load in nest.loads {
    base = if load.source is :target { @base } else { 0 }
    @upcoming[first_load_stream + i] = load.access.address(corner) - base
  }
}

fn Worker.run_code<T: Lane>(edit self, code: [Step], edit stretch: [T]) {
  var next = 0
  while code.get(next) is some(step) {
    next += 1
    match step {
      :task(task) => @run_task(task, edit stretch)
      :repeat(counter, body_size) => if @repeats(counter) { next -= body_size + 1 }
    }
  }
}

// Takes a step of a reduction's loop. At its end, it goes back to the start and returns false.
fn Worker.repeats(edit self, counter: Size) -> Bool {
  nest = @pass.nest
  is_done = @counters[counter] + 1 == nest.lengths[counter]
  steps = if is_done { -@counters[counter] } else { 1 }
  @counters[counter] += steps
  for i, load in nest.loads {
    @addresses[first_load_stream + i] += steps * load.access.strides[counter]
  }

  not is_done
}

fn Worker.run_task<T: Lane>(edit self, task: Task, edit stretch: [T]) {
  Task { a, b, to, extents, pace, .. } = task
  (width, height) = (extents[0].length(@tile), extents[1].length(@tile))
  var fetched = pace.from
  for layer in 0..extents[2].length(@tile) {
    var top = 0
    while top < height {
      end = min(fetched + pace.per_band, pace.to)
      for fetch in @pass.code.fetches[fetched..end] { @fetch(fetch, stretch) }
      fetched = end

      layout = Layout {
        a: @window(a, layer, top),
        b: @window(b, layer, top),
        to: @window(to, layer, top),
        area: Area { width, height: min(pace.band, height - top) },
      }

      @perform(task, flattened(layout), edit stretch)
      top += pace.band
    }
  }
}

fn Worker.fetch<T: Plain>(self, fetch: Fetch, stretch: [T]) {
  start = @next_address(fetch.stream)
  if fetch.source is :target { return prefetch(stretch, start, fetch.offsets) }
  match @pixels(fetch.source) {
    :uint8(items) => prefetch(items, start, fetch.offsets)
    :uint16(items) => prefetch(items, start, fetch.offsets)
    :int32(items) => prefetch(items, start, fetch.offsets)
    :int64(items) => prefetch(items, start, fetch.offsets)
    :float32(items) => prefetch(items, start, fetch.offsets)
  }
}

inline fn prefetch<T: Plain>(items: [T], start: Int, offsets: [Int]) {
  for offset in offsets { items.prefetch(start + offset) }
}

// Where a stream goes next: a step along the innermost reduction that has one left, or else to the
// next tile.
inline fn Worker.next_address(self, stream: Size) -> Int {
  nest = @pass.nest
  if stream == target_stream or nest.lengths.size == axis_count { return @upcoming[stream] }
  var address = @addresses[stream]
  strides = nest.loads[stream - first_load_stream].access.strides
  for counter in reverse axis_count..strides.size {
    if strides[counter] == 0 { continue }
    if @counters[counter] + 1 < nest.lengths[counter] { return address + strides[counter] }
    address -= @counters[counter] * strides[counter]
  }

  @upcoming[stream]
}

inline fn Worker.window(self, operand: Operand, layer: Int, top: Int) -> Window {
  strides = operand.strides
  start = @addresses[operand.stream] + operand.offset + layer * strides[2] + top * strides[1]
  Window { start, across: strides[0], down: strides[1] }
}

// Lines that lie end to end in every operand are one long line.
inline fn flattened(layout: Layout) -> Layout {
  Layout { a, b, to, area } = layout
  if area.height == 1 or [a, b, to].any(window => window.down != window.across * area.width) {
    return layout
  }

  Layout { ..layout, area: Area { width: area.width * area.height, height: 1 } }
}

inline fn Worker.perform<T: Lane>(edit self, task: Task, layout: Layout, edit stretch: [T]) {
  if task.action is :test_fit {
    if not fits<T>(@pixels(task.a.source), layout.a, layout.area) { @all_fit = false }
    return
  }

  :register(number) = task.to.source else return @compute(task, layout, edit stretch)

  // The register is taken out, so that the others can be read while it's written.
  var out = replace(edit @registers[number], :uint8([]))
  if task.action is :reduce(reducer, grouping) {
    reduction = Reduction { reducer, grouping, from: layout.a, to: layout.to, area: layout.area }
    reduce(@pixels(task.a.source), edit out, reduction)
  } else if task.a.source is :target {
    T.edit_items(
      edit out,
      (edit items) => move(stretch, layout.a, edit items, layout.to, layout.area),
    )
  } else {
    match edit out {
      :uint8(items) => @compute(task, layout, edit items)
      :uint16(items) => @compute(task, layout, edit items)
      :int32(items) => @compute(task, layout, edit items)
      :int64(items) => @compute(task, layout, edit items)
      :float32(items) => @compute(task, layout, edit items)
    }
  }

  @registers[number] = out
}

fn Worker.compute<T: Lane>(self, task: Task, layout: Layout, edit out: [T]) {
  a = @pixels(task.a.source)
  match task.action {
    :move => move(T.items(a), layout.a, edit out, layout.to, layout.area)
    :convert => convert(a, layout.a, edit out, layout.to, layout.area)
    :round_sums => round_sums(Int.items(a), layout.a, edit out, layout.to, layout.area)
    :combine(operator) => combine(operator, a, @pixels(task.b.source), edit out, layout)
    :sum(offsets) => sum(a, offsets, edit out, layout)
    :reduce(_, _) | :test_fit => panic("these give no pixels")
  }
}

inline fn Worker.pixels(self, source: Source) -> read Pixels {
  match source {
    :register(number) => @registers[number]
    :stack(position) => @memory.stacks[position].storage
    :temporary(number) => @memory.temporaries[number]
    :target => panic("the target is copied to a register before it's read")
  }
}
