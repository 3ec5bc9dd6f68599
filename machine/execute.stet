// Runs a pass, a tile at a time, on all cores.

import parallel
import ./arithmetic { Layout, combine, sum }
import ./bounds { Bounds }
import ./conversions { convert, extremes_of, fits }
import ./grid { Grid, Loop }
import ./jobs { Block, Job, even_groups }
import ./lane { Lane }
import ./moves { move }
import ./nest { PerLoop, Source }
import ./pass { Code, Constant, Fetch, Pass, Register, Task, first_load_stream, target_stream }
import ./pixel { Pixel }
import ./schedule { Strips, side_count }
import ./script { Call, Cue, Script }
import ./shape { axis_count }
import ./stack { Pixels, Stack }
import ./totals { Reduction, divide_sums, reduce, round_sums }

// The arrays that a pass can read, apart from its target.
pub data Memory { stacks: [Stack], temporaries: [Pixels] }

// One job's state.
type Worker {
  pass: read Pass,
  memory: Memory,
  // The address in the target at which the job's stretch begins.
  base: Int,
  registers: List<Pixels>,
  // Each stream's address at this tile's first pixel.
  addresses: List<Int>,
  // Each stream's address in the next tile.
  upcoming: List<Int>,
  // How far each reduction's loop has come.
  counters: List<Int>,
  all_fit: Bool = true,
  extremes: Bounds? = none,
}

// Returns false, and leaves the target unfinished, if an integer doesn't fit its pixel type.
pub fn execute(pass: Pass, memory: Memory, edit target: Pixels) -> Bool {
  match edit target {
    :uint8(items) => run_jobs(pass.jobs, 0, pass, memory, edit items)
    :uint16(items) => run_jobs(pass.jobs, 0, pass, memory, edit items)
    :int32(items) => run_jobs(pass.jobs, 0, pass, memory, edit items)
    :int64(items) => run_jobs(pass.jobs, 0, pass, memory, edit items)
    :float32(items) => run_jobs(pass.jobs, 0, pass, memory, edit items)
  }
}

// Runs a pass from `Pass.for_extremes`, and returns its darkest and brightest value.
pub fn find_extremes(pass: Pass, memory: Memory) -> Bounds {
  :code(code) = pass.method else panic("a filter's array is sure to hold its values")
  by_job = parallel.map(pass.jobs, job => {
    var nowhere = List<u8>()
    run_code(code, job, pass, memory, edit nowhere).1
  })

  var all: Bounds? = none
  for extremes in by_job { all = extremes?.joined(all) else all }
  all else panic("a pass has a pixel")
}

// `base` is the address at which the items begin. Even chunks keep more cores busy than uneven
// parts do, so those come first.
fn run_jobs<T: Lane>(jobs: [Job], base: Int, pass: Pass, memory: Memory, edit items: [T]) -> Bool {
  decreases jobs.size

  start = jobs[0].start
  edit target = items[start - base..jobs[jobs.size - 1].end - base]
  if jobs.size == 1 { return run_job(jobs[0], pass, memory, edit target) }

  (group, spacing) = even_groups(jobs) else {
    bounds = jobs.map(job => job.start - start) + [target.size]
    return parallel
      .map_parts(
        edit target,
        bounds,
        (k, edit stretch) => run_job(jobs[k], pass, memory, edit stretch),
      )
      .all(fit => fit)
  }

  var fits = List.filled(jobs.size.ceil_div(group), true)
  parallel.each_index(fits.size, k => {
    edit stretch = target.chunk_up_to(k, spacing)

    // allow(deep-input): a group has fewer jobs than the whole, and a pass has some dozens.
    fits[k] = run_jobs(jobs.chunk_up_to(k, group), start + k * spacing, pass, memory, edit stretch)
  })

  fits.all(fit => fit)
}

fn run_job<T: Lane>(job: Job, pass: Pass, memory: Memory, edit stretch: [T]) -> Bool {
  match pass.method {
    :code(code) => run_code(code, job, pass, memory, edit stretch).0
    :filter(filtering) => {
      filtering.run(job, pass, memory.pixels(pass.nest.loads[0].source), edit stretch)
      true
    }
  }
}

// Returns whether the values that it tested fit, and the extremes of those that it noted.
fn run_code<T: Lane>(
  code: Code,
  job: Job,
  pass: Pass,
  memory: Memory,
  edit stretch: [T],
) -> (Bool, Bounds?) {
  var worker = Worker {
    pass,
    memory,
    base: job.start,
    registers: code.registers.map(register => new_register(register)),
    addresses: List.filled(first_load_stream + pass.nest.loads.size, 0),
    upcoming: List.filled(first_load_stream + pass.nest.loads.size, 0),
    counters: List.filled(pass.nest.lengths.size, 0),
  }

  var scripts = List<Script>()
  for block in job.blocks {
    strips = if pass.loops.strips is some(Strips { along, length }) {
      block.cut(along, length)
    } else {
      [block]
    }

    for strip in strips {
      worker.run_block(strip, pass, code, edit scripts, edit stretch)
    }
  }

  (worker.all_fit, worker.extremes)
}

fn new_register(register: Register) -> Pixels {
  constant = register.constant else :integer(0)
  match register.lane {
    :uint8 => :uint8(filled(register.size, constant))
    :uint16 => :uint16(filled(register.size, constant))
    :int32 => :int32(filled(register.size, constant))
    :int64 => :int64(filled(register.size, constant))
    :float32 => :float32(filled(register.size, constant))
  }
}

fn filled<T: Pixel>(size: Size, constant: Constant) -> List<T> {
  List.filled(size, match constant {
    :integer(n) => T.of_int64(n)
    :float(x) => T.of_float32(x)
  })
}

// Tiles at the block's edges are smaller, so there's a script for each size that has come up.
fn Worker.run_block<T: Lane>(
  edit self,
  block: Block,
  pass: Pass,
  code: Code,
  edit scripts: List<Script>,
  edit stretch: [T],
) {
  from code

  tiles = block.tiles(pass.loops)
  inner = tiles.innermost()
  var corner = tiles.first(), tile = [0; side_count]
  @look_ahead(corner)
  while @all_fit {
    invariant tiles.is_cell(corner)
    decreases (
      tiles.left(corner, 0),
      tiles.left(corner, 1),
      tiles.left(corner, 2),
      tiles.left(corner, 3),
      tiles.left(corner, 4),
    )

    for side, i in pass.loops.sides { tile[side] = tiles.length(corner, i) }
    known = scripts.find_where(script => script.tile == tile)
    if known is none { scripts.push(Script(code, tile)) }
    script = scripts[known else scripts.size - 1]
    (is_first, is_last) = if pass.nest.fold is some(fold) {
      (corner[fold] == 0, corner[fold] + tiles.extents[fold] >= block.to[fold])
    } else {
      (false, false)
    }

    swap(edit @addresses, edit @upcoming)
    next = @look_past(corner, tiles, inner)
    if is_first { @follow(script.opening, edit stretch) }
    @follow(script.body, edit stretch)
    if is_last { @follow(script.closing, edit stretch) }
    corner = next else return
  }
}

// Returns the next tile, and notes where each stream is in it.
inline fn Worker.look_past(edit self, corner: PerLoop, tiles: Grid, inner: Loop) -> PerLoop? {
  proved require tiles.is_cell(corner) and tiles.is_innermost(inner)
  claim tiles.is_next(corner, result)

  if tiles.next_along(inner, corner) is some(next) {
    @look_along(inner, tiles.stride(inner))
    return next
  }

  next = try tiles.next(corner)
  @look_ahead(next)
  next
}

// The next tile is so many steps along one loop.
inline fn Worker.look_along(edit self, counter: Size, steps: Int) {
  nest = @pass.nest
  @upcoming[target_stream] = @addresses[target_stream] + steps * nest.target.strides[counter]
  for i, load in nest.loads {
    @upcoming[first_load_stream + i] =
      @addresses[first_load_stream + i] + steps * load.access.strides[counter]
  }
}

fn Worker.look_ahead(edit self, corner: PerLoop) {
  nest = @pass.nest
  @upcoming[target_stream] = nest.target.address(corner) - @base
  for i, load in nest.loads {
    base = if load.source is :target { @base } else { 0 }
    @upcoming[first_load_stream + i] = load.access.address(corner) - base
  }
}

fn Worker.follow<T: Lane>(edit self, cues: [Cue], edit stretch: [T]) {
  var next: Size = 0
  while cues.get(next) is some(cue) {
    next += 1
    match cue {
      :call(Call { task, layout }) => {
        var placed = layout
        placed.a.start += @addresses[task.a.stream]
        placed.b.start += @addresses[task.b.stream]
        placed.to.start += @addresses[task.to.stream]
        @perform(task, placed, edit stretch)
      }
      :fetch(fetch, offsets) => @fetch(fetch, offsets, stretch)
      :repeat(counter, body_size) => if @repeats(counter) { next -= body_size + 1 }
    }
  }
}

// Takes a step of a reduction's loop. At its end, it goes back to the start and returns false.
fn Worker.repeats(edit self, counter: Size) -> Bool {
  nest = @pass.nest
  is_done = @counters[counter] + 1 == nest.lengths[counter]
  steps = if is_done { -@counters[counter] } else { 1 }
  @counters[counter] += steps
  for i, load in nest.loads {
    @addresses[first_load_stream + i] += steps * load.access.strides[counter]
  }

  not is_done
}

inline fn Worker.fetch<T: Plain>(self, fetch: Fetch, offsets: [Int], stretch: [T]) {
  start = @next_address(fetch.stream)
  if fetch.source is :target { return prefetch(stretch, start, offsets) }
  match @pixels(fetch.source) {
    :uint8(items) => prefetch(items, start, offsets)
    :uint16(items) => prefetch(items, start, offsets)
    :int32(items) => prefetch(items, start, offsets)
    :int64(items) => prefetch(items, start, offsets)
    :float32(items) => prefetch(items, start, offsets)
  }
}

inline fn prefetch<T: Plain>(items: [T], start: Int, offsets: [Int]) {
  for offset in offsets { items.prefetch(start + offset) }
}

// Where a stream goes next: a step along the innermost reduction that has one left, or else to the
// next tile.
inline fn Worker.next_address(self, stream: Size) -> Int {
  nest = @pass.nest
  if stream == target_stream or nest.lengths.size == axis_count { return @upcoming[stream] }
  var address = @addresses[stream]
  strides = nest.loads[stream - first_load_stream].access.strides
  for counter in reverse axis_count..strides.size {
    if strides[counter] == 0 { continue }
    if @counters[counter] + 1 < nest.lengths[counter] { return address + strides[counter] }
    address -= @counters[counter] * strides[counter]
  }

  @upcoming[stream]
}

inline fn Worker.perform<T: Lane>(edit self, task: Task, layout: Layout, edit stretch: [T]) {
  if task.action is :test_fit {
    if not fits<T>(@pixels(task.a.source), layout.a, layout.area) { @all_fit = false }
    return
  }

  if task.action is :note_extremes {
    @extremes = extremes_of(@pixels(task.a.source), layout.a, layout.area).joined(@extremes)
    return
  }

  :register(number) = task.to.source else return @compute(task, layout, edit stretch)

  // The register is taken out, so that the others can be read while it's written.
  var out = replace(edit @registers[number], :uint8([]))
  if task.action is :reduce(reducer, grouping) {
    reduction = Reduction { reducer, grouping, from: layout.a, to: layout.to, area: layout.area }
    reduce(@pixels(task.a.source), edit out, reduction)
  } else if task.a.source is :target {
    T.edit_items(
      edit out,
      (edit items) => move(stretch, layout.a, edit items, layout.to, layout.area),
    )
  } else {
    match edit out {
      :uint8(items) => @compute(task, layout, edit items)
      :uint16(items) => @compute(task, layout, edit items)
      :int32(items) => @compute(task, layout, edit items)
      :int64(items) => @compute(task, layout, edit items)
      :float32(items) => @compute(task, layout, edit items)
    }
  }

  @registers[number] = out
}

inline fn Worker.compute<T: Lane>(self, task: Task, layout: Layout, edit out: [T]) {
  a = @pixels(task.a.source)
  match task.action {
    :move => move(T.items(a), layout.a, edit out, layout.to, layout.area)
    :convert => convert(a, layout.a, edit out, layout.to, layout.area)
    :round_sums(count) => round_sums(Int.items(a), count, edit out, layout)
    :divide_sums(count) => divide_sums(a, count, edit out, layout)
    :combine(operator) => combine(operator, a, @pixels(task.b.source), edit out, layout)
    :sum(offsets) => sum(a, offsets, edit out, layout)
    :reduce(_, _) | :test_fit | :note_extremes => panic("these give no pixels")
  }
}

inline fn Worker.pixels(self, source: Source) -> read Pixels {
  match source {
    :register(number) => @registers[number]
    :stack(position) => @memory.stacks[position].storage
    :temporary(number) => @memory.temporaries[number]
    :target => panic("the target is copied to a register before it's read")
  }
}

fn Memory.pixels(self, source: Source) -> read Pixels {
  match source {
    :stack(position) => @stacks[position].storage
    :temporary(number) => @temporaries[number]
    :register(_) | :target => panic("a filter reads a stack or a temporary array")
  }
}
