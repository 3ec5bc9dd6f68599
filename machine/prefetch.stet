// Has each task ask for a share of the memory that's needed next, so that it arrives while the
// arithmetic runs. The processor doesn't look that far ahead by itself, and it stalls if it's asked
// for more than a few cache lines at once.

import ./grid { all_loops }
import ./jobs { Block }
import ./needs { scope_of, scope_of_loop, tile_scope }
import ./nest { Access, Nest, Source }
import ./pass { Code, Fetch, Statement, Task, first_load_stream, target_stream }
import ./schedule { PerSide, Schedule, side_count }
import ./stack { PixelType }
import ./tuning { Tuning }

const cache_line = 64

// With more loads or cache lines than this, what's fetched for the next tile wouldn't stay in the
// cache until then. Each core also lists the lines, which takes memory.
const max_loads = 1024
const max_lines = 1 << 16

data Stream {
  number: Size,
  source: Source,
  pixel_type: PixelType,
  access: read Access,
  scope: Size,
  box: PerSide,
}

// The block is typical of the pass's jobs.
pub fn add_prefetches(
  edit code: Code,
  nest: Nest,
  loops: Schedule,
  block: Block,
  pixel_type: PixelType,
  tuning: Tuning,
) {
  streams = streams_of(nest, loops, block, pixel_type, tuning)
  if streams.is_empty() { return }

  var places = List.filled(scope_of_loop(nest.lengths.size), List<Size>())
  for at, statement in code.body {
    if statement is :task(task) { places[task.scope].push(at) }
  }

  var end = 0
  for scope, tasks in places {
    first = end
    for stream in streams {
      if stream.scope != scope { continue }
      offsets = cache_lines(stream, loops)

      // A tile that uses little of each cache line is likely to share them with the next.
      if offsets.size > stream.box[0] * stream.box[1] * stream.box[2] / tuning.min_use { continue }
      if end + offsets.size > max_lines { break }
      end += offsets.size
      code.fetches.push(Fetch { source: stream.source, stream: stream.number, offsets })
    }

    if first == end { continue }
    tile = loops.tile()
    if tile[0] >= tuning.min_direct {
      share_out(edit code.body, tasks, first, end - first, tile, tuning)
      continue
    }

    // Short lines are each in a page of their own, and arrive soonest if they're all asked for at
    // once.
    slowest = tasks.max_by(at => duration(code.body[at], tile)) else panic("a scope has a task")
    if edit code.body[slowest] is :task(task) { task.fetches = (first, end) }
  }
}

// An array that's stretched is in the cache already, if it's small or a job goes over it again.
fn streams_of(
  nest: Nest,
  loops: Schedule,
  block: Block,
  pixel_type: PixelType,
  tuning: Tuning,
) -> List<Stream> {
  var largest = nest.target.pixel_count(nest.lengths), streams = List<Stream>()
  for load in nest.loads {
    largest = max(largest, load.access.pixel_count(nest.lengths))
  }

  if largest < tuning.min_fetched or nest.loads.size > max_loads { return streams }

  for i, load in nest.loads {
    if not is_far_flung(load.access, load.pixel_type, nest, tuning) { continue }
    count = load.access.pixel_count(nest.lengths)
    is_repeated = all_loops.any(
      k => load.access.strides[k] == 0 and block.to[k] - block.from[k] > loops.extents[k]
    )
    if count <= largest / 4
        and (is_repeated or count * load.pixel_type.bytes <= tuning.strip_bytes) {
      continue
    }

    var box = loops.tile()
    for side, margin in loops.along_sides(load.region.margins) { box[side] += margin }
    stream = Stream {
      number: first_load_stream + i,
      source: load.source,
      pixel_type: load.pixel_type,
      access: load.access,
      scope: scope_of(load.region.view),
      box,
    }

    if not streams.any(other => other.is_beside(stream)) { streams.push(stream) }
  }

  target = Stream {
    number: target_stream,
    source: :target,
    pixel_type,
    access: nest.target,
    scope: tile_scope,
    box: loops.tile(),
  }

  // The processor keeps up with a target that's written in order.
  is_scattered = nest.target.strides[loops.sides[0]].abs() > 1
  if is_scattered
      and is_far_flung(nest.target, pixel_type, nest, tuning)
      and not streams.any(other => other.is_beside(target)) {
    streams.push(target)
  }

  streams
}

// Whether an access ranges over more memory than the cache is likely to be holding.
fn is_far_flung(access: Access, pixel_type: PixelType, nest: Nest, tuning: Tuning) -> Bool {
  var span = 1
  for i, stride in access.strides { span += stride.abs() * (nest.lengths[i] - 1) }
  span * pixel_type.bytes >= tuning.cached_bytes
}

// Whether two streams share most of their cache lines, as interleaved colors do.
fn Stream.is_beside(self, other: Stream) -> Bool {
  @source == other.source
    and (@access.offset - other.access.offset).abs() * @pixel_type.bytes < cache_line
    and @access.strides == other.access.strides
}

// The offset of a pixel in each cache line that a tile touches, in the order of memory.
fn cache_lines(stream: Stream, loops: Schedule) -> List<Int> {
  per_line = cache_line / stream.pixel_type.bytes
  strides = loops.along_sides(stream.access.strides)
  var sides = [0, 1, 2], first = 0, run = 1, starts: List<Int> = [0]
  sides.sort_by(side => strides[side].abs())
  for side in sides {
    (stride, length) = (strides[side].abs(), stream.box[side])
    first += min(strides[side] * (length - 1), 0)
    if stride < run + per_line {
      run += stride * (length - 1)
    } else {
      starts = List.filled_by(
        length * starts.size,
        i => i / starts.size * stride + starts[i % starts.size],
      )
    }
  }

  var offsets = List<Int>()
  for start in starts {
    for at in 0..run - 1 by per_line { offsets.push(first + start + at) }
    offsets.push(first + start + run - 1)
  }

  offsets
}

// Divides some cache lines among the tasks at these places, by how long each takes.
fn share_out(
  edit body: [Statement],
  places: [Size],
  first: Size,
  count: Size,
  tile: PerSide,
  tuning: Tuning,
) {
  total = places.sum(at => duration(body[at], tile))
  var elapsed = 0
  for at in places {
    from = first + count * elapsed / total
    elapsed += duration(body[at], tile)
    to = first + count * elapsed / total
    if edit body[at] is :task(task) {
      (task.fetches, task.pieces) = ((from, to), max((to - from).ceil_div(tuning.fetch_size), 1))
    }
  }
}

fn duration(statement: Statement, tile: PerSide) -> Int {
  :task(task) = statement else return 0
  var time = match task.action {
    :sum(offsets) => offsets.size.ceil_div(2)
    else => if task.is_slow() or task.least_band() > 2 { 4 } else { 1 }
  }

  for extent in task.extents { time *= extent.length(tile) }
  time
}
