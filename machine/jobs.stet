// Divides a pass among the processor's cores. Each job gets a stretch of the target to itself.

import ./grid { Grid, Loop, all_loops }
import ./nest { Access, Nest, PerLoop }
import ./schedule { Schedule }
import ./shape { axis_count }
import ./tuning { Tuning }

// A pass makes sacrifices to have work for this many cores, and no more.
pub const few_cores = 4

// A part of the outer loops: from these counters, up to but not including those.
pub data Block { from: PerLoop, to: PerLoop }

// Its blocks read and write the target only at the addresses start..end.
pub data Job { blocks: List<Block>, start: Int, end: Int }

// Returns jobs in the order of their addresses, none of which overlap.
pub fn jobs_of(nest: Nest, loops: Schedule, tuning: Tuning) -> List<Job> {
  claim every i in 1..result.size { result[i - 1].end <= result[i].start }
  claim are_shares_of(result, nest, loops)

  blocks = blocks_of(nest, loops, tuning)
  singles = blocks.map(block => job_for(block, nest))
  spec unsorted = singles
  in_order = singles.sorted_by(job => job.start)
  prove every point: PerLoop { times_run(in_order, point) == times_in(blocks, point) } by {
    one_block_each(unsorted, blocks, point)
  }

  var jobs = List<Job>()
  for done, job in in_order {
    invariant every point: PerLoop { times_run(jobs, point) == times_run(in_order[..done], point) }
    invariant every each in jobs {
      every block in each.blocks { block.is_uncut(nest, loops) }
    }

    if edit jobs.last() is some(last) and job.start < last.end {
      last.blocks.extend(job.blocks)
      last.end = max(last.end, job.end)
    } else {
      jobs.push(job)
    }
  }

  jobs
}

// Finds the smallest groups of jobs whose stretches are evenly spaced. Returns how many jobs each
// has, and how far apart they start.
pub fn even_groups(jobs: [Job]) -> (Size, Size)? {
  claim if result is some((group, _)) { 1 <= group < jobs.size }

  for group in 1..jobs.size {
    spacing = jobs[group].start - jobs[0].start
    var is_even = true
    for i, job in jobs {
      from = jobs[0].start + i / group * spacing
      is_even = is_even and from <= job.start and job.end <= from + spacing
    }

    if is_even { return (group, spacing) }
  }

  none
}

// A tile need be no larger than the blocks that it's cut from.
pub fn fitted_to(loops: Schedule, jobs: [Job]) -> Schedule {
  claim result == Schedule { ..loops, extents: result.extents }

  var extents = [1; axis_count]
  for job in jobs {
    for block in job.blocks {
      for i in loops.sides {
        extents[i] = max(extents[i], min(block.to[i] - block.from[i], loops.extents[i]))
      }
    }
  }

  Schedule { ..loops, extents }
}

// Whether there are enough jobs to keep a few cores busy, or too little work for that to matter.
pub fn is_shared_well(jobs: [Job], nest: Nest, tuning: Tuning) -> Bool {
  jobs.size >= min(jobs_wanted(nest, tuning) / 8, few_cores)
}

fn jobs_wanted(nest: Nest, tuning: Tuning) -> Int {
  (work_of(nest) / F64(tuning.job_size)).to_int_clamped(1, tuning.max_jobs)
}

// Cuts along the target's outermost loops, so that blocks seldom interleave in it.
fn blocks_of(nest: Nest, loops: Schedule, tuning: Tuning) -> List<Block> {
  claim are_pieces_of(all_of(loops), result)
  claim every block in result { block.is_uncut(nest, loops) }

  wanted = jobs_wanted(nest, tuning)
  var blocks: List<Block> = [all_of(loops)]
  for i in all_loops.sorted_by(i => -nest.target.strides[i].abs()) {
    invariant every block in blocks { block.is_uncut(nest, loops) }

    length = loops.lengths[i]
    if length == 1 or nest.fold == i or loops.orders[i] is not :any { continue }

    // Cutting through a tile has several jobs fetch the same memory, which still beats idle cores.
    is_enough = blocks.size * length.ceil_div(loops.extents[i]) >= min(wanted, few_cores)
    unit = if is_enough {
      loops.extents[i]
    } else if length <= tuning.min_run {
      1
    } else if i == loops.sides[0] {
      tuning.min_width
    } else {
      tuning.min_run
    }

    piece = length.ceil_div(wanted.ceil_div(blocks.size)).round_up(unit)
    blocks = cut_each(blocks, i, piece)
    if piece > 1 { break }
  }

  blocks
}

pub fn Block.tiles(self, loops: Schedule) -> Grid {
  Grid {
    from: @from,
    to: @to,
    extents: loops.extents,
    nesting: loops.nesting,
    orders: loops.orders,
  }
}

fn all_of(loops: Schedule) -> Block { Block { from: [0; axis_count], to: loops.lengths } }

fn cut_each(blocks: [Block], along: Loop, piece: Int) -> List<Block> {
  claim every point: PerLoop { times_in(result, point) == times_in(blocks, point) }
  claim every part in result {
    any block in blocks { part.is_cut_from(block, along) }
  }

  var pieces = List<Block>()
  for block in blocks { pieces.append(block.cut(along, piece)) }

  pieces
}

pub fn Block.cut(self, along: Loop, piece: Int) -> List<Block> {
  claim are_pieces_of(self, result)
  claim every part in result { part.is_cut_from(self, along) }

  var pieces = List<Block>()
  for from in @from[along]..@to[along] by piece {
    invariant from >= @from[along]
    invariant every point: PerLoop {
      times_in(pieces, point) == if @has(point) and point[along] < from { 1 } else { 0 }
    }

    var part = self
    (part.from[along], part.to[along]) = (from, min(from + piece, @to[along]))
    pieces.push(part)
  }

  pieces
}

fn job_for(block: Block, nest: Nest) -> Job {
  claim result.blocks == [block]

  var job = Job { blocks: [block], start: Int.max_value(), end: 0 }
  job.cover(nest.target, block, nest.lengths)
  job.end += nest.results - 1
  for load in nest.loads {
    if load.source is not :target { continue }
    var reached = block
    for i, margin in load.region.margins { reached.to[i] += margin }
    job.cover(load.access, reached, nest.lengths)
  }

  job
}

fn Job.cover(edit self, access: Access, block: Block, lengths: [Int]) {
  var low = access.offset, high = access.offset
  for i, stride in access.strides {
    (from, to) = if i < axis_count { (block.from[i], block.to[i]) } else { (0, lengths[i]) }
    low += min(stride * from, stride * (to - 1))
    high += max(stride * from, stride * (to - 1))
  }

  (@start, @end) = (min(@start, low), max(@end, high + 1))
}

// Roughly how much work a pass is: its outer loops, times the longest reduction inside them.
fn work_of(nest: Nest) -> F64 {
  var count = F64(nest.lengths[axis_count..].max() else 1)
  for length in nest.lengths[..axis_count] { count *= F64(length) }
  count
}

// Each step of the loops is in exactly one block of one job. And a pixel that's both read and
// written is so within one block, whichever core runs it.
pub spec fn are_shares_of(jobs: [Job], nest: Nest, loops: Schedule) -> Bool {
  (every point: PerLoop {
    times_run(jobs, point) == if all_of(loops).has(point) { 1 } else { 0 }
  })
    and every job in jobs {
      every block in job.blocks { block.is_uncut(nest, loops) }
    }
}

spec fn Block.has(self, point: PerLoop) -> Bool {
  every i in 0..axis_count { @from[i] <= point[i] < @to[i] }
}

spec fn times_in(blocks: [Block], point: PerLoop) -> Int { blocks.count(block => block.has(point)) }

spec fn times_run(jobs: [Job], point: PerLoop) -> Int {
  jobs.sum(job => times_in(job.blocks, point))
}

spec fn are_pieces_of(whole: Block, pieces: [Block]) -> Bool {
  every point: PerLoop {
    times_in(pieces, point) == if whole.has(point) { 1 } else { 0 }
  }
}

spec fn Block.is_cut_from(self, whole: Block, along: Loop) -> Bool {
  every i in 0..axis_count {
    i == along or @from[i] == whole.from[i] and @to[i] == whole.to[i]
  }
}

// It has all of each loop that's folded or has to keep an order.
spec fn Block.is_uncut(self, nest: Nest, loops: Schedule) -> Bool {
  every i in 0..axis_count {
    if nest.fold == i or loops.orders[i] is not :any {
      @from[i] == 0 and @to[i] == loops.lengths[i]
    }
  }
}

proof fn one_block_each(jobs: [Job], blocks: [Block], point: PerLoop) {
  require jobs.size == blocks.size, every i in 0..jobs.size { jobs[i].blocks == [blocks[i]] }

  claim times_run(jobs, point) == times_in(blocks, point)

  if jobs.size > 0 {
    one_block_each(jobs[..jobs.size - 1], blocks[..jobs.size - 1], point)
  }
}
