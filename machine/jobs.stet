// Divides a pass among the processor's cores. Each job gets a stretch of the target to itself.

import ./grid { Grid }
import ./nest { Access, Nest, PerLoop }
import ./schedule { Schedule }
import ./shape { axis_count }
import ./tuning { Tuning }

// A pass makes sacrifices to have work for this many cores, and no more.
const few_cores = 4

// A part of the outer loops: from these counters, up to but not including those.
pub data Block { from: PerLoop, to: PerLoop }

// Its blocks read and write the target only at the addresses start..end.
pub data Job { blocks: List<Block>, start: Int, end: Int }

// Returns jobs in the order of their addresses, none of which overlap.
pub fn jobs_of(nest: Nest, loops: Schedule, tuning: Tuning) -> List<Job> {
  singles = blocks_of(nest, loops, tuning).map(block => job_for(block, nest))
  var jobs = List<Job>()
  for job in singles.sorted_by(job => job.start) {
    if edit jobs.last() is some(last) and job.start < last.end {
      last.blocks.extend(job.blocks)
      last.end = max(last.end, job.end)
    } else {
      jobs.push(job)
    }
  }

  jobs
}

// Finds the smallest groups of jobs whose stretches are evenly spaced. Returns how many jobs each
// has, and how far apart they start.
pub fn even_groups(jobs: [Job]) -> (Size, Size)? {
  for group in 1..jobs.size {
    spacing = jobs[group].start - jobs[0].start
    var is_even = true
    for i, job in jobs {
      from = jobs[0].start + i / group * spacing
      is_even = is_even and from <= job.start and job.end <= from + spacing
    }

    if is_even { return (group, spacing) }
  }

  none
}

// A tile need be no larger than the blocks that it's cut from.
pub fn fitted_to(loops: Schedule, jobs: [Job]) -> Schedule {
  var extents = [1; axis_count]
  for job in jobs {
    for block in job.blocks {
      for i in loops.sides {
        extents[i] = max(extents[i], min(block.to[i] - block.from[i], loops.extents[i]))
      }
    }
  }

  Schedule { ..loops, extents }
}

// Whether there are enough jobs to keep a few cores busy, or too little work for that to matter.
pub fn is_shared_well(jobs: [Job], nest: Nest, tuning: Tuning) -> Bool {
  jobs.size >= min(jobs_wanted(nest, tuning) / 8, few_cores)
}

fn jobs_wanted(nest: Nest, tuning: Tuning) -> Int {
  (work_of(nest) / F64(tuning.job_size)).to_int_clamped(1, tuning.max_jobs)
}

// Cuts along the target's outermost loops, so that blocks seldom interleave in it.
fn blocks_of(nest: Nest, loops: Schedule, tuning: Tuning) -> List<Block> {
  wanted = jobs_wanted(nest, tuning)
  var blocks: List<Block> = [Block { from: [0; axis_count], to: loops.lengths }]
  for i in [0, 1, 2, 3, 4].sorted_by(i => -nest.target.strides[i].abs()) {
    length = loops.lengths[i]
    if length == 1 or nest.fold == i or loops.orders[i] is not :any { continue }

    // Cutting through a tile has several jobs fetch the same memory, which still beats idle cores.
    is_enough = blocks.size * length.ceil_div(loops.extents[i]) >= min(wanted, few_cores)
    unit = if is_enough {
      loops.extents[i]
    } else if length <= tuning.min_run {
      1
    } else if i == loops.sides[0] {
      tuning.min_width
    } else {
      tuning.min_run
    }

    piece = length.ceil_div(wanted.ceil_div(blocks.size)).round_up(unit)
    blocks = blocks.flat_map(block => block.cut(i, piece))
    if piece > 1 { break }
  }

  blocks
}

pub fn Block.tiles(self, loops: Schedule) -> Grid {
  Grid {
    from: @from,
    to: @to,
    extents: loops.extents,
    nesting: loops.nesting,
    orders: loops.orders,
  }
}

pub fn Block.cut(self, along: Int, piece: Int) -> List<Block> {
  var pieces = List<Block>()
  for from in @from[along]..@to[along] by piece {
    var part = self
    (part.from[along], part.to[along]) = (from, min(from + piece, @to[along]))
    pieces.push(part)
  }

  pieces
}

fn job_for(block: Block, nest: Nest) -> Job {
  var job = Job { blocks: [block], start: Int.max_value(), end: 0 }
  job.cover(nest.target, block, nest.lengths)
  job.end += nest.results - 1
  for load in nest.loads {
    if load.source is not :target { continue }
    var reached = block
    for i, margin in load.region.margins { reached.to[i] += margin }
    job.cover(load.access, reached, nest.lengths)
  }

  job
}

fn Job.cover(edit self, access: Access, block: Block, lengths: [Int]) {
  var low = access.offset, high = access.offset
  for i, stride in access.strides {
    (from, to) = if i < axis_count { (block.from[i], block.to[i]) } else { (0, lengths[i]) }
    low += min(stride * from, stride * (to - 1))
    high += max(stride * from, stride * (to - 1))
  }

  (@start, @end) = (min(@start, low), max(@end, high + 1))
}

// Roughly how much work a pass is: its outer loops, times the longest reduction inside them.
fn work_of(nest: Nest) -> F64 {
  var count = F64(nest.lengths[axis_count..].max() else 1)
  for length in nest.lengths[..axis_count] { count *= F64(length) }
  count
}
