// The sizes that decide how work is cut up. None of them changes a result, and tests shrink them so
// that small stacks take the paths that large ones do.

pub type Count = Int where 1 <= it <= 1 << 30

pub data Tuning {
  // How many pixels a tile usually has. A few registers should fit in the first-level cache.
  tile_size: Count = 1024,
  // A loop that's shorter than this isn't worth running as vector code.
  min_run: Count = 16,
  // The height of a tile that's read along one loop and written along another.
  turned_height: Count = 128,
  // A tile's lines are at least this long, even if that makes it larger.
  min_width: Count = 128,
  // Shorter lines are copied end to end before there's any arithmetic on them.
  min_direct: Count = 96,
  // The longest line that's loaded whole, so that it can be written over itself in any order.
  max_line: Count = 1 << 14,
  // Views that are shifted by up to this many pixels share a tile with a margin. Its sides are so
  // many times their margins, though it has no more lines than the limit.
  max_shift: Count = 16,
  margin_ratio: Count = 3,
  max_height: Count = 128,
  // If an instruction still has more views than this, those up to `max_height` apart share too.
  max_views: Count = 16,
  // A pass narrows its margins if they would hold more than so many pixels at once.
  margin_pixels: Count = 1 << 22,
  // Tiles are made smaller if they would take a core more bytes than this. A few registers that are
  // large for the sake of their margins may take more, up to the second limit.
  tile_bytes: Count = 1 << 23,
  max_tile_bytes: Count = 1 << 26,
  // A pass looks harder for work to share if it needs more than so many views for each instruction.
  max_growth: u8 = 2,
  // How much of the arrays that are stretched can stay in the second-level cache.
  strip_bytes: Count = 1 << 19,
  // A pass prefetches if it has this many pixels, and does so this many cache lines at a time.
  min_fetched: Count = 1 << 16,
  fetch_size: Count = 16,
  // Memory that spans less than this isn't prefetched.
  cached_bytes: Count = 1 << 22,
  // Nor is a tile that has fewer than this many pixels for each cache line.
  min_use: Count = 4,
  // A result is worked out in slabs if that brings its temporary arrays down toward this size.
  slab_bytes: Count = 1 << 22,
  // Slabs whose stored steps overlap aim for this size instead, and are at least so many times as
  // thick as the overlap.
  overlap_bytes: Count = 1 << 26,
  overlap_ratio: Count = 4,
  // A reduction is stored once it would otherwise be worked out more than this many times.
  max_repeats: Count = 4,
  // Steps of arithmetic are stored if a pass would otherwise be so many times slower, and if that
  // saves this much time. Times are counted in operations on one pixel.
  max_slowdown: Count = 3,
  min_saving: Count = 1 << 26,
  // The time that it takes to plan one view of an instruction.
  view_time: Count = 1 << 16,
  // Beyond `max_growth`, a pass is first judged by a few views, and may have no more than the most.
  few_needs: Count = 1 << 10,
  max_needs: Count = 1 << 16,
  // How many pixels a filter copies at a time, unless a line of its windows covers more.
  patch_size: Count = 1 << 16,
  // A median along a longer axis than this copies its lines a piece at a time.
  max_median_line: u16 = 1 << 12,
  // How many pixels make a job that's worth giving to another core, and how many jobs to aim for.
  job_size: Count = 1 << 15,
  max_jobs: Count = 64,
}
