// Makes a pass that runs code: it chooses the loops, shares them among the cores, and emits the
// code for a tile. A filter's pass is made in filtering.stet.

import ./check { Node }
import ./jobs { are_shares_of, fitted_to, jobs_of }
import ./lower { lower }
import ./needs { Needs }
import ./nest { Nest }
import ./pass { Code, Pass }
import ./prefetch { add_prefetches }
import ./schedule { Schedule, schedule }
import ./stack { PixelType }
import ./tuning { Count, Tuning }

// The pass that works out the nodes at the positions `results`, and stores them as this pixel type.
pub fn code_pass(
  nodes: [Node],
  results: [Size],
  needs: Needs,
  take nest: Nest,
  pixel_type: PixelType,
  tuning: Tuning,
) -> Pass {
  claim result.nest == nest and are_shares_of(result.jobs, result.nest, result.loops)

  uncut = schedule(nest, tuning)
  jobs = jobs_of(nest, uncut, tuning)
  var loops = fitted_to(uncut, jobs)
  var code = lower(nodes, results, needs, nest, loops, pixel_type, tuning)
  shrink_tiles(edit loops, edit code, tuning, smaller => {
    lower(nodes, results, needs, nest, smaller, pixel_type, tuning)
  })

  add_prefetches(edit code, nest, loops, jobs[0].blocks[0], pixel_type, tuning)
  Pass { jobs, nest, loops, method: :code(code) }
}

// Each value that waits to be read holds a tile, and a long recipe may have thousands. So tiles are
// made smaller until a core may hold them all, and `code_for` emits the code again for each size.
fn shrink_tiles(
  edit loops: Schedule,
  edit code: Code,
  tuning: Tuning,
  code_for: fn(Schedule) -> Code,
) {
  claim loops == Schedule { ..old loops, extents: loops.extents }

  allowed = allowed_bytes(code, tuning)
  var bytes = code.tile_bytes(loops.tile())
  while bytes > allowed {
    decreases bytes

    halvings = ((bytes - 1) / allowed).bit_width()
    smaller = loops.with_smaller_tiles(halvings, code.mean_margins(), tuning)
    leaner = code_for(smaller)
    fewer = leaner.tile_bytes(smaller.tile())

    // What's left is mostly margins, which a smaller tile would only work out more often.
    if fewer >= bytes - bytes / 4 { return }
    (loops, code, bytes) = (smaller, leaner, fewer)
  }
}

// A chain of blurs holds up to about this many registers at once, which are large for the sake of
// their margins. Smaller tiles would save it little memory, and would work the margins out more
// often.
const large_registers = 8

// What a core's tiles may take: the usual bytes, or else room for a few of the largest register.
fn allowed_bytes(code: Code, tuning: Tuning) -> Count {
  largest = code.registers.map(register => register.bytes()).max() else 0
  min(max(large_registers * largest, tuning.tile_bytes), tuning.max_tile_bytes)
}
