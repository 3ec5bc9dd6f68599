// Runs a pass, a tile at a time.

import ./pass { Access, Pass, Step }
import ./registers { Registers }
import ./shape { axis_count }
import ./stack { Pixels, Stack }
import ./tiles { Pixel, Window, load }

const tile_size = 2048

pub fn execute(pass: Pass, stacks: [Stack], edit target: Pixels) {
  match edit target {
    :uint8(items) => run_tiles(pass, stacks, edit items)
    :uint16(items) => run_tiles(pass, stacks, edit items)
    :int32(items) => run_tiles(pass, stacks, edit items)
    :int64(items) => run_tiles(pass, stacks, edit items)
    :float32(items) => run_tiles(pass, stacks, edit items)
  }
}

fn run_tiles<T: Pixel>(pass: Pass, stacks: [Stack], edit items: [T]) {
  var registers = Registers(pass.register_counts, tile_size), counters = [0; axis_count]
  for step in pass.code[..pass.entry] {
    if step is :fill(to, constant) { registers.fill(to, constant, tile_size) }
  }

  loop {
    size = min(tile_size, pass.lengths[4] - counters[4])
    for step in pass.code[pass.entry..] {
      match step {
        :load(to, position) => {
          :stack(stack) = pass.loads[position].source
          from = window(pass.loads[position].access, counters, size)
          load(stacks[stack].storage, from, edit registers, to.number)
        }
        :fill(to, constant) => registers.fill(to, constant, size)
        :combine(to, operator, a, b) => registers.combine(operator, to, a.number, b.number, size)
        :cast(to, from) => registers.cast(to, from, size)
      }
    }

    T.store(edit items, window(pass.target, counters, size), registers, pass.result.number)
    if not advance(edit counters, pass.lengths) { return }
  }
}

fn window(access: Access, counters: [Int], width: Size) -> Window {
  Window { start: access.address(counters), across: access.strides[4], down: 0, width, height: 1 }
}

// Moves to the next tile. Returns false if there isn't one.
fn advance(edit counters: [Int], lengths: [Int]) -> Bool {
  for i in reverse 0..axis_count {
    counters[i] += if i == 4 { tile_size } else { 1 }
    if counters[i] < lengths[i] { return true }
    counters[i] = 0
  }

  false
}
