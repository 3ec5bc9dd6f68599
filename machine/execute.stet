// Runs a pass, a tile at a time.

import ./pass { Access, Fold, Pass, Step }
import ./registers { Register, Registers }
import ./schedule { Schedule, schedule }
import ./stack { Pixels, Stack }
import ./tiles { Pixel, Window, load }
import ./tuning { Tuning }

// The arrays that a pass can read.
pub data Memory { stacks: [Stack], temporaries: read Map<Size, Stack> }

// The tile that's being worked on. The counters are those of its first pixel.
type Cursor { counters: List<Int>, width: Size, height: Size }

pub fn execute(pass: Pass, memory: Memory, edit target: Pixels, tuning: Tuning) {
  loops = schedule(pass, tuning)
  match edit target {
    :uint8(items) => run_tiles(pass, loops, memory, edit items)
    :uint16(items) => run_tiles(pass, loops, memory, edit items)
    :int32(items) => run_tiles(pass, loops, memory, edit items)
    :int64(items) => run_tiles(pass, loops, memory, edit items)
    :float32(items) => run_tiles(pass, loops, memory, edit items)
  }
}

fn run_tiles<T: Pixel>(pass: Pass, loops: Schedule, memory: Memory, edit items: [T]) {
  (across, down) = (loops.across, loops.down)
  tile_size = loops.extents[across] * loops.extents[down]
  var registers = Registers(pass.register_counts, tile_size)
  var cursor = Cursor { counters: List.filled(pass.lengths.size, 0), width: tile_size, height: 1 }
  run_code(pass.code[..pass.entry], pass, loops, memory, items, edit cursor, edit registers)

  loop {
    cursor.width = min(loops.extents[across], loops.lengths[across] - cursor.counters[across])
    cursor.height = min(loops.extents[down], loops.lengths[down] - cursor.counters[down])
    run_code(pass.code[pass.entry..], pass, loops, memory, items, edit cursor, edit registers)
    window = cursor.window(pass.target, loops)
    if pass.fold is some(fold) {
      if fold_tile(fold, pass.result, loops, cursor, edit registers) {
        totals = Window { ..window, across: window.down, width: window.height, height: 1 }
        T.store(edit items, totals, registers, fold.stored.number)
      }
    } else {
      T.store(edit items, window, registers, pass.result.number)
    }

    if not cursor.advance(loops) { return }
  }
}

// Returns true once the tile's lines have been folded to their ends. The loop that's folded is the
// innermost, so the tiles of those lines come one after another.
fn fold_tile(
  fold: Fold,
  tile: Register,
  loops: Schedule,
  cursor: Cursor,
  edit registers: Registers,
) -> Bool {
  done = cursor.counters[fold.along]
  if done == 0 { registers.fill(fold.totals, fold.start, cursor.height) }
  registers.fold(fold.operator, fold.totals, tile.number, cursor.width, cursor.height)
  if done + cursor.width < loops.lengths[fold.along] { return false }
  if fold.stored != fold.totals { registers.cast(fold.stored, fold.totals, cursor.height) }
  true
}

fn run_code<T: Pixel>(
  code: [Step],
  pass: Pass,
  loops: Schedule,
  memory: Memory,
  target: [T],
  edit cursor: Cursor,
  edit registers: Registers,
) {
  size = cursor.width * cursor.height
  var next = 0
  while code.get(next) is some(step) {
    next += 1
    match step {
      :load(to, position) => {
        window = cursor.window(pass.loads[position].access, loops)
        stack = match pass.loads[position].source {
          :stack(stack) => memory.stacks[stack]
          :temporary(node) => memory.temporaries.get(node) else panic("an earlier pass stored it")
          :target => {
            T.load(target, window, edit registers, to.number)
            continue
          }
        }

        load(stack.storage, window, edit registers, to.number)
      }
      :fill(to, constant) => registers.fill(to, constant, size)
      :combine(to, operator, a, b) => registers.combine(operator, to, a.number, b.number, size)
      :cast(to, from) => registers.cast(to, from, size)
      :repeat(counter, body_size) => {
        cursor.counters[counter] += 1
        if cursor.counters[counter] < pass.lengths[counter] {
          next -= body_size + 1
        } else {
          cursor.counters[counter] = 0
        }
      }
    }
  }
}

fn Cursor.window(self, access: Access, loops: Schedule) -> Window {
  Window {
    start: access.address(@counters),
    across: access.strides[loops.across],
    down: access.strides[loops.down],
    width: @width,
    height: @height,
  }
}

// Moves to the next tile. Returns false if there isn't one.
fn Cursor.advance(edit self, loops: Schedule) -> Bool {
  for i in reverse loops.order {
    @counters[i] += loops.extents[i]
    if @counters[i] < loops.lengths[i] { return true }
    @counters[i] = 0
  }

  false
}
