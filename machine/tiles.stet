// Moves tiles between a stack's memory and the registers.

import ./registers { Lane, Registers, map }
import ./stack { PixelType, Pixels }

// Where a tile is in memory. `across` and `down` are the steps to the next pixel of a line and to
// the next line. In a register, the lines lie end to end.
pub data Window { start: Int, across: Int, down: Int, width: Size, height: Size }

// A tile is walked by columns only if they're at least this long.
const min_column = 8

// The lane that a pixel type is loaded into and stored from.
pub fn lane_of(pixel_type: PixelType) -> Lane {
  match pixel_type {
    :uint8 | :uint16 | :int32 => :int32
    :int64 => :int64
    :float32 => :float32
  }
}

pub trait Pixel: Plain {
  load(items: [Self], window: Window, edit registers: Registers, to: Size)
  store(edit items: [Self], window: Window, registers: Registers, from: Size)
}

// Narrowing here loses nothing, since nothing is stored until all of it is known to fit.
pub u8 is Pixel {
  fn load(items: [u8], window: Window, edit registers: Registers, to: Size) {
    gather(items, window, edit registers.int32.tiles[to], n => i32(n))
  }

  fn store(edit items: [u8], window: Window, registers: Registers, from: Size) {
    scatter(edit items, window, registers.int32.tiles[from], n => u8.wrap(n))
  }
}

pub u16 is Pixel {
  fn load(items: [u16], window: Window, edit registers: Registers, to: Size) {
    gather(items, window, edit registers.int32.tiles[to], n => i32(n))
  }

  fn store(edit items: [u16], window: Window, registers: Registers, from: Size) {
    scatter(edit items, window, registers.int32.tiles[from], n => u16.wrap(n))
  }
}

pub i32 is Pixel {
  fn load(items: [i32], window: Window, edit registers: Registers, to: Size) {
    gather(items, window, edit registers.int32.tiles[to], n => n)
  }

  fn store(edit items: [i32], window: Window, registers: Registers, from: Size) {
    scatter(edit items, window, registers.int32.tiles[from], n => n)
  }
}

pub Int is Pixel {
  fn load(items: [Int], window: Window, edit registers: Registers, to: Size) {
    gather(items, window, edit registers.int64.tiles[to], n => n)
  }

  fn store(edit items: [Int], window: Window, registers: Registers, from: Size) {
    scatter(edit items, window, registers.int64.tiles[from], n => n)
  }
}

pub F32 is Pixel {
  fn load(items: [F32], window: Window, edit registers: Registers, to: Size) {
    gather(items, window, edit registers.float32.tiles[to], x => x)
  }

  fn store(edit items: [F32], window: Window, registers: Registers, from: Size) {
    scatter(edit items, window, registers.float32.tiles[from], x => x)
  }
}

pub fn load(pixels: Pixels, window: Window, edit registers: Registers, to: Size) {
  match pixels {
    :uint8(items) => Pixel.load(items, window, edit registers, to)
    :uint16(items) => Pixel.load(items, window, edit registers, to)
    :int32(items) => Pixel.load(items, window, edit registers, to)
    :int64(items) => Pixel.load(items, window, edit registers, to)
    :float32(items) => Pixel.load(items, window, edit registers, to)
  }
}

// Whether memory is nearer to sequential down the tile than across it.
fn Window.is_turned(self) -> Bool { @height >= min_column and 0 < @down.abs() < @across.abs() }

simd fn gather<A: Plain, B: Plain>(items: [A], window: Window, edit tile: [B], widen: fn(A) -> B) {
  Window { start, across, down, width, height } = window
  if window.is_turned() {
    for x in 0..width {
      for y in 0..height {
        tile[y * width + x] = widen(items[start + x * across + y * down])
      }
    }

    return
  }

  for y in 0..height {
    first = start + y * down
    edit line = tile.chunk(y, width)

    // Only a constant step is vectorized. These are a mirror image, and two or three colors.
    match across {
      0 => line.fill(widen(items[first]))
      1 => map(items[first..], edit line, widen)
      -1 => map_at_step(items[first + 1 - width..first + 1], width - 1, -1, edit line, widen)
      2 => map_at_step(items[first..first + 2 * width - 1], 0, 2, edit line, widen)
      3 => map_at_step(items[first..first + 3 * width - 2], 0, 3, edit line, widen)
      else => map_at_step(items, first, across, edit line, widen)
    }
  }
}

inline fn map_at_step<A: Plain, B: Plain>(
  items: [A],
  first: Int,
  step: Int,
  edit line: [B],
  widen: fn(A) -> B,
) {
  for x in 0..line.size { line[x] = widen(items[first + x * step]) }
}

simd fn scatter<A: Plain, B: Plain>(
  edit items: [A],
  window: Window,
  tile: [B],
  narrow: fn(B) -> A,
) {
  Window { start, across, down, width, height } = window
  if window.is_turned() {
    for x in 0..width {
      for y in 0..height {
        items[start + x * across + y * down] = narrow(tile[y * width + x])
      }
    }

    return
  }

  for y in 0..height {
    first = start + y * down
    line = tile.chunk(y, width)
    if across == 1 {
      map(line, edit items[first..first + width], narrow)
    } else {
      for x in 0..width { items[first + x * across] = narrow(line[x]) }
    }
  }
}
