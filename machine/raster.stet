// Where a rectangle of pixels lies in an array, and the loop that all the vector code shares.

// `across` and `down` are the strides to the next pixel of a line and to the next line.
pub data Raster { start: Int, across: Int, down: Int }

pub data Area { width: Size, height: Size }

// How many pixels the vector code handles at once.
pub const block = 32

pub inline fn Raster.line_start(self, y: Int) -> Int { @start + y * @down }

// The same pixels, with the ends of each line exchanged.
pub fn Raster.mirrored(self, area: Area) -> Raster {
  Raster { start: @start + (area.width - 1) * @across, across: -@across, down: @down }
}

// The same pixels, with the lines in the opposite order.
pub fn Raster.upside_down(self, area: Area) -> Raster {
  Raster { start: @line_start(area.height - 1), across: @across, down: -@down }
}

// The same pixels, with columns as lines.
pub fn Raster.turned(self) -> Raster { Raster { start: @start, across: @down, down: @across } }

pub fn Area.turned(self) -> Area { Area { width: @height, height: @width } }

// One line of a raster whose `across` is 1.
pub fn line<T: Plain>(items: [T], raster: Raster, y: Int, width: Size) -> edit [T] {
  items[raster.line_start(y)..][..width]
}

// Sets each item to `f` of its index. Rather than finish an item at a time, the last block overlaps
// the one before it, so `f` may be called twice for an index.
pub inline fn fill_by<T: Plain>(edit out: [T], f: fn(Size) -> T) {
  claim every i in 0..out.size { identical(out[i], f(i)) }

  if out.size < block {
    for i in 0..out.size {
      invariant every done in 0..i { identical(out[done], f(done)) }

      out[i] = f(i)
    }

    return
  }

  last = out.size - block
  var at: Size = 0
  loop {
    // So each block lies inside the line.
    invariant at <= last
    invariant every i in 0..at { identical(out[i], f(i)) }

    for k in 0..block {
      invariant every i in 0..at + k { identical(out[i], f(i)) }

      out[at + k] = f(at + k)
    }

    if at == last { return }
    at = min(at + block, last)
  }
}

pub spec fn Raster.at(self, x: Int, y: Int) -> Int { @start + y * @down + x * @across }

// Whether each line is sequential, and ends before the next begins.
pub spec fn Raster.has_lines_apart(self, area: Area) -> Bool {
  @across == 1 and (area.height <= 1 or @down >= area.width or -@down >= area.width)
}
