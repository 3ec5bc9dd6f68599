// Where a rectangle of pixels lies in an array, and the loop that all the vector code shares.

// `across` and `down` are the steps to the next pixel of a line and to the next line.
pub data Window { start: Int, across: Int, down: Int }

pub data Area { width: Size, height: Size }

// How many pixels the vector code handles at once.
pub const block = 32

pub inline fn Window.line_start(self, y: Int) -> Int { @start + y * @down }

// The same pixels, with the ends of each line exchanged.
pub fn Window.mirrored(self, area: Area) -> Window {
  Window { start: @start + (area.width - 1) * @across, across: -@across, down: @down }
}

// The same pixels, with the lines in the opposite order.
pub fn Window.upside_down(self, area: Area) -> Window {
  Window { start: @line_start(area.height - 1), across: @across, down: -@down }
}

// The same pixels, with columns as lines.
pub fn Window.turned(self) -> Window { Window { start: @start, across: @down, down: @across } }

pub fn Area.turned(self) -> Area { Area { width: @height, height: @width } }

// One line of a window whose `across` is 1.
pub fn line<T: Plain>(items: [T], window: Window, y: Int, width: Size) -> edit [T] {
  items[window.line_start(y)..][..width]
}

// Sets each item to `f` of its index. Rather than finish an item at a time, the last block overlaps
// the one before it, so `f` may be called twice for an index.
pub inline fn fill_by<T: Plain>(edit out: [T], f: fn(Size) -> T) {
  if out.size < block {
    for i in 0..out.size { out[i] = f(i) }
    return
  }

  last = out.size - block
  var at: Size = 0
  loop {
    // So each block lies inside the line.
    invariant at <= last

    for k in 0..block { out[at + k] = f(at + k) }
    if at == last { return }
    at = min(at + block, last)
  }
}
