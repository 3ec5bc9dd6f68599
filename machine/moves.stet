// Copies a rectangle of pixels from any strides to any others.

import cpu/simd512
import ./raster { Area, Raster, block, fill_by, line }

// The side of the squares in which a rectangle is transposed.
pub const square = 16

pub fn move<T: Plain>(items: [T], from: Raster, edit out: [T], to: Raster, area: Area) {
  if min(area.width, area.height) >= square and from.across.abs() != to.across.abs() {
    if from.across.abs() == 1 and to.down.abs() == 1 {
      return transpose(items, from, edit out, to, area)
    }

    if from.down.abs() == 1 and to.across.abs() == 1 {
      return transpose(items, from.turned(), edit out, to.turned(), area.turned())
    }
  }

  if to.across < 0 {
    move_forward(items, from.mirrored(area), edit out, to.mirrored(area), area)
  } else {
    move_forward(items, from, edit out, to, area)
  }
}

fn move_forward<T: Plain>(items: [T], from: Raster, edit out: [T], to: Raster, area: Area) {
  if to.across == 1 {
    gather(items, from, edit out, to, area)
  } else if to.across == 2 and to.down == 1 and area.height == 2 and from.across == 1 {
    (even, odd) = (line(items, from, 0, area.width), line(items, from, 1, area.width))
    interleave(even, odd, edit out[to.start..][..2 * area.width])
  } else {
    move_singly(items, from, edit out, to, area)
  }
}

// Only a constant stride is vectorized. These are a mirror image, and up to four colors.
simd fn gather<T: Plain>(items: [T], from: Raster, edit out: [T], to: Raster, area: Area) {
  simd512.enable()
  match from.across {
    0 => for y in 0..area.height {
      value = items[from.line_start(y)]
      fill_by(edit line(edit out, to, y, area.width), _ => value)
    }
    1 => gather_by(1, items, from, edit out, to, area)
    2 => gather_by(2, items, from, edit out, to, area)
    3 => gather_by(3, items, from, edit out, to, area)
    4 => gather_by(4, items, from, edit out, to, area)
    -1 => gather_by(-1, items, from, edit out, to, area)
    -2 => gather_by(-2, items, from, edit out, to, area)
    else => move_singly(items, from, edit out, to, area)
  }
}

inline fn gather_by<T: Plain>(
  stride: Int,
  items: [T],
  from: Raster,
  edit out: [T],
  to: Raster,
  area: Area,
) {
  width = area.width
  reach = stride.abs() * (width - 1)
  first = if stride < 0 { reach } else { 0 }
  if width == block {
    // The lines of a small crop are worth a loop of their own, which keeps more of them in flight.
    span = stride.abs() * (block - 1)
    var source_at = from.start - first, target_at = to.start
    for _ in 0..area.height {
      source = items[source_at..source_at + span + 1]
      edit target = out[target_at..target_at + block]
      for k in 0..block {
        target[k] = source[if stride < 0 { span + k * stride } else { k * stride }]
      }

      (source_at, target_at) = (source_at + from.down, target_at + to.down)
    }

    return
  }

  for y in 0..area.height {
    source = items[from.line_start(y) - first..][..reach + 1]
    fill_by(edit line(edit out, to, y, width), x => source[first + x * stride])
  }
}

simd fn interleave<T: Plain>(even: [T], odd: [T], edit out: [T]) {
  require odd.size == even.size, out.size == 2 * even.size

  simd512.enable()
  for x in 0..even.size { (out[2 * x], out[2 * x + 1]) = (even[x], odd[x]) }
}

// The inner loop is the one with the shorter strides, unless it's too short to be worth it.
fn move_singly<T: Plain>(items: [T], from: Raster, edit out: [T], to: Raster, area: Area) {
  if area.height >= 8 and from.down.abs() + to.down.abs() < from.across.abs() + to.across.abs() {
    move_by_lines(items, from.turned(), edit out, to.turned(), area.turned())
  } else {
    move_by_lines(items, from, edit out, to, area)
  }
}

fn move_by_lines<T: Plain>(items: [T], from: Raster, edit out: [T], to: Raster, area: Area) {
  for y in 0..area.height {
    (source, target) = (from.line_start(y), to.line_start(y))
    for x in 0..area.width {
      out[target + x * to.across] = items[source + x * from.across]
    }
  }
}

// Copies lines that are sequential in `items` to columns that are sequential in `out`.
fn transpose<T: Plain>(items: [T], from: Raster, edit out: [T], to: Raster, area: Area) {
  var source = from, target = to
  if source.across < 0 {
    (source, target) = (source.mirrored(area), target.mirrored(area))
  }

  if target.down < 0 {
    (source, target) = (source.upside_down(area), target.upside_down(area))
  }

  transpose_squares(items, source, edit out, target, area)
}

// The last square in each direction overlaps the one before it.
simd fn transpose_squares<T: Plain>(
  items: [T],
  from: Raster,
  edit out: [T],
  to: Raster,
  area: Area,
) {
  simd512.enable()
  for left in 0..area.width by square {
    for top in 0..area.height by square {
      (x, y) = (min(left, area.width - square), min(top, area.height - square))
      var rows = [[items[0]; square]; square], at = from.line_start(y) + x
      for i in 0..square {
        source = items[at..][..square]
        for k in 0..square { rows[i][k] = source[k] }
        at += from.down
      }

      columns = shuffled(shuffled(shuffled(shuffled(rows))))
      at = to.start + x * to.across + y
      for i in 0..square {
        edit target = out[at..][..square]
        for k in 0..square { target[k] = columns[i][k] }
        at += to.across
      }
    }
  }
}

// Riffles the top half of a square into its bottom half. Doing so four times transposes it.
inline fn shuffled<T: Plain>(rows: [[T; square]; square]) -> [[T; square]; square] {
  half = square / 2
  var mixed = rows
  for y in 0..half {
    for k in 0..square {
      mixed[2 * y][k] = if k % 2 == 0 { rows[y][k / 2] } else { rows[y + half][k / 2] }
    }

    for k in 0..square {
      mixed[2 * y + 1][k] = if k % 2 == 0 {
        rows[y][half + k / 2]
      } else {
        rows[y + half][half + k / 2]
      }
    }
  }

  mixed
}
