// Converts rectangles of pixels, and tests whether that would change them, as vector code.

import cpu/simd512
import ./bounds { Bounds, can_hold }
import ./meaning { converted }
import ./pixel { Pixel, integers, widened, wrong_type }
import ./raster { Area, Raster, fill_by, line }
import ./stack { PixelType, Pixels }

// Both rasters have an `across` of 1.
pub simd fn convert<T: Pixel>(pixels: Pixels, from: Raster, edit out: [T], to: Raster, area: Area) {
  claim if not T.is_float
      and pixels is not :float32(_)
      and from.across == 1
      and to.has_lines_apart(area) {
    every y in 0..area.height {
      every x in 0..area.width {
        integers(pixels).get(from.at(x, y)) is some(n)
          and widened(out).get(to.at(x, y)) == converted(n, T.pixel_type)
      }
    }
  }

  simd512.enable()
  match pixels {
    :uint8(items) => map(items, from, edit out, to, area, n => T.of_uint16(n))
    :uint16(items) => map(items, from, edit out, to, area, n => T.of_uint16(n))
    :int32(items) => map(items, from, edit out, to, area, n => T.of_int32(n))
    :int64(items) => map(items, from, edit out, to, area, n => T.of_int64(n))
    :float32(items) => map(items, from, edit out, to, area, x => T.of_float32(x))
  }
}

// Whether the type T can hold each of a raster's integers. Its `across` is 1.
pub simd fn fits<T: Pixel>(pixels: Pixels, from: Raster, area: Area) -> Bool {
  claim if not T.is_float and from.across == 1 and area.width > 0 and area.height > 0 {
    result == all_fit(integers(pixels), from, area.width, area.height, T.pixel_type)
  }

  simd512.enable()
  match pixels {
    :uint8(items) => survive<u8, T>(items, from, area)
    :uint16(items) => survive<u16, T>(items, from, area)
    :int32(items) => survive<i32, T>(items, from, area)
    :int64(items) => survive<Int, T>(items, from, area)
    :float32(_) => wrong_type()
  }
}

// Whether the least and the greatest item come back the same from the type T.
inline fn survive<A: Pixel + Ordered, T: Pixel>(items: [A], from: Raster, area: Area) -> Bool {
  spec is_covered = not T.is_float and from.across == 1 and area.width > 0 and area.height > 0
  spec all = widened(items)

  claim if is_covered {
    result == all_fit(all, from, area.width, area.height, T.pixel_type)
  }

  var least = items[from.start], greatest = least
  for y in 0..area.height {
    invariant if is_covered {
      (can_hold(T.pixel_type, least.into<Int>()) and can_hold(T.pixel_type, greatest.into<Int>()))
        == (all_fit(all, from, 1, 1, T.pixel_type)
          and all_fit(all, from, area.width, y, T.pixel_type))
    }

    invariant least <= greatest

    spec did_fit =
      can_hold(T.pixel_type, least.into<Int>()) and can_hold(T.pixel_type, greatest.into<Int>())
    for x, item in line(items, from, y, area.width) {
      invariant if is_covered {
        (can_hold(T.pixel_type, least.into<Int>()) and can_hold(T.pixel_type, greatest.into<Int>()))
          == (did_fit and line_fits(all, from, x, y, T.pixel_type))
      }

      (least, greatest) = (min(least, item), max(greatest, item))
    }
  }

  [least, greatest].all(item => item.into<T>().into<A>() == item)
}

// The darkest and brightest of a raster's integers. Its `across` is 1.
pub simd fn extremes_of(pixels: Pixels, from: Raster, area: Area) -> Bounds {
  simd512.enable()
  match pixels {
    :uint8(items) => range_of(items, from, area)
    :uint16(items) => range_of(items, from, area)
    :int32(items) => range_of(items, from, area)
    :int64(items) => range_of(items, from, area)
    :float32(_) => wrong_type()
  }
}

inline fn range_of<A: Pixel + Ordered>(items: [A], from: Raster, area: Area) -> Bounds {
  var least = items[from.start], greatest = least
  for y in 0..area.height {
    for item in line(items, from, y, area.width) {
      (least, greatest) = (min(least, item), max(greatest, item))
    }
  }

  Bounds { low: least.into<Int>(), high: greatest.into<Int>() }
}

pub inline fn map<A: Plain, T: Plain>(
  items: [A],
  from: Raster,
  edit out: [T],
  to: Raster,
  area: Area,
  f: fn(A) -> T,
) {
  spec is_covered = from.across == 1 and to.has_lines_apart(area)

  claim if is_covered {
    every y in 0..area.height {
      every x in 0..area.width {
        items.get(from.at(x, y)) is some(item)
          and out.get(to.at(x, y)) is some(mapped)
          and identical(mapped, f(item))
      }
    }
  }

  width = area.width
  for y in 0..area.height {
    invariant if is_covered {
      every done in 0..y {
        every x in 0..area.width {
          items.get(from.at(x, done)) is some(item)
            and out.get(to.at(x, done)) is some(mapped)
            and identical(mapped, f(item))
        }
      }
    }

    source = line(items, from, y, width)
    fill_by(edit line(edit out, to, y, width), x => f(source[x]))
  }
}

spec fn all_fit(
  pixels: [Int],
  from: Raster,
  width: Int,
  height: Int,
  pixel_type: PixelType,
) -> Bool {
  every y in 0..height { line_fits(pixels, from, width, y, pixel_type) }
}

spec fn line_fits(pixels: [Int], from: Raster, width: Int, y: Int, pixel_type: PixelType) -> Bool {
  every x in 0..width {
    pixels.get(from.at(x, y)) is some(n) and can_hold(pixel_type, n)
  }
}
