// The vector code of medians. Nothing is sorted. Instead, the range that a median lies in is halved
// by counting the pixels up to its middle, which is the same work for many windows side by side.

import cpu/simd512
import ./lane { Lane }
import ./pixel { Pixel }
import ./raster { fill_by }
import ./stack { Pixels }

// How many windows are worked on side by side.
pub const abreast = 64

// A key stands for a pixel, and is in the same order. Counts are kept in the same type.
pub trait Rank: Lane {
  // Their mean, rounded down.
  midpoint(self, other: Self) -> Self
}

pub u16 is Rank {
  inline fn midpoint(self, other: u16) -> u16 { (self & other) +% ((self ^ other) >> 1) }
}

pub i32 is Rank {
  inline fn midpoint(self, other: i32) -> i32 { (self & other) +% ((self ^ other) >> 1) }
}

pub Int is Rank {
  inline fn midpoint(self, other: Int) -> Int { (self & other) +% ((self ^ other) >> 1) }
}

// NaN has a higher key than any number.
pub const nan_key = i32.max_value()

// Only the bits after the sign are reversed, so -0 comes just before 0.
inline fn key_of(x: F32) -> i32 {
  if x.is_nan() { nan_key } else { in_order(i32.wrap(x.bits())) }
}

inline fn float_of(key: i32) -> F32 {
  if key == nan_key { F32.nan() } else { F32.from_bits(u32.wrap(in_order(key))) }
}

inline fn in_order(bits: i32) -> i32 {
  if bits < 0 { bits ^ i32.max_value() } else { bits }
}

// The keys of some pixels, and room after them. An integer is its own key, and K holds it.
pub simd fn keys_of<K: Rank>(pixels: Pixels) -> List<K> {
  simd512.enable()
  var keys = List.filled(pixels.count() + abreast, K.of_uint16(0))
  edit out = keys[..pixels.count()]
  match pixels {
    :uint8(items) => fill_by(edit out, i => items[i].into<K>())
    :uint16(items) => fill_by(edit out, i => items[i].into<K>())
    :int32(items) => fill_by(edit out, i => items[i].into<K>())
    :int64(items) => fill_by(edit out, i => items[i].into<K>())
    :float32(items) => fill_by(edit out, i => key_of(items[i]).into<K>())
  }

  keys
}

pub simd fn pixels_of<K: Rank, T: Pixel>(keys: [K]) -> List<T> {
  simd512.enable()
  List.filled_by(keys.size, i => {
    if T.is_float { float_of(keys[i].into<i32>()).into<T>() } else { keys[i].into<T>() }
  })
}

// Returns the lower median of the window that begins at each key of some lines, in that key's
// place. A window's keys are at these offsets, and it skips any that are `skipped`, which is the
// highest. The keys go on for `abreast` more than any window needs.
pub simd fn medians<K: Rank>(
  keys: [K],
  starts: [Int],
  length: Size,
  offsets: [Int],
  skipped: K?,
) -> List<K> {
  require 1 <= offsets.size <= u16.max_value()

  simd512.enable()
  var out = List.filled(starts[starts.size - 1] + length + abreast, K.of_uint16(0))
  is_nine = offsets.size == 9 and not (skipped is some(key) and keys.has(key))
  for start in starts {
    if is_nine {
      medians_of_nine(keys[start..], offsets, edit out[start..][..length])
      continue
    }

    for at in start..start + length by abreast {
      found = medians_abreast(keys[at..], offsets, skipped)
      edit part = out[at..][..abreast]
      for k in 0..abreast { part[k] = found[k] }
    }
  }

  out
}

// A window of 3 × 3 is the most common by far, and a few comparisons are enough for it.
inline fn medians_of_nine<K: Rank>(keys: [K], offsets: [Int], edit out: [K]) {
  size = out.size
  (a, b, c) = (keys[offsets[0]..][..size], keys[offsets[1]..][..size], keys[offsets[2]..][..size])
  (d, e, f) = (keys[offsets[3]..][..size], keys[offsets[4]..][..size], keys[offsets[5]..][..size])
  (g, h, i) = (keys[offsets[6]..][..size], keys[offsets[7]..][..size], keys[offsets[8]..][..size])
  fill_by(edit out, x => median_of_nine([a[x], b[x], c[x], d[x], e[x], f[x], g[x], h[x], i[x]]))
}

// Once each three are in order, it's the highest low, the middle middle or the lowest high.
inline fn median_of_nine<K: Rank>(keys: [K; 9]) -> K {
  top = sorted_three(keys[0], keys[1], keys[2])
  center = sorted_three(keys[3], keys[4], keys[5])
  bottom = sorted_three(keys[6], keys[7], keys[8])
  low = top.0.larger(center.0).larger(bottom.0)
  high = top.2.smaller(center.2).smaller(bottom.2)
  sorted_three(low, sorted_three(top.1, center.1, bottom.1).1, high).1
}

inline fn sorted_three<K: Rank>(a: K, b: K, c: K) -> (K, K, K) {
  (low, high) = (a.smaller(b), a.larger(b))
  (low.smaller(c), low.larger(high.smaller(c)), high.larger(c))
}

inline fn medians_abreast<K: Rank>(keys: [K], offsets: [Int], skipped: K?) -> [K; abreast] {
  (zero, one) = (K.of_uint16(0), K.of_uint16(1))
  var low = [keys[0]; abreast], high = [keys[0]; abreast]
  first = keys[offsets[0]..][..abreast]
  for k in 0..abreast { (low[k], high[k]) = (first[k], first[k]) }
  for offset in offsets {
    row = keys[offset..][..abreast]
    for k in 0..abreast {
      (low[k], high[k]) = (low[k].smaller(row[k]), high[k].larger(row[k]))
    }
  }

  // The median is the lowest key that has this many at or below it.
  var wanted = [K.of_int64((offsets.size + 1) / 2); abreast]
  if skipped is some(highest) {
    present = counts_up_to(keys, offsets, [highest.minus(one); abreast])
    for k in 0..abreast { wanted[k] = present[k].midpoint(one) }
  }

  // Each round halves the range.
  for _ in 0..8 * K.pixel_type.bytes {
    var middle = [zero; abreast], is_open = zero
    for k in 0..abreast { middle[k] = low[k].midpoint(high[k]) }
    for k in 0..abreast {
      is_open = is_open.larger(if low[k] < high[k] { one } else { zero })
    }

    if is_open == zero { break }

    counts = counts_up_to(keys, offsets, middle)
    for k in 0..abreast {
      is_enough = counts[k] >= wanted[k]
      low[k] = if is_enough { low[k] } else { middle[k].plus(one) }
      high[k] = if is_enough { middle[k] } else { high[k] }
    }
  }

  low
}

inline fn counts_up_to<K: Rank>(keys: [K], offsets: [Int], limits: [K; abreast]) -> [K; abreast] {
  var counts = [K.of_uint16(0); abreast]
  for offset in offsets {
    row = keys[offset..][..abreast]
    for k in 0..abreast {
      counts[k] = if row[k] <= limits[k] { counts[k].plus(K.of_uint16(1)) } else { counts[k] }
    }
  }

  counts
}

// The same for lines that are too long to copy, and come in pieces. In a piece, the lines' keys
// take turns. Each round reads them all, and tallies the next byte of those that might be a median.
pub fn long_medians<K: Rank>(
  lines: Size,
  pieces: Size,
  skipped: K?,
  piece: fn(Size) -> List<K>,
) -> List<K> {
  least = u64.wrap(K.of_int64(Int.min_value()).into<Int>())

  // The bytes of each median that are known, and how many of the keys that have those come before
  // it.
  var known = List.filled(lines, u64(0)), before = List.filled(lines, 0)
  for byte in reverse 0..K.pixel_type.bytes {
    var tallies = List.filled(lines, [0; 256])
    for number in 0..pieces {
      keys = piece(number)
      for turn in keys[..keys.size - abreast].chunks(lines) {
        for line, key in turn {
          bytes = (u64.wrap(key.into<Int>()) -% least) >> (8 * byte)
          if bytes >> 8 == known[line] and key != skipped { tallies[line][Int(bytes & 255)] += 1 }
        }
      }
    }

    // If every key is skipped, each byte is the highest, and that makes the skipped key.
    for line, tally in tallies {
      if byte == K.pixel_type.bytes - 1 { before[line] = max(tally.sum() - 1, 0) / 2 }
      var next = 0
      while next < 255 and before[line] >= tally[next] {
        before[line] -= tally[next]
        next += 1
      }

      known[line] = (known[line] << 8) | u64(next)
    }
  }

  known.map(bytes => K.of_int64(Int.wrap(bytes +% least)))
}
