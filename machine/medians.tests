fn are_medians<K: Rank>(keys: [K], width: Int, skipped: K?) -> Bool {
  length = keys.size - width + 1
  padded = keys + List.filled(abreast, keys[0])
  found = medians(padded, [0], length, List.filled_by(width, i => i), skipped)
  in_pieces = long_medians(length, width, skipped, i => keys[i..i + length] + padded[keys.size..])
  in_pieces == found[..length] and every at in 0..length {
    kept = keys[at..at + width].filter(key => key != skipped).sorted()
    found[at] == if kept.is_empty() { keys[at] } else { kept[(kept.size - 1) / 2] }
  }
}

test "a median is the lower middle key of its window, even at the ends of a type" (
  numbers: List<Int>,
  width: u8,
) {
  ends = numbers + [Int.max_value(), Int.min_value(), Int.max_value(), -1, 0]
  count = 1 + Int(width) % ends.size
  expect are_medians(ends, count, none)
  expect are_medians(ends.map(n => i32.of_int64(n)), count, each(none, some(nan_key)))
  expect are_medians(ends.map(n => u16.wrap(n)), count, none)
}

// A network of comparisons that's right for all zeros and ones is right for any keys.
test "so is that of nine keys" {
  bits = each(0..512)
  expect are_medians(List.filled_by(9, i => u16((bits >> i) & 1)), 9, none)
  expect are_medians(
    List.filled_by(9, i => if (bits >> i) & 1 == 1 { nan_key } else { i32(i) }),
    9,
    nan_key,
  )
}

test "floats keep their order as keys, and come back the same" (a: F32, b: F32) {
  expect float_of(key_of(a)).bits() == a.bits()
  if a < b { expect key_of(a) < key_of(b) }
  expect key_of(-0.0) < key_of(0.0) and key_of(F32.infinity()) < key_of(-F32.nan())
}
