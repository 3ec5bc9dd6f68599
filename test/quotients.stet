// Checks that dividing floats by way of an inverse rounds as division does. It could only go wrong
// where a quotient is within a few parts in 2^24 of halfway between two floats. So this finds each
// such pair, for all 2^23 divisors that differ by more than a power of two.

import parallel
import /machine/inverse { quotient }
import ./support/checks { Wrong }

const least = 1 << 23

// How far x * 2^24 or x * 2^25 may be from an odd multiple of the divisor.
const nearness = 8

fn main() {
  counts = parallel.filled_by(least / 1024, k => {
    var count = 0
    for divisor in least + 1024 * k..least + 1024 * (k + 1) { count += try_divisor(divisor) }
    count
  })

  Console.print("{counts.sum().with_commas()} close quotients are right")
}

// Solves x * 2^bits = gap (mod divisor) for each gap, and returns how many pairs that gave.
simd fn try_divisor(divisor: Int) -> Int fails Wrong {
  twos = divisor.trailing_zeros()
  (odd, y) = (divisor >> twos, F32(divisor))
  var count = 0
  for bits in 24..=25 {
    // One over 2^(bits - twos), modulo the divisor's odd part.
    var unit = 1
    for _ in twos..bits {
      unit = (if unit % 2 == 0 { unit } else { unit + odd }) / 2
    }

    for gap in -nearness..=nearness {
      if gap == 0 or gap % (1 << twos) != 0 { continue }
      for x in least + ((gap >> twos) * unit - least).floor_mod(odd)..2 * least by odd {
        if quotient(F32(x), y, 1.0 / y) != F32(x) / y {
          fail Wrong { title: "{x} / {divisor}", what: "quotient" }
        }

        count += 1
      }
    }
  }

  count
}
