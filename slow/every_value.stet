// Tries the float tricks that have no more than 32 bits of input, on every input. It takes two
// minutes of one core, so the gate only tries the close cases, in lane.tests and pixel.tests.

import parallel
import /machine/lane { Lane }
import /machine/pixel { Pixel }

data WrongQuotient { x: u16, divisor: u16 }
data WrongRounding { bits: u32 }

fn main() {
  _ = parallel.filled_by(65_535, k => try_divisor(u16(k + 1)))
  _ = parallel.filled_by(65_536, k => try_floats(u32(k) << 16))
  Console.print("every quotient of 8 or 16 bits, and every rounding of a float, is right")
}

// A quotient is right if it leaves a remainder that's less than the divisor.
simd fn try_divisor(divisor: u16) -> Bool fails WrongQuotient {
  for n in 0..65_536 {
    x = u16(n)
    quotient = x.over(divisor)
    is_right = 0 <= n - Int(quotient) * divisor < divisor
      and (max(x, divisor) > 255 or u8(x).over(u8(divisor)) == quotient)
    if not is_right { fail WrongQuotient { x, divisor } }
  }

  true
}

// Each of the 2^16 floats from these bits on becomes the nearest integer that fits.
simd fn try_floats(first: u32) -> Bool fails WrongRounding {
  for bits in first..=first + 65_535 {
    x = F32.from_bits(bits)
    nearest = if x.is_nan() { 0.0 } else { F64(x).round_half_even() }
    is_right = F64(u8.of_float32(x)) == nearest.clamp(0.0, 255.0)
      and F64(u16.of_float32(x)) == nearest.clamp(0.0, 65_535.0)
      and F64(i32.of_float32(x)) == nearest.clamp(-2_147_483_648.0, 2_147_483_647.0)
    if not is_right { fail WrongRounding { bits } }
  }

  true
}
