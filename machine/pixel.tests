import ./conversions { convert }
import ./raster { Area, Raster }

fn converted<T: Pixel>(pixels: Pixels) -> List<T> {
  var out = List.filled(pixels.count(), T.of_uint16(0))
  window = Raster { start: 0, across: 1, down: 0 }
  convert(pixels, window, edit out, window, Area { width: pixels.count(), height: 1 })
  out
}

test "a float becomes the nearest integer that fits" {
  floats: Pixels = :float32([0.5, 1.5, -2.6, F32.nan(), F32.infinity(), -3e9, 254.5, 65_534.6])
  expect converted<u8>(floats) == [0, 2, 0, 0, 255, 0, 254, 255]
  expect converted<u16>(floats) == [0, 2, 0, 0, 65_535, 0, 254, 65_535]
  expect converted<i32>(floats) == [0, 2, -3, 0, i32.max_value(), i32.min_value(), 254, 65_535]
  expect converted<Int>(floats) == [0, 2, -3, 0, Int.max_value(), -3_000_000_000, 254, 65_535]
}

test "rounding by addition agrees with rounding and clamping" (n: i32, x: F32) {
  for number in [x, F32(n % 300_000) / 4.0] {
    expect u8.of_float32(number) == u8.of_int64(Int.of_float32(number))
    expect u16.of_float32(number) == u16.of_int64(Int.of_float32(number))
  }
}

test "an integer is clamped" {
  expect converted<u8>(:uint16([7, 256])) == [7, 255]
  expect converted<u16>(:int32([-1, 7, 65_536])) == [0, 7, 65_535]
  expect converted<i32>(:int64([-(1 << 40), 7])) == [i32.min_value(), 7]
}

test "every half up to 16 bits goes to its even neighbor, and the floats beside it don't" {
  for n in 0..65_535 {
    half = (F32(n) + 0.5).bits()
    expect [half - 1, half, half + 1].map(bits => Int(u16.of_float32(F32.from_bits(bits))))
      == [n, n + n % 2, n + 1]
  }
}
