test "a tile is loaded and stored at any steps" {
  (across, down) = each((1, 10), (-1, -10), (2, 20), (3, 20), (10, 1), (-20, 2))
  window = Window { start: 100, across, down, width: 3, height: each(1, 4, 9) }
  var registers = Registers([1, 0, 0, 0], 27), stored = List.filled(300, u16(0))
  load(:uint16(List.filled_by(300, i => u16(i))), window, edit registers, 0)
  Pixel.store(edit stored, window, registers, 0)

  for y in 0..window.height {
    for x in 0..3 {
      address = 100 + x * across + y * down
      expect registers.int32.tiles[0][y * 3 + x] == address and stored[address] == address
    }
  }

  expect stored.count(n => n != 0) == 3 * window.height
}

test "a step of zero repeats a pixel" {
  var registers = Registers([1, 0, 0, 0], 4)
  window = Window { start: 1, across: 0, down: 1, width: 2, height: 2 }
  load(:uint8([5, 6, 7]), window, edit registers, 0)
  expect registers.int32.tiles[0] == [6, 6, 7, 7]
}
