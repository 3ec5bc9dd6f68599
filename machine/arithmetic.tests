test "lines of any length are combined, with narrower operands or with a number for each line" {
  width = each(1, 31, 32, 33, 70)
  a: Pixels = :uint16(List.filled_by(200, i => u16(i)))
  b: Pixels = :int32(List.filled_by(200, i => i32(1000 * i)))
  across = each(0, 1)
  layout = Layout {
    a: Raster { start: 100, across: 1, down: -100 },
    b: Raster { start: 3, across, down: 80 },
    to: Raster { start: 0, across: 1, down: width },
    area: Area { width, height: 2 },
  }

  var out = List.filled(2 * width, i32(0))
  combine(:subtract, a, b, edit out, layout)
  for i, difference in out {
    (y, x) = (i / width, i % width)
    expect difference == 100 - 100 * y + x - 1000 * (3 + 80 * y + across * x)
  }
}

test "rasters of one array are added up" {
  width = each(1, 15, 16, 31, 32, 70, 128, 300)
  from = Raster { start: 5, across: 1, down: 400 }
  layout = Layout {
    a: from,
    b: from,
    to: Raster { start: 0, across: 1, down: width },
    area: Area { width, height: 2 },
  }

  var out = List.filled(2 * width, i32(0))
  sum(:uint16(List.filled_by(800, i => u16(60_000 + i))), [-5, 0, 20], edit out, layout)
  for i, total in out {
    expect total == 3 * (60_005 + i / width * 400 + i % width) + 15
  }
}
