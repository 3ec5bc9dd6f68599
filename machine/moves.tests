// Starts far enough in for the raster to fit, whichever way it goes.
fn placed(strides: (Int, Int), area: Area) -> Raster {
  (across, down) = strides
  Raster {
    start: max(-across * (area.width - 1), 0) + max(-down * (area.height - 1), 0),
    across,
    down,
  }
}

fn end_of(raster: Raster, area: Area) -> Int {
  raster.start
    + max(raster.across * (area.width - 1), 0)
    + max(raster.down * (area.height - 1), 0)
    + 1
}

test "a rectangle is copied from any strides to any others, and nothing else is touched" {
  area = each(
    Area { width: 3, height: 9 },
    Area { width: 32, height: 3 },
    Area { width: 70, height: 2 },
    Area { width: 33, height: 17 },
  )
  from = placed(
    each(
      (1, 80),
      (-1, -80),
      (2, 1),
      (-2, 150),
      (3, 220),
      (4, 1),
      (5, 400),
      (0, 1),
      (20, 1),
      (20, -1),
      (1, 0),
    ),
    area,
  )
  to = placed(
    each((1, 75), (-1, 75), (area.height, 1), (-area.height, 1), (30, -1), (3, 210)),
    area,
  )
  items = List.filled_by(end_of(from, area), i => u16(i + 1))
  var moved = List.filled(end_of(to, area), u16(0)), expected = copy moved
  move(items, from, edit moved, to, area)

  for y in 0..area.height {
    for x in 0..area.width {
      expected[to.start + x * to.across + y * to.down] =
        items[from.start + x * from.across + y * from.down]
    }
  }

  expect moved == expected
}
