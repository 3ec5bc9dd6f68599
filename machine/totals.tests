fn over_two_lines(reducer: Reducer, grouping: Grouping) -> Reduction {
  lines = Raster { start: 0, across: 1, down: 2 }
  to = if grouping is :by_pixel { lines } else { Raster { start: 0, across: 0, down: 1 } }
  Reduction { reducer, grouping, from: lines, to, area: Area { width: 2, height: 2 } }
}

test "there's a total for each pixel or for each line" {
  var totals: Pixels = :int32([10, 20, 30, 40])
  reduce(:uint16([1, 2, 3, 65_535]), edit totals, over_two_lines(:sum_along, :by_pixel))
  expect totals == :int32([11, 22, 33, 65_575])
  reduce(:int32([5, -6, 30, 40]), edit totals, over_two_lines(:min_along, :by_line))
  expect totals == :int32([-6, 22, 33, 65_575])
}

test "a long line of floats folds as it would in order" (picks: [u8; 75]) {
  choices = [F32.nan(), 0.0, -0.0, -1.0, 1.0, -7.5, 7.5]
  kinds = each(1..=7)
  items = picks.map(pick => choices[Int(pick) % kinds])
  start = choices[Int(picks[0]) / 2 % kinds]
  raster = Raster { start: 0, across: 1, down: 0 }
  area = Area { width: items.size, height: 1 }
  reducer = each(Reducer.max_along, :min_along)

  var totals: Pixels = :float32([start])
  reduce(:float32(items), edit totals, Reduction {
    reducer,
    grouping: :by_line,
    from: raster,
    to: raster,
    area,
  })

  expected =
    in_order(start, items, (a, b) => if reducer is :max_along { a.larger(b) } else { a.smaller(b) })
  expect F32.items(totals)[0].bits() == expected.bits()
}
