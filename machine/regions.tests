import ./view { whole }

const plane = [1, 1, 1, 100, 100]

// A region of a plane, which starts at this row and column.
fn at(row: Int, column: Int, column_stride: Int = 1) -> Region {
  var view = whole([1, 1, 1, 100, 100])
  view[3].start = row
  view[4] = Track { start: column, stride: column_stride, counter: 4 }
  Region { view }
}

test "the nine views of a blur are one region with margins" {
  (regions, placings) =
    merge(List.filled_by(9, i => at(7 - i / 3, 1 + i % 3)), [4, 3], plane, any_margin, Tuning {})
  expect regions == [Region { ..at(5, 1), margins: [0, 0, 0, 2, 2] }]
  expect placings[1] == Placing { region: 0, shift: [0, 0, 0, 2, 1] }
}

test "a flipped view is shifted the other way" {
  (regions, placings) = merge([at(0, 95, -2), at(0, 99, -2)], [4, 3], plane, any_margin, Tuning {})
  expect regions == [Region { ..at(0, 99, -2), margins: [0, 0, 0, 0, 2] }]
  expect placings[0].shift == [0, 0, 0, 0, 2]
}

test "views stay apart if they interleave, are far apart or differ along another loop" {
  other = each(at(0, 1, 2), at(0, 400, 2), at(1, 0, 2), at(0, 0, 1))
  expect merge([at(0, 0, 2), other], [4], plane, any_margin, Tuning {}).0 == [at(0, 0, 2), other]
}

fn pick(row: Int, column: Int) -> Region {
  Region { view: [fixed_at(0), fixed_at(0), fixed_at(0), fixed_at(row), fixed_at(column)] }
}

test "picks of neighboring pixels share a region, and any other stays a pick" {
  picks = [pick(5, 8), pick(6, 7), pick(9, 9), pick(5, 7), pick(6, 8)]
  (regions, placings) = merge(picks, [4, 3], [1; 5], any_margin, Tuning {})
  expect regions == [Region { ..at(5, 7), margins: [0, 0, 0, 1, 1] }, pick(9, 9)]
  expect placings[1] == Placing { region: 0, shift: [0, 0, 0, 1, 0] }
}
