test "a walk takes its inner loop first, and a backward loop from its last cell" {
  grid = Grid {
    from: [0, 0, 0, 1, 0],
    to: [1, 1, 1, 6, 4],
    extents: [1, 1, 1, 2, 3],
    nesting: [4, 0, 1, 3, 2],
    orders: [:any, :any, :any, :backward, :forward],
  }

  var corners = List<(Int, Int)>(), next: PerLoop? = grid.first()
  while next is some(corner) {
    corners.push((corner[3], corner[4]))
    next = grid.next(corner)
  }

  expect corners == [(5, 0), (3, 0), (1, 0), (5, 3), (3, 3), (1, 3)]
  expect grid.innermost() == 3 and grid.length(grid.first(), 3) == 1
}
