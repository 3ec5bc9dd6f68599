// Walks through a box a cell at a time, as both the tiles of a pass and the slabs of a result do.

import ./nest { PerLoop }
import ./overlap { Orders, any_orders }
import ./shape { axis_count }

pub type Loop = Int where 0 <= it < axis_count

// The loops' numbers, outermost first.
pub type Nesting = [Loop; axis_count]

pub const all_loops: Nesting = [0, 1, 2, 3, 4]

// The box from..to, cut into cells of these extents. A cell is known by its lowest corner, and
// those at the far edges may be cut short.
pub data Grid {
  from: PerLoop,
  to: PerLoop,
  extents: PerLoop,
  nesting: Nesting = all_loops,
  orders: Orders = any_orders,
} where every i in 0..axis_count { 0 <= from[i] < to[i] and extents[i] >= 1 and nesting.has(i) }

pub fn Grid.first(self) -> PerLoop {
  claim @is_cell(result)
  claim every other: PerLoop {
    if @is_cell(other) { other == result or @is_before(result, other) }
  }

  var first = @from
  for i in 0..axis_count { first[i] = @start_of(i) }
  first
}

// The very next cell. So a walk from the first comes to each cell once, and in order.
pub fn Grid.next(self, corner: PerLoop) -> PerLoop? {
  proved require @is_cell(corner)
  claim @is_next(corner, result)

  var next = corner
  for depth, i in reverse @nesting {
    // The inner loops had come to their ends, and have gone back to their starts.
    invariant every outer in 0..depth { next[@nesting[outer]] == corner[@nesting[outer]] }
    invariant every inner in depth..axis_count {
      @is_last(@nesting[inner], corner[@nesting[inner]])
        and @is_first(@nesting[inner], next[@nesting[inner]])
    }

    proof steps_to_next_edge(self, i, corner[i])
    next[i] += @stride(i)
    if @from[i] <= next[i] < @to[i] { return next }
    next[i] = @start_of(i)
  }

  none
}

// The next cell, if it's one step along the innermost loop. That's quicker to find.
pub inline fn Grid.next_along(self, inner: Loop, corner: PerLoop) -> PerLoop? {
  proved require @is_cell(corner) and @is_innermost(inner)
  claim result is none or @is_next(corner, result)

  var next = corner
  next[inner] += @stride(inner)
  if @from[inner] <= next[inner] < @to[inner] { next } else { none }
}

// How far a loop's counter goes from one cell to the next.
pub fn Grid.stride(self, i: Loop) -> Int {
  if @orders[i] is :backward { -@extents[i] } else { @extents[i] }
}

// How many steps of a loop a cell covers.
pub fn Grid.length(self, corner: PerLoop, i: Loop) -> Int {
  claim every at: Int {
    (corner[i] <= at < corner[i] + result)
      == (corner[i] <= at < corner[i] + @extents[i] and at < @to[i])
  }

  min(@extents[i], @to[i] - corner[i])
}

// The loop that most often leads to the next cell.
pub fn Grid.innermost(self) -> Loop {
  claim @is_innermost(result)

  @nesting.last_where(i => @to[i] - @from[i] > @extents[i]) else @nesting[0]
}

fn Grid.start_of(self, i: Loop) -> Int {
  claim @is_first(i, result)

  if @orders[i] is not :backward { return @from[i] }
  @from[i] + (@to[i] - 1 - @from[i]).round_down(@extents[i])
}

pub spec fn Grid.is_cell(self, corner: PerLoop) -> Bool {
  every i in 0..axis_count { @is_edge(i, corner[i]) }
}

// No cell is skipped, and there's only none after the last.
pub spec fn Grid.is_next(self, corner: PerLoop, next: PerLoop?) -> Bool {
  (if next is some(cell) { @is_cell(cell) and @is_before(corner, cell) }) and every other: PerLoop {
    if @is_cell(other) and @is_before(corner, other) {
      next is some(cell) and (other == cell or @is_before(cell, other))
    }
  }
}

// The outermost loop in which two cells differ decides which comes first.
pub spec fn Grid.is_before(self, a: PerLoop, b: PerLoop) -> Bool {
  for i in @nesting {
    if a[i] != b[i] { return @is_ahead(i, a[i], b[i]) }
  }

  false
}

spec fn Grid.is_first(self, i: Loop, at: Int) -> Bool {
  @is_edge(i, at) and every edge: Int { not (@is_edge(i, edge) and @is_ahead(i, edge, at)) }
}

spec fn Grid.is_last(self, i: Loop, at: Int) -> Bool {
  every edge: Int { not (@is_edge(i, edge) and @is_ahead(i, at, edge)) }
}

proof fn steps_to_next_edge(grid: Grid, i: Loop, at: Int) {
  require grid.is_edge(i, at)

  spec next = at + grid.stride(i)
  claim grid.is_edge(i, next) == (grid.from[i] <= next < grid.to[i])
  claim every edge: Int {
    if grid.is_edge(i, edge) and grid.is_ahead(i, at, edge) {
      grid.is_edge(i, next) and not grid.is_ahead(i, edge, next)
    }
  }
}

// Whether a cell starts here along one loop.
spec fn Grid.is_edge(self, i: Loop, at: Int) -> Bool {
  @from[i] <= at < @to[i] and (at - @from[i]) % @extents[i] == 0
}

spec fn Grid.is_ahead(self, i: Loop, a: Int, b: Int) -> Bool {
  if @orders[i] is :backward { a > b } else { a < b }
}

// Each loop inside this one has a single cell.
pub spec fn Grid.is_innermost(self, inner: Loop) -> Bool {
  any depth in 0..axis_count {
    @nesting[depth] == inner
      and every i in @nesting[depth + 1..] { @to[i] - @from[i] <= @extents[i] }
  }
}

// How far the loop at this depth has yet to go, which is why a walk ends.
pub spec fn Grid.left(self, corner: PerLoop, depth: Loop) -> Int {
  i = @nesting[depth]
  if @orders[i] is :backward { corner[i] - @from[i] } else { @to[i] - corner[i] }
}

spec fn Grid.covers(self, corner: PerLoop, point: PerLoop) -> Bool {
  @is_cell(corner)
    and every i in 0..axis_count { corner[i] <= point[i] < corner[i] + @length(corner, i) }
}

fn Grid.corner_of(self, point: PerLoop) -> PerLoop {
  require every i in 0..axis_count { @from[i] <= point[i] }

  var corner = point
  for i in 0..axis_count { corner[i] -= (point[i] - @from[i]) % @extents[i] }
  corner
}

// Each point of the box is in exactly one cell.
pub proof fn cells_cover_once(grid: Grid, point: PerLoop) {
  require every i in 0..axis_count { grid.from[i] <= point[i] < grid.to[i] }

  claim any corner: PerLoop { grid.covers(corner, point) }
  claim every a: PerLoop, b: PerLoop {
    if grid.covers(a, point) and grid.covers(b, point) { a == b }
  }

  prove grid.covers(grid.corner_of(point), point)
}

// If each loop comes to the step that reads a pixel in time, then so does the walk. In one cell,
// everything is loaded before anything is stored.
pub proof fn reader_comes_first(
  grid: Grid,
  a: PerLoop,
  reader: PerLoop,
  b: PerLoop,
  writer: PerLoop,
) {
  require grid.covers(a, reader), grid.covers(b, writer)
  require every i in 0..axis_count {
    grid.orders[i].suits(reader[i], writer[i])
      and (grid.orders[i] is not :at_once or grid.to[i] - grid.from[i] <= grid.extents[i])
  }

  claim a == b or grid.is_before(a, b)
}
