// A patch is a copy of a tile and the pixels around it, with no gaps. Where it reaches past an end
// of its array, it repeats the pixel at that end, so the code that reads it never meets an edge.

import ./grid { Loop, Nesting, all_loops }
import ./jobs { Block }
import ./moves { move }
import ./nest { Access, PerLoop }
import ./raster { Area, Raster }
import ./shape { axis_count }

// Its loops lie in memory in this order, so its lines run along the last.
pub data Patch { lengths: PerLoop, order: Nesting, strides: PerLoop }

pub fn Patch.new(lengths: PerLoop, order: Nesting) -> Patch {
  var strides = [0; axis_count], stride = 1
  for i in reverse order { (strides[i], stride) = (stride, stride * lengths[i]) }
  Patch { lengths, order, strides }
}

pub fn Patch.size(self) -> Size { @strides[@order[0]] * @lengths[@order[0]] }

// Where each pixel of a box at the patch's first corner is, in order.
pub fn Patch.offsets(self, lengths: PerLoop) -> List<Int> { offsets_in(lengths, @strides, @order) }

// The loop that its lines run along.
pub fn Patch.across(self) -> Loop { @order[axis_count - 1] }

// Where each line of such a box begins.
pub fn Patch.line_starts(self, lengths: PerLoop) -> List<Int> {
  var others = lengths
  others[@across()] = 1
  @offsets(others)
}

// Copies the patch that begins at `corner`, from an array whose ends are those of `whole`.
pub fn Patch.gather<T: Plain>(
  self,
  items: [T],
  access: Access,
  corner: PerLoop,
  whole: Block,
) -> List<T> {
  var first = corner, lengths = @lengths, start = 0
  for i in all_loops {
    first[i] = max(corner[i], whole.from[i])
    lengths[i] = min(corner[i] + @lengths[i], whole.to[i]) - first[i]
    start += (first[i] - corner[i]) * @strides[i]
  }

  var pixels = List.filled(@size(), items[access.address(first)])
  @pair_up(lengths, access.address(first), access.strides, start, (in_array, in_patch, area) => {
    move(items, in_array, edit pixels, in_patch, area)
  })

  // The inner loops go first, so the corners are copied along with the edges.
  for i in reverse @order {
    if lengths[i] == @lengths[i] { continue }
    (before, stride) = (first[i] - corner[i], @strides[i])
    for at in 0..pixels.size by @lengths[i] * stride {
      fill_with(edit pixels[at..][..(before + 1) * stride], before * stride, stride)
      end = before + lengths[i] - 1
      fill_with(edit pixels[at + end * stride..at + @lengths[i] * stride], 0, stride)
    }
  }

  pixels
}

// Copies a box from the patch's first corner to an array, where it begins at `address`.
pub fn Patch.scatter<T: Plain>(
  self,
  pixels: [T],
  lengths: PerLoop,
  edit out: [T],
  address: Int,
  strides: [Int],
) {
  @pair_up(lengths, address, strides, 0, (in_array, in_patch, area) => {
    move(pixels, in_patch, edit out, in_array, area)
  })
}

// Cuts a box into rectangles, and visits each with its place in an array and in the patch. They go
// along the patch's lines, and down the loop that's nearest to sequential in the array.
fn Patch.pair_up(
  self,
  lengths: PerLoop,
  address: Int,
  strides: [Int],
  start: Int,
  visit: fn(Raster, Raster, Area),
) {
  x = @order.last_where(i => lengths[i] > 1) else @order[0]
  y = all_loops.min_by(i => (i == x, lengths[i] == 1, strides[i] == 0, strides[i].abs()))
    else panic("there are five loops")
  var others = lengths
  (others[x], others[y]) = (1, 1)

  in_patch = @offsets(others)
  for k, offset in offsets_in(others, strides, @order) {
    visit(
      Raster { start: address + offset, across: strides[x], down: strides[y] },
      Raster { start: start + in_patch[k], across: @strides[x], down: @strides[y] },
      Area { width: lengths[x], height: lengths[y] },
    )
  }
}

fn offsets_in(lengths: PerLoop, strides: [Int], order: Nesting) -> List<Int> {
  var offsets: List<Int> = [0]
  for i in reverse order {
    inner = offsets.size
    for k in inner..inner * lengths[i] { offsets.push(offsets[k - inner] + strides[i]) }
  }

  offsets
}

// Fills the items with copies of the `size` that begin at `from`.
fn fill_with<T: Plain>(edit items: [T], from: Size, size: Size) {
  require size > 0

  items.copy_items(from, 0, size)
  var done = size
  while done < items.size {
    decreases items.size - done

    items.copy_items(0, done, min(done, items.size - done))
    done *= 2
  }
}
