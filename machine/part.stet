// A part of an array: a range of positions along each axis.

import ./regions { Region }
import ./shape { Length, Shape, axis_count, max_pixels }
import ./view { View, track }

pub data Part { starts: [Int; axis_count] = [0; axis_count], shape: Shape }

// The smallest part that holds a region. `lengths` says how far each counter goes.
pub fn Part.around(region: Region, lengths: [Int]) -> Part {
  var part = Part { shape: [1; axis_count] }
  for axis, each in region.view {
    reach = each.stride * (region.length_along(axis, lengths) - 1)
    (part.starts[axis], part.shape[axis]) = (each.start + min(reach, 0), reach.abs() + 1)
  }

  part
}

// The same for one or more regions.
pub fn Part.around_all(regions: [Region], lengths: [Int]) -> Part {
  var part = Part.around(regions[0], lengths)
  for region in regions[1..] { part = part.joined(Part.around(region, lengths)) }
  part
}

// The smallest part that holds both.
pub fn Part.joined(self, other: Part) -> Part {
  var both = self
  for i in 0..axis_count {
    both.starts[i] = min(@starts[i], other.starts[i])
    end = max(@starts[i] + @shape[i], other.starts[i] + other.shape[i])
    both.shape[i] = span_of(end - both.starts[i])
  }

  both
}

pub fn Part.with_range(self, axis: Int, start: Int, length: Int) -> Part {
  var part = self
  (part.starts[axis], part.shape[axis]) = (start, length)
  part
}

// A part that reaches past the ends of an array keeps its size, so that slabs at the ends are like
// the rest. But it needn't be any longer than the array.
pub fn Part.limited_to(self, shape: Shape) -> Part {
  var part = self
  for i, length in shape {
    if @shape[i] >= length { part = part.with_range(i, 0, length) }
  }

  part
}

// The length of such a part. If it's longer than any array, `limited_to` makes it the whole axis.
pub fn span_of(length: Int) -> Length { min(length, max_pixels) }

// What's really inside the array.
pub fn Part.within(self, shape: Shape) -> Part {
  var part = self
  for i, length in shape {
    start = max(@starts[i], 0)
    part = part.with_range(i, start, min(@starts[i] + @shape[i], length) - start)
  }

  part
}

// It's a float, because it's for estimates, which can outgrow an Int.
pub fn Part.pixel_count(self) -> F64 {
  var count = 1.0
  for length in @shape { count *= F64(length) }
  count
}

pub fn Part.view(self) -> View {
  var view = [track(0, 0, 0, 1); axis_count]
  for i, length in @shape { view[i] = track(@starts[i], 1, i, length) }
  view
}
