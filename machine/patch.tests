import random
import ./model { points }

fn any_order(edit rng: random.Rng) -> Nesting {
  var order = all_loops
  rng.shuffle(edit order)
  order
}

// An array of these lengths, in any layout, with some of its axes flipped.
fn any_access(edit rng: random.Rng, lengths: PerLoop) -> Access {
  var access = Access {
    offset: 0,
    strides: Patch(lengths, any_order(edit rng)).strides.map(n => n),
  }

  for i, edit stride in access.strides {
    if rng.below(3) > 0 { continue }
    (access.offset, stride) = (access.offset + stride * (lengths[i] - 1), -stride)
  }

  access
}

fn any_lengths(edit rng: random.Rng) -> PerLoop {
  var lengths = [1; 5]
  for _ in 0..3 {
    lengths[rng.below(5)] = 1 + rng.below([3, 3, 20][rng.below(3)])
  }

  lengths
}

test "a position past an end takes the pixel at that end" (seed: u32) {
  var rng = random.new(seed)
  whole = Block { from: [0; 5], to: any_lengths(edit rng) }
  (access, patch) =
    (any_access(edit rng, whole.to), Patch(any_lengths(edit rng), any_order(edit rng)))

  // The patch has at least one pixel of the array.
  var corner = [0; 5]
  for i in 0..5 {
    corner[i] = rng.below(whole.to[i]) - rng.below(patch.lengths[i])
  }

  addresses = List.filled_by(points(whole.to).size, i => i)
  pixels = patch.gather(addresses, access, corner, whole)
  for point in points(patch.lengths) {
    var nearest = [0; 5]
    for i in 0..5 {
      nearest[i] = (corner[i] + point[i]).clamp(0, whole.to[i] - 1)
    }

    expect pixels[all_loops.sum(i => point[i] * patch.strides[i])] == access.address(nearest)
  }
}

test "a corner of a patch is copied to an array of any layout" (seed: u32) {
  var rng = random.new(seed)
  lengths = any_lengths(edit rng)
  var larger = copy lengths
  for edit length in larger { length += rng.below(2) }
  (access, patch) = (any_access(edit rng, lengths), Patch(larger, any_order(edit rng)))

  var out = List.filled(points(lengths).size, -1)
  patch.scatter(
    List.filled_by(patch.size(), i => i),
    lengths,
    edit out,
    access.offset,
    access.strides,
  )
  for point in points(lengths) {
    expect out[access.address(point)] == all_loops.sum(i => point[i] * patch.strides[i])
  }
}
