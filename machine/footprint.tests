import random

fn any_part(edit rng: random.Rng) -> Part {
  var part = Part { shape: [1; axis_count] }
  for i in [0, 4] { part = part.with_range(i, rng.below(12), 1 + rng.below(3)) }
  part
}

test "a part meets a footprint just if it meets one of its parts along each axis" (seed: u32) {
  var rng = random.new(seed), footprint = Footprint(), parts = List<Part>()
  for _ in 0..8 {
    part = any_part(edit rng)
    expect footprint.meets(part) == every i in 0..axis_count {
      any other in parts {
        part.starts[i] < other.starts[i] + other.shape[i]
          and other.starts[i] < part.starts[i] + part.shape[i]
      }
    }

    footprint.add(part)
    parts.push(part)
  }
}
