// A pass is one nest of loops, with the code that it runs on each tile.

import ./bounds { Operator }
import ./registers { Constant, Lane, Register, lane_count }
import ./stack { Strides }
import ./view { View }

// A view of memory: an offset, and a step for each of a pass's counters.
pub data Access { offset: Int, strides: List<Int> }

// A temporary array is known by the position of the instruction whose result it holds.
pub type Source = stack(Size) | temporary(Size) | target

pub data Load { source: Source, view: View, access: Access }

// The first register is the one that's written.
pub type Step =
  | load(Register, Size)  // The position of a Load.
  | fill(Register, Constant)
  | combine(Register, Operator, Register, Register)
  | cast(Register, Register)
  | repeat(Size, Size)  // Advances a counter, and goes back so many steps unless it's at its end.

// Reduces the result along one of the outer loops, along which the target stands still. Each line
// of a tile is folded into one value of `totals`, which is in the same lane as the result.
pub data Fold {
  along: Int,
  operator: Operator,
  start: Constant,
  totals: Register,
  stored: Register,
}

pub data Pass {
  // How far each counter goes. The five of the outer loops come first.
  lengths: List<Int>,
  loads: List<Load>,
  code: List<Step>,
  // The steps before this one set up constants, and needn't be run for each tile.
  entry: Size,
  register_counts: [Size; lane_count],
  result: Register,
  fold: Fold? = none,
  target: Access,
  // The instructions whose results it reads from temporary arrays.
  temporaries: List<Size>,
}

pub fn access_of(view: View, strides: Strides, counter_count: Size) -> Access {
  var access = Access { offset: 0, strides: List.filled(counter_count, 0) }
  for i, track in view {
    access.offset += track.start * strides[i]
    access.strides[track.counter] += track.step * strides[i]
  }

  access
}

pub fn Access.address(self, counters: [Int]) -> Int {
  var address = @offset
  for i, stride in @strides { address += stride * counters[i] }
  address
}

pub fn Pass.new_register(edit self, lane: Lane) -> Register {
  @register_counts[Int(lane)] += 1
  Register { lane, number: @register_counts[Int(lane)] - 1 }
}
