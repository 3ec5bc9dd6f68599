// Copies of the pixels that a list of writes replaces, which are put back if the list is refused.

import ./bounds { bounds_of_type }
import ./check { Node, placed }
import ./part { Part }
import ./plan { Target, plan_part }
import ./regions { Region }
import ./runner { run_into }
import ./stack { Pixels, Stack, bytes_of }
import ./tuning { Tuning }
import ./view { View, whole }

// A view of the stack at this position in a machine.
pub data Place { stack: Size, target: Target }

// The copies are in the order that they were made.
pub type Undo { copies: Map<Place, Stack> = Map(), pub readonly bytes: i128 = 0 }

pub fn Undo.new() -> Undo { Undo {} }

// What to copy before writing each of these places. That's the place itself, unless the different
// ones in its stack add up to all of it. So however long a list is, it takes at most one of each
// stack.
pub fn places_to_copy(places: [Place], stacks: [Stack]) -> List<Place> {
  claim result.size == places.size and every i, place in result { place.stack == places[i].stack }

  var totals = List.filled(stacks.size, i128(0))
  for place in Set.of(places) { totals[place.stack] += place.bytes() }
  places.map(place => {
    shape = stacks[place.stack].shape
    all = Place { ..place, target: Target { ..place.target, shape, view: whole(shape) } }
    if totals[place.stack] < all.bytes() { place } else { all }
  })
}

pub fn Place.box(self) -> Part {
  Part.around(Region { view: @target.view }, @target.shape.map(n => Int(n)))
}

fn Place.bytes(self) -> i128 { bytes_of(@target.shape, @target.pixel_type) }

// What the copies will take once this place has been saved.
pub fn Undo.bytes_with(self, place: Place) -> i128 {
  if @copies.has(place) { @bytes } else { @bytes + place.bytes() }
}

// Copies a place that's about to be written, unless there's an older copy of it.
pub fn Undo.save(edit self, place: Place, stacks: [Stack], tuning: Tuning) {
  claim @bytes == (old self).bytes_with(place)
  claim every stack: Int {
    if @has_copy_from(stack) { (old self).has_copy_from(stack) or stack == place.stack }
  }

  if @copies.has(place) { return }
  Target { shape, view, pixel_type, .. } = place.target
  var saved = Stack.blank(shape, pixel_type)
  original = stacks[place.stack..place.stack + 1]
  copy_view(original, view, Target.blank(shape, pixel_type), edit saved.storage, tuning)
  @copies[place] = saved
  @bytes += place.bytes()
}

// Where places overlap, the oldest copy has the original pixels, so it goes back last.
pub fn Undo.restore(take self, edit stacks: [Stack], tuning: Tuning) {
  claim stacks.size == (old stacks).size
  claim every i, stack in stacks {
    stack.shape == (old stacks)[i].shape
      and (@has_copy_from(i) or identical(stack, (old stacks)[i]))
  }

  var copies = take @copies
  for place in reverse copies.keys() {
    saved = copies.swap_remove(place) else panic("it's one of the keys")
    view = whole(saved.shape)
    copy_view([saved], view, place.target, edit stacks[place.stack].storage, tuning)
  }
}

// `source` holds one stack, whose view has the target's shape.
fn copy_view(source: [Stack], view: View, target: Target, edit storage: Pixels, tuning: Tuning) {
  bounds = bounds_of_type(target.pixel_type)
  input = placed(Node { work: :input(0), shape: source[0].shape, bounds }, [], source)
  shown = placed(Node { work: :view(0, view), shape: target.shape, bounds }, [input], source)
  run_into(plan_part([input, shown], source, target, tuning), source, edit storage)
}

pub spec fn Undo.has_copy_from(self, stack: Int) -> Bool {
  any place in @copies.keys() { place.stack == stack }
}
