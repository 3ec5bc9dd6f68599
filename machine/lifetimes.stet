// How long each temporary array is held. A chain of filters has an array for each link, so there an
// array is dropped once its last reader has run. Any other plan holds all of its arrays.

import ./plan { Plan, Stage }

// For each array, the number of the pass after which it's dropped. It's none for one that's held
// all along, in case the next slab needs it too.
pub fn last_readers(steps: Plan) -> List<Size?> {
  count = steps.earlier.size
  if not steps.has_filter() { return List.filled(count, none) }

  // An array has to be kept for a reader that changes from slab to slab more often than it does.
  var last = List.filled_by(count, i => some(Size(i)))
  for number in 0..=count {
    reader = steps.earlier.get(number)
    for i in (reader?.pass else steps.last).temporaries() {
      is_kept = last[i] is none or steps.earlier[i].sharing > (reader?.sharing else 0)
      last[i] = if is_kept { none } else { number }
    }
  }

  last
}

// The most bytes that some of the arrays take at one time.
pub fn peak_bytes(steps: Plan, is_counted: fn(Stage) -> Bool) -> i128 {
  claim result >= 0 and (result == 0 or not steps.earlier.is_empty())

  if steps.earlier.is_empty() { return 0 }
  var changes = List.filled(steps.earlier.size + 2, i128(0))
  for i, last in last_readers(steps) {
    if not is_counted(steps.earlier[i]) { continue }
    (from, to) = if last is some(number) { (i, number) } else { (0, steps.earlier.size) }
    changes[from] += steps.earlier[i].bytes()
    changes[to + 1] -= steps.earlier[i].bytes()
  }

  var held = i128(0), peak = i128(0)
  for change in changes {
    held += change
    peak = max(peak, held)
  }

  peak
}

// Which arrays have to be filled, if some are ready. One that only goes into those doesn't.
pub fn unfilled(steps: Plan, is_ready: fn(Stage) -> Bool) -> List<Bool> {
  var needed = last_readers(steps).map(last => last is none or last == steps.earlier.size)
  for number, stage in reverse steps.earlier {
    if is_ready(stage) { needed[number] = false }
    if not needed[number] { continue }
    for i in stage.pass.temporaries() { needed[i] = true }
  }

  needed
}
