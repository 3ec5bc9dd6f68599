// How long each temporary array is held. A chain of filters has an array for each link, so there an
// array is dropped once its last reader has run. Any other plan holds all of its arrays.

import ./plan { Plan, Stage }

// For each array, the number of the pass after which it's dropped. It's none for one that's held
// all along, in case the next slab needs it too.
pub fn last_readers(plan: Plan) -> List<Size?> {
  count = plan.earlier.size
  if not plan.has_filter() { return List.filled(count, none) }

  // An array has to be kept for a reader that changes from slab to slab more often than it does.
  var last = List.filled_by(count, i => some(Size(i)))
  for number in 0..=count {
    reader = plan.earlier.get(number)
    for i in (reader?.pass else plan.last).temporaries() {
      is_kept = last[i] is none or plan.earlier[i].sharing > (reader?.sharing else 0)
      last[i] = if is_kept { none } else { number }
    }
  }

  last
}

// The most bytes that some of the arrays take at one time.
pub fn peak_bytes(plan: Plan, is_counted: fn(Stage) -> Bool) -> i128 {
  claim result >= 0 and (result == 0 or not plan.earlier.is_empty())

  if plan.earlier.is_empty() { return 0 }
  var changes = List.filled(plan.earlier.size + 2, i128(0))
  for i, last in last_readers(plan) {
    if not is_counted(plan.earlier[i]) { continue }
    (from, to) = if last is some(number) { (i, number) } else { (0, plan.earlier.size) }
    changes[from] += plan.earlier[i].bytes()
    changes[to + 1] -= plan.earlier[i].bytes()
  }

  var held = i128(0), peak = i128(0)
  for change in changes {
    held += change
    peak = max(peak, held)
  }

  peak
}

// Which arrays have to be filled, if some are ready. One that only goes into those doesn't.
pub fn unfilled(plan: Plan, is_ready: fn(Stage) -> Bool) -> List<Bool> {
  var needed = last_readers(plan).map(last => last is none or last == plan.earlier.size)
  for number, stage in reverse plan.earlier {
    if is_ready(stage) { needed[number] = false }
    if not needed[number] { continue }
    for i in stage.pass.temporaries() { needed[i] = true }
  }

  needed
}
