// Carries out a plan: it fills the temporary arrays in order, and then runs the last pass.

import ./bounds { Bounds }
import ./execute { Memory, execute, find_extremes }
import ./lifetimes { last_readers, unfilled }
import ./pass { Pass }
import ./plan { Contents, Plan }
import ./stack { Pixels, Stack }

// The temporary arrays that one slab of a result holds on to, in case the next needs them too.
pub type Kept = Map<Contents, Pixels>

// Returns false, and leaves the result unfinished, if an integer doesn't fit its pixel type.
pub fn run_slab(plan: Plan, stacks: [Stack], edit kept: Kept, edit result: Pixels) -> Bool {
  with_arrays(plan, stacks, edit kept, memory => execute(plan.last, memory, edit result))
}

// The darkest and brightest of the integers that a slab would store, if they might not fit.
pub fn extremes_of_slab(plan: Plan, stacks: [Stack], edit kept: Kept) -> Bounds {
  trial = trial_of(plan, none)
  with_arrays(trial, stacks, edit kept, memory => find_extremes(trial.last, memory))
}

// The same for a write into the stack at position `written`.
pub fn extremes_of_write(plan: Plan, stacks: [Stack], written: Size) -> Bounds {
  trial = trial_of(plan, written)
  find_extremes(trial.last, Memory { stacks, temporaries: run_earlier(trial, stacks) })
}

// The values have to be known to fit.
pub fn run_write(plan: Plan, edit stacks: [Stack], written: Size) {
  claim stacks.size == (old stacks).size
  claim every i in 0..stacks.size {
    identical(stacks[i], Stack { ..(old stacks)[i], storage: stacks[i].storage })
      and (i == written or identical(stacks[i], (old stacks)[i]))
  }

  temporaries = run_earlier(plan, stacks)

  // The pixels are lent to the last pass as its target, which is also how it reads them.
  var pixels = replace(edit stacks[written].storage, :uint8([]))
  store(plan.last, Memory { stacks, temporaries }, edit pixels)
  stacks[written].storage = pixels
}

// The same for a target that isn't one of the stacks.
pub fn run_into(plan: Plan, stacks: [Stack], edit target: Pixels) {
  store(plan.last, Memory { stacks, temporaries: run_earlier(plan, stacks) }, edit target)
}

// The plan as far as the pass that tests whether its values fit, which finds their extremes
// instead. So it takes no array that storing them wouldn't.
fn trial_of(plan: Plan, written: Size?) -> Plan {
  // A write that finishes its result in a temporary array tests it there.
  count = plan.earlier.find_where(stage => stage.pass.tests_fit()) else plan.earlier.size
  last = (plan.earlier.get(count)?.pass else plan.last).for_extremes(written)
  Plan { earlier: copy plan.earlier[..count], last }
}

// Fills the temporary arrays, and lends them to the last pass. `kept` has those of the slab before,
// and is left with those of this one.
fn with_arrays<T: Plain>(
  plan: Plan,
  stacks: [Stack],
  edit kept: Kept,
  run_last: fn(Memory) -> T,
) -> T {
  kept.retain((contents, _) => plan.earlier.any(stage => stage.contents == contents))
  temporaries = run_earlier(plan, stacks, replace(edit kept, Map()))
  outcome = run_last(Memory { stacks, temporaries })
  readers = last_readers(plan)
  for i, array in take temporaries {
    if readers[i] is none { kept[plan.earlier[i].contents] = array }
  }

  outcome
}

// An array that's ready isn't filled again, and one that has been dropped is left empty.
fn run_earlier(plan: Plan, stacks: [Stack], take ready: Kept = Map()) -> List<Pixels> {
  var temporaries = List<Pixels>()
  (is_needed, readers) = (unfilled(plan, stage => ready.has(stage.contents)), last_readers(plan))
  for number, stage in plan.earlier {
    var array = ready.swap_remove(stage.contents) else :uint8([])
    if is_needed[number] {
      array = Pixels.blank(stage.target.pixel_count(), stage.target.pixel_type)
      store(stage.pass, Memory { stacks, temporaries }, edit array)
    }

    temporaries.push(array)
    for i in stage.pass.temporaries() {
      if readers[i] == number { temporaries[i] = :uint8([]) }
    }
  }

  temporaries
}

fn store(pass: Pass, memory: Memory, edit target: Pixels) {
  if not execute(pass, memory, edit target) { panic("the values are known to fit") }
}
