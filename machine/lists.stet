// Lists of writes, which are made in order, and either all or not at all. To spare copies of the
// pixels that they replace, as many as possible are judged before any is made.

part of machine

// What's known of a list before any of it is written.
type Forecast {
  // The last write that can only be judged on the pixels that earlier ones leave.
  last_in_doubt: Size? = none,
  // The first of the others that's refused. Nothing after it was looked at.
  refused: RefusedWrite? = none,
  // Where each write goes, up to one that's sure to be refused.
  places: List<Place> = [],
}

// Makes each write in turn, as `write(view, recipe)` would. If one is refused, the failure has its
// position in the list, and every stack is left as it was before the call.
//
// If a write's refusal could turn on the pixels that earlier ones leave, the pixels that those
// replace are copied until it has been judged. The copies count toward the machine's limit.
pub fn Machine.write_all(edit self, writes: [(Recipe, Recipe)]) fails RefusedWrite {
  claim if writes.is_empty() { succeeds and identical(self, old self) }

  // Only the stacks that the views name are changed, and they keep their shapes.
  claim @differs_only_in(old self, writes)

  // Unless some write is in doubt, a refusal comes before anything is written.
  claim if fails and (old self).forecast(writes).last_in_doubt is none { identical(self, old self) }

  forecast = @forecast(writes)
  @settle(writes, forecast)
  for (view, recipe) in writes[(forecast.last_in_doubt else 0)..] {
    planned = @plan_write(view, recipe) catch _ { panic("it has been accepted") }
    @make(planned)
  }
}

fn Machine.forecast(self, writes: [(Recipe, Recipe)]) -> Forecast {
  claim if writes.is_empty() { result.last_in_doubt is none and result.refused is none }
  claim every place in result.places { @is_named_in(writes, place.stack) }

  var forecast = Forecast {}, changed = List.filled(@stacks.size, Footprint())
  var remembered = copy @remembered
  for position, (view, recipe) in writes {
    is_judged = @judge_ahead(view, recipe, changed, edit remembered) catch refusal {
      forecast.refused = RefusedWrite { position, refusal }
      return forecast
    }

    if not is_judged { forecast.last_in_doubt = position }

    // If there's no such place, the only doubt is over the reason for refusing it.
    place = @place_of(view) else return forecast
    forecast.places.push(place)
    changed[place.stack].add(place.box())
  }

  forecast
}

fn Machine.place_of(self, view: Recipe) -> Place? {
  claim if result is some(place) {
    place.stack < @names.size and view.code.has(:input(@names[place.stack]))
  }

  (stack, target) = writable(check(view, @names, @stacks), @stacks, single_pixel) catch _ {
    return none
  }

  Place { stack, target }
}

// Makes the writes before the last one that's in doubt, after which the rest are sure to be
// accepted. Or else it undoes them, and fails.
fn Machine.settle(edit self, writes: [(Recipe, Recipe)], forecast: Forecast) fails RefusedWrite {
  proved require every place in forecast.places { @is_named_in(writes, place.stack) }
  claim @differs_only_in(old self, writes)
  claim if forecast.last_in_doubt is none {
    identical(self, old self) and fails == (forecast.refused is not none)
  }

  var undo = Undo(), refused = forecast.refused
  if forecast.last_in_doubt is some(last) {
    to_copy = places_to_copy(forecast.places[..last], @stacks)
    for position, (view, recipe) in writes[..last + 1] {
      invariant every stack: Int {
        if undo.has_copy_from(stack) { @is_named_in(writes, stack) }
      }

      @try_out(view, recipe, to_copy.get(position), edit undo) catch refusal {
        refused = RefusedWrite { position, refusal }
        break
      }
    }
  }

  first = refused else return
  if forecast.last_in_doubt is not none { @remembered.clear() }
  undo.restore(edit @stacks, @tuning)
  fail first
}

// Judges a write on the pixels that it finds, and makes it if it's given a place to copy first.
fn Machine.try_out(edit self, view: Recipe, recipe: Recipe, to_copy: Place?, edit undo: Undo)
    fails Refusal {
  claim @differs_only_in(old self, [(view, recipe)])
  claim every stack: Int {
    if undo.has_copy_from(stack) { (old undo).has_copy_from(stack) or to_copy?.stack == stack }
  }

  // The copies never outgrow the limit.
  claim undo.bytes == old undo.bytes or undo.bytes <= @memory_limit

  planned = @plan_write(view, recipe)
  @judge(recipe, planned, undo.bytes)

  // Its own copy isn't needed until it has been accepted.
  place = to_copy else return
  @check_limit("write_all", planned.plan.temporary_bytes() + undo.bytes_with(place))
  undo.save(place, @stacks, @tuning)
  @make(planned)
}

spec fn Machine.is_named_in(self, writes: [(Recipe, Recipe)], stack: Int) -> Bool {
  0 <= stack < @names.size and any write in writes { write.0.code.has(:input(@names[stack])) }
}

spec fn Machine.differs_only_in(self, before: Machine, writes: [(Recipe, Recipe)]) -> Bool {
  @names == before.names and every i, stack in @stacks {
    stack.shape == before.stacks[i].shape
      and (before.is_named_in(writes, i) or identical(stack, before.stacks[i]))
  }
}
