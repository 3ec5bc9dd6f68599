// Lists of writes, which are made in order, and either all or not at all. To spare copies of the
// pixels that they replace, as many as possible are judged before any is made.

part of machine

// What's known of a list before any of it is written.
type Forecast {
  // The last write that can only be judged on the pixels that earlier ones leave.
  last_in_doubt: Size? = none,
  // The first of the others that's refused. Nothing after it was looked at.
  refused: RefusedWrite? = none,
  // Where each write goes, up to one that's sure to be refused.
  places: List<Place> = [],
}

// Makes each write in turn, as `write(view, recipe)` would. If one is refused, the failure has its
// position in the list, and every stack is left as it was before the call.
//
// If a write's refusal could turn on the pixels that earlier ones leave, the pixels that those
// replace are copied until it has been judged. The copies count toward the machine's limit.
pub fn Machine.write_all(edit self, writes: [(Recipe, Recipe)]) fails RefusedWrite {
  forecast = @forecast(writes)
  @settle(writes, forecast)
  for (view, recipe) in writes[(forecast.last_in_doubt else 0)..] {
    (_, written, steps) = @write_plan(view, recipe) catch _ { panic("it has been accepted") }
    steps.write(edit @stacks, written)
  }
}

fn Machine.forecast(self, writes: [(Recipe, Recipe)]) -> Forecast {
  var forecast = Forecast {}, changed = List<Part?>.filled(@stacks.size, none)
  for position, (view, recipe) in writes {
    is_judged = @judge_ahead(view, recipe, changed) catch refusal {
      forecast.refused = RefusedWrite { position, refusal }
      return forecast
    }

    if not is_judged { forecast.last_in_doubt = position }

    // If there's no such place, the only doubt is over the reason for refusing it.
    place = @place_of(view) else return forecast
    forecast.places.push(place)
    changed[place.stack] = changed[place.stack]?.joined(place.box()) else place.box()
  }

  forecast
}

fn Machine.place_of(self, view: Recipe) -> Place? {
  (stack, target) = writable(check(view, @names, @stacks), @stacks, single_pixel) catch _ {
    return none
  }

  Place { stack, target }
}

// Returns false if the verdict may turn on pixels that will have changed by then. `changed` has a
// box around those, for each stack. Pixels count only where a recipe's whole inputs are measured,
// or where its result might not fit.
fn Machine.judge_ahead(self, view: Recipe, recipe: Recipe, changed: [Part?]) -> Bool fails Refusal {
  if @measures_any(recipe, changed) or @measures_any(view, changed) { return false }
  (root, written, steps) = @write_plan(view, recipe)
  @check_limit("write", steps.temporary_bytes())
  pixel_type = @stacks[written].storage.pixel_type()
  if may_not_fit(root, pixel_type) and steps.may_read(changed, written) { return false }
  @check_fit("write", recipe, root, root.shape, pixel_type)
  true
}

fn Machine.measures_any(self, recipe: Recipe, changed: [Part?]) -> Bool {
  recipe.inputs().any(name => @names.find(name) is some(stack) and changed[stack] is not none)
    and needs_measuring(recipe, @names, @stacks)
}

fn may_not_fit(root: Node, pixel_type: PixelType) -> Bool {
  root.bounds is some(bounds)
    and bounds_of_type(pixel_type) is some(limits)
    and not limits.includes(bounds)
}

// Makes the writes before the last one that's in doubt, after which the rest are sure to be
// accepted. Or else it undoes them, and fails.
fn Machine.settle(edit self, writes: [(Recipe, Recipe)], forecast: Forecast) fails RefusedWrite {
  var undo = Undo(), refused = forecast.refused
  if forecast.last_in_doubt is some(last) {
    to_copy = places_to_copy(forecast.places[..last], @stacks)
    for position, (view, recipe) in writes[..last + 1] {
      @try_out(view, recipe, to_copy.get(position), edit undo) catch refusal {
        refused = RefusedWrite { position, refusal }
        break
      }
    }
  }

  first = refused else return
  undo.restore(edit @stacks, @tuning)
  fail first
}

// Judges a write on the pixels that it finds, and makes it if it's given a place to copy first.
fn Machine.try_out(edit self, view: Recipe, recipe: Recipe, to_copy: Place?, edit undo: Undo)
    fails Refusal {
  (root, written, steps) = @write_plan(view, recipe)
  @check_limit("write", steps.temporary_bytes())

  // The earlier copies are held while its values are looked at, but its own isn't needed yet.
  @check_limit("write_all", steps.temporary_bytes() + undo.bytes)
  @check_fit("write", recipe, root, root.shape, @stacks[written].storage.pixel_type())

  place = to_copy else return
  @check_limit("write_all", steps.temporary_bytes() + undo.bytes_with(place))
  undo.save(place, @stacks, @tuning)
  steps.write(edit @stacks, written)
}
