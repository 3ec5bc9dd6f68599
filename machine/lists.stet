// Lists of writes, which are made in order, and either all or not at all.

part of machine

// Makes each write in turn, as `write(view, recipe)` would. If one is refused, the failure has its
// position in the list, and every stack is left as it was before the call.
pub fn Machine.write_all(edit self, writes: [(Recipe, Recipe)]) fails RefusedWrite {
  var undo = Undo()
  for position, (view, recipe) in writes {
    @write_undoably(view, recipe, edit undo) catch refusal {
      undo.restore(edit @stacks, @tuning)
      fail RefusedWrite { position, refusal }
    }
  }
}

fn Machine.write_undoably(edit self, view: Recipe, recipe: Recipe, edit undo: Undo) fails Refusal {
  (root, _, _) = @write_plan(view, recipe)
  (stack, target) = @target_of(view, root)
  undo.save(Place { stack, target }, @stacks, @tuning)
  @write(view, recipe)
}
