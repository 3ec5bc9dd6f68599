// Works out which views of each instruction a pass needs.
//
// It sweeps backward from the result, and pushes each view down through the arithmetic until only
// the inputs are viewed. A reduction adds a loop, which runs inside each tile, unless it's
// better stored by an earlier pass.

import ./check { Node }
import ./grain { goes_with_grain }
import ./shape { Axis, Shape, axis_count }
import ./tuning { Tuning }
import ./view { Track, View, compose, stretched, whole }

pub data Needs {
  // The views that are needed of each instruction.
  views: List<Set<View>>,
  // How far each counter goes. The five of the outer loops come first.
  lengths: List<Int>,
  // The counter of each reduction's loop, in each of its views.
  loops: Map<(Size, View), Size> = Map(),
  // The reductions that have no loop, and are read from temporary arrays.
  stored: Set<Size> = Set(),
}

// A scope is a stretch of code that runs once for the pass, once for each tile, or once for each
// step of a reduction. It has a higher number than those around it.
pub const setup_scope = 0

const tile_scope = 1

pub fn scope_of_loop(counter: Size) -> Size {
  if counter < axis_count { tile_scope } else { tile_scope + 1 + counter - axis_count }
}

// The scope of the innermost loop that moves a view.
pub fn scope_of(view: View) -> Size {
  var scope = tile_scope
  for track in view { scope = max(scope, scope_of_loop(track.counter)) }
  scope
}

pub fn with_loop(view: View, axis: Axis, counter: Size) -> View {
  var inside = view
  inside[Int(axis)] = Track { start: 0, step: 1, counter }
  inside
}

// The result is the last node, stretched to the given shape.
pub fn needs_of(nodes: [Node], shape: Shape, tuning: Tuning) -> Needs {
  var needs = Needs { views: List.filled(nodes.size, Set()), lengths: shape.map(n => Int(n)) }
  needs.add(nodes, nodes.size - 1, whole(shape))

  // How many pixels each scope computes in all. These are estimates, which can outgrow an Int.
  var work = [0.0, pixels_in(shape)].list()
  for position, node in reverse nodes {
    if node.work is :reduce(_, of, axis) and not needs.views[position].is_empty() {
      cost = needs.views[position].keys().sum(view => work[scope_of(view)])
      is_repeated = cost > F64(tuning.max_repeats) * pixels_in(node.shape)
      if is_repeated or goes_with_grain(nodes[of], axis, tuning) {
        needs.stored.add(position)
        continue
      }
    }

    for view in needs.views[position].keys() {
      match node.work {
        :input(_) | :integer(_) | :float(_) => {}
        :view(of, inner) => needs.add(nodes, of, compose(inner, view))
        :combine(_, a, b) => for of in [a, b] { needs.add(nodes, of, view) }
        :convert(of, _) => needs.add(nodes, of, view)
        :reduce(_, of, axis) => {
          counter = needs.lengths.size
          needs.lengths.push(nodes[of].shape[Int(axis)])
          work.push(work[scope_of(view)] * F64(needs.lengths[counter]))
          needs.loops[(position, view)] = counter
          needs.add(nodes, of, with_loop(view, axis, counter))
        }
      }
    }
  }

  needs
}

fn Needs.add(edit self, nodes: [Node], position: Size, view: View) {
  @views[position].add(stretched(nodes[position].shape, view))
}

fn pixels_in(shape: Shape) -> F64 {
  var count = 1.0
  for length in shape { count *= F64(length) }
  count
}
