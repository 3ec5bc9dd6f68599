// The positions along each axis that some parts of an array have covered. A part that's clear of
// them along any one axis, as another time point is, has no pixel in common with any of those.

import ./part { Part }
import ./pass { Pass }
import ./plan { Plan }
import ./shape { all_axes, axis_count }

// From a position, up to but not including another.
data Span { from: Int, to: Int }

// Each axis's spans are in order, with gaps between them.
pub type Footprint { spans: List<List<Span>> }

pub fn Footprint.new() -> Footprint { Footprint { spans: List.filled(axis_count, []) } }

pub fn Footprint.is_empty(self) -> Bool { @spans[0].is_empty() }

pub fn Footprint.add(edit self, part: Part) {
  for i, edit spans in @spans {
    var added = Span { from: part.starts[i], to: part.starts[i] + part.shape[i] }
    first = spans.partition_point(span => span.to < added.from)
    end = spans.partition_point(span => span.from <= added.to)
    for span in spans[first..end] {
      added = Span { from: min(added.from, span.from), to: max(added.to, span.to) }
    }

    spans.remove_range(first, end)
    spans.insert(first, added)
  }
}

pub fn Footprint.meets(self, part: Part) -> Bool {
  all_axes.all(i => {
    next = @spans[i].partition_point(span => span.to <= part.starts[i])
    @spans[i].get(next) is some(span) and span.from < part.starts[i] + part.shape[i]
  })
}

// Returns false only if a write into the stack at `written` reads nothing of these footprints.
// There's one for each stack.
pub fn may_read(plan: Plan, footprints: [Footprint], written: Size) -> Bool {
  pass_may_read(plan.last, footprints, written)
    or plan.earlier.any(stage => pass_may_read(stage.pass, footprints, written))
}

fn pass_may_read(pass: Pass, footprints: [Footprint], written: Size) -> Bool {
  pass.nest.loads.any(load => {
    stack = match load.source {
      :stack(position) => position
      :target => written
      :temporary(_) | :register(_) => return false
    }

    // A filter's loops follow its result, so they don't say how far its windows reach.
    footprints[stack].meets(match pass.method {
      :code(_) => Part.around(load.region, pass.nest.lengths)
      :filter(filtering) => filtering.covered
    })
  })
}
