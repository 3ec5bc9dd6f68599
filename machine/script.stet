// Lays a pass's code out for tiles of one size, so that little is left to do between two calls of
// the vector code.

import ./arithmetic { Layout }
import ./pass { Code, Fetch, Operand, Statement, Task }
import ./raster { Area, Raster, block }
import ./schedule { PerSide }

// A rectangle of a task. Its rasters start at offsets from their streams' addresses.
pub data Call { task: read Task, layout: Layout }

pub type Cue =
  | call(Call)
  | fetch(read Fetch, [Int])  // Some of its offsets.
  | repeat(Size, Size)        // The same as in a Statement.

pub data Script { tile: PerSide, opening: List<Cue>, body: List<Cue>, closing: List<Cue> }

pub fn Script.new(code: Code, tile: PerSide) -> Script {
  from code

  Script {
    tile,
    opening: cues_for(code.opening, code.fetches, tile),
    body: cues_for(code.body, code.fetches, tile),
    closing: cues_for(code.closing, code.fetches, tile),
  }
}

fn cues_for(statements: [Statement], fetches: [Fetch], tile: PerSide) -> List<Cue> {
  from statements, fetches

  var cues = List<Cue>(), starts = List<Size>()
  for at, statement in statements {
    starts.push(cues.size)
    match statement {
      :repeat(counter, body_size) => cues.push(:repeat(counter, cues.size - starts[at - body_size]))
      :task(task) => {
        (from, count) = (task.fetches.0, task.fetches.1 - task.fetches.0)
        pieces = pieces_of(task, tile)
        for i, layout in pieces {
          (first, end) = (from + count * i / pieces.size, from + count * (i + 1) / pieces.size)
          add_fetches(edit cues, fetches, first, end)
          cues.push(:call(Call { task, layout }))
        }
      }
    }
  }

  cues
}

// The cache lines from..to, counting through all the fetches.
fn add_fetches(edit cues: List<Cue>, fetches: [Fetch], from: Int, to: Int) {
  from fetches

  if from == to { return }
  var before = 0
  for fetch in fetches {
    (first, end) = (max(from - before, 0), min(to - before, fetch.offsets.size))
    if first < end { cues.push(:fetch(fetch, fetch.offsets[first..end])) }
    before += fetch.offsets.size
  }
}

// Cuts a task into rectangles, with at least one for each layer.
fn pieces_of(task: Task, tile: PerSide) -> List<Layout> {
  (width, height) = (task.extents[0].length(tile), task.extents[1].length(tile))
  layers = task.extents[2].length(tile)
  per_layer = task.pieces.ceil_div(layers)
  band = height.ceil_div(per_layer).round_up(task.least_band())

  // Only a division takes long enough for part of a line to be worth a call.
  parts = if task.is_slow() { per_layer / height } else { 1 }
  part = width.ceil_div(max(parts, 1)).round_up(block)

  var pieces = List<Layout>()
  for layer in 0..layers {
    for top in 0..height by band {
      for left in 0..width by part {
        corner = [left, top, layer]
        pieces.push(flattened(Layout {
          a: raster(task.a, corner),
          b: raster(task.b, corner),
          to: raster(task.to, corner),
          area: Area { width: min(part, width - left), height: min(band, height - top) },
        }))
      }
    }
  }

  pieces
}

fn raster(operand: Operand, corner: PerSide) -> Raster {
  strides = operand.strides
  start = operand.offset + corner[0] * strides[0] + corner[1] * strides[1] + corner[2] * strides[2]
  Raster { start, across: strides[0], down: strides[1] }
}

// Lines that lie end to end in every operand are one long line.
fn flattened(layout: Layout) -> Layout {
  Layout { a, b, to, area } = layout
  if [a, b, to].any(each => each.down != each.across * area.width) { return layout }
  Layout { ..layout, area: Area { width: area.width * area.height, height: 1 } }
}
