// Makes up a stack of two cells at different depths, and draws the brightest ratio of its two
// channels. Both cells are equally red, but the one on the right is greener.

import stacks { Axis, Machine, Recipe, Refusal, Stack }

const planes = 12
const rows = 13
const columns = 56

fn main() {
  var machine = Machine()
  machine.put("raw", made_up_stack())
  machine.put(
    "dark",
    Stack([(:column, columns)], :uint16(List.filled_by(columns, x => u16(glare(x))))),
  )

  // The background has only columns, so it's stretched along every other axis.
  raw = Recipe.input("raw")
  clean = raw.subtract(Recipe.input("dark"))
  ratio = clean.pick(:color, 0).divide(clean.pick(:color, 1))
  draw("From above", machine, ratio.max_along(:depth))
  draw("From the side", machine, ratio.transpose(:depth, :row).max_along(:depth))

  cost = machine.cost(ratio.max_along(:depth))
  Console.print("Passes: {cost.passes}. Bytes of temporary arrays: {cost.temporary_bytes}.")

  // This write overlaps its input, and still gives a true mirror image.
  machine.write(raw, clean.flip(:column).convert(:uint16))
  draw(
    "Mirrored in place",
    machine,
    raw.pick(:color, 0).divide(raw.pick(:color, 1)).max_along(:depth),
  )

  _ = machine.run(raw.subtract(raw.slice(:row, 0, 5)), :int32) catch Refusal(refusal) {
    Console.print("Refused: {refusal}")
  }
}

// Draws ratios from 1 to 4 as darker and darker characters.
fn draw(title: Str, machine: Machine, ratio: Recipe) {
  shades = " .:-=+*#%@"
  level = ratio.subtract(Recipe.integer(1)).multiply(Recipe.integer(3)).convert(:uint8)
  picture = machine.run(level.at_most(Recipe.integer(shades.size - 1)), :uint8)
  :uint8(levels) = picture.pixels() else panic("it was run as uint8")

  Console.print("{title}:")
  for line in levels.chunks(picture.length(:column)) {
    var text = ""
    for shade in line { text.add(shades[shade..shade + 1]) }
    Console.print("|{text}|")
  }
}

// The colors are interleaved, as they are in many cameras' files.
fn made_up_stack() -> Stack {
  var pixels = List<u16>()
  for z in 0..planes {
    for y in 0..rows {
      for x in 0..columns {
        (left, right) = (glow(z - 3, y - 5, x - 15), glow(z - 8, y - 7, x - 39))
        pixels.push(u16(glare(x) + 200 + 2 * left + 4 * right))
        pixels.push(u16(glare(x) + 200 + (left + right) / 2))
      }
    }
  }

  axes: [(Axis, Int); 4] = [(:depth, planes), (:row, rows), (:column, columns), (:color, 2)]
  Stack(axes, :uint16(pixels))
}

fn glow(z: Int, y: Int, x: Int) -> Int { max(300 - 20 * z * z - 10 * y * y - 2 * x * x, 0) }

fn glare(x: Int) -> Int { 100 + 9 * x }
