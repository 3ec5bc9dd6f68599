test "calls build bytecode, in which a shared part appears once" {
  clean = Recipe.input("raw").subtract(Recipe.integer(100))
  ratio = clean.pick(:color, 0).divide(clean.pick(:color, 1))
  expected: List<Instruction> = [
    :input("raw"),
    :integer(100),
    :combine(:subtract, 0, 1),
    :rearrange(2, :pick(:color, 0)),
    :rearrange(2, :pick(:color, 1)),
    :combine(:divide, 3, 4),
  ]

  expect ratio.code == expected
}

test "doubling a recipe adds one instruction" {
  var doubled = Recipe.input("raw")
  for _ in 0..100 { doubled = doubled.add(doubled) }
  expect doubled.code.size == 101
}

test "the result comes last, even if the other side is built on this one" {
  raw = Recipe.input("raw")
  expect raw.subtract(raw.flip(:row)).code[2] == :combine(:subtract, 0, 1)
  expect raw.flip(:row).subtract(raw).code[2] == :combine(:subtract, 1, 0)
}
