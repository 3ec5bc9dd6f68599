import ./planning { machine_of }
import ./recipe { Recipe }

fn job(start: Int, end: Int) -> Job {
  Job { blocks: [Block { from: [0, 0, 0, 0, start], to: [1, 1, 1, 1, end] }], start, end }
}

test "jobs of uneven sizes all store their pixels, and any can find one that doesn't fit" {
  var pixels = List.filled(20, u16(7))
  too_bright: Int? = each(none, 0, 19)
  if too_bright is some(at) { pixels[at] = 256 }

  machine = machine_of(Stack([(:column, 20)], :uint16(pixels)))
  var pass = machine.plan_run(Recipe.input("raw"), :uint8).plan.last
  pass.jobs = [job(0, 3), job(3, 20)]

  var result = Pixels.blank(20, :uint8)
  memory = Memory { stacks: machine.stacks, temporaries: [] }
  expect execute(pass, memory, edit result) == (too_bright is none)
  expect too_bright is not none or result == :uint8(List.filled(20, u8(7)))
}
