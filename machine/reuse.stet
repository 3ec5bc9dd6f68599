// Lets values share registers, so that a long recipe still works in the first-level cache.

import ./pass { Pass, Step }
import ./registers { Register, lane_count }

// The steps from which to which a register's value is needed.
data Life { born: Size, last_read: Size }

// Renumbers a pass in which each value has a register of its own.
pub fn reuse_registers(edit pass: Pass) {
  lives = lives_of(pass)
  var dying = List.filled(pass.code.size + 1, List<Register>())
  for register, life in lives { dying[life.last_read].push(register) }

  var renamed = Map<Register, Register>(), free = List.filled(lane_count, List<Register>())
  pass.register_counts = [0; lane_count]
  for at, step in copy pass.code {
    // A step may write to a register that it's the last to read.
    for register in dying[at] { free[Int(register.lane)].push(name_of(renamed, register)) }
    if written_by(step) is some(to) and not renamed.has(to) {
      renamed[to] = free[Int(to.lane)].pop() else pass.new_register(to.lane)
    }

    pass.code[at] = with_names(step, renamed)
  }

  pass.result = name_of(renamed, pass.result)
}

fn lives_of(pass: Pass) -> Map<Register, Life> {
  var lives = Map<Register, Life>()
  for at, step in pass.code {
    for register in operands_of(step) { life_of(edit lives, register).last_read = at }
    if written_by(step) is some(to) {
      _ = lives.get_or_insert(to, Life { born: at, last_read: pass.code.size })
    }

    if step is :repeat(_, body_size) {
      keep_through_loop(edit lives, pass.code, at - body_size, at)
    }
  }

  keep_through_loop(edit lives, pass.code, pass.entry, pass.code.size)
  life_of(edit lives, pass.result).last_read = pass.code.size
  lives
}

// A value from before a loop is read again each time around.
fn keep_through_loop(edit lives: Map<Register, Life>, code: [Step], start: Size, end: Size) {
  for step in code[start..end] {
    for register in operands_of(step) {
      edit life = life_of(edit lives, register)
      if life.born < start { life.last_read = end }
    }
  }
}

fn life_of(lives: Map<Register, Life>, register: Register) -> edit Life {
  lives.get(register) else panic("a register is written before it's read")
}

fn name_of(renamed: Map<Register, Register>, register: Register) -> Register {
  renamed.get(register) else panic("a register is written before it's read")
}

fn written_by(step: Step) -> Register? {
  match step {
    :load(to, _) | :fill(to, _) | :combine(to, _, _, _) | :cast(to, _) => to
    :repeat(_, _) => none
  }
}

fn operands_of(step: Step) -> List<Register> {
  match step {
    :combine(_, _, a, b) => [a, b]
    :cast(_, from) => [from]
    :load(_, _) | :fill(_, _) | :repeat(_, _) => []
  }
}

fn with_names(step: Step, names: Map<Register, Register>) -> Step {
  match step {
    :load(to, position) => :load(name_of(names, to), position)
    :fill(to, constant) => :fill(name_of(names, to), constant)
    :combine(to, operator, a, b) =>
      :combine(name_of(names, to), operator, name_of(names, a), name_of(names, b))
    :cast(to, from) => :cast(name_of(names, to), name_of(names, from))
    :repeat(_, _) => step
  }
}
