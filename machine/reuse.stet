// Lets values share registers, so that a long recipe still works in the first-level cache.

import ./pass { Code, Operand, Register, Step }

// The steps of the body from which to which a register's value is needed.
data Life { born: Int, last_used: Int }

data Slot { register: Register, busy_until: Int }

// Renumbers code in which each value has a register of its own. Only values that are made and used
// up within the body share one.
pub fn reuse_registers(edit code: Code) {
  lives = lives_of(code)
  var slots = List<Slot>(), names = List.filled(lives.size, 0)
  for number in List.filled_by(lives.size, i => i).sorted_by(i => lives[i].born) {
    (register, life) = (code.registers[number], lives[number])
    if life.last_used < life.born { continue }

    // A task never writes to a register that it reads.
    free =
      slots.find_where(slot => slot.busy_until < life.born and slot.register.lane == register.lane)
    names[number] = free else slots.size
    if free is none { slots.push(Slot { register, busy_until: 0 }) }

    edit slot = slots[names[number]]
    (slot.register.size, slot.busy_until) = (max(slot.register.size, register.size), life.last_used)
  }

  code.registers = slots.map(slot => slot.register)
  rename(edit code.opening, names)
  rename(edit code.body, names)
  rename(edit code.closing, names)
}

fn lives_of(code: Code) -> List<Life> {
  always = Life { born: -1, last_used: code.body.size }
  var lives = code.registers.map(register => {
    if register.constant is none { Life { born: code.body.size, last_used: -1 } } else { always }
  })

  for step in code.opening + code.closing {
    for_registers(step, n => { lives[n] = always })
  }

  for at, step in code.body {
    for_registers(step, n => {
      lives[n] = Life { born: min(lives[n].born, at), last_used: max(lives[n].last_used, at) }
    })

    // A value from before a loop is read again each time around.
    :repeat(_, body_size) = step else continue
    for inner in code.body[at - body_size..at] {
      for_registers(inner, n => {
        if lives[n].born < at - body_size { lives[n].last_used = max(lives[n].last_used, at) }
      })
    }
  }

  lives
}

fn for_registers(step: Step, visit: fn(Size)) {
  :task(task) = step else return
  for source in [task.to.source, task.a.source, task.b.source] {
    if source is :register(number) { visit(number) }
  }
}

fn rename(edit steps: [Step], names: [Int]) {
  for edit step in steps {
    if edit step is :task(task) {
      (task.to, task.a, task.b) =
        (renamed(task.to, names), renamed(task.a, names), renamed(task.b, names))
    }
  }
}

fn renamed(operand: Operand, names: [Int]) -> Operand {
  :register(number) = operand.source else return operand
  Operand { ..operand, source: :register(names[number]) }
}
