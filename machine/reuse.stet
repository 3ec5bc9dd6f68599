// Lets values share registers, so that a long recipe still works in the first-level cache.

import ./pass { Code, Operand, Register, Statement }
import ./stack { PixelType }

// The statements of the body from which to which a register's value is needed.
data Life { born: Int, last_used: Int }

// A shared register, and the last statement that needs the value that it holds.
data Lease { slot: Size, until: Int }

// Only registers of one lane and of like sizes are shared. Otherwise small values would come to
// hold large registers, and each large value would need a new one.
data Kind { lane: PixelType, smallness: Int }

// Renumbers code in which each value has a register of its own. Only values that are made and used
// up within the body share one.
pub fn reuse_registers(edit code: Code) {
  lives = lives_of(code)
  var slots = List<Register>(), names = List.filled(lives.size, 0)
  var leases = Heap<Lease>(), free = Map<Kind, List<Size>>()
  largest = code.registers.map(register => register.size).max() else 0
  for number in List.filled_by(lives.size, i => i).sorted_by(i => lives[i].born) {
    (register, life) = (code.registers[number], lives[number])
    if life.last_used < life.born { continue }

    // A task never writes to a register that it reads.
    while leases.peek() is some(Lease { slot, until }) and until < life.born {
      decreases leases.size

      free.get_or_insert(kind_of(slots[slot], largest), []).push(slot)
      leases.pop(ends_sooner)
    }

    slot = free.get_or_insert(kind_of(register, largest), []).pop() else slots.size
    if slot == slots.size { slots.push(register) }
    (names[number], slots[slot].size) = (slot, max(slots[slot].size, register.size))
    leases.push(Lease { slot, until: life.last_used }, ends_sooner)
  }

  code.registers = slots
  rename(edit code.opening, names)
  rename(edit code.body, names)
  rename(edit code.closing, names)
}

fn kind_of(register: Register, largest: Size) -> Kind {
  Kind { lane: register.lane, smallness: (largest / register.size).bit_width() / 4 }
}

fn ends_sooner(a: Lease, b: Lease) -> Bool { a.until < b.until }

fn lives_of(code: Code) -> List<Life> {
  always = Life { born: -1, last_used: code.body.size }
  var lives = code.registers.map(register => {
    if register.constant is none { Life { born: code.body.size, last_used: -1 } } else { always }
  })

  for statement in code.opening + code.closing {
    for_registers(statement, n => { lives[n] = always })
  }

  for at, statement in code.body {
    for_registers(statement, n => {
      lives[n] = Life { born: min(lives[n].born, at), last_used: max(lives[n].last_used, at) }
    })

    // A value from before a loop is read again each time around.
    :repeat(_, body_size) = statement else continue
    for inner in code.body[at - body_size..at] {
      for_registers(inner, n => {
        if lives[n].born < at - body_size { lives[n].last_used = max(lives[n].last_used, at) }
      })
    }
  }

  lives
}

fn for_registers(statement: Statement, visit: fn(Size)) {
  :task(task) = statement else return
  for source in [task.to.source, task.a.source, task.b.source] {
    if source is :register(number) { visit(number) }
  }
}

fn rename(edit statements: [Statement], names: [Int]) {
  for edit statement in statements {
    if edit statement is :task(task) {
      (task.to, task.a, task.b) =
        (renamed(task.to, names), renamed(task.a, names), renamed(task.b, names))
    }
  }
}

fn renamed(operand: Operand, names: [Int]) -> Operand {
  :register(number) = operand.source else return operand
  Operand { ..operand, source: :register(names[number]) }
}
