// The plain way to run a program, one instruction at a time. The game never runs this: it's what
// the recorder is tested against.
import ./builder { Program }
import ./bytecode { Address, Cell, Memory, Operand, Slip }
import ./events { Step, Time }
import ./plain_trace { Trace }
import ./semantics { Run }

// A branch or a call, which governs all that runs until control reaches `end`. For a call that's
// the return address, so the stack of scopes is also the call stack.
data Scope { opener: Time, end: Address }

// The bits that the instruction at this address flips on this occasion.
fn flips(slips: [Slip], address: Address, occasion: Int) -> u8 {
  claim result == semantics.flips(slips, address, occasion)

  var bits: u8 = 0
  for slip in slips {
    if slip.address == address and slip.occasion == occasion { bits ^= bytecode.mask(slip.bit) }
  }

  bits
}

inline fn cell_in(operand: Operand) -> Cell? {
  if operand is :cell(cell) { cell } else { none }
}

inline fn value_of(operand: Operand, memory: Memory) -> u8 {
  match operand {
    :cell(cell) => memory[cell]
    :constant(value) => value
  }
}

pub fn run(program: Program, initial_memory: Memory, slips: [Slip]) -> Trace {
  spec truth = Run.of(program, initial_memory, slips)
  claim truth.lasts(result.events.size) and result.initial_memory == initial_memory
  claim every now, event in result.events { truth.has_event(now, event) }

  var memory = initial_memory, trace = Trace(initial_memory)
  var occasions = List.filled(program.code.size, 0), scopes = List<Scope>(), next = program.entry
  loop {
    spec now = trace.events.size

    invariant next == truth.address(now)
    invariant every cell: Cell { memory[cell] == truth.held(cell, now) }
    invariant every cell: Cell { trace.last_write(cell) == truth.last_write(cell, now) }
    invariant every at, count in occasions { count == truth.occasions(at, now) }
    invariant are_nested(truth, scopes)
      and truth.in_charge(innermost(scopes), next) == truth.governor(now)
    invariant every time, event in trace.events { truth.has_event(time, event) }

    address = next
    next += 1
    while scopes.last() is some(scope) and scope.end == address {
      invariant are_nested(truth, scopes)
        and truth.in_charge(innermost(scopes), address) == truth.governor(now)

      scopes.pop()
    }

    prove innermost(scopes) == truth.governor(now)

    var step = Step { address, governor: scopes.last()?.opener }
    match program.code[address] {
      :unary(target, operation, a) => {
        step.first_cell = cell_in(a)
        step.target = target
        step.value = operation.apply(value_of(a, memory))
      }
      :binary(target, operation, a, b) => {
        step.first_cell = a
        step.second_cell = cell_in(b)
        step.target = target
        step.value = operation.apply(memory[a], value_of(b, memory))
      }
      :fetch(target, base, index) => {
        source = base +% memory[index]
        step.first_cell = index
        step.second_cell = source
        step.target = target
        step.value = memory[source]
      }
      :store(base, index, source) => {
        step.first_cell = index
        step.second_cell = source
        step.target = base +% memory[index]
        step.value = memory[source]
      }
      :branch(test, cell, otherwise, join) => {
        step.first_cell = cell
        if test.holds(memory[cell]) { step.value = 1 } else { next = otherwise }
        scopes.push(Scope { opener: trace.now(), end: join })
      }
      :jump(destination) => next = destination
      :call(start) => {
        scopes.push(Scope { opener: trace.now(), end: next })
        next = start
      }
      :leave => {
        caller = scopes.last() else {
          trace.record(step)
          return trace
        }

        next = caller.end
      }
    }

    if step.target is some(target) {
      step.value ^= flips(slips, address, occasions[address])
      memory[target] = step.value
    }

    prove truth.has_deed(now, step)
    occasions[address] += 1
    trace.record(step)
  }
}

spec fn innermost(scopes: [Scope]) -> Int? {
  if scopes.size == 0 { none } else { Int(scopes[scopes.size - 1].opener) }
}

// Each scope has its opener's end, and was opened under the one before.
spec fn are_nested(truth: Run, scopes: [Scope]) -> Bool {
  every i, scope in scopes {
    truth.end(scope.opener) == Int(scope.end)
      and truth.governor(scope.opener) == innermost(scopes[..i])
  }
}
