// Runs a program, and records what each instruction did and what governed it.
import ./builder { Program }
import ./bytecode { Address, Bit, Cell, Operand, cell_count }
import ./trace { Step, Time, Trace }

pub type Memory = [u8; cell_count]

// A misdeed: the instruction at `address` flips one bit of what it writes, on one occasion.
// Occasion 0 is the first time that it runs.
pub data Slip { address: Address, occasion: Size, bit: Bit }

// A branch or a call, which governs all that runs until control reaches `end`. For a call that's
// the return address, so the stack of scopes is also the call stack.
data Scope { opener: Time, end: Address }

// The slips that haven't happened yet count down their occasions here.
type Mischief { pending: List<Slip> }

// Returns the bits that the instruction at this address flips this time.
inline fn Mischief.flips(edit self, address: Address) -> u8 {
  var flips: u8 = 0
  for i in reverse 0..@pending.size {
    if @pending[i].address != address { continue }
    if @pending[i].occasion == 0 {
      flips ^= bytecode.mask(@pending.swap_remove(i).bit)
    } else {
      @pending[i].occasion -= 1
    }
  }

  flips
}

inline fn cell_of(operand: Operand) -> Cell? {
  if operand is :cell(cell) { cell } else { none }
}

inline fn value_of(operand: Operand, memory: Memory) -> u8 {
  match operand {
    :cell(cell) => memory[cell]
    :constant(value) => value
  }
}

pub fn run(program: Program, initial_memory: Memory, slips: [Slip]) -> Trace {
  var memory = initial_memory, recording = Trace(initial_memory)
  var mischief = Mischief { pending: slips }, scopes = List<Scope>(), next = program.entry
  loop {
    address = next
    next += 1
    while scopes.last() is some(scope) and scope.end == address { scopes.pop() }

    var step = Step { address, governor: scopes.last()?.opener }
    match program.code[address] {
      :unary(target, operation, a) => {
        step.first_cell = cell_of(a)
        step.target = target
        step.value = operation.apply(value_of(a, memory))
      }
      :binary(target, operation, a, b) => {
        step.first_cell = a
        step.second_cell = cell_of(b)
        step.target = target
        step.value = operation.apply(memory[a], value_of(b, memory))
      }
      :fetch(target, base, index) => {
        source = base +% memory[index]
        step.first_cell = index
        step.second_cell = source
        step.target = target
        step.value = memory[source]
      }
      :store(base, index, source) => {
        step.first_cell = index
        step.second_cell = source
        step.target = base +% memory[index]
        step.value = memory[source]
      }
      :branch(test, cell, otherwise, join) => {
        step.first_cell = cell
        if test.holds(memory[cell]) { step.value = 1 } else { next = otherwise }
        scopes.push(Scope { opener: recording.now(), end: join })
      }
      :jump(destination) => next = destination
      :call(start) => {
        scopes.push(Scope { opener: recording.now(), end: next })
        next = start
      }
      :leave => {
        caller = scopes.last() else {
          recording.record(step)
          return recording
        }

        next = caller.end
      }
    }

    if step.target is some(target) {
      step.value ^= mischief.flips(address)
      memory[target] = step.value
    }

    recording.record(step)
  }
}
