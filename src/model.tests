// A slow, plain version of the machine and its trace, which calls none of their code. It runs first
// and finds each link afterwards, by scanning backwards. It never looks at a branch's `join`.
import ./bytecode { Binary, Instruction, Operand, Slip, Unary }

// An executed instruction. `frame` is the time of the call that it ran inside.
pub data Moment {
  address: Int,
  frame: Int?,
  reads: List<(Int, Int)> = [],  // each cell that it read, and the value there
  write: (Int, Int)? = none,
}

fn bit_of(value: Int, bit: Int) -> Int { value / 2.pow(bit) % 2 }

fn from_bits(bit_at: fn(Int) -> Int) -> Int {
  var value = 0
  for bit in 0..8 { value += bit_at(bit) * 2.pow(bit) }
  value
}

pub fn unary(operation: Unary, a: Int) -> Int {
  from_bits(bit => match operation {
    :keep => bit_of(a, bit)
    :mirror => bit_of(a, 7 - bit)
    :rotate(places) => bit_of(a, (bit + 8 - places) % 8)
  })
}

pub fn binary(operation: Binary, a: Int, b: Int) -> Int {
  from_bits(bit => match operation {
    :both => min(bit_of(a, bit), bit_of(b, bit))
    :either => max(bit_of(a, bit), bit_of(b, bit))
    :toggle => (bit_of(a, bit) + bit_of(b, bit)) % 2
    :add => bit_of(a + b, bit)
    :blend(stencil) => bit_of(if bit_of(stencil, bit) == 1 { a } else { b }, bit)
    :splice(places) => if bit >= places {
      bit_of(a, bit - places)
    } else {
      bit_of(b, bit + 8 - places)
    }
  })
}

fn Moment.read(edit self, memory: [Int], operand: Operand) -> Int {
  match operand {
    :constant(value) => value
    :cell(cell) => {
      @reads.push((cell, memory[cell]))
      memory[cell]
    }
  }
}

// `supposed` is a time, and the byte that's written then, whatever it should have been.
pub fn run(
  code: [Instruction],
  entry: Int,
  initial_memory: [u8],
  slips: [Slip],
  supposed: (Int, Int)? = none,
) -> List<Moment> {
  var memory = initial_memory.map(byte => Int(byte)), moments = List<Moment>()
  var calls = List<Int>(), runs = List.filled(code.size, 0), next: Int? = entry
  while next is some(address) {
    var moment = Moment { address, frame: calls.last() }
    next = address + 1
    match code[address] {
      :unary(target, operation, a) =>
        moment.write = (target, unary(operation, moment.read(memory, a)))
      :binary(target, operation, a, b) => {
        first = moment.read(memory, :cell(a))
        moment.write = (target, binary(operation, first, moment.read(memory, b)))
      }
      :fetch(target, base, index) => {
        cell = (moment.read(memory, :cell(index)) + base) % 256
        moment.write = (target, moment.read(memory, :cell(u8(cell))))
      }
      :store(base, index, source) => {
        cell = (moment.read(memory, :cell(index)) + base) % 256
        moment.write = (cell, moment.read(memory, :cell(source)))
      }
      :branch(test, cell, otherwise, _) => {
        value = moment.read(memory, :cell(cell))
        holds = match test {
          :has_bit(bit) => bit_of(value, bit) == 1
          :below(limit) => value < limit
        }

        if not holds { next = otherwise }
      }
      :jump(destination) => next = destination
      :call(start) => {
        calls.push(moments.size)
        next = start
      }
      :leave => next = calls.pop().map(call => moments[call].address + 1)
    }

    if moment.write is some((cell, honest)) {
      due = slips.filter(slip => slip.address == address and slip.occasion == runs[address])
      memory[cell] =
        from_bits(bit => (bit_of(honest, bit) + due.count(slip => slip.bit == bit)) % 2)
      if supposed is some((time, byte)) and time == moments.size { memory[cell] = byte }
      moment.write = (cell, memory[cell])
    }

    runs[address] += 1
    moments.push(moment)
  }

  moments
}

pub fn blamed_write(moments: [Moment], now: Int, cell: Int) -> Int? {
  moments[..now].find_last_where(moment => moment.write is some((written, _)) and written == cell)
}

pub fn final_value(moments: [Moment], initial_memory: [u8], cell: Int) -> Int {
  for moment in reverse moments {
    if moment.write is some((written, value)) and written == cell { return value }
  }

  initial_memory[cell]
}

// Where control can go next within the same routine.
fn successors(code: [Instruction], address: Int) -> List<Int> {
  match code[address] {
    :branch(_, _, otherwise, _) => [address + 1, otherwise]
    :jump(destination) => [destination]
    :leave => []
    else => [address + 1]
  }
}

// Whether every way from `start` to the end of its routine passes through `address`.
fn is_unavoidable(code: [Instruction], start: Int, address: Int) -> Bool {
  var waiting: List<Int> = [start], seen = Set.of([address])
  while waiting.pop() is some(here) {
    if seen.has(here) { continue }
    if code[here] is :leave { return false }
    seen.add(here)
    waiting.extend(successors(code, here))
  }

  true
}

// The textbook's control dependence: one way out of the branch must lead to `address`, and the
// other needn't.
fn decides(code: [Instruction], branch: Int, address: Int) -> Bool {
  code[branch] is :branch(..)
    and successors(code, branch).count(way => is_unavoidable(code, way, address)) == 1
}

// The latest branch in the same call that decides whether this instruction runs, or else the call.
pub fn governor(code: [Instruction], moments: [Moment], now: Int) -> Int? {
  Moment { address, frame, .. } = moments[now]
  for time in reverse (frame else 0)..now {
    if moments[time].frame == frame and decides(code, moments[time].address, address) {
      return time
    }
  }

  frame
}
