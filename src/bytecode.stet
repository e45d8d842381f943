// The machine's instruction set. It has 256 bytes of memory and no registers, so each instruction
// reads at most two cells and writes at most one.

pub const cell_count = 256

pub type Memory = [u8; cell_count]

// A place in memory.
pub type Cell = u8

// A place in the code.
pub type Address = u16

// A bit's position in a byte. Bit 0 is the lowest.
pub type Bit = u8 where it < 8

pub type Operand = cell(Cell) | constant(u8)

pub type Unary = keep | mirror | rotate(Bit)

pub type Binary =
  | both         // a & b
  | either       // a | b
  | toggle       // a ^ b
  | add          // a + b, wrapping at 256
  | blend(u8)    // a's bits where the stencil has a 1, and b's elsewhere
  | splice(Bit)  // a shifted left, with b's top bits filling the gap

pub type Test = has_bit(Bit) | below(u8)

// An indexed cell is `base` plus the contents of `index`. Nothing checks that against the end of
// an array, and it wraps at the end of memory.
pub type Instruction =
  | unary(target: Cell, operation: Unary, a: Operand)
  | binary(target: Cell, operation: Binary, a: Cell, b: Operand)
  | fetch(target: Cell, base: Cell, index: Cell)
  | store(base: Cell, index: Cell, source: Cell)
  // It goes on if the test holds, and otherwise jumps. The two ways meet again at `join`.
  | branch(test: Test, cell: Cell, otherwise: Address, join: Address)
  | jump(Address)
  | call(Address)
  | leave

// The one way in which a run can go wrong: the instruction at `address` flips one bit of what it
// writes, on one occasion. Occasion 0 is the first time that it runs.
pub data Slip { address: Address, occasion: Size, bit: Bit }

pub fn mask(bit: Bit) -> u8 { u8(1) << bit }

pub fn has_bit(value: u8, bit: Bit) -> Bool {
  claim result == is_set(value, bit)

  value & mask(bit) != 0
}

// The meaning of a run rests on these operations, so each says what it does to every bit.
spec fn is_set(value: u8, bit: Int) -> Bool { 0 <= bit < 8 and (value >> bit) % 2 == 1 }

pub fn Unary.apply(self, a: u8) -> u8 {
  claim every bit in 0..8 {
    is_set(result, bit) == match self {
      :keep => is_set(a, bit)
      :mirror => is_set(a, 7 - bit)
      :rotate(places) => is_set(a, bit - places) or is_set(a, bit + 8 - places)
    }
  } by bits

  match self {
    :keep => a
    :mirror => a.reverse_bits()
    :rotate(places) => a.rotate_left(places)
  }
}

pub fn Binary.apply(self, a: u8, b: u8) -> u8 {
  claim every bit in 0..8 {
    is_set(result, bit) == match self {
      :both => is_set(a, bit) and is_set(b, bit)
      :either => is_set(a, bit) or is_set(b, bit)
      :toggle => is_set(a, bit) != is_set(b, bit)
      :add => is_set(u8((a + b) % 256), bit)
      :blend(stencil) => is_set(if is_set(stencil, bit) { a } else { b }, bit)
      :splice(places) => is_set(a, bit - places) or is_set(b, bit + 8 - places)
    }
  } by bits

  match self {
    :both => a & b
    :either => a | b
    :toggle => a ^ b
    :add => a +% b
    :blend(stencil) => (a & stencil) | (b & ~stencil)
    :splice(places) => u8.wrap((Int(a) * 256 + b) >> (8 - places))
  }
}

pub fn Test.holds(self, value: u8) -> Bool {
  match self {
    :has_bit(bit) => has_bit(value, bit)
    :below(limit) => value < limit
  }
}
