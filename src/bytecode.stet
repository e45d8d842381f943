// The machine's instruction set. It has 256 bytes of memory and no registers, so each instruction
// reads at most two cells and writes at most one.

pub const cell_count = 256

// A place in memory.
pub type Cell = u8

// A place in the code.
pub type Address = u16

// A bit's position in a byte. Bit 0 is the lowest.
pub type Bit = u8 where it < 8

pub type Operand = cell(Cell) | constant(u8)

pub type Unary = keep | mirror | rotate(Bit)

pub type Binary =
  | both         // a & b
  | either       // a | b
  | toggle       // a ^ b
  | add          // a + b, wrapping at 256
  | blend(u8)    // a's bits where the stencil has a 1, and b's elsewhere
  | splice(Bit)  // a shifted left, with b's top bits filling the gap

pub type Test = has_bit(Bit) | below(u8)

// An indexed cell is `base` plus the contents of `index`. Nothing checks that against the end of
// an array, and it wraps at the end of memory.
pub type Instruction =
  | unary(target: Cell, operation: Unary, a: Operand)
  | binary(target: Cell, operation: Binary, a: Cell, b: Operand)
  | fetch(target: Cell, base: Cell, index: Cell)
  | store(base: Cell, index: Cell, source: Cell)
  // It goes on if the test holds, and otherwise jumps. The two ways meet again at `join`.
  | branch(test: Test, cell: Cell, otherwise: Address, join: Address)
  | jump(Address)
  | call(Address)
  | leave

pub fn mask(bit: Bit) -> u8 { u8(1) << bit }

pub fn has_bit(value: u8, bit: Bit) -> Bool { value & mask(bit) != 0 }

pub fn Unary.apply(self, a: u8) -> u8 {
  match self {
    :keep => a
    :mirror => a.reverse_bits()
    :rotate(places) => a.rotate_left(places)
  }
}

pub fn Binary.apply(self, a: u8, b: u8) -> u8 {
  match self {
    :both => a & b
    :either => a | b
    :toggle => a ^ b
    :add => a +% b
    :blend(stencil) => (a & stencil) | (b & ~stencil)
    :splice(places) => u8.wrap((Int(a) * 256 + b) >> (8 - places))
  }
}

pub fn Test.holds(self, value: u8) -> Bool {
  match self {
    :has_bit(bit) => has_bit(value, bit)
    :below(limit) => value < limit
  }
}
