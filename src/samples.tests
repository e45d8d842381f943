// Random programs, with far more nesting and sharing of cells than a household has.
import random { Rng }
import ./builder { Builder, Program, Routine }
import ./bytecode { Binary, Bit, Cell, Memory, Operand, Slip, Test, Unary, cell_count }
import ./pastime { Room, cell_of, room_cells }
import ./stirring { LapSize }

pub data Sample { program: Program, memory: Memory, slips: List<Slip> }

// The programs share a few cells. Each loop has its own counter, out of the reach of indexed
// stores.
const shared_cells = 6
const first_counter = 100

type Dice { rng: Rng, next_counter: Cell = first_counter }

fn Dice.byte(edit self) -> u8 { u8(@rng.below(256)) }

fn Dice.bit(edit self) -> Bit { Bit(@rng.below(8)) }

fn Dice.cell(edit self) -> Cell { Cell(@rng.below(shared_cells)) }

fn Dice.operand(edit self) -> Operand {
  if @rng.below(3) == 0 { :constant(@byte()) } else { :cell(@cell()) }
}

fn Dice.test(edit self) -> Test {
  if @rng.below(2) == 0 { :has_bit(@bit()) } else { :below(@byte()) }
}

fn Dice.unary(edit self) -> Unary { [Unary.keep, :mirror, :rotate(@bit())][@rng.below(3)] }

fn Dice.binary(edit self) -> Binary {
  [Binary.both, :either, :toggle, :add, :blend(@byte()), :splice(@bit())][@rng.below(6)]
}

fn Dice.block(edit self, edit code: Builder, depth: Int, callees: [Routine]) {
  for _ in 0..@rng.below(4) + Int(depth == 0) {
    match @rng.below(if depth < 3 { 9 } else { 5 }) {
      0 => code.write(:unary(@cell(), @unary(), @operand()))
      1 => code.write(:binary(@cell(), @binary(), @cell(), @operand()))
      2 => code.write(:fetch(@cell(), @byte(), @cell()))
      3 => {
        index = @cell()
        code.write(:binary(index, :both, index, :constant(7)))
        code.write(:store(254, index, @cell()))
      }
      4 => if @rng.choice(callees) is some(callee) { code.call(callee) }
      5 | 6 => code.when(@cell(), @test(), (edit arm) => @block(edit arm, depth + 1, callees))
      7 => code.choose(@cell(), @test(), (edit arm, _) => @block(edit arm, depth + 1, callees))
      else => {
        counter = @next_counter
        @next_counter += 1
        code.repeat(
          counter,
          u8(@rng.below(4)),
          (edit body) => @block(edit body, depth + 1, callees),
        )
      }
    }
  }
}

pub fn sample(seed: u64) -> Sample {
  var dice = Dice { rng: random.new(seed) }, code = Builder(), routines = List<Routine>()
  for _ in 0..3 {
    routines.push(code.routine((edit body) => dice.block(edit body, 0, routines)))
  }

  main = code.routine((edit body) => {
    for routine in routines { body.call(routine) }
    dice.block(edit body, 0, routines)
  })

  program = code.finish(main)
  var memory: Memory = [0; cell_count], slips = List<Slip>()
  for edit byte in memory { byte = dice.byte() }

  // A slip in a counter or an index could make a loop endless, so they're kept to unary steps.
  for address, instruction in program.code {
    if instruction is :unary(target, _, _) and target < shared_cells and dice.rng.below(2) == 0 {
      slips.push(Slip { address: u16(address), occasion: dice.rng.below(3), bit: dice.bit() })
    }
  }

  Sample { program, memory, slips }
}

// Two of these rooms overlap.
const rooms: List<Room> = [0x40, 0x50, 0x55]

// Mostly a tally, as in a household, and otherwise any cell of a room.
fn Dice.room_cell(edit self) -> Cell {
  room = rooms[@rng.below(rooms.size)]
  if @rng.below(2) == 0 { cell_of(room, :tally) } else { room + Cell(@rng.below(room_cells)) }
}

// A program whose pastimes get none of the peace that a household's do. They share rooms, other
// code reads and writes their cells, and any of their instructions may slip.
pub fn sample_with_pastimes(seed: u64) -> Sample {
  var dice = Dice { rng: random.new(seed) }, code = Builder()
  main = code.routine((edit body) => body.repeat(first_counter, 3, (edit round) => {
    for _ in 0..2 + dice.rng.below(6) {
      match dice.rng.below(8) {
        0..=2 => round.pastime(
          rooms[dice.rng.below(rooms.size)],
          u8(dice.rng.below(4)),
          LapSize(dice.rng.between(1, 4)),
        )
        3 | 4 => round.write(:binary(dice.cell(), dice.binary(), dice.room_cell(), dice.operand()))
        5 => round.write(:unary(dice.room_cell(), dice.unary(), dice.operand()))
        6 => round.write(:fetch(dice.cell(), dice.room_cell(), dice.cell()))
        else => round.when(dice.room_cell(), dice.test(), (edit arm) => arm.pastime(rooms[0], 2, 2))
      }
    }
  }))

  program = code.finish(main)
  var memory: Memory = [0; cell_count], slips = List<Slip>()
  for edit byte in memory { byte = dice.byte() }

  // A slip only happens once, so even one in a counter lets the program end.
  for _ in 0..dice.rng.below(5) {
    address = u16(dice.rng.below(program.code.size))
    slips.push(Slip { address, occasion: dice.rng.below(8), bit: dice.bit() })
  }

  Sample { program, memory, slips }
}
