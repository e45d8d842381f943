// Builds programs by calls. Their branches and loops nest properly, and a routine can only call
// one that was finished before it. The machine relies on both to find each instruction's governor.
import ./bytecode { Address, Cell, Instruction, Test }
import ./pastime { Pastime, Room, cell_of }
import ./stirring { LapSize, tray_size }

pub type Program {
  pub readonly code: List<Instruction>,
  pub readonly entry: Address,
  pub readonly pastimes: List<Pastime>,  // the loops in `code` that are known to be pastimes
}
  claim every pastime in @pastimes { pastime.is_in(@code) }

// A finished routine, which runs from `start` up to but not including `end`.
pub type Routine { pub readonly start: Address, pub readonly end: Address }

pub type Builder { code: List<Instruction>, pastimes: List<Pastime> }
  claim every pastime in @pastimes { pastime.is_in(@code) }

pub fn Builder.new() -> Builder { Builder { code: [], pastimes: [] } }

pub spec fn Builder.instructions(self) -> [Instruction] { @code }

fn Builder.next_address(self) -> Address { Address(@code.size) }

// Keeps a place for a branch or a jump whose destination isn't known yet.
fn Builder.reserve(edit self) -> Address {
  address = @next_address()
  @code.push(:leave)
  address
}

// Fills a place that was kept.
fn Builder.fill(edit self, address: Address, instruction: Instruction) {
  require @code[address] is :leave

  @code[address] = instruction
}

// Adds an instruction that writes a cell. The other kinds have methods of their own.
pub fn Builder.write(edit self, instruction: Instruction) {
  require instruction is :unary(..) | :binary(..) | :fetch(..) | :store(..)

  @code.push(instruction)
}

pub fn Builder.call(edit self, routine: Routine) { @code.push(:call(routine.start)) }

pub fn Builder.when(edit self, cell: Cell, test: Test, body: fn(edit Builder)) {
  branch = @reserve()
  body(edit self)
  join = @next_address()
  @fill(branch, :branch(test, cell, join, join))
}

// Calls `arm` twice, to build the way that's taken if the test holds, and then the other.
pub fn Builder.choose(edit self, cell: Cell, test: Test, arm: fn(edit Builder, Bool)) {
  branch = @reserve()
  arm(edit self, true)
  skip = @reserve()
  otherwise = @next_address()
  arm(edit self, false)
  join = @next_address()
  @fill(branch, :branch(test, cell, otherwise, join))
  @fill(skip, :jump(join))
}

// The body has to leave the counter alone.
pub fn Builder.repeat(edit self, counter: Cell, times: u8, body: fn(edit Builder)) {
  @write(:unary(counter, :keep, :constant(0)))
  top = @next_address()
  @when(counter, :below(times), (edit code) => {
    body(edit code)
    code.write(:binary(counter, :add, counter, :constant(1)))
    code.code.push(:jump(top))
  })
}

// Stirs the room's tray into its tally. `pastime.Line` names these instructions.
pub fn Builder.pastime(edit self, room: Room, laps: u8, lap_size: LapSize) {
  (tally, strokes) = (cell_of(room, :tally), cell_of(room, :strokes))
  (finger, trinket) = (cell_of(room, :finger), cell_of(room, :trinket))
  top = @next_address() + 1
  @repeat(cell_of(room, :laps), laps, (edit lap) => {
    lap.repeat(strokes, lap_size, (edit stroke) => {
      stroke.write(:binary(finger, :both, tally, :constant(tray_size - 1)))
      stroke.write(:fetch(trinket, room, finger))
      stroke.write(:store(room, finger, tally))
      stroke.write(:binary(tally, :add, trinket, :cell(strokes)))
      stroke.write(:unary(tally, :rotate(3), :cell(tally)))
    })
  })

  @pastimes.push(Pastime { top, room, laps, lap_size })
}

// Routines follow one another, so the body mustn't start another.
pub fn Builder.routine(edit self, body: fn(edit Builder)) -> Routine {
  start = @next_address()
  body(edit self)
  @code.push(:leave)
  Routine { start, end: @next_address() }
}

pub fn Builder.finish(take self, main: Routine) -> Program {
  Program { code: @code, entry: main.start, pastimes: @pastimes }
}
