// A recorded evening, and what each of its instructions can testify to.
import ./bytecode { Address, Cell, Instruction, Slip }
import ./cast { Suspect }
import ./events { Lead, Time }
import ./household { Household }
import ./journal { Journal }
import ./semantics { Run }

pub type Evening { pub readonly household: Household, pub readonly journal: Journal }

// A value that a witness read, and the write that's blamed for it.
pub data Reading { cell: Cell, value: u8, source: Time? }

// All that the player learns about one executed instruction. Nothing here says whether it slipped.
pub data Testimony {
  time: Time,
  witness: Suspect?,  // none for the hall clock
  instruction: Instruction,
  first: Reading?,
  second: Reading?,
  target: Cell?,
  value: u8,
  governor: Time?,
}

pub fn Testimony.link(self, lead: Lead) -> Time? {
  match lead {
    :first => (try @first).source
    :second => (try @second).source
    :why => @governor
  }
}

pub fn Evening.new(household: Household, slips: [Slip]) -> Evening {
  claim result.household == household
  claim household.is_played(result.journal.truth(), slips)

  journal = Journal(household.program(), household.memory, slips, household.checkpoints)
  Evening { household, journal }
}

fn reading(journal: Journal, read: Cell?, source: Time?) -> Reading? {
  cell = try read
  Reading { cell, value: journal.value_from(cell, source), source }
}

pub fn Evening.testimony(self, time: Time) -> Testimony {
  require time < @journal.size
  claim result.time == time

  // No witness lies.
  claim result.is_true_of(@journal.truth())
  claim result.witness == @household.owner_of(Address(@journal.truth().address(time)))

  claim every lead: Lead { result.link(lead) == @journal.event(time).link(lead) }

  event = @journal.event(time)
  proof if event.step.first_cell is some(cell) {
    semantics.blame_is_true(@journal.truth(), cell, time)
  }

  proof if event.step.second_cell is some(cell) {
    semantics.blame_is_true(@journal.truth(), cell, time)
  }

  Testimony {
    time,
    witness: @household.owner_of(event.step.address),
    instruction: @journal.program.code[event.step.address],
    first: reading(@journal, event.step.first_cell, event.first_source),
    second: reading(@journal, event.step.second_cell, event.second_source),
    target: event.step.target,
    value: event.step.value,
    governor: event.step.governor,
  }
}

// Whether this is what the instruction really was, read and left, and who really governed it.
pub spec fn Testimony.is_true_of(self, run: Run) -> Bool {
  @instruction == run.instruction(@time)
    and is_truly_read(@first, run, run.first_cell(@time), @time)
    and is_truly_read(@second, run, run.second_cell(@time), @time)
    and @target == run.target(@time)
    and @value == run.value(@time)
    and @governor == run.governor(@time)
}

// The value is the one that the cell held, and the write that's blamed for it is the one that a
// slow backward scan finds.
spec fn is_truly_read(told: Reading?, run: Run, read: Cell?, now: Time) -> Bool {
  Reading { cell, value, source } = told else return read is none
  read == cell and value == run.held(cell, now) and source == run.last_write(cell, now)
}
