// A recorded evening, and what each of its instructions can testify to.
import ./builder { Program }
import ./bytecode { Cell, Instruction }
import ./cast { Suspect }
import ./household { Household }
import ./machine { Slip }
import ./trace { Lead, Time, Trace }

pub type Evening {
  pub readonly household: Household,
  pub readonly program: Program,
  pub readonly recording: Trace,
}

// A value that a witness read, and the write that's blamed for it.
pub data Reading { cell: Cell, value: u8, source: Time? }

// All that the player learns about one executed instruction. Nothing here says whether it slipped.
pub data Testimony {
  time: Time,
  witness: Suspect?,  // none for the hall clock
  instruction: Instruction,
  first: Reading?,
  second: Reading?,
  target: Cell?,
  value: u8,
  governor: Time?,
}

pub fn Testimony.link(self, lead: Lead) -> Time? {
  match lead {
    :first => (try @first).source
    :second => (try @second).source
    :why => @governor
  }
}

pub fn Evening.new(household: Household, slips: [Slip]) -> Evening {
  program = household.program()
  recording = machine.run(program, household.memory, slips)
  Evening { household, program, recording }
}

fn reading(recording: Trace, read: Cell?, source: Time?) -> Reading? {
  cell = try read
  Reading { cell, value: recording.value_from(cell, source), source }
}

pub fn Evening.testimony(self, time: Time) -> Testimony {
  require time < @recording.events.size
  claim result.time == time
  claim every lead: Lead { result.link(lead) == @recording.events[time].link(lead) }
  claim is_true(result.first, @recording, time, @recording.events[time].step.first_cell)
  claim is_true(result.second, @recording, time, @recording.events[time].step.second_cell)

  event = @recording.events[time]
  Testimony {
    time,
    witness: @household.owner_of(event.step.address),
    instruction: @program.code[event.step.address],
    first: reading(@recording, event.step.first_cell, event.first_source),
    second: reading(@recording, event.step.second_cell, event.second_source),
    target: event.step.target,
    value: event.step.value,
    governor: event.step.governor,
  }
}

// The witness names the cell that was read, blames the write that a backward scan finds, and quotes
// the value that it left.
spec fn is_true(told: Reading?, recording: Trace, now: Int, read: Cell?) -> Bool {
  Reading { cell, value, source } = told else return read is none
  read == cell
    and trace.is_last_write(recording.events, now, cell, source)
    and value
      == if source is some(time) {
        recording.events[time].step.value
      } else {
        recording.initial_memory[cell]
      }
}
