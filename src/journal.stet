// The trace of a run, in short form. Each instruction has an entry, but a whole session of a
// pastime has just one, and its events are worked out when they're asked for. The plain form, which
// has the same events, is in src/trace.stet.
part recording

import ./builder { Program }
import ./bytecode { Address, Cell, Instruction, Operand, cell_count }
import ./machine { Memory, Slip }
import ./pastime { Belonging, Line, Pastime, Session, cell_of, room_cells }
import ./stirring { Checkpoints, Course, Stir, tray_size }
import ./trace { Event, Lead, Step, Time, Trace, max_events }

// An entry's place in the journal.
pub type Position = u32 where it < max_events

// An executed instruction, linked to the entries that it depended on. If it's the test that begins
// a session, it stands for the whole session. A link to it is then to the session's last lap test,
// or to the last write to the cell before the session's end.
pub data Entry {
  time: Time,
  address: Address,
  first_value: u8 = 0,  // the values in the cells that it read
  second_value: u8 = 0,
  value: u8 = 0,
  first_source: Position? = none,
  second_source: Position? = none,
  governor: Position? = none,
  session: Position? = none,  // an index into `sessions`
}

pub inline fn Entry.link(self, lead: Lead) -> Position? {
  match lead {
    :first => @first_source
    :second => @second_source
    :why => @governor
  }
}

pub type Journal {
  pub readonly program: Program,
  pub readonly initial_memory: Memory,
  slips: List<Slip>,
  pub readonly entries: List<Entry> = [],
  pub readonly sessions: List<Session> = [],
  pub readonly checkpoints: Checkpoints,
  pub readonly size: Size = 0,  // how many instructions ran
  last_writes: [Position?; cell_count] = [none; cell_count],

  // A cell is none if a session has stirred it, and nothing has needed its value since.
  memory: [u8?; cell_count],
}

// The same run, made again by the plain machine. That takes 24 bytes for every instruction.
pub fn Journal.unfolded(self) -> Trace { machine.run(@program, @initial_memory, @slips) }

// The entry that has this time in it.
pub fn Journal.position_at(self, time: Time) -> Position {
  require time < @size

  Position(@entries.partition_point(entry => entry.time <= time) - 1)
}

// The cells that an entry's own instruction read and wrote.
pub data Cells { first: Cell? = none, second: Cell? = none, target: Cell? = none }

inline fn cell_in(operand: Operand) -> Cell? {
  if operand is :cell(cell) { cell } else { none }
}

pub fn Journal.cells(self, entry: Entry) -> Cells {
  match @program.code[entry.address] {
    :unary(target, _, a) => Cells { first: cell_in(a), target }
    :binary(target, _, a, b) => Cells { first: a, second: cell_in(b), target }
    :fetch(target, base, index) => Cells { first: index, second: base +% entry.first_value, target }
    :store(base, index, source) => Cells {
      first: index,
      second: source,
      target: base +% entry.first_value,
    }
    :branch(_, cell, _, _) => Cells { first: cell }
    :jump(_) | :call(_) | :leave => Cells {}
  }
}

// The last write to a cell in the entries before `end`.
fn Journal.scan_back(self, cell: Cell, end: Int) -> Time? {
  for entry in reverse @entries[..end] {
    if entry.session is some(index) {
      session = @sessions[index]
      if session.write_before(cell, session.end(), @checkpoints) is some(time) { return time }
    } else if @cells(entry).target == cell {
      return entry.time
    }
  }

  none
}

// The write that a link leads to. A session may have left some slots of its tray as they were.
fn Journal.write_at(self, read: Cell?, link: Position?) -> Time? {
  (cell, position) = (try read, try link)
  entry = @entries[position]
  if entry.session is none { entry.time } else { @scan_back(cell, Int(position) + 1) }
}

fn Journal.governor_at(self, link: Position?) -> Time? {
  entry = @entries[try link]
  session = @sessions[entry.session else return entry.time]
  session.lap_start(session.laps - 1)
}

// The write behind a read that was made at this time, in the session at this position.
fn Journal.source_in(self, session: Session, position: Position, read: Cell?, now: Time) -> Time? {
  cell = try read
  session.write_before(cell, now, @checkpoints) else @scan_back(cell, position)
}

pub fn Journal.event(self, time: Time) -> Event {
  require time < @size

  position = @position_at(time)
  entry = @entries[position]
  if entry.session is some(index) {
    session = @sessions[index]
    step = session.step(time, @checkpoints)
    return Event {
      step: Step { ..step, governor: step.governor else @governor_at(entry.governor) },
      first_source: @source_in(session, position, step.first_cell, time),
      second_source: @source_in(session, position, step.second_cell, time),
    }
  }

  Cells { first, second, target } = @cells(entry)
  Event {
    step: Step {
      address: entry.address,
      first_cell: first,
      second_cell: second,
      target,
      value: entry.value,
      governor: @governor_at(entry.governor),
    },
    first_source: @write_at(first, entry.first_source),
    second_source: @write_at(second, entry.second_source),
  }
}

pub fn Journal.last_write(self, cell: Cell) -> Time? { @write_at(cell, @last_writes[cell]) }

// What a cell held once `source` had written it.
pub fn Journal.value_from(self, cell: Cell, source: Time?) -> u8 {
  time = source else return @initial_memory[cell]
  entry = @entries[@position_at(time)]
  session = @sessions[entry.session else return entry.value]
  session.step(time, @checkpoints).value
}

// An instruction's entry. One that's in a session gets an entry made for it, whose links all just
// point at that session.
pub fn Journal.entry_at(self, time: Time) -> Entry {
  position = @position_at(time)
  session = @entries[position].session else return @entries[position]
  Event { step, first_source, second_source } = @event(time)
  Entry {
    time,
    address: step.address,
    first_value: step.first_cell.map(cell => @value_from(cell, first_source)) else 0,
    second_value: step.second_cell.map(cell => @value_from(cell, second_source)) else 0,
    value: step.value,
    first_source: position,
    second_source: position,
    governor: position,
    session,
  }
}

pub fn Journal.final_value(self, cell: Cell) -> u8 {
  @memory[cell] else @value_from(cell, @last_write(cell))
}

// Which occasion this was for the instruction that ran at this time. The first is 0.
pub fn Journal.occasion_at(self, time: Time) -> Size {
  address = @event(time).step.address
  var occasion = 0
  for entry in @entries[..=@position_at(time)] {
    if entry.session is some(index) {
      occasion += @sessions[index].runs_before(address, time)
    } else {
      occasion += Int(entry.address == address and entry.time != time)
    }
  }

  occasion
}

// When the slip's occasion came, if it did.
pub fn Journal.time_of(self, slip: Slip) -> Time? {
  var seen = 0
  for entry in @entries {
    if entry.session is some(index) {
      session = @sessions[index]
      if session.time_of(slip.address, slip.occasion - seen) is some(time) { return time }
      seen += session.runs_before(slip.address, session.end())
    } else if entry.address == slip.address {
      if seen == slip.occasion { return entry.time }
      seen += 1
    }
  }

  none
}
