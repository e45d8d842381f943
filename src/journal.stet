// The record of a run, in short form. Each instruction has an entry, but a whole session of a
// pastime has just one, and its events are worked out when they're asked for. The plain form, which
// has the same events, is in src/plain_trace.stet.
part recorder, proofs/journal

import ./builder { Program }
import ./bytecode { Address, Bit, Cell, Instruction, Memory, Operand, Slip, cell_count }
import ./events { Event, Lead, Step, Time, max_events }
import ./pastime { Belonging, Line, Pastime, Room, Session, cell_of, room_cells }
import ./plain_machine
import ./plain_trace { Trace }
import ./semantics { Run }
import ./stirring { Checkpoints, Course, Slot, Stir, tray_size }

// An entry's place in the journal.
pub type Position = u32 where it < max_events

// A Position, or `no_link`. It takes a byte less than a `Position?`.
pub type Link = u32

const no_link: Link = max_events

// An executed instruction, linked to the entries that it depended on. If it's the test that begins
// a session, it stands for the whole session. A link to it is then to the session's last lap test,
// or to the last write to the cell before the session's end.
pub data Entry {
  time: Time,
  address: Address,
  first_value: u8 = 0,  // the values in the cells that it read
  second_value: u8 = 0,
  value: u8 = 0,
  first_source: Link = no_link,
  second_source: Link = no_link,
  governor: Link,
  is_session: Bool = false,
}

pub inline fn Entry.link(self, lead: Lead) -> Position? {
  Position.of(match lead {
    :first => @first_source
    :second => @second_source
    :why => @governor
  })
}

pub type Journal {
  pub readonly program: Program,
  pub readonly initial_memory: Memory,
  pub readonly entries: List<Entry>,
  pub readonly sessions: List<Session>,
  pub readonly checkpoints: Checkpoints,
  pub readonly size: Size,  // how many instructions ran

  // These are as the recorder left them.
  countdowns: List<Countdown>,
  last_writes: [Link; cell_count],
  memory: [u8?; cell_count],
}
  // It's a true record of the whole run.
  claim truth_of(@program, @initial_memory, @countdowns).lasts(@size)
  claim Log { entries: @entries, sessions: @sessions }.covers(
    truth_of(@program, @initial_memory, @countdowns),
    @size,
  )
  claim keep_time(@countdowns, truth_of(@program, @initial_memory, @countdowns), @size)
  claim every cell: Cell {
    truth = truth_of(@program, @initial_memory, @countdowns)
    Log { entries: @entries, sessions: @sessions }.blames(truth, @last_writes[cell], cell, @size)
      and if @memory[cell] is some(value) { value == truth.held(cell, @size) }
  }

spec fn truth_of(program: Program, initial_memory: Memory, countdowns: [Countdown]) -> Run {
  opaque

  Run.of(program, initial_memory, countdowns.map(countdown => countdown.slip))
}

// The run that it's a record of.
pub spec fn Journal.truth(self) -> Run {
  claim result.code == @program.code
    and result.entry == @program.entry
    and result.memory == @initial_memory
  claim result.lasts(@size)

  truth_of(@program, @initial_memory, @countdowns)
}

pub spec fn Journal.log(self) -> Log { Log { entries: @entries, sessions: @sessions } }

pub fn Journal.slips(self) -> List<Slip> { @countdowns.map(countdown => countdown.slip) }

// The same run, made again by the plain machine. That takes 24 bytes for every instruction.
pub fn Journal.unfolded(self) -> Trace {
  claim result.events.size == @size
  claim every now, event in result.events { @truth().has_event(now, event) }

  plain_machine.run(@program, @initial_memory, @slips())
}

// The session that an entry stands for, or is in.
pub inline fn Journal.session_of(self, entry: Entry) -> Session? {
  claim every position, it in @entries {
    if it == entry { result == @log().session(position) }
  }

  if not entry.is_session { return none }
  @sessions[@sessions.partition_point(session => session.start <= entry.time) - 1]
}

// The entry that has this time in it.
pub fn Journal.position_at(self, time: Time) -> Position {
  require time < @size
  claim result < @entries.size and @entries[result].time <= time < @log().end(result)

  Position(@entries.partition_point(entry => entry.time <= time) - 1)
}

// The cells that an entry's own instruction read and wrote.
pub data Cells { first: Cell? = none, second: Cell? = none, target: Cell? = none }

inline fn cell_in(operand: Operand) -> Cell? {
  if operand is :cell(cell) { cell } else { none }
}

pub fn Journal.cells(self, entry: Entry) -> Cells {
  match @program.code[entry.address] {
    :unary(target, _, a) => Cells { first: cell_in(a), target }
    :binary(target, _, a, b) => Cells { first: a, second: cell_in(b), target }
    :fetch(target, base, index) => Cells { first: index, second: base +% entry.first_value, target }
    :store(base, index, source) => Cells {
      first: index,
      second: source,
      target: base +% entry.first_value,
    }
    :branch(_, cell, _, _) => Cells { first: cell }
    :jump(_) | :call(_) | :leave => Cells {}
  }
}

// The last write to a cell in the entries before `end`.
fn Journal.scan_back(self, cell: Cell, end: Int) -> Time? {
  proved require 0 <= end <= @entries.size
  claim result == @truth().last_write(cell, @log().end(end - 1))

  for position, entry in reverse @entries[..end] {
    invariant @truth().last_write(cell, @log().end(end - 1))
      == @truth().last_write(cell, @log().end(position - 1))

    proof @reads_entry(position)
    if @session_of(entry) is some(session) {
      found = session.write_before(cell, session.end(), @checkpoints)
      proof session.scans_back(@truth(), cell, session.end(), found)
      if found is some(time) { return time }
    } else if @cells(entry).target == cell {
      return entry.time
    }
  }

  none
}

// The write that a link leads to. A session may have left some slots of its tray as they were.
fn Journal.write_at(self, read: Cell?, link: Link) -> Time? {
  claim every now: Size {
    if read is some(cell) and @log().blames(@truth(), link, cell, now) {
      result == @truth().last_write(cell, now)
    }
  }

  claim if read is none { result is none }

  (cell, position) = (try read, try Position.of(link))
  entry = @entries[position]
  if entry.is_session { @scan_back(cell, Int(position) + 1) } else { entry.time }
}

fn Journal.governor_at(self, link: Link) -> Time? {
  claim result == @log().opener(link)

  entry = @entries[try Position.of(link)]
  session = @session_of(entry) else return entry.time
  session.lap_start(session.laps - 1)
}

// The write behind a read that was made at this time, in the session at this position.
fn Journal.source_in(self, session: Session, position: Position, read: Cell?, now: Time) -> Time? {
  proved require position < @entries.size and @log().session(position) == session
  proved require session.start <= now < @log().end(position)
  claim result == @truth().source(read, now)

  cell = try read
  found = session.write_before(cell, now, @checkpoints)
  proof session.scans_back(@truth(), cell, now, found)
  found else @scan_back(cell, position)
}

pub fn Journal.event(self, time: Time) -> Event {
  require time < @size
  claim @truth().has_event(time, result)

  position = @position_at(time)
  proof @reads_entry(position)
  entry = @entries[position]
  if @session_of(entry) is some(session) {
    step = session.step(time, @checkpoints)
    return Event {
      step: Step { ..step, governor: step.governor else @governor_at(entry.governor) },
      first_source: @source_in(session, position, step.first_cell, time),
      second_source: @source_in(session, position, step.second_cell, time),
    }
  }

  Cells { first, second, target } = @cells(entry)
  Event {
    step: Step {
      address: entry.address,
      first_cell: first,
      second_cell: second,
      target,
      value: entry.value,
      governor: @governor_at(entry.governor),
    },
    first_source: @write_at(first, entry.first_source),
    second_source: @write_at(second, entry.second_source),
  }
}

pub fn Journal.last_write(self, cell: Cell) -> Time? {
  claim result == @truth().last_write(cell, @size)

  @write_at(cell, @last_writes[cell])
}

// What a cell held once `source` had written it.
pub fn Journal.value_from(self, cell: Cell, source: Time?) -> u8 {
  claim result == if source is some(time) { @truth().value(time) } else { @initial_memory[cell] }

  time = source else return @initial_memory[cell]
  position = @position_at(time)
  entry = @entries[position]
  session = @session_of(entry) else return entry.value
  session.step(time, @checkpoints).value
}

// An instruction's entry. One that's in a session gets an entry made for it, whose links all just
// point at that session.
pub fn Journal.entry_at(self, time: Time) -> Entry {
  position = @position_at(time)
  if not @entries[position].is_session { return @entries[position] }

  Event { step, first_source, second_source } = @event(time)
  Entry {
    time,
    address: step.address,
    first_value: step.first_cell.map(cell => @value_from(cell, first_source)) else 0,
    second_value: step.second_cell.map(cell => @value_from(cell, second_source)) else 0,
    value: step.value,
    first_source: position,
    second_source: position,
    governor: position,
    is_session: true,
  }
}

pub fn Journal.final_value(self, cell: Cell) -> u8 {
  claim result == @truth().held(cell, @size)

  proof semantics.blame_is_true(@truth(), cell, @size)
  @memory[cell] else @value_from(cell, @last_write(cell))
}

// Which occasion this was for the instruction that ran at this time. The first is 0.
pub fn Journal.occasion_at(self, time: Time) -> Size {
  claim result == @truth().occasions(@truth().address(time), time)

  last = @position_at(time)
  proof @reads_entry(last)
  proof @is_in_order(last)
  address =
    @session_of(@entries[last]).map(session => session.address(time)) else @entries[last].address
  var occasion = 0
  for _position, entry in @entries[..=last] {
    invariant occasion == @truth().occasions(address, min(Int(time), @log().end(_position - 1)))

    proof @reads_entry(_position)
    proof @counts_entry(_position, address)

    // An entry has no lines but its own or its pastime's, so most needn't be looked into.
    if not 0 <= Int(address) - entry.address < Line.all.size { continue }
    if @session_of(entry) is some(session) {
      occasion += session.runs_before(address, time)
    } else {
      occasion += Int(entry.address == address and entry.time < time)
    }
  }

  occasion
}

// When one of the run's slips happened, if it did. That's never inside a session.
pub fn Journal.time_of(self, slip: Slip) -> Time? {
  claim if result is some(time) { time < @size and @truth().commits(slip, time) }

  (try @countdowns.first_where(countdown => countdown.slip == slip)).time
}

// The slips that flip these bits on this occasion.
fn slips_for(address: Address, occasion: Size, bits: u8) -> List<Slip> {
  claim semantics.flip_only(result, address, occasion, bits)

  var slips = List<Slip>()
  for bit in 0..8 {
    invariant semantics.flip_only(slips, address, occasion, u8(bits % (1 << bit)))

    if bytecode.has_bit(bits, Bit(bit)) { slips.push(Slip { address, occasion, bit: Bit(bit) }) }
  }

  slips
}

// Runs the program again, with the write at this time leaving this byte. That takes one more slip
// for each bit that differs. If the write had slipped already, a second flip undoes the first.
pub fn Journal.supposing(self, time: Time, byte: u8) -> Journal {
  claim if @truth().target(time) is not none { result.truth().supposes(@truth(), time, byte) }

  step = @event(time).step
  slips = @slips() + slips_for(step.address, @occasion_at(time), step.value ^ byte)
  proof if step.target is not none {
    Run.of(@program, @initial_memory, slips).leaves_the_byte(@truth(), time, byte)
  }

  Journal(@program, @initial_memory, slips, @checkpoints)
}
