// The fast machine. It runs a program as src/machine.stet does, but passes over the laps of a
// pastime in one go, and only does their arithmetic if something reads the result.
part of journal

// A branch or a call, which governs all that runs until control reaches `end`.
data Scope { opener: Link, end: u32 }

// What the main routine runs in. No address is its end.
const outermost = Scope { opener: no_link, end: 1 << 16 }

// A slip, and how many more times its instruction runs before it. That's negative once it's past.
data Misdeed { slip: Slip, wait: Int, time: Time? = none }

// A pastime's latest session, and the entry that stands for it.
data Latest { index: Size, position: Position }

// What the machine knows about an address, beyond its instruction.
data Note { may_slip: Bool = false, pastime: u16? = none }

type Machine {
  // A cell is none if a session was the last to stir it.
  memory: [u8?; cell_count],
  last_writes: [Link; cell_count] = [no_link; cell_count],
  misdeeds: List<Misdeed>,
  sessions: List<Session> = [],
  latest: List<Latest?>,
  checkpoints: Checkpoints,
  size: Size = 0,
}

fn Machine.new(
  program: Program,
  initial: Memory,
  slips: [Slip],
  take checkpoints: Checkpoints,
) -> Machine {
  var memory: [u8?; cell_count] = [none; cell_count]
  for cell in 0..cell_count { memory[cell] = initial[cell] }

  Machine {
    memory,
    misdeeds: slips.map(slip => Misdeed { slip, wait: slip.occasion }),
    latest: List.filled(program.pastimes.size, none),
    checkpoints,
  }
}

// Returns the bits that the instruction at this address flips this time.
fn Machine.flips(edit self, address: Address, now: Time) -> u8 {
  var flips: u8 = 0
  for edit misdeed in @misdeeds {
    if misdeed.slip.address != address { continue }
    if misdeed.wait == 0 {
      flips ^= bytecode.mask(misdeed.slip.bit)
      misdeed.time = now
    }

    misdeed.wait -= 1
  }

  flips
}

// Passes over as many of these laps as come before any slip, and returns how many that is.
fn Machine.laps_before_slip(edit self, pastime: Pastime, most: u8) -> u8 {
  var laps = most
  for misdeed in @misdeeds {
    runs = pastime.runs_per_lap(misdeed.slip.address)
    if runs > 0 and misdeed.wait >= 0 { laps = u8(min(Int(laps), misdeed.wait / runs)) }
  }

  for edit misdeed in @misdeeds {
    misdeed.wait -= pastime.runs_per_lap(misdeed.slip.address) * laps
  }

  laps
}

inline fn Machine.read(edit self, cell: Cell) -> u8 { @memory[cell] else @catch_up(cell) }

// Works out what a session left in one of its room's cells. The checkpoint is before the last
// stroke and not after it, since that's the stroke that a trail may lead into.
fn Machine.catch_up(edit self, cell: Cell) -> u8 {
  session = @sessions.last_where(session => 0 <= Int(cell) - session.pastime.room < room_cells)
    else panic("only a session leaves a value out")
  pastime = session.pastime
  before = @checkpoints.reach(session.course, session.strokes_before + session.strokes() - 1)
  after = before.after_stroke(pastime.lap_size - 1)
  if pastime.slot_at(cell) is some(slot) { return after.slot(slot) }
  if cell == cell_of(pastime.room, :finger) { return before.finger() }
  if cell == cell_of(pastime.room, :trinket) { before.trinket() } else { after.tally }
}

// Whether the entry at this position was the last to write the room's tray and its tally.
inline fn Machine.is_undisturbed(self, room: Room, position: Position) -> Bool {
  var differences: Link = 0
  for i in 0..tray_size + 1 { differences |= @last_writes[Int(room) + i] ^ position }
  differences == 0
}

fn Machine.new_course(edit self, pastime: Pastime) -> Course {
  var cells = [u8(0); tray_size + 1]
  for i in 0..cells.size { cells[i] = @read(pastime.room + Cell(i)) }
  Course { start: Stir.of(cells), lap_size: pastime.lap_size }
}

// Does some laps of pastime number `which`, as the session for the entry at this position.
inline fn Machine.add_session(
  edit self,
  pastime: Pastime,
  which: u16,
  position: Position,
  start: Time,
  first_lap: u8,
  laps: u8,
) {
  room = pastime.room
  (course, strokes_before) = match @latest[which] {
    some(latest) if @is_undisturbed(room, latest.position) => {
      last = @sessions[latest.index]
      (last.course, last.strokes_before + last.strokes())
    }
    else => (@new_course(pastime), 0)
  }

  @latest[which] = Latest { index: @sessions.size, position }
  @sessions.push(Session { pastime, start, first_lap, laps, course, strokes_before })
  for i in 0..room_cells { @last_writes[Int(room) + i] = position }
  for i in 0..room_cells { @memory[Int(room) + i] = none }
  @memory[cell_of(room, :laps)] = first_lap + laps
  @memory[cell_of(room, :strokes)] = pastime.lap_size
}

// Reads an operand, and returns its value, the value for its entry and its link.
inline fn Machine.operand(edit self, operand: Operand) -> (u8, u8, Link) {
  match operand {
    :cell(cell) => {
      value = @read(cell)
      (value, value, @last_writes[cell])
    }
    :constant(value) => (value, 0, no_link)
  }
}

fn notes_on(program: Program, slips: [Slip]) -> List<Note> {
  var notes = List.filled(program.code.size, Note {})
  for slip in slips {
    if edit notes.get(slip.address) is some(note) { note.may_slip = true }
  }

  for which, pastime in program.pastimes {
    may_slip = slips.any(slip => pastime.runs_per_lap(slip.address) > 0)
    notes[pastime.top] = Note { may_slip, pastime: u16(which) }
  }

  notes
}

// Runs the program, and returns its entries.
fn Machine.run(edit self, program: Program, slips: [Slip]) -> List<Entry> {
  code = program.code[..]
  notes = notes_on(program, slips)
  var entries = List<Entry>(), scopes = List<Scope>(), scope = outermost
  var next = program.entry, now: Time = 0, position: Position = 0

  // A list that grows touches new pages each time, which takes longer than the run itself.
  entries.reserve(usual_entries)
  @sessions.reserve(usual_sessions)
  loop {
    address = next
    next += 1
    while scope.end == address { scope = scopes.pop() else panic("the outermost never ends") }

    var entry = Entry { time: now, address, governor: scope.opener }, target: Cell? = none
    now += 1
    match code[address] {
      :unary(cell, operation, a) => {
        (value, read, source) = @operand(a)
        (entry.first_value, entry.first_source) = (read, source)
        entry.value = operation.apply(value)
        target = cell
      }
      :binary(cell, operation, a, b) => {
        (entry.first_value, entry.first_source) = (@read(a), @last_writes[a])
        (value, read, source) = @operand(b)
        (entry.second_value, entry.second_source) = (read, source)
        entry.value = operation.apply(entry.first_value, value)
        target = cell
      }
      :fetch(cell, base, index) => {
        (entry.first_value, entry.first_source) = (@read(index), @last_writes[index])
        source = base +% entry.first_value
        (entry.second_value, entry.second_source) = (@read(source), @last_writes[source])
        entry.value = entry.second_value
        target = cell
      }
      :store(base, index, source) => {
        (entry.first_value, entry.first_source) = (@read(index), @last_writes[index])
        (entry.second_value, entry.second_source) = (@read(source), @last_writes[source])
        entry.value = entry.second_value
        target = base +% entry.first_value
      }
      :branch(test, cell, otherwise, join) => {
        (entry.first_value, entry.first_source) = (@read(cell), @last_writes[cell])
        if test.holds(entry.first_value) { entry.value = 1 } else { next = otherwise }
        if next != join {
          scopes.push(scope)
          scope = Scope { opener: position, end: join }
        }

        if entry.value == 1 and notes[address].pastime is some(which) {
          pastime = program.pastimes[which]
          var laps = pastime.laps - entry.first_value
          if notes[address].may_slip { laps = @laps_before_slip(pastime, laps) }
          if laps > 0 {
            @add_session(pastime, which, position, entry.time, entry.first_value, laps)
            entry.is_session = true
            now = Time(entry.time + laps * pastime.lap_length())
            next = address
          }
        }
      }
      :jump(destination) => next = destination
      :call(start) => {
        scopes.push(scope)
        scope = Scope { opener: position, end: next }
        next = start
      }
      :leave => {
        next = Address.of(scope.end) else {
          entries.push(entry)
          @size = now
          return entries
        }
      }
    }

    if target is some(cell) {
      if notes[address].may_slip { entry.value ^= @flips(address, entry.time) }
      @memory[cell] = entry.value
      @last_writes[cell] = position
    }

    entries.push(entry)
    position += 1
  }
}

// Enough for a household's evening. They aren't limits.
const usual_entries = 1_300
const usual_sessions = 100

// Runs the program and records it. Checkpoints from another run may save this one some arithmetic.
pub fn Journal.new(
  take program: Program,
  initial_memory: Memory,
  slips: [Slip],
  take checkpoints: Checkpoints,
) -> Journal {
  var runner = Machine(program, initial_memory, slips, checkpoints)
  entries = runner.run(program, slips)
  Journal {
    program,
    initial_memory,
    misdeeds: runner.misdeeds,
    entries,
    sessions: runner.sessions,
    checkpoints: runner.checkpoints,
    size: runner.size,
    last_writes: runner.last_writes,
    memory: runner.memory,
  }
}
