// Runs a program and writes its journal. It does what src/plain_machine.stet does, but passes over
// the laps of a pastime in one go, and only does their arithmetic if something reads the result.
part of journal

// A branch or a call, which governs all that runs until control reaches `end`.
data Scope { opener: Link, end: u32 }

// What the main routine runs in. No address is its end.
const outermost = Scope { opener: no_link, end: 1 << 16 }

// A slip, and how many more times its instruction runs before it. That's negative once it's past.
data Countdown { slip: Slip, wait: Int, time: Time? = none }

// A pastime's latest session, and the entry that stands for it.
data Latest { index: Size, position: Position }

// What the recorder knows about an address, beyond its instruction.
data Note { may_slip: Bool = false, pastime: u16? = none }

type Recorder {
  // A cell is none if a session was the last to stir it.
  memory: [u8?; cell_count],
  last_writes: [Link; cell_count] = [no_link; cell_count],
  countdowns: List<Countdown>,
  sessions: List<Session> = [],
  latest: List<Latest?>,
  checkpoints: Checkpoints,
  size: Size = 0,
  truth: ProofOnly<Run>,
}
  claim every session in @sessions { session.is_sound() }

fn Recorder.new(
  program: Program,
  initial: Memory,
  slips: [Slip],
  take checkpoints: Checkpoints,
) -> Recorder {
  claim result.truth == Run.of(program, initial, slips) and result.is_fresh(program)

  var memory: [u8?; cell_count] = [none; cell_count]
  for cell in 0..cell_count { memory[cell] = initial[cell] }

  Recorder {
    memory,
    countdowns: slips.map(slip => Countdown { slip, wait: slip.occasion }),
    latest: List.filled(program.pastimes.size, none),
    checkpoints,
    truth: proof_only(Run.of(program, initial, slips)),
  }
}

// Returns the bits that the instruction at this address flips this time.
fn Recorder.flips(edit self, address: Address, now: Time) -> u8 {
  spec truth = old @truth
  proved require keep_time(@countdowns, @truth, now) and @truth.address(now) == address
  proved require @truth.may_slip(address) and @truth.target(now) is not none
  claim result == semantics.flips(truth.slips, address, truth.occasions(address, now))
  claim keep_time(@countdowns, truth, now + 1)
  claim identical(self, Recorder { ..old self, countdowns: @countdowns })

  var flips: u8 = 0
  for edit countdown in @countdowns {
    if countdown.slip.address != address { continue }
    if countdown.wait == 0 {
      flips ^= bytecode.mask(countdown.slip.bit)
      countdown.time = now
    }

    countdown.wait -= 1
  }

  flips
}

// Passes over as many of these laps as come before any slip, and returns how many that is.
fn Recorder.laps_before_slip(edit self, pastime: Pastime, most: u8) -> u8 {
  claim result <= most and @countdowns.size == old @countdowns.size
  claim every i, was in old @countdowns {
    runs = pastime.runs_per_lap(was.slip.address) * result
    not 0 <= was.wait < runs
      and @countdowns[i].wait == was.wait - runs
      and @countdowns[i].slip == was.slip
      and @countdowns[i].time == was.time
  }

  claim identical(self, Recorder { ..old self, countdowns: @countdowns })

  var laps = most
  for i, countdown in @countdowns {
    invariant laps <= most and every earlier in @countdowns[..i] {
      not 0 <= earlier.wait < pastime.runs_per_lap(earlier.slip.address) * laps
    }

    runs = pastime.runs_per_lap(countdown.slip.address)
    if runs > 0 and countdown.wait >= 0 { laps = u8(min(Int(laps), countdown.wait / runs)) }
  }

  for edit countdown in @countdowns {
    countdown.wait -= pastime.runs_per_lap(countdown.slip.address) * laps
  }

  laps
}

inline fn Recorder.read(edit self, cell: Cell) -> u8 {
  claim if contents(@memory, @sessions, cell) is some(value) { result == value }
  claim identical(self, Recorder { ..old self, checkpoints: @checkpoints })

  @memory[cell] else @catch_up(cell)
}

// Works out what a session left in one of its room's cells. The checkpoint is before the last
// stroke and not after it, since that's the stroke that a trail may lead into.
fn Recorder.catch_up(edit self, cell: Cell) -> u8 {
  claim if left_by(@sessions, cell) is some(value) { result == value }
  claim identical(self, Recorder { ..old self, checkpoints: @checkpoints })

  session = @sessions.last_where(session => session.pastime.has_cell(cell))
    else panic("only a session leaves a value out")
  pastime = session.pastime
  before = @checkpoints.reach(session.course, session.strokes_before + session.strokes() - 1)
  after = before.after_stroke(pastime.lap_size - 1)
  proof session.ends_a_lap()
  if pastime.slot_at(cell) is some(slot) { return after.slot(slot) }
  if cell == cell_of(pastime.room, :finger) { return before.finger() }
  if cell == cell_of(pastime.room, :trinket) { before.trinket() } else { after.tally }
}

// Whether the entry at this position was the last to write the room's tray and its tally.
inline fn Recorder.is_undisturbed(self, room: Room, position: Position) -> Bool {
  claim if result {
    every cell in room..=cell_of(room, :tally) { @last_writes[cell] == position }
  }

  var differences: Link = 0
  for i in 0..tray_size + 1 { differences |= @last_writes[Int(room) + i] ^ position }
  differences == 0
}

fn Recorder.new_course(edit self, pastime: Pastime) -> Course {
  spec room = pastime.room
  claim result.lap_size == pastime.lap_size
  claim if contents(@memory, @sessions, cell_of(room, :tally)) is some(value) {
    result.start.tally == value
  }

  claim every slot: Slot {
    if contents(@memory, @sessions, room + slot) is some(value) { result.start.slot(slot) == value }
  }

  claim identical(self, Recorder { ..old self, checkpoints: @checkpoints })

  var cells = [u8(0); tray_size + 1]
  for i in 0..cells.size {
    invariant every done in 0..i {
      if contents(@memory, @sessions, Cell(room + done)) is some(value) { cells[done] == value }
    }

    cells[i] = @read(pastime.room + Cell(i))
  }

  Course { start: Stir.of(cells), lap_size: pastime.lap_size }
}

// Does some laps of pastime number `which`, as the session for the entry at this position.
inline fn Recorder.add_session(
  edit self,
  pastimes: [Pastime],
  which: u16,
  position: Position,
  start: Time,
  first_lap: u8,
  laps: u8,
) -> Session {
  spec truth = old @truth
  proved require which < pastimes.size
    and @holds(start)
    and @knows_latest(pastimes, position, start)
  proved require may_pass_over(@truth, pastimes[which], start, first_lap, laps)
  claim @sessions == old @sessions + [result] and result.is_part_of(truth)
  claim result.pastime == pastimes[which] and result.start == start and result.laps == laps
  claim @holds(result.lap_time(laps))
    and @knows_latest(pastimes, position + 1, result.lap_time(laps))
  claim every cell: Cell {
    @last_writes[cell]
      == if pastimes[which].has_cell(cell) { position } else { (old @last_writes)[cell] }
  }

  claim @truth == truth and @countdowns == old @countdowns

  pastime = pastimes[which]
  room = pastime.room
  (course, strokes_before) = match @latest[which] {
    some(latest) if @is_undisturbed(room, latest.position) => {
      last = @sessions[latest.index]
      proof last.ends_a_lap()
      prove every slot: Slot { truth.held(room + slot, start) == last.left_in(room + slot) }
      prove truth.held(cell_of(room, :tally), start) == last.left_in(cell_of(room, :tally))
      (last.course, last.strokes_before + last.strokes())
    }
    else => (@new_course(pastime), 0)
  }

  session = Session { pastime, start, first_lap, laps, course, strokes_before }
  proof {
    session.ends_well(truth)
    session.keeps_to_its_room(truth, session.lap_time(laps))
    leaves_the_rest(@sessions, session)
  }

  @latest[which] = Latest { index: @sessions.size, position }
  @sessions.push(session)
  for i in 0..room_cells { @last_writes[Int(room) + i] = position }
  for i in 0..room_cells { @memory[Int(room) + i] = none }
  @memory[cell_of(room, :laps)] = first_lap + laps
  @memory[cell_of(room, :strokes)] = pastime.lap_size
  session
}

// Reads an operand, and returns its value, the value for its entry and its link.
inline fn Recorder.operand(edit self, operand: Operand) -> (u8, u8, Link) {
  match operand {
    :cell(cell) => {
      value = @read(cell)
      (value, value, @last_writes[cell])
    }
    :constant(value) => (value, 0, no_link)
  }
}

fn notes_on(program: Program, slips: [Slip]) -> List<Note> {
  claim are_noted(result, program, slips)

  var notes = List.filled(program.code.size, Note {})
  for slip in slips {
    if edit notes.get(slip.address) is some(note) { note.may_slip = true }
  }

  for which, pastime in program.pastimes {
    may_slip = slips.any(slip => pastime.runs_per_lap(slip.address) > 0)
    notes[pastime.top] = Note { may_slip, pastime: u16(which) }
  }

  notes
}

// Runs the program, and returns its entries.
fn Recorder.run(edit self, program: Program, slips: [Slip]) -> List<Entry> {
  spec truth = old @truth
  proved require @truth.code == program.code
    and @truth.entry == program.entry
    and @truth.slips == slips
    and @is_fresh(program)
  claim @truth == truth
    and truth.lasts(@size)
    and @holds(@size)
    and keep_time(@countdowns, truth, @size)
  claim Log { entries: result, sessions: @sessions }.covers(truth, @size)
  claim every cell: Cell {
    Log { entries: result, sessions: @sessions }.blames(truth, @last_writes[cell], cell, @size)
  }

  code = program.code[..]
  notes = notes_on(program, slips)
  var entries = List<Entry>(), scopes = List<Scope>(), scope = outermost
  var next = program.entry, now: Time = 0, position: Position = 0

  // A list that grows touches new pages each time, which takes longer than the run itself.
  entries.reserve(usual_entries)
  @sessions.reserve(usual_sessions)
  loop {
    spec log = Log { entries, sessions: @sessions }

    invariant @truth == truth and position == entries.size and next == truth.address(now)
    invariant log.covers(truth, now) and every time in 0..Int(now) { not truth.is_last(time) }
    invariant @holds(now) and @knows_latest(program.pastimes, position, now)
    invariant keep_time(@countdowns, truth, now)
    invariant every cell: Cell { log.blames(truth, @last_writes[cell], cell, now) }
    invariant log.are_nested(truth, scopes + [scope])
    invariant truth.in_charge(log.opener(scope.opener), next) == truth.governor(now)

    spec before = log
    address = next
    next += 1
    while scope.end == address {
      invariant before.are_nested(truth, scopes + [scope])
      invariant truth.in_charge(before.opener(scope.opener), address) == truth.governor(now)

      scope = scopes.pop() else panic("the outermost never ends")
    }

    prove before.governs(truth, scope.opener, now)

    var entry = Entry { time: now, address, governor: scope.opener }, target: Cell? = none
    spec var added: Session? = none
    now += 1
    prove if address < code.size { truth.instruction(entry.time) == code[address] }
    match code[address] {
      :unary(cell, operation, a) => {
        (value, read, source) = @operand(a)
        (entry.first_value, entry.first_source) = (read, source)
        entry.value = operation.apply(value)
        target = cell
      }
      :binary(cell, operation, a, b) => {
        (entry.first_value, entry.first_source) = (@read(a), @last_writes[a])
        (value, read, source) = @operand(b)
        (entry.second_value, entry.second_source) = (read, source)
        entry.value = operation.apply(entry.first_value, value)
        target = cell
      }
      :fetch(cell, base, index) => {
        (entry.first_value, entry.first_source) = (@read(index), @last_writes[index])
        source = base +% entry.first_value
        (entry.second_value, entry.second_source) = (@read(source), @last_writes[source])
        entry.value = entry.second_value
        target = cell
      }
      :store(base, index, source) => {
        (entry.first_value, entry.first_source) = (@read(index), @last_writes[index])
        (entry.second_value, entry.second_source) = (@read(source), @last_writes[source])
        entry.value = entry.second_value
        target = base +% entry.first_value
      }
      :branch(test, cell, otherwise, join) => {
        (entry.first_value, entry.first_source) = (@read(cell), @last_writes[cell])
        if test.holds(entry.first_value) { entry.value = 1 } else { next = otherwise }
        if next != join {
          scopes.push(scope)
          scope = Scope { opener: position, end: join }
        }

        if entry.value == 1 and notes[address].pastime is some(which) {
          pastime = program.pastimes[which]
          var laps = pastime.laps - entry.first_value
          if notes[address].may_slip { laps = @laps_before_slip(pastime, laps) }
          if laps > 0 {
            now = Time(entry.time + laps * pastime.lap_length())
            _session =
              @add_session(program.pastimes, which, position, entry.time, entry.first_value, laps)
            spec added = _session
            proof {
              _session.ends_well(truth)
              _session.keeps_to_its_room(truth, now)
            }

            entry.is_session = true
            next = address
          }
        }
      }
      :jump(destination) => next = destination
      :call(start) => {
        scopes.push(scope)
        scope = Scope { opener: position, end: next }
        next = start
      }
      :leave => {
        next = Address.of(scope.end) else {
          proof grows(before, truth, entry, none)
          entries.push(entry)
          @size = now
          return entries
        }
      }
    }

    if target is some(cell) {
      if notes[address].may_slip { entry.value ^= @flips(address, entry.time) }
      @memory[cell] = entry.value
      @last_writes[cell] = position
    }

    prove before.is_true(truth, entry)
    proof grows(before, truth, entry, added)
    entries.push(entry)
    position += 1
  }
}

// Enough for a household's evening. They aren't limits.
const usual_entries = 1_300
const usual_sessions = 100

// Runs the program and records it. Checkpoints from another run may save this one some arithmetic.
pub fn Journal.new(
  take program: Program,
  initial_memory: Memory,
  slips: [Slip],
  take checkpoints: Checkpoints,
) -> Journal {
  claim result.truth() == Run.of(program, initial_memory, slips)

  var recorder = Recorder(program, initial_memory, slips, checkpoints)
  entries = recorder.run(program, slips)
  Journal {
    program,
    initial_memory,
    countdowns: recorder.countdowns,
    entries,
    sessions: recorder.sessions,
    checkpoints: recorder.checkpoints,
    size: recorder.size,
    last_writes: recorder.last_writes,
    memory: recorder.memory,
  }
}
