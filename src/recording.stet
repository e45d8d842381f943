// The fast machine. It runs a program as src/machine.stet does, but passes over the laps of a
// pastime in one go, and only does their arithmetic if something reads the result.
part of journal

// A branch or a call, which governs all that runs until control reaches `end`.
data Scope { opener: Position, end: Address }

// The slips that haven't happened yet count down their occasions here.
type Mischief { pending: List<Slip> }

// Returns the bits that the instruction at this address flips this time.
inline fn Mischief.flips(edit self, address: Address) -> u8 {
  var flips: u8 = 0
  for i in reverse 0..@pending.size {
    if @pending[i].address != address { continue }
    if @pending[i].occasion == 0 {
      flips ^= bytecode.mask(@pending.swap_remove(i).bit)
    } else {
      @pending[i].occasion -= 1
    }
  }

  flips
}

// Passes over as many of these laps as come before any slip, and returns how many that is.
fn Mischief.pass_laps(edit self, pastime: Pastime, most: u8) -> u8 {
  var laps = most
  for slip in @pending {
    runs = pastime.runs_per_lap(slip.address)
    if runs > 0 { laps = u8(min(Int(laps), slip.occasion / runs)) }
  }

  for edit slip in @pending { slip.occasion -= pastime.runs_per_lap(slip.address) * laps }
  laps
}

inline fn Journal.read(edit self, cell: Cell) -> u8 { @memory[cell] else @catch_up(cell) }

// Works out what a session left in one of its room's cells. The checkpoint is before the last
// stroke and not after it, since that's the stroke that a trail may lead into.
fn Journal.catch_up(edit self, cell: Cell) -> u8 {
  session = @sessions[@session_in(cell) else panic("only a session leaves a value out")]
  pastime = session.pastime
  before = @checkpoints.reach(session.course, session.strokes_before + session.strokes() - 1)
  after = before.after_stroke(pastime.lap_size - 1)
  if pastime.slot_at(cell) is some(slot) { return after.slot(slot) }
  if cell == cell_of(pastime.room, :finger) { return before.finger() }
  if cell == cell_of(pastime.room, :trinket) { before.trinket() } else { after.tally }
}

// The session that was the last to stir this cell, unless it has been written since.
fn Journal.session_in(self, cell: Cell) -> Position? { @entries[try @last_writes[cell]].session }

// The course that a new session is on, and how far along it.
inline fn Journal.course_for(edit self, pastime: Pastime) -> (Course, Size) {
  Pastime { room, lap_size, top, .. } = pastime
  tally = cell_of(room, :tally)

  // If the room is as its last session left it, this one carries on from there.
  if @session_in(tally) is some(index) and @sessions[index].pastime.top == top {
    last = @sessions[index]
    if @last_writes[room..tally].all(write => write == @last_writes[tally]) {
      return (last.course, last.strokes_before + last.strokes())
    }
  }

  var tray: u64 = 0
  for slot in 0..tray_size { tray |= u64(@read(room + Cell(slot))) << (slot * 8) }
  (Course { start: Stir { tray, tally: @read(tally) }, lap_size }, 0)
}

// Records some laps as the session that the next entry begins.
fn Journal.add_session(edit self, pastime: Pastime, start: Time, first_lap: u8, laps: u8) {
  (course, strokes_before) = @course_for(pastime)
  @sessions.push(Session { pastime, start, first_lap, laps, course, strokes_before })
  @last_writes[pastime.room..][..room_cells].fill(Position(@entries.size))
  @memory[pastime.room..][..room_cells].fill(none)
  @memory[cell_of(pastime.room, :laps)] = first_lap + laps
  @memory[cell_of(pastime.room, :strokes)] = pastime.lap_size
}

inline fn Journal.read_first(edit self, edit entry: Entry, cell: Cell) -> u8 {
  entry.first_source = @last_writes[cell]
  entry.first_value = @read(cell)
  entry.first_value
}

inline fn Journal.read_second(edit self, edit entry: Entry, cell: Cell) -> u8 {
  entry.second_source = @last_writes[cell]
  entry.second_value = @read(cell)
  entry.second_value
}

inline fn Journal.write(edit self, edit entry: Entry, cell: Cell, value: u8) {
  entry.value = value
  @memory[cell] = value
  @last_writes[cell] = Position(@entries.size)
}

// Runs the program and records it. Checkpoints from another run may save this one some arithmetic.
pub fn Journal.new(
  take program: Program,
  initial_memory: Memory,
  slips: [Slip],
  take checkpoints: Checkpoints,
) -> Journal {
  var memory: [u8?; cell_count] = [none; cell_count]
  for cell in 0..cell_count { memory[cell] = initial_memory[cell] }

  var journal = Journal { program, initial_memory, slips, checkpoints, memory }
  journal.run()
  journal
}

fn Journal.run(edit self) {
  var mischief = Mischief { pending: @slips }, scopes = List<Scope>()
  var next = @program.entry, now: Time = 0
  loop {
    address = next
    next += 1
    while scopes.last() is some(scope) and scope.end == address { scopes.pop() }

    var entry = Entry { time: now, address, governor: scopes.last()?.opener }
    now += 1
    instruction: Instruction = @program.code[address]
    match instruction {
      :unary(target, operation, a) => {
        value = operation.apply(match a {
          :cell(cell) => @read_first(edit entry, cell)
          :constant(constant) => constant
        })

        @write(edit entry, target, value ^ mischief.flips(address))
      }
      :binary(target, operation, a, b) => {
        first = @read_first(edit entry, a)
        value = operation.apply(first, match b {
          :cell(cell) => @read_second(edit entry, cell)
          :constant(constant) => constant
        })

        @write(edit entry, target, value ^ mischief.flips(address))
      }
      :fetch(target, base, index) => {
        source = base +% @read_first(edit entry, index)
        value = @read_second(edit entry, source)
        @write(edit entry, target, value ^ mischief.flips(address))
      }
      :store(base, index, source) => {
        target = base +% @read_first(edit entry, index)
        value = @read_second(edit entry, source)
        @write(edit entry, target, value ^ mischief.flips(address))
      }
      :branch(test, cell, otherwise, join) => {
        value = @read_first(edit entry, cell)
        scopes.push(Scope { opener: Position(@entries.size), end: join })
        if not test.holds(value) {
          next = otherwise
        } else {
          entry.value = 1
          if @program.pastimes.first_where(pastime => pastime.top == address) is some(pastime) {
            laps = mischief.pass_laps(pastime, pastime.laps - value)
            if laps > 0 {
              entry.session = Position(@sessions.size)
              now = Time(entry.time + laps * pastime.lap_length())
              next = address
              @add_session(pastime, entry.time, value, laps)
            }
          }
        }
      }
      :jump(destination) => next = destination
      :call(start) => {
        scopes.push(Scope { opener: Position(@entries.size), end: next })
        next = start
      }
      :leave => {
        caller = scopes.last() else {
          @entries.push(entry)
          @size = now
          return
        }

        next = caller.end
      }
    }

    @entries.push(entry)
  }
}
