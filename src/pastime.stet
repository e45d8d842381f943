// A pastime is two nested loops that stir one room's tray, and nearly all of an evening is spent in
// them. Every lap runs the same lines in the same order, so what any one instruction did can be
// worked out from its time.
part proofs/pastime

import ./bytecode { Address, Cell, Instruction, cell_count }
import ./events { Step, Time }
import ./semantics { Run }
import ./stirring { Checkpoints, Course, LapSize, Slot, Stir, tray_size }

// A room has a tray, and then these.
pub type Belonging = tally | finger | trinket | laps | strokes

pub const room_cells = tray_size + Belonging.all.size

// A room's first cell.
pub type Room = Cell where it <= cell_count - room_cells

pub fn cell_of(room: Room, belonging: Belonging) -> Cell { room + tray_size + Cell(Int(belonging)) }

// The code that `Builder.pastime` makes, in order. A fetch also reads a slot of the tray, and a
// store writes one.
pub table Line | first: Belonging? | second: Belonging? | target: Belonging? {
  test_lap     | :laps             | none               | none
  reset        | none              | none               | :strokes
  test_stroke  | :strokes          | none               | none
  point        | :tally            | none               | :finger
  fetch        | :finger           | none               | :trinket
  store        | :finger           | :tally             | none
  add          | :trinket          | :strokes           | :tally
  rotate       | :tally            | none               | :tally
  count_stroke | :strokes          | none               | :strokes
  next_stroke  | none              | none               | none
  count_lap    | :laps             | none               | :laps
  next_lap     | none              | none               | none
}

// A stroke runs from `test_stroke` to `next_stroke`.
pub const stroke_length = 8

// `top` is the address of `test_lap`.
pub data Pastime { top: Address, room: Room, laps: u8, lap_size: LapSize }

// Whether the code has this pastime's lines at its address.
pub spec fn Pastime.is_in(self, code: [Instruction]) -> Bool {
  opaque

  (top, room) = (Int(@top), @room)
  (tally, finger, trinket) =
    (cell_of(room, :tally), cell_of(room, :finger), cell_of(room, :trinket))
  (laps, strokes) = (cell_of(room, :laps), cell_of(room, :strokes))
  top + 12 <= min(code.size, 0xffff)
    and code[top] == :branch(:below(@laps), laps, Address(top + 12), Address(top + 12))
    and code[top + 1] == :unary(strokes, :keep, :constant(0))
    and code[top + 2] == :branch(:below(@lap_size), strokes, Address(top + 10), Address(top + 10))
    and code[top + 3] == :binary(finger, :both, tally, :constant(7))
    and code[top + 4] == :fetch(trinket, room, finger)
    and code[top + 5] == :store(room, finger, tally)
    and code[top + 6] == :binary(tally, :add, trinket, :cell(strokes))
    and code[top + 7] == :unary(tally, :rotate(3), :cell(tally))
    and code[top + 8] == :binary(strokes, :add, strokes, :constant(1))
    and code[top + 9] == :jump(Address(top + 2))
    and code[top + 10] == :binary(laps, :add, laps, :constant(1))
    and code[top + 11] == :jump(@top)
}

// Besides its strokes, a lap has two lines before them, the test that ends them, and two after.
pub fn Pastime.lap_length(self) -> Int { stroke_length * Int(@lap_size) + 5 }

pub fn Pastime.runs_per_lap(self, address: Address) -> Int {
  match Line.all.get(Int(address) - @top) else return 0 {
    :test_lap | :reset | :count_lap | :next_lap => 1
    :test_stroke => Int(@lap_size) + 1
    else => @lap_size
  }
}

// Whether this cell is in its room.
pub inline fn Pastime.has_cell(self, cell: Cell) -> Bool { 0 <= Int(cell) - @room < room_cells }

// The slot of the tray that this cell is, if it's one.
pub fn Pastime.slot_at(self, cell: Cell) -> Slot? { Slot.of(Int(cell) - @room) }

// Whole laps of a pastime, with no slip in them. It begins with a `test_lap`, and ends with a
// `next_lap`.
pub data Session {
  pastime: Pastime,
  start: Time,
  first_lap: u8,
  laps: u8,
  course: Course,
  strokes_before: Size,  // how far along the course it begins
}

// When a lap begins. The one after its last is its end.
pub spec fn Session.lap_time(self, lap: Int) -> Int { @start + lap * @pastime.lap_length() }

// Whether its fields make sense together.
pub spec fn Session.is_sound(self) -> Bool {
  @laps >= 1
    and @first_lap + @laps <= @pastime.laps
    and @course.lap_size == @pastime.lap_size
    and @strokes_before % @pastime.lap_size == 0
    and @lap_time(@laps) < events.max_events
}

// Whether the run comes to this session's start with the room as the session has it, and no slip is
// due in its laps. The proofs show that the run then does just what the session says.
pub spec fn Session.is_part_of(self, run: Run) -> Bool {
  (room, stir) = (@pastime.room, @course.after(@strokes_before))
  @is_sound()
    and @pastime.is_in(run.code)
    and run.address(@start) == @pastime.top
    and run.held(cell_of(room, :laps), @start) == @first_lap
    and run.held(cell_of(room, :tally), @start) == stir.tally
    and holds_tray(run, room, @start, stir)
    and every slip in run.slips {
      wait = slip.occasion - run.occasions(slip.address, @start)
      not (run.may_slip(slip.address) and 0 <= wait < @pastime.runs_per_lap(slip.address) * @laps)
    }
}

// What it leaves in a cell of its room.
pub spec fn Session.left_in(self, cell: Cell) -> u8 {
  opaque

  strokes = @strokes_before + @strokes()
  if @pastime.slot_at(cell) is some(slot) { return @course.after(strokes).slot(slot) }
  belonging = Belonging.all.get(Int(cell) - cell_of(@pastime.room, :tally)) else return 0
  match belonging {
    :tally => @course.after(strokes).tally
    :finger => @course.after(strokes - 1).finger()
    :trinket => @course.after(strokes - 1).trinket()
    :laps => u8.wrap(@first_lap + @laps)
    :strokes => @pastime.lap_size
  }
}

pub spec fn holds_tray(run: Run, room: Room, now: Int, stir: Stir) -> Bool {
  every slot: Slot { run.held(room + slot, now) == stir.slot(slot) }
}

// A place in a session. Laps count from the session's start, and strokes from the lap's.
pub data Place { lap: Int, stroke: Int, line: Line }

// The time just after its last instruction.
pub fn Session.end(self) -> Time { @lap_start(@laps) }

pub fn Session.strokes(self) -> Int { Int(@laps) * @pastime.lap_size }

pub fn Session.lap_start(self, lap: Int) -> Time { Time(@start + lap * @pastime.lap_length()) }

fn Session.time_at(self, lap: Int, stroke: Int, line: Line) -> Time {
  Time(@lap_start(lap) + stroke * stroke_length + Int(line))
}

fn Session.place(self, time: Time) -> Place {
  require @start <= time < @end()
  claim result == @place_at(time)

  (offset, length) = (Int(time - @start), @pastime.lap_length())
  (lap, within) = (offset / length, offset % length)
  if within < Int(Line.test_stroke) { return Place { lap, stroke: 0, line: Line.all[within] } }
  if within >= length - 2 {
    return Place { lap, stroke: @pastime.lap_size, line: Line.all[Line.all.size - length + within] }
  }

  stroke = (within - Int(Line.test_stroke)) / stroke_length
  Place { lap, stroke, line: Line.all[within - stroke * stroke_length] }
}

pub fn Session.address(self, time: Time) -> Address {
  claim every run: Run {
    if @is_part_of(run) { result == run.address(time) }
  } by {
    runs_its_line(self, run, @place_at(time))
  }

  @pastime.top + Address(Int(@place(time).line))
}

// Whether the instruction at this address ran this often between the session's start and `now`.
pub spec fn Session.has_run(self, run: Run, address: Address, now: Int, count: Int) -> Bool {
  run.occasions(address, now) == run.occasions(address, @start) + count
}

// How often the instruction at this address ran in the session before this time.
pub fn Session.runs_before(self, address: Address, time: Time) -> Int {
  claim every run: Run {
    if @is_part_of(run) {
      @has_run(run, address, min(Int(time), @lap_time(@laps)), result)
    }
  } by {
    @ends_well(run)
  }

  each_lap = @pastime.runs_per_lap(address)
  if time >= @end() { return each_lap * @laps }

  lap = @place(time).lap
  var runs = each_lap * lap
  prove every run: Run {
    if @is_part_of(run) { @has_run(run, address, @lap_time(lap), runs) }
  } by {
    comes_to(self, run, Place { lap, stroke: 0, line: :test_lap })
  }

  for earlier in @lap_start(lap)..time {
    invariant every run: Run {
      if @is_part_of(run) { @has_run(run, address, earlier, runs) }
    }

    runs += Int(@address(earlier) == address)
  }

  runs
}

// How things stood before this many of the session's strokes had been done.
fn Session.stir_after(self, strokes: Int, checkpoints: Checkpoints) -> Stir {
  checkpoints.stir_after(@course, @strokes_before + strokes)
}

// The test that governed an instruction. The session's first is governed from outside.
fn Session.governor(self, place: Place) -> Time? {
  Place { lap, stroke, line } = place
  match line {
    :test_lap => if lap == 0 { none } else { @lap_start(lap - 1) }
    :reset | :count_lap | :next_lap => @lap_start(lap)
    :test_stroke if stroke == 0 => @lap_start(lap)
    :test_stroke => @time_at(lap, stroke - 1, :test_stroke)
    else => @time_at(lap, stroke, :test_stroke)
  }
}

// What the machine would have seen at this time.
pub fn Session.step(self, time: Time, checkpoints: Checkpoints) -> Step {
  claim every run: Run {
    if @is_part_of(run) {
      run.has_deed(time, result)
        and if time == @start {
          result.governor is none
        } else {
          result.governor is some(test) and run.governor(time) == test
        }
    }
  } by {
    runs_its_line(self, run, @place_at(time))
    is_governed(self, run, @place_at(time))
    are_in_order(self, @place_at(time), Place { lap: 0, stroke: 0, line: :test_lap })
  }

  place = @place(time)
  Place { lap, stroke, line } = place
  room = @pastime.room
  var step = Step {
    address: @address(time),
    first_cell: line.first.map(belonging => cell_of(room, belonging)),
    second_cell: line.second.map(belonging => cell_of(room, belonging)),
    target: line.target.map(belonging => cell_of(room, belonging)),
    governor: @governor(place),
  }

  match line {
    :reset | :next_stroke | :next_lap => {}
    :test_lap => step.value = 1
    :test_stroke => step.value = u8(stroke < @pastime.lap_size)
    :count_stroke => step.value = u8(stroke + 1)
    :count_lap => step.value = u8(@first_lap + lap + 1)
    :point | :fetch | :store | :add | :rotate => {
      stir = @stir_after(lap * @pastime.lap_size + stroke, checkpoints)
      proof if @is_sound() { stirs_on(self, lap, stroke) }
      if line is :fetch { step.second_cell = room + stir.finger() }
      if line is :store { step.target = room + stir.finger() }
      step.value = match line {
        :point => stir.finger()
        :fetch => stir.trinket()
        :store => stir.tally
        :add => stir.trinket() +% u8(stroke)
        else => stir.after_stroke(u8(stroke)).tally
      }
    }
  }

  step
}

// The session's last write to a cell before `now`, which may be its end.
pub fn Session.write_before(self, cell: Cell, now: Time, checkpoints: Checkpoints) -> Time? {
  proved require @is_sound() and @start <= now <= @lap_time(@laps)
  claim @is_last_write(cell, now, result)

  if @pastime.slot_at(cell) is some(slot) { return @store_before(slot, now, checkpoints) }

  belonging = try Belonging.all.get(Int(cell) - cell_of(@pastime.room, :tally))
  for time in reverse @start..now {
    invariant every later in Int(time)..now { not @writes(later, cell) }

    if @place(time).line.target == belonging { return time }
  }

  none
}

// Only a replay can tell which slots the stores hit.
fn Session.store_before(self, slot: Slot, now: Time, checkpoints: Checkpoints) -> Time? {
  spec cell = @pastime.room + slot
  proved require @is_sound() and @start <= now <= @lap_time(@laps)
  claim @is_last_write(cell, now, result)

  var stir = @stir_after(0, checkpoints), found: Time? = none
  for lap in 0..@laps {
    invariant stir == @stir_at(lap, 0)
      and @is_last_write(cell, min(Int(now), @lap_time(lap)), found)

    for stroke in 0..@pastime.lap_size {
      invariant stir == @stir_at(lap, stroke)
      invariant @is_last_write(
        cell,
        min(Int(now), @lap_time(lap) + max(stroke_length * stroke - 2, 0)),
        found,
      )

      proof {
        stirs_on(self, lap, stroke)
        stores_once(self, slot, lap, stroke)
      }

      time = @time_at(lap, stroke, :store)
      if time >= now { return found }
      if stir.finger() == slot { found = time }
      stir = stir.after_stroke(stroke)
    }

    proof { stores_once(self, slot, lap, @pastime.lap_size) }
  }

  found
}

// Whether this stroke of this lap, or a later one, picks the slot.
pub spec fn Session.picks(self, slot: Int, lap: Int, stroke: Int) -> Bool {
  opaque

  decreases (@laps - lap, @pastime.lap_size - stroke)

  if lap >= @laps { return false }
  if stroke >= @pastime.lap_size { return @picks(slot, lap + 1, 0) }
  @stir_at(lap, stroke).finger() == slot or @picks(slot, lap, stroke + 1)
}

// The slots of the tray that the session's strokes pick. A few dozen strokes usually pick them all.
pub fn Session.slots_picked(self, checkpoints: Checkpoints) -> [Bool; tray_size] {
  proved require @is_sound()
  claim every slot in 0..tray_size { result[slot] == @picks(slot, 0, 0) }

  var stir = @stir_after(0, checkpoints), picked = [false; tray_size], count = 0
  for _lap in 0..@laps {
    invariant stir == @stir_at(_lap, 0) and count == picked.count(it => it)
    invariant every slot in 0..tray_size {
      @picks(slot, 0, 0) == (picked[slot] or @picks(slot, _lap, 0))
    }

    for stroke in 0..@pastime.lap_size {
      invariant stir == @stir_at(_lap, stroke) and count == picked.count(it => it)
      invariant every slot in 0..tray_size {
        @picks(slot, 0, 0) == (picked[slot] or @picks(slot, _lap, stroke))
      }

      proof stirs_on(self, _lap, stroke)
      count += Int(not picked[stir.finger()])
      picked[stir.finger()] = true
      if count == tray_size { return picked }
      stir = stir.after_stroke(stroke)
    }
  }

  picked
}
