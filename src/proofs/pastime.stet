// Proves that a session does just what the machine would, by following it from place to place.
part of pastime

// Whether this is the place of one of its instructions, or else of its end.
pub spec fn Session.has(self, place: Place) -> Bool {
  Place { lap, stroke, line } = place
  is_in_lap = match line {
    :test_lap | :reset => stroke == 0
    :test_stroke => 0 <= stroke <= @pastime.lap_size
    :count_lap | :next_lap => stroke == @pastime.lap_size
    else => 0 <= stroke < @pastime.lap_size
  }

  is_in_lap and (0 <= lap < @laps or (lap == @laps and line is :test_lap))
}

// How far into its lap a place is.
pub spec fn Place.offset(self) -> Int {
  stroke_length * @stroke + Int(@line) - if @line is :count_lap | :next_lap { 7 } else { 0 }
}

pub spec fn Session.time_of(self, place: Place) -> Int { @lap_time(place.lap) + place.offset() }

// The place that comes just before this one.
pub spec fn Session.previous(self, place: Place) -> Place {
  require @has(place), place.lap > 0 or place.line is not :test_lap
  claim @has(result) and result.lap < @laps and @time_of(result) == @time_of(place) - 1

  Place { lap, stroke, line } = place
  match line {
    :test_lap => Place { lap: lap - 1, stroke: @pastime.lap_size, line: :next_lap }
    :test_stroke if stroke > 0 => Place { lap, stroke: stroke - 1, line: :next_stroke }
    :count_lap => Place { lap, stroke, line: :test_stroke }
    else => Place { lap, stroke, line: Line.all[Int(line) - 1] }
  }
}

// How things stood before this stroke of this lap.
pub spec fn Session.stir_at(self, lap: Int, stroke: Int) -> Stir {
  opaque

  @course.after(@strokes_before + lap * @pastime.lap_size + stroke)
}

proof fn stirs_on(session: Session, lap: Int, stroke: Int) {
  require session.is_sound(), 0 <= lap, 0 <= stroke < session.pastime.lap_size
  claim session.stir_at(lap, stroke + 1) == session.stir_at(lap, stroke).after_stroke(u8(stroke))
  claim session.stir_at(lap + 1, 0) == session.stir_at(lap, session.pastime.lap_size)
  claim session.stir_at(lap + 1, -1) == session.stir_at(lap, Int(session.pastime.lap_size) - 1)

  size = Int(session.pastime.lap_size)
  prove (session.strokes_before + lap * size + stroke) % size == stroke
}

// The cell that's written at this place.
pub spec fn Session.target_at(self, place: Place) -> Cell? {
  if place.line is :store {
    return @pastime.room + @stir_at(place.lap, place.stroke).finger()
  }

  cell_of(@pastime.room, try place.line.target)
}

spec fn Session.value_at(self, place: Place) -> Int {
  Place { lap, stroke, line } = place
  stir = @stir_at(lap, stroke)
  match line {
    :reset | :next_stroke | :next_lap => 0
    :test_lap => 1
    :test_stroke => Int(stroke < @pastime.lap_size)
    :point => stir.finger()
    :fetch => stir.trinket()
    :store => stir.tally
    :add => (stir.trinket() + stroke) % 256
    :rotate => @stir_at(lap, stroke + 1).tally
    :count_stroke => stroke + 1
    :count_lap => @first_lap + lap + 1
  }
}

// Whether the run has come to this place's line, with the counters as they should be.
spec fn Session.keeps_count(self, run: Run, place: Place) -> Bool {
  Place { lap, stroke, line } = place
  now = @time_of(place)
  run.address(now) == @pastime.top + Int(line)
    and run.held(cell_of(@pastime.room, :laps), now) == @first_lap + lap + Int(line is :next_lap)
    and match line {
      :test_lap => lap == 0 or run.held(cell_of(@pastime.room, :strokes), now) == @pastime.lap_size
      :reset => true
      else => run.held(cell_of(@pastime.room, :strokes), now) == stroke + Int(line is :next_stroke)
    }
}

// Whether this line of a stroke has been done, and the stroke isn't over.
pub spec fn Place.is_past(self, line: Line) -> Bool {
  Int(line) < Int(@line) <= Int(Line.next_stroke)
}

// The stir whose values the run has from this line, which are the last stroke's until it's past.
spec fn Session.stir_from(self, place: Place, line: Line, ahead: Int) -> Stir {
  @stir_at(place.lap, place.stroke + ahead - Int(not place.is_past(line)))
}

// Whether the run's room is as it should be at this place.
spec fn Session.keeps_room(self, run: Run, place: Place) -> Bool {
  (now, room) = (@time_of(place), @pastime.room)
  has_stirred = place.lap > 0 or place.stroke > 0
  tally = run.held(cell_of(room, :tally), now)
  holds_tray(run, room, now, @stir_from(place, :store, 1))
    and (if place.line is :rotate {
      tally == @value_at(Place { ..place, line: :add })
    } else {
      tally == @stir_from(place, :rotate, 1).tally
    })
    and (if has_stirred or place.is_past(:point) {
      run.held(cell_of(room, :finger), now) == @stir_from(place, :point, 0).finger()
    })
    and (if has_stirred or place.is_past(:fetch) {
      run.held(cell_of(room, :trinket), now) == @stir_from(place, :fetch, 0).trinket()
    })
}

// How often a line has run in this place's lap.
spec fn Place.runs_in_lap(self, line: Line) -> Int {
  match line {
    :test_lap | :reset | :count_lap | :next_lap => Int(Int(@line) > Int(line))
    :test_stroke => @stroke + Int(Int(@line) > Int(line))
    else => @stroke + Int(@is_past(line))
  }
}

// Whether the run has had each address as often as it should have by this place.
spec fn Session.keeps_occasions(self, run: Run, place: Place) -> Bool {
  every address: Address {
    run.occasions(address, @time_of(place))
      == run.occasions(address, @start) + @runs_by(place, address)
  }
}

spec fn Session.runs_by(self, place: Place, address: Address) -> Int {
  opaque

  line = Line.all.get(Int(address) - @pastime.top) else return 0
  place.lap * @pastime.runs_per_lap(address) + place.runs_in_lap(line)
}

spec fn Session.is_at(self, run: Run, place: Place) -> Bool {
  @keeps_count(run, place) and @keeps_room(run, place) and @keeps_occasions(run, place)
}

proof fn never_slips(session: Session, run: Run, place: Place) {
  require session.is_part_of(run), session.has(place), place.lap < session.laps
  require session.keeps_count(run, place), session.keeps_occasions(run, place)
  claim run.value(session.time_of(place)) == run.honest_value(session.time_of(place))

  now = session.time_of(place)
  address = Address(session.pastime.top + Int(place.line))
  each_lap = session.pastime.runs_per_lap(address)

  // This occasion is one of the session's own, and no slip is due on those.
  prove 0 <= session.runs_by(place, address) < each_lap * session.laps
  if run.target(now) is not none {
    semantics.no_slip_is_due(run.slips, address, run.occasions(address, now))
  }
}

// The instruction at a place does what the session says.
proof fn does_its_line(session: Session, run: Run, place: Place) {
  require session.is_part_of(run), session.has(place), place.lap < session.laps
  require session.is_at(run, place)
  claim run.target(session.time_of(place)) == session.target_at(place)
  claim run.value(session.time_of(place)) == session.value_at(place)

  never_slips(session, run, place)
  if place.stroke < session.pastime.lap_size { stirs_on(session, place.lap, place.stroke) }
}

pub spec fn Session.did(self, run: Run, place: Place) -> Bool {
  run.target(@time_of(place)) == @target_at(place)
    and run.value(@time_of(place)) == @value_at(place)
}

proof fn count_goes_on(session: Session, run: Run, place: Place) {
  require session.is_part_of(run), session.has(place), place.lap > 0 or place.line is not :test_lap
  require session.keeps_count(run, session.previous(place)),
    session.did(run, session.previous(place))
  claim session.keeps_count(run, place)
}

proof fn room_goes_on(session: Session, run: Run, place: Place) {
  require session.is_sound(), session.has(place), place.lap > 0 or place.line is not :test_lap
  require session.keeps_room(run, session.previous(place)),
    session.did(run, session.previous(place))
  claim session.keeps_room(run, place)

  before = session.previous(place)
  run.holds_on(session.time_of(before))
  stirs_on(session, before.lap, min(before.stroke, Int(session.pastime.lap_size) - 1))
  session.stir_at(place.lap, place.stroke).swaps_one_slot(u8(place.stroke))
}

proof fn occasions_go_on(session: Session, run: Run, place: Place) {
  require session.has(place), place.lap > 0 or place.line is not :test_lap
  require session.keeps_count(run, session.previous(place))
  require session.keeps_occasions(run, session.previous(place))
  claim session.keeps_occasions(run, place)

  before = session.previous(place)
  prove every address: Address {
    session.runs_by(place, address)
      == session.runs_by(before, address) + Int(address == session.pastime.top + Int(before.line))
  }
}

// The run comes to each place in its turn.
proof fn comes_to(session: Session, run: Run, place: Place) {
  require session.is_part_of(run), session.has(place)
  claim session.is_at(run, place)
  decreases (place.lap, place.offset())

  if place.lap > 0 or place.line is not :test_lap {
    comes_to(session, run, session.previous(place))
    does_its_line(session, run, session.previous(place))
    count_goes_on(session, run, place)
    room_goes_on(session, run, place)
    occasions_go_on(session, run, place)
  }
}

// The test that governs a place, or none if it's governed from outside.
pub spec fn Session.governor_at(self, place: Place) -> Int? {
  Place { lap, stroke, line } = place
  match line {
    :test_lap => if lap == 0 { none } else { @lap_time(lap - 1) }
    :reset | :count_lap | :next_lap => @lap_time(lap)
    :test_stroke if stroke == 0 => @lap_time(lap)
    :test_stroke => @lap_time(lap) + stroke_length * (stroke - 1) + 2
    else => @lap_time(lap) + stroke_length * stroke + 2
  }
}

// Whether the run has that governor, and each loop's end will hand back to whoever governed it.
spec fn Session.keeps_governor(self, run: Run, place: Place) -> Bool {
  (strokes_end, laps_end) = (@pastime.top + 10, @pastime.top + 12)
  governor = run.governor(@time_of(place))
  lap_test = @lap_time(place.lap - Int(place.line is :test_lap))
  if place.lap == 0 and place.line is :test_lap { return true }

  governor == @governor_at(place)
    and run.end(lap_test) == laps_end
    and run.in_charge(lap_test, laps_end) == run.in_charge(run.governor(@start), laps_end)
    and (governor == lap_test or (governor is some(test) and run.end(test) == strokes_end))
    and run.in_charge(governor, strokes_end) == lap_test
}

proof fn is_governed(session: Session, run: Run, place: Place) {
  require session.is_part_of(run), session.has(place)
  claim session.keeps_governor(run, place)
  decreases (place.lap, place.offset())

  if place.lap > 0 or place.line is not :test_lap {
    before = session.previous(place)
    is_governed(session, run, before)
    runs_its_line(session, run, before)
    comes_to(session, run, place)
  }
}

pub proof fn runs_its_line(session: Session, run: Run, place: Place) {
  require session.is_part_of(run), session.has(place), place.lap < session.laps

  spec now = session.time_of(place)
  spec room = session.pastime.room
  claim session.did(run, place) and run.address(now) == session.pastime.top + Int(place.line)
  claim run.instruction(now) is not :leave
  claim run.end(now) == match place.line {
    :test_lap => some(session.pastime.top + 12)
    :test_stroke => some(session.pastime.top + 10)
    else => none
  }

  claim run.first_cell(now)
    == if place.line.first is some(it) { some(cell_of(room, it)) } else { none }

  claim run.second_cell(now)
    == if place.line is :fetch {
      some(room + session.stir_at(place.lap, place.stroke).finger())
    } else if place.line.second is some(it) {
      some(cell_of(room, it))
    } else {
      none
    }

  comes_to(session, run, place)
  does_its_line(session, run, place)
  unfold session.pastime.is_in(run.code)
}

// The place of the instruction that runs at this time.
pub spec fn Session.place_at(self, time: Int) -> Place {
  opaque

  require @start <= time < @lap_time(@laps)
  claim @has(result) and result.lap < @laps and @time_of(result) == time

  length = @pastime.lap_length()
  (lap, within) = ((time - @start) / length, (time - @start) % length)
  if within < 2 { return Place { lap, stroke: 0, line: Line.all[within] } }
  if within >= length - 2 {
    return Place { lap, stroke: @pastime.lap_size, line: Line.all[12 - length + within] }
  }

  Place { lap, stroke: (within - 2) / 8, line: Line.all[2 + (within - 2) % 8] }
}

// Places come in the order of their laps, and then of their offsets.
pub proof fn are_in_order(session: Session, a: Place, b: Place) {
  require session.has(a), session.has(b)
  claim (session.time_of(a) < session.time_of(b))
    == (a.lap < b.lap or (a.lap == b.lap and a.offset() < b.offset()))
  claim if session.time_of(a) == session.time_of(b) { a == b }
}

// Whether the instruction at this time is the session's, and writes this cell.
pub spec fn Session.writes(self, time: Int, cell: Cell) -> Bool {
  opaque

  @start <= time < @lap_time(@laps) and @target_at(@place_at(time)) == cell
}

// Whether `found` is the session's last write to the cell before `now`.
pub spec fn Session.is_last_write(self, cell: Cell, now: Int, found: Int?) -> Bool {
  (if found is some(time) { @start <= time < now and @writes(time, cell) })
    and every later in (found else Int(@start) - 1) + 1..now { not @writes(later, cell) }
}

// A backward scan of the run finds the same write, or else goes on past the session's start.
pub proof fn Session.scans_back(self, run: Run, cell: Cell, now: Int, found: Int?) {
  require @is_part_of(run), @start <= now <= @lap_time(@laps), @is_last_write(cell, now, found)
  claim run.last_write(cell, now)
    == if found is none { run.last_write(cell, @start) } else { found }
  decreases now

  if now > @start {
    runs_its_line(self, run, @place_at(now - 1))
    prove (run.target(now - 1) == cell) == @writes(now - 1, cell)
    if found != now - 1 { @scans_back(run, cell, now - 1, found) }
  }
}

// Nothing is stored in the tray but by a stroke's store, and that hits the slot that it picked.
proof fn stores_once(session: Session, slot: Slot, lap: Int, stroke: Int) {
  require 0 <= lap < session.laps, 0 <= stroke <= session.pastime.lap_size

  spec store = session.lap_time(lap) + stroke_length * stroke + Int(Line.store)
  spec cell = session.pastime.room + slot
  claim every time in max(store - 7, session.lap_time(lap))..store {
    not session.writes(time, cell)
  }

  claim if stroke < session.pastime.lap_size {
    session.writes(store, cell) == (session.stir_at(lap, stroke).finger() == slot)
  }
}

// A session stays in its room, and never ends the run.
pub proof fn Session.keeps_to_its_room(self, run: Run, now: Int) {
  require @is_part_of(run), @start <= now <= @lap_time(@laps)
  claim every cell: Cell {
    if not @pastime.has_cell(cell) {
      run.held(cell, now) == run.held(cell, @start)
        and run.last_write(cell, now) == run.last_write(cell, @start)
    }
  }

  claim every time in Int(@start)..now { not run.is_last(time) }
  decreases now

  if now > @start {
    @keeps_to_its_room(run, now - 1)
    runs_its_line(self, run, @place_at(now - 1))
  }
}

// How the run stands at a session's end.
pub proof fn Session.ends_well(self, run: Run) {
  require @is_part_of(run)

  spec end = @lap_time(@laps)
  spec laps_end = @pastime.top + 12
  claim run.address(end) == @pastime.top and run.governor(end) == @lap_time(@laps - 1)
  claim run.end(@lap_time(@laps - 1)) == laps_end
  claim run.in_charge(@lap_time(@laps - 1), laps_end)
    == run.in_charge(run.governor(@start), laps_end)
  claim every cell: Cell {
    if @pastime.has_cell(cell) { run.held(cell, end) == @left_in(cell) }
  }

  claim every address: Address {
    run.occasions(address, end)
      == run.occasions(address, @start) + @pastime.runs_per_lap(address) * @laps
  }

  place = Place { lap: @laps, stroke: 0, line: :test_lap }
  comes_to(self, run, place)
  is_governed(self, run, place)
  prove every address: Address {
    @runs_by(place, address) == @pastime.runs_per_lap(address) * @laps
  }
}

// A session's last stroke is the last of a lap, so the next session can carry on from there.
pub proof fn Session.ends_a_lap(self) {
  require @is_sound()

  spec strokes = @strokes_before + @strokes()
  claim strokes % @pastime.lap_size == 0
  claim @course.after(strokes) == @course.after(strokes - 1).after_stroke(@pastime.lap_size - 1)

  size = Int(@pastime.lap_size)
  stirs_on(self, @laps - 1, size - 1)
}

// Each instruction but the first is governed from inside the session.
pub proof fn Session.governs_itself(self, run: Run, place: Place) {
  require @is_part_of(run), @has(place), place.lap > 0 or place.line is not :test_lap
  claim run.governor(@time_of(place)) == @governor_at(place)
  claim @governor_at(place) is some(test) and test >= @start
  claim run.address(@time_of(place)) == @pastime.top + Int(place.line)

  is_governed(self, run, place)
  comes_to(self, run, place)
}
