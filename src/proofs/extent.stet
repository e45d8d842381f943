// Proves that the sweep, and its formula for a session, count just what's in the slice.
part of extent

// The slice of one instruction.
spec data Slicing { run: Run, origin: Int }

spec fn Slicing.has(self, time: Int) -> Bool { @run.is_in_slice(@origin, time) }

// How much of it is at this time or later.
spec fn Slicing.size_from(self, now: Int) -> Int { @run.slice_size(@origin, now) }

// Whether something in it, from now on, reads the value that the cell has now.
spec fn Slicing.wants(self, cell: Cell, now: Int) -> Bool {
  opaque

  any later in now..@origin + 1 {
    @has(later) and reads(@run, later, cell) and (@run.last_write(cell, later) else -1) < now
  }
}

spec fn reads(run: Run, now: Int, cell: Cell) -> Bool {
  run.first_cell(now) == cell or run.second_cell(now) == cell
}

// Whether something in it, from now on, is governed by the instruction at `time`.
spec fn Slicing.obeys(self, time: Int, now: Int) -> Bool {
  opaque

  any later in now..@origin + 1 { @has(later) and @run.governor(later) == time }
}

// How all of that changes on the way back over one instruction.
proof fn Slicing.steps_back(self, now: Int) {
  require 0 <= now <= @origin
  claim @has(now)
    == (now == @origin
      or @obeys(now, now + 1)
      or (@run.target(now) is some(cell) and @wants(cell, now + 1)))
  claim every cell: Cell {
    @wants(cell, now)
      == ((@has(now) and reads(@run, now, cell))
        or (@wants(cell, now + 1) and @run.target(now) != cell))
  }

  claim every time: Time {
    @obeys(time, now) == (@obeys(time, now + 1) or (@has(now) and @run.governor(now) == time))
  }

  claim @size_from(now) == @size_from(now + 1) + Int(@has(now))

  prove every cell: Cell {
    every later in now + 1..@origin + 1 {
      (@run.last_write(cell, later) == now)
        == (@run.target(now) == cell and (@run.last_write(cell, later) else -1) <= now)
    }
  }
}

// Whether the cell is still wanted once the session is over.
spec fn Slicing.wants_after(self, session: Session, cell: Cell) -> Bool {
  @wants(cell, session.lap_time(session.laps))
}

// The stroke that this line is next done in, which is past the lap's last if there's none.
spec fn next_stroke(place: Place, line: Line) -> Int { place.stroke + Int(place.is_past(line)) }

// Whether this line is done again in the session, counting this place.
spec fn is_to_come(session: Session, place: Place, line: Line) -> Bool {
  place.lap + Int(next_stroke(place, line) >= session.pastime.lap_size) < session.laps
}

// What's wanted of the room's belongings at a place, given that the session's last tally is.
spec fn Slicing.wants_belongings(self, session: Session, place: Place) -> Bool {
  Place { lap, stroke, line } = place
  (now, room) = (session.time_of(place), session.pastime.room)
  (finger, trinket) = (cell_of(room, :finger), cell_of(room, :trinket))
  (laps, strokes) = (cell_of(room, :laps), cell_of(room, :strokes))
  is_last_count = stroke + Int(place.is_past(:add)) >= session.pastime.lap_size
  (line is :fetch | :store | :add or @wants(cell_of(room, :tally), now))
    and (line is :store
      or @wants(finger, now)
        == (line is :fetch
          or (not is_to_come(session, place, :point) and @wants_after(session, finger))))
    and @wants(trinket, now)
      == (line is :store | :add
        or (not is_to_come(session, place, :fetch) and @wants_after(session, trinket)))
    and @wants(laps, now)
      == (lap + Int(line is not :test_lap) < session.laps or @wants_after(session, laps))
    and @wants(strokes, now)
      == if line is :test_lap | :reset {
        lap == session.laps and @wants_after(session, strokes)
      } else {
        not is_last_count or (lap + 1 == session.laps and @wants_after(session, strokes))
      }
}

// A slot is wanted if a stroke will fetch it, or if it's wanted after the session and isn't about
// to be stored in.
spec fn Slicing.wants_tray(self, session: Session, place: Place) -> Bool {
  every slot: Slot {
    cell = session.pastime.room + slot
    is_stored = place.line is :store and slot == session.stir_at(place.lap, place.stroke).finger()
    @wants(cell, session.time_of(place))
      == (not is_stored
        and (session.picks(slot, place.lap, next_stroke(place, :fetch))
          or @wants_after(session, cell)))
  }
}

// How many slots, of the first few, have a last store from this stroke on that nothing reads.
spec fn Slicing.idle_stores(self, session: Session, lap: Int, stroke: Int, slots: Int) -> Int {
  opaque

  decreases slots

  if not 1 <= slots <= tray_size { return 0 }
  is_idle = session.picks(slots - 1, lap, stroke)
    and not @wants_after(session, Cell(session.pastime.room + slots - 1))
  Int(is_idle) + @idle_stores(session, lap, stroke, slots - 1)
}

proof fn Slicing.counts_idle_stores(self, session: Session, lap: Int, stroke: Int, slots: Int) {
  require 0 <= slots <= tray_size

  spec slot = session.stir_at(lap, stroke).finger()
  claim @idle_stores(session, lap, stroke, slots)
    == if lap >= session.laps {
      0
    } else if stroke >= session.pastime.lap_size {
      @idle_stores(session, lap + 1, 0, slots)
    } else {
      is_idle = slot < slots
        and not session.picks(slot, lap, stroke + 1)
        and not @wants_after(session, session.pastime.room + slot)
      @idle_stores(session, lap, stroke + 1, slots) + Int(is_idle)
    }

  if slots > 0 { @counts_idle_stores(session, lap, stroke, slots - 1) }
}

// Whether the instruction at this place is in the slice.
spec fn Slicing.counts(self, session: Session, place: Place) -> Bool {
  Place { lap, stroke, line } = place
  (room, slot) = (session.pastime.room, session.stir_at(lap, stroke).finger())
  match line {
    :next_stroke | :next_lap => false
    :test_stroke => stroke < session.pastime.lap_size
    :store => session.picks(slot, lap, stroke + 1) or @wants_after(session, room + slot)
    :count_stroke => stroke + 1 < session.pastime.lap_size
      or (lap + 1 == session.laps and @wants_after(session, cell_of(room, :strokes)))
    :count_lap => lap + 1 < session.laps or @wants_after(session, cell_of(room, :laps))
    else => true
  }
}

// How many of the session's instructions are in the slice, from this place on.
spec fn Slicing.counted(self, session: Session, place: Place) -> Int {
  Place { lap, stroke, line } = place
  (room, size) = (session.pastime.room, Int(session.pastime.lap_size))
  if lap == session.laps { return 0 }

  // First count all but the jumps and the lap's last test, and then take away what's idle.
  passed = 7 * stroke + match line {
    :count_lap => 2
    :next_lap => 3
    else => Int(line)
  }

  is_last_count_past = next_stroke(place, :count_stroke) >= size
  is_last_lap = lap + 1 == session.laps
  (session.laps - lap) * (2 + 7 * size)
    - passed
    + Int(is_last_count_past)
    + Int(
      not (is_last_lap and is_last_count_past) and @wants_after(session, cell_of(room, :strokes))
    )
    - Int(
      not (is_last_lap and line is :next_lap) and not @wants_after(session, cell_of(room, :laps))
    )
    - @idle_stores(session, lap, next_stroke(place, :store), tray_size)
}

spec fn Slicing.covers(self, session: Session) -> Bool {
  session.is_part_of(@run) and session.lap_time(session.laps) <= @origin
}

// What's known at a place, on the way back through a session whose last tally is wanted.
spec fn Slicing.is_at(self, session: Session, place: Place) -> Bool {
  @wants_belongings(session, place)
    and @wants_tray(session, place)
    and (if place.line is :reset | :point { @has(session.time_of(place)) })
}

proof fn Slicing.counts_rightly(self, session: Session, place: Place) {
  require @covers(session), session.has(place), place.lap > 0 or place.line is not :test_lap
  require @is_at(session, place), session.time_of(place) <= @origin

  spec before = session.previous(place)
  spec now = session.time_of(place) - 1
  claim @has(now) == @counts(session, before)

  pastime.runs_its_line(session, @run, before)
  session.governs_itself(@run, place)
  @steps_back(now)
  if place.line is :reset | :point {
    // A test that holds is in the slice, since the line after it is, and it governs that.
    prove @obeys(now, now + 1)
  } else {
    prove every later in now + 1..@origin + 1 { @run.governor(later) != now } by {
      semantics.governs_nothing(@run, now, later)
    }

    prove not @obeys(now, now + 1)
  }
}

proof fn Slicing.wants_rightly(self, session: Session, place: Place) {
  require @covers(session), session.has(place), place.lap > 0 or place.line is not :test_lap
  require @is_at(session, place), session.time_of(place) <= @origin

  spec before = session.previous(place)

  require @has(session.time_of(before)) == @counts(session, before)

  claim @wants_belongings(session, before)
  claim @wants_tray(session, before)

  pastime.runs_its_line(session, @run, before)
  @steps_back(session.time_of(before))
}

proof fn Slicing.adds_up(self, session: Session, place: Place) {
  require session.has(place), place.lap > 0 or place.line is not :test_lap

  spec before = session.previous(place)
  claim @counted(session, before) == @counted(session, place) + Int(@counts(session, before))

  @counts_idle_stores(session, before.lap, before.stroke, tray_size)
}

// Goes back through the session as far as this time.
proof fn Slicing.goes_back(self, session: Session, now: Int) {
  require @covers(session), @wants_after(session, cell_of(session.pastime.room, :tally))

  spec end = session.lap_time(session.laps)

  require session.start <= now <= end

  spec place = place_or_end(session, now)
  claim @is_at(session, place) and @size_from(now) == @size_from(end) + @counted(session, place)
  claim if now == session.start { @has(now) }

  decreases session.lap_time(session.laps) - now

  if now < end {
    next = place_or_end(session, now + 1)
    @goes_back(session, now + 1)
    pastime.are_in_order(session, place, session.previous(next))
    @counts_rightly(session, next)
    @wants_rightly(session, next)
    @adds_up(session, next)
  }
}

spec fn place_or_end(session: Session, now: Int) -> Place {
  require session.start <= now <= session.lap_time(session.laps)
  claim session.has(result) and session.time_of(result) == now

  if now < session.lap_time(session.laps) {
    session.place_at(now)
  } else {
    Place { lap: session.laps, stroke: 0, line: :test_lap }
  }
}

// A session reads and writes only its room, and only its first test has a governor outside it. If
// nothing later needs it, none of it is in the slice.
proof fn Slicing.passes_over(self, session: Session, now: Int) {
  require @covers(session)

  spec end = session.lap_time(session.laps)

  require session.start <= now <= end

  claim every cell: Cell {
    if not session.pastime.has_cell(cell) { @wants(cell, now) == @wants(cell, end) }
  }

  claim every time: Time {
    if time < session.start {
      @obeys(time, now)
        == (@obeys(time, end)
          or (now == session.start and @has(now) and @run.governor(now) == time))
    }
  }

  claim if @ignores(session, end) {
    @ignores(session, now) and @size_from(now) == @size_from(end) and (now == end or not @has(now))
  }

  decreases session.lap_time(session.laps) - now

  if now < end {
    place = session.place_at(now)
    @passes_over(session, now + 1)
    pastime.runs_its_line(session, @run, place)
    if now > session.start { session.governs_itself(@run, place) }

    @steps_back(now)
  }
}

// Whether nothing in the slice, from now on, needs the session's room or its tests.
spec fn Slicing.ignores(self, session: Session, now: Int) -> Bool {
  (every cell: Cell {
    if session.pastime.has_cell(cell) { not @wants(cell, now) }
  })
    and every time: Time {
      if session.start <= time < now { not @obeys(time, now) }
    }
}

// The formula for a whole session.
proof fn Slicing.crosses(self, session: Session) {
  require @covers(session), @wants_after(session, cell_of(session.pastime.room, :tally))

  spec first = Place { lap: 0, stroke: 0, line: :test_lap }
  claim @is_at(session, first) and @has(session.start)
  claim @size_from(session.start)
    == @size_from(session.lap_time(session.laps)) + @counted(session, first)

  @goes_back(session, session.start)
}

// Whether the marks before this position are on just the origin and the governors that the rest of
// the slice needs.
spec fn Slicing.has_marks(self, journal: Journal, marks: [Bool], position: Int) -> Bool {
  opaque

  position <= min(marks.size, journal.entries.size) and every earlier in 0..position {
    @has_mark(journal, marks[earlier], earlier, journal.log().end(position - 1))
  }
}

spec fn Slicing.has_mark(self, journal: Journal, is_marked: Bool, position: Int, now: Int) -> Bool {
  require 0 <= position < journal.entries.size

  every time in Int(journal.entries[position].time)..journal.log().end(position) {
    (time == @origin or @obeys(time, now))
      == (is_marked and journal.log().opener(u32.wrap(position)) == time)
  }
}

proof fn Slicing.starts(self, journal: Journal, last: Int, marks: [Bool]) {
  require 0 <= last < journal.entries.size, not journal.entries[last].is_session
  require journal.entries[last].time <= @origin < journal.log().end(last)
  require marks.size == last + 1,
    every position, is_marked in marks { is_marked == (position == last) }
  claim journal.log().end(last) == @origin + 1 and @has_marks(journal, marks, last + 1)

  journal.is_in_order(last)
}

proof fn Slicing.reads_mark(self, journal: Journal, marks: [Bool], position: Int) {
  require 0 <= position, @has_marks(journal, marks, position + 1)
  claim position < min(marks.size, journal.entries.size)
    and @has_mark(journal, marks[position], position, journal.log().end(position))
    and journal.log().opener(u32.wrap(position)) is some(time)
    and journal.entries[position].time <= time < journal.log().end(position)
    and marks[position] == (time == @origin or @obeys(time, journal.log().end(position)))

  journal.is_in_order(position)
}

// The marks stay right if the entry's governor is marked just when the entry is in the slice.
proof fn Slicing.passes_mark(self, journal: Journal, before: [Bool], after: [Bool], position: Int) {
  require @run == journal.truth(),
    0 <= position < min(before.size, journal.entries.size),
    after.size == before.size

  spec entry = journal.entries[position]
  spec end = journal.log().end(position)

  require @has_marks(journal, before, position + 1)
  require every time: Time {
    if time < entry.time {
      @obeys(time, entry.time)
        == (@obeys(time, end) or (@has(entry.time) and @run.governor(entry.time) == time))
    }
  }

  require every earlier in 0..position {
    after[earlier] == (before[earlier] or (@has(entry.time) and earlier == entry.governor))
  }

  claim @has_marks(journal, after, position)

  journal.reads_entry(position)
  journal.is_in_order(position)
  prove every earlier in 0..position {
    @has_mark(journal, after[earlier], earlier, entry.time)
  } by {
    journal.is_in_order(earlier)
    if entry.governor < journal.entries.size { journal.is_in_order(entry.governor) }
  }
}
