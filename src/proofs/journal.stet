// What makes a journal's entries and links true of a run.
part of journal

// The entries and the sessions, whether or not the run is over.
pub spec data Log { entries: List<Entry>, sessions: List<Session> }

// The session that the entry at this position stands for.
pub spec fn Log.session(self, position: Int) -> Session? {
  opaque

  entry = try @entries.get(position)
  if entry.is_session {
    @sessions.first_where(session => session.start == entry.time)
  } else {
    none
  }
}

// The time just after an entry's last instruction.
pub spec fn Log.end(self, position: Int) -> Int {
  entry = @entries.get(position) else return 0
  if @session(position) is some(session) { session.lap_time(session.laps) } else { entry.time + 1 }
}

// The branch or the call that a link to a governor means.
pub spec fn Log.opener(self, link: Link) -> Int? {
  opaque

  entry = try @entries.get(link)
  if @session(link) is some(session) { session.lap_time(session.laps - 1) } else { Int(entry.time) }
}

// Whether the link leads to the write that a backward scan from `now` finds.
spec fn Log.blames(self, run: Run, link: Link, cell: Cell, now: Int) -> Bool {
  opaque

  if link == no_link { return run.last_write(cell, now) is none }
  entry = @entries.get(link) else return false
  run.last_write(cell, now)
    == if entry.is_session { run.last_write(cell, @end(link)) } else { some(Int(entry.time)) }
}

pub spec fn Log.governs(self, run: Run, link: Link, now: Int) -> Bool {
  (link == no_link or link < @entries.size) and @opener(link) == run.governor(now)
}

// Whether the entry has what the instruction at its time read, and its links.
pub spec fn Log.has_reads(self, run: Run, entry: Entry) -> Bool {
  now = entry.time
  (if run.first_cell(now) is some(cell) {
    entry.first_value == run.held(cell, now) and @blames(run, entry.first_source, cell, now)
  })
    and (if run.second_cell(now) is some(cell) {
      entry.second_value == run.held(cell, now) and @blames(run, entry.second_source, cell, now)
    })
}

spec fn Log.is_true(self, run: Run, entry: Entry) -> Bool {
  opaque

  entry.address == run.address(entry.time)
    and @governs(run, entry.governor, entry.time)
    and (entry.is_session or (entry.value == run.value(entry.time) and @has_reads(run, entry)))
}

// Whether it has all of the run up to `now`, in order, and nothing else.
spec fn Log.covers(self, run: Run, now: Int) -> Bool {
  opaque

  @entries.size <= now < max_events
    and now == @end(@entries.size - 1)
    and (every position, entry in @entries {
      entry.time == @end(position - 1)
        and entry.time < now
        and entry.is_session == (@session(position) is not none)
        and @is_true(run, entry)
    })
    and (every session in @sessions { session.is_part_of(run) and session.start < now })
    and every j in 0..@sessions.size {
      every i in 0..j { @sessions[i].start < @sessions[j].start }
    }
}

// Whether each slip has as long to wait as it should, and says rightly when it happened.
spec fn keep_time(countdowns: [Countdown], run: Run, now: Int) -> Bool {
  countdowns.size == run.slips.size and every i, countdown in countdowns {
    slip = run.slips[i]
    countdown.slip == slip
      and (if run.may_slip(slip.address) {
        countdown.wait == slip.occasion - run.occasions(slip.address, now)
      })
      and (if countdown.time is some(time) { time < now and run.commits(slip, time) })
  }
}

// What the last session in a cell's room left there. Its counters are never left out of memory.
spec fn left_by(sessions: [Session], cell: Cell) -> u8? {
  opaque

  session = try sessions.last_where(session => session.pastime.has_cell(cell))
  if cell < cell_of(session.pastime.room, :laps) { session.left_in(cell) } else { none }
}

spec fn contents(memory: [u8?; cell_count], sessions: [Session], cell: Cell) -> u8? {
  if memory[cell] is none { left_by(sessions, cell) } else { memory[cell] }
}

// Whether the recorder's memory is the run's.
spec fn Recorder.holds(self, now: Int) -> Bool {
  every cell: Cell { contents(@memory, @sessions, cell) == @truth.held(cell, now) }
}

// Whether a cell that a pastime's latest session was the last to touch is as that left it.
spec fn Recorder.knows_latest(self, pastimes: [Pastime], position: Int, now: Int) -> Bool {
  @latest.size == pastimes.size and every which, found in @latest {
    if found is some(latest) {
      latest.position < position
        and latest.index < @sessions.size
        and @sessions[latest.index].pastime == pastimes[which]
        and every cell: Cell {
          if @last_writes[cell] == latest.position and pastimes[which].has_cell(cell) {
            @truth.held(cell, now) == @sessions[latest.index].left_in(cell)
          }
        }
    }
  }
}

// Whether each scope has its opener's end, and hands back to the one before it there.
spec fn Log.are_nested(self, run: Run, scopes: [Scope]) -> Bool {
  scopes.size >= 1
    and scopes[0] == outermost
    and every i in 1..scopes.size { @is_inside(run, scopes[i], scopes[i - 1]) }
}

spec fn Log.is_inside(self, run: Run, inner: Scope, outer: Scope) -> Bool {
  inner.opener < @entries.size
    and (outer.opener == no_link or outer.opener < @entries.size)
    and inner.end < outermost.end
    and @opener(inner.opener) is some(time)
    and time >= 0
    and run.end(time) == Int(inner.end)
    and run.in_charge(time, inner.end) == run.in_charge(@opener(outer.opener), inner.end)
}

// The log with one more entry, and its session if it stands for one.
spec fn Log.plus(self, entry: Entry, session: Session?) -> Log {
  Log {
    entries: @entries + [entry],
    sessions: if session is some(it) { @sessions + [it] } else { @sessions },
  }
}

// A new entry changes nothing that was true of the earlier ones.
proof fn grows(log: Log, run: Run, entry: Entry, session: Session?) {
  spec grown = log.plus(entry, session)
  spec position = log.entries.size

  require log.covers(run, entry.time), log.is_true(run, entry), entry.time + 1 < max_events
  require entry.is_session == (session is not none)
  require if session is some(it) { it.start == entry.time and it.is_part_of(run) }

  claim grown.session(position) == session and grown.covers(run, grown.end(position))
  claim every link: Link {
    if link == no_link or link < position { grown.opener(link) == log.opener(link) }
  }

  claim every link: Link {
    every cell: Cell {
      if log.blames(run, link, cell, entry.time) { grown.blames(run, link, cell, entry.time) }
    }
  }

  prove every earlier in 0..position { grown.session(earlier) == log.session(earlier) }

  prove every link: Link {
    if link == no_link or link < position { grown.opener(link) == log.opener(link) }
  }

  prove every link: Link {
    every cell: Cell {
      every now: Time {
        if log.blames(run, link, cell, now) { grown.blames(run, link, cell, now) }
      }
    }
  }

  prove every it in grown.entries { grown.is_true(run, it) } by {
    prove log.is_true(run, it)
    unfold log.is_true(run, it)
  }
}

// Whether the recorder has yet to run anything.
spec fn Recorder.is_fresh(self, program: Program) -> Bool {
  @sessions.size == 0
    and @holds(0)
    and @knows_latest(program.pastimes, 0, 0)
    and keep_time(@countdowns, @truth, 0)
    and every cell: Cell { @last_writes[cell] == no_link }
}

// Whether the notes miss no slip, and put each pastime at its top.
spec fn are_noted(notes: [Note], program: Program, slips: [Slip]) -> Bool {
  notes.size == program.code.size
    and (every slip in slips {
      if slip.address < notes.size { notes[slip.address].may_slip }
    })
    and every address, note in notes {
      if note.pastime is some(which) {
        which < program.pastimes.size
          and program.pastimes[which].top == address
          and (note.may_slip
            or every slip in slips { program.pastimes[which].runs_per_lap(slip.address) == 0 })
      }
    }
}

// Whether these laps of a pastime begin at `start`, and have no slip in them.
spec fn may_pass_over(run: Run, pastime: Pastime, start: Int, first_lap: u8, laps: u8) -> Bool {
  1 <= laps <= pastime.laps - first_lap
    and start + laps * pastime.lap_length() < max_events
    and pastime.is_in(run.code)
    and run.address(start) == pastime.top
    and run.held(cell_of(pastime.room, :laps), start) == first_lap
    and every slip in run.slips {
      wait = slip.occasion - run.occasions(slip.address, start)
      not (run.may_slip(slip.address) and 0 <= wait < pastime.runs_per_lap(slip.address) * laps)
    }
}

proof fn leaves_the_rest(sessions: [Session], session: Session) {
  claim every cell: Cell {
    left_by(sessions + [session], cell)
      == if not session.pastime.has_cell(cell) {
        left_by(sessions, cell)
      } else if cell < cell_of(session.pastime.room, :laps) {
        some(session.left_in(cell))
      } else {
        none
      }
  }
}

// All that's known of one entry.
pub proof fn Journal.reads_entry(self, position: Int) {
  require 0 <= position < @entries.size

  spec entry = @entries[position]
  spec truth = @truth()
  claim entry.time == @log().end(position - 1) and entry.address == truth.address(entry.time)
  claim @log().governs(truth, entry.governor, entry.time)
  claim if @log().session(position) is some(session) {
    entry.is_session and session.start == entry.time and session.is_part_of(truth)
  } else {
    not entry.is_session
      and entry.value == truth.value(entry.time)
      and @log().has_reads(truth, entry)
  }
}

// How often an entry ran the instruction at this address.
proof fn Journal.counts_entry(self, position: Int, address: Address) {
  require 0 <= position < @entries.size

  spec entry = @entries[position]
  spec runs =
    @truth().occasions(address, @log().end(position)) - @truth().occasions(address, entry.time)
  claim if @log().session(position) is none { runs == Int(entry.address == address) }
  claim if not 0 <= address - entry.address < Line.all.size { runs == 0 }

  @reads_entry(position)
  if @log().session(position) is some(session) { session.ends_well(@truth()) }
}

// Each entry's instructions come before the next one's.
pub proof fn Journal.is_in_order(self, position: Int) {
  require 0 <= position < @entries.size
  claim @log().opener(Link(position)) is some(time)
    and @entries[position].time <= time < @log().end(position)
  claim every earlier in 0..position { @log().end(earlier) <= @entries[position].time }
  decreases position

  @reads_entry(position)
  if position > 0 { @is_in_order(position - 1) }
}

// The journal has the plain trace's event for every instruction.
pub proof fn Journal.agrees_with_the_plain_trace(self, time: Time) {
  require time < @size
  claim if @unfolded() returns plain and @event(time) returns event { event == plain.events[time] }
}
