import ./builder { Builder }
import ./plain_machine
import ./plain_trace { Trace }

const room: Room = 0x40

// A pastime by itself, as the plain machine runs it and as a session.
fn both_ways(start: Stir, laps: u8, lap_size: LapSize) -> (Trace, Session) {
  var code = Builder(), memory = [u8(0); cell_count]
  main = code.routine((edit body) => body.pastime(room, laps, lap_size))
  program = code.finish(main)
  memory.store_le64(room, start.tray)
  memory[cell_of(room, :tally)] = start.tally
  session = Session {
    pastime: program.pastimes[0],
    start: 1,
    first_lap: 0,
    laps,
    course: Course { start, lap_size },
    strokes_before: 0,
  }

  (plain_machine.run(program, memory, []), session)
}

// Compares the session with the plain trace at one time.
fn expect_same(trace: Trace, session: Session, now: Time) {
  event = trace.events[now]
  address = event.step.address
  expect session.step(now, Checkpoints()) == event.step
  expect session.runs_before(address, now)
    == trace.events[..now].count(earlier => earlier.step.address == address)
  for (read, source) in [
    (event.step.first_cell, event.first_source),
    (event.step.second_cell, event.second_source),
  ] {
    cell = read else continue

    // The lap counter is set to 0 just before the session.
    expect session.write_before(cell, now, Checkpoints()) == if source == 0 { none } else { source }
  }
}

test "every instruction of a session is as the plain machine's" (start: Stir, laps: u8, size: u8) {
  (trace, session) = both_ways(start, 1 + laps % 3, 1 + size % 5)

  // The test that ends the laps, and the routine's `leave`, come after it.
  expect session.end() == trace.events.size - 2
  for now in session.start..session.end() { expect_same(trace, session, now) }
  for cell in room - 1..room + room_cells + 1 {
    expect session.write_before(cell, session.end(), Checkpoints()) == trace.last_write(cell)
  }
}

test "the counters may go up to 255" {
  (laps, lap_size) = each((u8(255), LapSize(1)), (u8(2), LapSize(255)))
  (trace, session) = both_ways(Stir { tray: 0x0123_4567_89ab_cdef, tally: 7 }, laps, lap_size)
  for now in session.end() - 30..session.end() { expect_same(trace, session, now) }
}
