// Measures a backward slice from the journal, without visiting each instruction of a pastime.
part proofs/extent

import ./bytecode { Cell, cell_count }
import ./events { Time }
import ./journal { Journal }
import ./pastime { Line, Place, Session, cell_of, room_cells, stroke_length }
import ./semantics { Run }
import ./stirring { Checkpoints, Slot, tray_size }

// For each cell, whether something later in the slice reads the value that it has now.
type Wanted = [Bool; cell_count]

// How many instructions are in the slice of `origin`. Returns none if that's in a session, or the
// slice enters one without wanting its tally. Only the plain trace could measure those, and it's
// too large.
pub fn measure(journal: Journal, origin: Time) -> Size? {
  require origin < journal.size
  claim if result is some(size) { size == journal.truth().slice_size(origin, 0) }

  last = journal.position_at(origin)
  if journal.entries[last].is_session { return none }

  var marks = List.filled(Int(last) + 1, false), wanted: Wanted = [false; cell_count], size = 0
  marks[last] = true

  spec slice = Slicing { run: journal.truth(), origin }
  proof slice.starts(journal, last, marks)

  for position in reverse 0..marks.size {
    spec now = journal.log().end(position - 1)

    // Of the entries to come, just the origin and the governors of the slice so far are marked.
    invariant marks.size == last + 1 and slice.has_marks(journal, marks, position)
    invariant size == slice.size_from(now)
      and every cell: Cell { wanted[cell] == slice.wants(cell, now) }

    entry = journal.entries[position]
    spec marks_before = marks
    proof {
      journal.reads_entry(position)
      journal.is_in_order(last)
      slice.reads_mark(journal, marks, position)
    }

    if journal.session_of(entry) is some(session) {
      room = session.pastime.room
      proof slice.passes_over(session, session.start)
      if not wanted[cell_of(room, :tally)] {
        if marks[position] or wanted[room..][..room_cells].has(true) { return none }
        prove slice.ignores(session, journal.log().end(position))
        proof slice.passes_mark(journal, marks, marks, position)
        continue
      }

      size += sweep_session(session, journal.checkpoints, edit wanted, proof_only(slice))
    } else {
      proof slice.steps_back(entry.time)
      cells = journal.cells(entry)
      if cells.target is some(cell) and wanted[cell] {
        marks[position] = true
        wanted[cell] = false
      }

      prove marks[position] == slice.has(entry.time)
      if not marks[position] { continue }
      size += 1
      if cells.first is some(cell) { wanted[cell] = true }
      if cells.second is some(cell) { wanted[cell] = true }
    }

    prove slice.has(entry.time)
    if entry.link(:why) is some(governor) { marks[governor] = true }
    proof slice.passes_mark(journal, marks_before, marks, position)
  }

  size
}

// Counts a session's part of the slice, given that its last tally is wanted, and leaves `wanted` as
// it was before the session. Each tally hangs on the one before, so nearly everything counts.
fn sweep_session(
  session: Session,
  checkpoints: Checkpoints,
  edit wanted: Wanted,
  slice: ProofOnly<Slicing>,
) -> Int {
  spec end = session.lap_time(session.laps)
  proved require slice.covers(session) and wanted[cell_of(session.pastime.room, :tally)]
  proved require every cell: Cell { wanted[cell] == slice.wants(cell, end) }
  claim result == slice.size_from(session.start) - slice.size_from(end) and slice.has(session.start)
  claim every cell: Cell { wanted[cell] == slice.wants(cell, session.start) }

  proof {
    slice.crosses(session)
    slice.passes_over(session, session.start)
  }

  room = session.pastime.room
  (laps, strokes) = (cell_of(room, :laps), cell_of(room, :strokes))

  // Nothing depends on a jump, or on the test that ends a lap's strokes. Only that test reads the
  // lap's last count of strokes.
  var size = Int(session.laps) * (3 + (stroke_length - 1) * Int(session.pastime.lap_size) - 1)

  // The session's last two counts matter only if they're read after it.
  size += Int(wanted[strokes]) - Int(not wanted[laps])

  // So does its last store to each slot. Any other store is read by the next stroke to pick it.
  spec with_every_store = size
  for slot, is_picked in session.slots_picked(checkpoints) {
    invariant size == with_every_store - slice.idle_stores(session, 0, 0, slot)

    if not is_picked { continue }
    size -= Int(not wanted[Int(room) + slot])
    wanted[Int(room) + slot] = true
  }

  wanted[cell_of(room, :finger)] = false
  wanted[cell_of(room, :trinket)] = false
  wanted[strokes] = false
  wanted[laps] = true
  size
}
