// Measures a backward slice from the journal, without visiting each instruction of a pastime.
import ./bytecode { cell_count }
import ./journal { Journal }
import ./pastime { Session, cell_of, room_cells, stroke_length }
import ./stirring { Checkpoints }
import ./trace { Time }

// How many instructions are in a slice, and whether one that was asked about is among them.
pub data Extent { size: Size, has_act: Bool }

// For each cell, whether something later in the slice reads the value that it has now.
type Wanted = [Bool; cell_count]

// The slice of `origin`. Returns none if either instruction is in a session, or the slice enters a
// session without wanting its tally. Only the plain trace could measure those, and it's too large.
pub fn measure(journal: Journal, origin: Time, act: Time) -> Extent? {
  require act <= origin < journal.size

  (last, act_position) = (journal.position_at(origin), journal.position_at(act))
  if journal.entries[last].is_session { return none }
  if journal.entries[act_position].is_session { return none }

  var marks = List.filled(Int(last) + 1, false), wanted: Wanted = [false; cell_count], size = 0
  marks[last] = true
  for position in reverse 0..marks.size {
    entry = journal.entries[position]
    if journal.session_of(entry) is some(session) {
      room = session.pastime.room
      if not wanted[cell_of(room, :tally)] {
        if marks[position] or wanted[room..][..room_cells].has(true) { return none }
        continue
      }

      size += sweep_session(session, journal.checkpoints, edit wanted)
    } else {
      cells = journal.cells(entry)
      if cells.target is some(cell) and wanted[cell] {
        marks[position] = true
        wanted[cell] = false
      }

      if not marks[position] { continue }
      size += 1
      if cells.first is some(cell) { wanted[cell] = true }
      if cells.second is some(cell) { wanted[cell] = true }
    }

    if entry.link(:why) is some(governor) { marks[governor] = true }
  }

  Extent { size, has_act: marks[act_position] }
}

// Counts a session's part of the slice, given that its last tally is wanted, and leaves `wanted` as
// it was before the session. Each tally hangs on the one before, so nearly everything counts.
fn sweep_session(session: Session, checkpoints: Checkpoints, edit wanted: Wanted) -> Int {
  room = session.pastime.room
  (laps, strokes) = (cell_of(room, :laps), cell_of(room, :strokes))

  // Nothing depends on a jump, or on the test that ends a lap's strokes. Only that test reads the
  // lap's last count of strokes.
  var size = Int(session.laps) * (3 + (stroke_length - 1) * Int(session.pastime.lap_size) - 1)

  // The session's last two counts matter only if they're read after it.
  size += Int(wanted[strokes]) - Int(not wanted[laps])

  // So does its last store to each slot. Any other store is read by the next stroke to pick it.
  for slot, is_picked in session.slots_picked(checkpoints) {
    if not is_picked { continue }
    size -= Int(not wanted[Int(room) + slot])
    wanted[Int(room) + slot] = true
  }

  wanted[cell_of(room, :finger)] = false
  wanted[cell_of(room, :trinket)] = false
  wanted[strokes] = false
  wanted[laps] = true
  size
}
