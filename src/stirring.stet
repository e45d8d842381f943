// The arithmetic of a pastime, done directly and not by bytecode. Each stroke swaps the tally with
// the slot of the tray that its low bits pick, adds the stroke's number, and rotates the sum.

pub const tray_size = 8

pub type Slot = u8 where it < tray_size

// The strokes in a lap, which are numbered from 0 again in each.
pub type LapSize = u8 where it >= 1

// All that one stroke passes on to the next. Slot 0 is the tray's lowest byte.
pub data Stir { tray: u64, tally: u8 }

pub fn Stir.slot(self, slot: Slot) -> u8 { u8.wrap(@tray >> (slot * 8)) }

// The slot that the next stroke will pick.
pub fn Stir.finger(self) -> Slot { @tally & (tray_size - 1) }

// What the next stroke will find there.
pub fn Stir.trinket(self) -> u8 { @slot(@finger()) }

pub fn Stir.after_stroke(self, number: u8) -> Stir {
  Stir {
    tray: @tray ^ (u64(@trinket() ^ @tally) << (@finger() * 8)),
    tally: (@trinket() +% number).rotate_left(3),
  }
}

// Does strokes `from` up to `to`, which are counted across laps. Each stroke has to wait for the
// one before, so this keeps the sum before it's rotated, and takes the next slot straight from its
// top three bits. The wait is then just a shift, an add, a shift and a mask.
simd fn advance(stir: Stir, lap_size: LapSize, from: Size, to: Size) -> Stir {
  var tray = stir.tray, sum = u64(stir.tally.rotate_right(3)), done = from
  while done < to {
    first = done % lap_size
    end = min(Int(lap_size), first + to - done)
    for number in first..end {
      shift = (sum >> 2) & 0b111_000
      tally = u64(u8.wrap(sum).rotate_left(3))
      sum = (tray >> shift) +% u64(number)  // Only the lowest byte matters.
      tray = (tray & ~(u64(0xff) << shift)) | (tally << shift)
    }

    done += end - first
  }

  Stir { tray, tally: u8.wrap(sum).rotate_left(3) }
}

// A pastime that's left alone goes the same way from the same start, whatever else is going on.
pub data Course { start: Stir, lap_size: LapSize }

data Checkpoint { course: Course, strokes: Size, stir: Stir }

// Places along some courses that have been worked out already. They save time, and change no
// answer.
pub type Checkpoints { known: List<Checkpoint> }

pub fn Checkpoints.new() -> Checkpoints { Checkpoints { known: [] } }

// The last checkpoint that isn't past this many strokes.
fn Checkpoints.nearest(self, course: Course, strokes: Size) -> Checkpoint {
  var best = Checkpoint { course, strokes: 0, stir: course.start }
  for checkpoint in @known {
    if checkpoint.course == course and best.strokes < checkpoint.strokes <= strokes {
      best = checkpoint
    }
  }

  best
}

// Where a course has got to after this many strokes.
pub fn Checkpoints.stir_after(self, course: Course, strokes: Size) -> Stir {
  from = @nearest(course, strokes)
  advance(from.stir, course.lap_size, from.strokes, strokes)
}

// The same, and keeps the answer as a checkpoint.
pub fn Checkpoints.reach(edit self, course: Course, strokes: Size) -> Stir {
  from = @nearest(course, strokes)
  if from.strokes == strokes { return from.stir }

  stir = advance(from.stir, course.lap_size, from.strokes, strokes)
  @known.push(Checkpoint { course, strokes, stir })
  stir
}
