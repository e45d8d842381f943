// The arithmetic of a pastime, done directly and not by bytecode. Each stroke swaps the tally with
// the slot of the tray that its low bits pick, adds the stroke's number, and rotates the sum.

pub const tray_size = 8

pub type Slot = u8 where it < tray_size

// The strokes in a lap, which are numbered from 0 again in each.
pub type LapSize = u8 where it >= 1

// All that one stroke passes on to the next. Slot 0 is the tray's lowest byte.
pub data Stir { tray: u64, tally: u8 }

// Takes a tray's cells, and the tally's just after them.
pub fn Stir.of(cells: [u8]) -> Stir { Stir { tray: cells.load_le64(0), tally: cells[tray_size] } }

pub fn Stir.slot(self, slot: Slot) -> u8 { u8.wrap(@tray >> (slot * 8)) }

// The slot that the next stroke will pick.
pub fn Stir.finger(self) -> Slot { @tally & (tray_size - 1) }

// What the next stroke will find there.
pub fn Stir.trinket(self) -> u8 { @slot(@finger()) }

pub fn Stir.after_stroke(self, number: u8) -> Stir {
  Stir {
    tray: @tray ^ (u64(@trinket() ^ @tally) << (@finger() * 8)),
    tally: (@trinket() +% number).rotate_left(3),
  }
}

// A slot only ever gets a tally that picks it. So once every slot has been picked, which takes a
// few dozen strokes, the low three bits of each are its own number, and only the rest can change.
fn Stir.is_settled(self) -> Bool { @tray & 0x0707_0707_0707_0707 == 0x0706_0504_0302_0100 }

const changing_bits: u64 = 0b1111_1000

// Does strokes `from` up to `to`, which are counted across laps. Each stroke has to wait for the
// one before, so this keeps the sum before it's rotated, and takes the next slot straight from its
// top three bits. The wait is then just a shift, an add, a shift and a mask.
simd fn advance(start: Stir, lap_size: LapSize, from: Size, to: Size) -> Stir {
  var stir = start, done = from
  while done < to and not stir.is_settled() {
    stir = stir.after_stroke(u8(done % lap_size))
    done += 1
  }

  // Only the sum's lowest byte matters.
  var tray = stir.tray, sum = u64(stir.tally.rotate_right(3))
  while done < to {
    first = done % lap_size
    end = min(Int(lap_size), first + to - done)
    for number in first..end {
      shift = (sum >> 2) & 0b111_000
      tally = (sum <<% 3) & changing_bits
      sum = (tray >> shift) +% u64(number)
      tray = (tray & ~(changing_bits << shift)) | (tally << shift)
    }

    done += end - first
  }

  Stir { tray, tally: u8.wrap(sum).rotate_left(3) }
}

const lanes = 4

// Loading a stroke's number into every lane leaves the adders free.
const numbers = List.filled_by(256, number => u64(number))

// The same for several trays side by side, which takes little longer than one.
simd fn advance_lanes(edit stirs: [Stir; lanes], lap_size: LapSize, from: Size, to: Size) {
  var done = from
  while done < to and not stirs.all(stir => stir.is_settled()) {
    for edit stir in stirs { stir = stir.after_stroke(u8(done % lap_size)) }
    done += 1
  }

  var trays = [u64(0); lanes], sums = [u64(0); lanes]
  for k in 0..lanes {
    (trays[k], sums[k]) = (stirs[k].tray, stirs[k].tally.rotate_right(3))
  }

  while done < to {
    first = done % lap_size
    end = min(Int(lap_size), first + to - done)
    for number in numbers[first..end] {
      for k in 0..lanes {
        shift = (sums[k] >> 2) & 0b111_000
        tally = sums[k] <<% 3
        trinket = trays[k] >> shift
        sums[k] = trinket +% number
        trays[k] ^= ((trinket ^ tally) & changing_bits) <<% shift
      }
    }

    done += end - first
  }

  for k in 0..lanes {
    stirs[k] = Stir { tray: trays[k], tally: u8.wrap(sums[k]).rotate_left(3) }
  }
}

// A pastime that's left alone goes the same way from the same start, whatever else is going on.
pub data Course { start: Stir, lap_size: LapSize }

data Checkpoint { course: Course, strokes: Size, stir: Stir }

// Places along some courses that have been worked out already. They save time, and change no
// answer.
pub type Checkpoints { known: List<Checkpoint> }

pub fn Checkpoints.new() -> Checkpoints { Checkpoints { known: [] } }

// The last checkpoint that isn't past this many strokes.
fn Checkpoints.nearest(self, course: Course, strokes: Size) -> Checkpoint {
  var best = Checkpoint { course, strokes: 0, stir: course.start }
  for checkpoint in @known {
    if checkpoint.course == course and best.strokes < checkpoint.strokes <= strokes {
      best = checkpoint
    }
  }

  best
}

// Where a course has got to after this many strokes.
pub fn Checkpoints.stir_after(self, course: Course, strokes: Size) -> Stir {
  from = @nearest(course, strokes)
  advance(from.stir, course.lap_size, from.strokes, strokes)
}

// The same, and keeps the answer as a checkpoint.
pub fn Checkpoints.reach(edit self, course: Course, strokes: Size) -> Stir {
  from = @nearest(course, strokes)
  if from.strokes == strokes { return from.stir }

  stir = advance(from.stir, course.lap_size, from.strokes, strokes)
  @known.push(Checkpoint { course, strokes, stir })
  stir
}

// Adds a checkpoint at each of these stops, for a course from each of these starts.
pub fn Checkpoints.reach_all(edit self, starts: [Stir], lap_size: LapSize, stops: [Size]) {
  require stops.is_sorted()

  for group in starts.chunks(lanes) {
    var stirs = [group[0]; lanes], done: Size = 0
    stirs[..group.size].copy_from(group)
    for strokes in stops {
      if group.size == 1 {
        stirs[0] = advance(stirs[0], lap_size, done, strokes)
      } else {
        advance_lanes(edit stirs, lap_size, done, strokes)
      }

      for k, start in group {
        @known.push(Checkpoint { course: Course { start, lap_size }, strokes, stir: stirs[k] })
      }

      done = strokes
    }
  }
}
