// The arithmetic of a pastime, done directly and not by bytecode. Each stroke swaps the tally with
// the slot of the tray that its low bits pick, adds the stroke's number, and rotates the sum.

pub const tray_size = 8

pub type Slot = u8 where it < tray_size

// The strokes in a lap, which are numbered from 0 again in each.
pub type LapSize = u8 where it >= 1

// All that one stroke passes on to the next. Slot 0 is the tray's lowest byte.
pub data Stir { tray: u64, tally: u8 }

// Takes a tray's cells, and the tally's just after them.
pub fn Stir.of(cells: [u8]) -> Stir {
  claim result.tally == cells[tray_size] and every slot: Slot { result.slot(slot) == cells[slot] }

  Stir { tray: cells.load_le64(0), tally: cells[tray_size] }
}

pub fn Stir.slot(self, slot: Slot) -> u8 { u8.wrap(@tray >> (slot * 8)) }

// The slot that the next stroke will pick.
pub fn Stir.finger(self) -> Slot { @tally & (tray_size - 1) }

// What the next stroke will find there.
pub fn Stir.trinket(self) -> u8 { @slot(@finger()) }

pub fn Stir.after_stroke(self, number: u8) -> Stir {
  Stir {
    tray: @tray ^ (u64(@trinket() ^ @tally) << (@finger() * 8)),
    tally: (@trinket() +% number).rotate_left(3),
  }
}

pub proof fn Stir.swaps_one_slot(self, number: u8) {
  claim every slot: Slot {
    @after_stroke(number).slot(slot) == if slot == @finger() { @tally } else { @slot(slot) }
  }
}

// Does strokes `from` up to `to` one at a time. They're counted across laps.
spec fn stirred(start: Stir, lap_size: LapSize, from: Int, to: Int) -> Stir {
  decreases to

  if to <= max(from, 0) { return start }
  stirred(start, lap_size, from, to - 1).after_stroke(u8((to - 1) % lap_size))
}

// A slot only ever gets a tally that picks it. So once every slot has been picked, which takes a
// few dozen strokes, the low three bits of each are its own number, and only the rest can change.
fn Stir.is_settled(self) -> Bool { @tray & 0x0707_0707_0707_0707 == 0x0706_0504_0302_0100 }

const changing_bits: u64 = 0b1111_1000

// The fast loops keep the sum before it's rotated. Only its lowest byte matters.
inline fn Stir.of_sum(tray: u64, sum: u64) -> Stir {
  Stir { tray, tally: u8.wrap(sum).rotate_left(3) }
}

// A stroke of a settled tray, which leaves it settled.
inline fn quick_stroke(tray: u64, sum: u64, number: u64) -> (u64, u64) {
  proved require Stir.of_sum(tray, sum).is_settled()
  claim Stir.of_sum(result.0, result.1)
    == Stir.of_sum(tray, sum).after_stroke(u8.wrap(number)) by bits
  claim Stir.of_sum(result.0, result.1).is_settled() by bits

  shift = (sum >> 2) & 0b111_000
  tally = (sum <<% 3) & changing_bits
  ((tray & ~(changing_bits << shift)) | (tally << shift), (tray >> shift) +% number)
}

// The same, in the form that suits vector instructions.
inline fn lane_stroke(tray: u64, sum: u64, number: u64) -> (u64, u64) {
  proved require Stir.of_sum(tray, sum).is_settled()
  claim Stir.of_sum(result.0, result.1)
    == Stir.of_sum(tray, sum).after_stroke(u8.wrap(number)) by bits
  claim Stir.of_sum(result.0, result.1).is_settled() by bits

  shift = (sum >> 2) & 0b111_000
  tally = sum <<% 3
  trinket = tray >> shift
  (tray ^ (((trinket ^ tally) & changing_bits) <<% shift), trinket +% number)
}

// Does strokes `from` up to `to`, which are counted across laps. Each stroke has to wait for the
// one before, so this keeps the sum before it's rotated, and takes the next slot straight from its
// top three bits. The wait is then just a shift, an add, a shift and a mask.
simd fn advance(start: Stir, lap_size: LapSize, from: Size, to: Size) -> Stir {
  proved require from <= to
  claim result == stirred(start, lap_size, from, to)

  var stir = start, done = from
  while done < to and not stir.is_settled() {
    invariant from <= done <= to and stir == stirred(start, lap_size, from, done)

    stir = stir.after_stroke(u8(done % lap_size))
    done += 1
  }

  var tray = stir.tray, sum = u64(stir.tally.rotate_right(3))
  while done < to {
    invariant from <= done <= to and Stir.of_sum(tray, sum) == stirred(start, lap_size, from, done)
    invariant done == to or Stir.of_sum(tray, sum).is_settled()

    first = done % lap_size
    end = min(Int(lap_size), first + to - done)
    for number in first..end {
      invariant Stir.of_sum(tray, sum) == stirred(start, lap_size, from, done + number - first)

      prove (done + number - first) % lap_size == number
      (tray, sum) = quick_stroke(tray, sum, u64(number))
    }

    done += end - first
  }

  Stir.of_sum(tray, sum)
}

const lanes = 4

// Loading a stroke's number into every lane leaves the adders free.
const numbers = List.filled_by(256, number => u64(number))

// The same for several trays side by side, which takes little longer than one.
simd fn advance_lanes(edit stirs: [Stir; lanes], lap_size: LapSize, from: Size, to: Size) {
  spec starts = old stirs
  proved require from <= to
  claim every k in 0..lanes { stirs[k] == stirred(starts[k], lap_size, from, to) }

  var done = from
  while done < to and not stirs.all(stir => stir.is_settled()) {
    invariant every k in 0..lanes { stirs[k] == stirred(starts[k], lap_size, from, done) }

    for edit stir in stirs { stir = stir.after_stroke(u8(done % lap_size)) }
    done += 1
  }

  var trays = [u64(0); lanes], sums = [u64(0); lanes]
  for k in 0..lanes {
    (trays[k], sums[k]) = (stirs[k].tray, stirs[k].tally.rotate_right(3))
  }

  while done < to {
    invariant from <= done <= to
    invariant every k in 0..lanes {
      Stir.of_sum(trays[k], sums[k]) == stirred(starts[k], lap_size, from, done)
        and (done == to or Stir.of_sum(trays[k], sums[k]).is_settled())
    }

    first = done % lap_size
    end = min(Int(lap_size), first + to - done)
    for i, number in numbers[first..end] {
      // Every lane has had the same strokes, and stays settled.
      invariant every k in 0..lanes {
        Stir.of_sum(trays[k], sums[k]) == stirred(starts[k], lap_size, from, done + i)
          and Stir.of_sum(trays[k], sums[k]).is_settled()
      }

      prove (done + i) % lap_size == first + i and number == first + i
      for k in 0..lanes {
        invariant every lane in 0..lanes {
          Stir.of_sum(trays[lane], sums[lane])
              == stirred(starts[lane], lap_size, from, done + i + Int(lane < k))
            and Stir.of_sum(trays[lane], sums[lane]).is_settled()
        }

        (trays[k], sums[k]) = lane_stroke(trays[k], sums[k], number)
      }
    }

    done += end - first
  }

  for k in 0..lanes { stirs[k] = Stir.of_sum(trays[k], sums[k]) }
}

// A pastime that's left alone goes the same way from the same start, whatever else is going on.
pub data Course { start: Stir, lap_size: LapSize }

// Where it has got to after this many strokes.
pub spec fn Course.after(self, strokes: Int) -> Stir { stirred(@start, @lap_size, 0, strokes) }

proof fn goes_on(course: Course, from: Int, to: Int) {
  require 0 <= from <= to
  claim stirred(course.after(from), course.lap_size, from, to) == course.after(to)
  decreases to

  if to > from { goes_on(course, from, to - 1) }
}

data Checkpoint { course: Course, strokes: Size, stir: Stir }

spec fn Checkpoint.is_right(self) -> Bool { @stir == @course.after(@strokes) }

// Places along some courses that have been worked out already. They save time, and change no
// answer.
pub type Checkpoints { known: List<Checkpoint> }
  claim every checkpoint in @known { checkpoint.is_right() }

pub fn Checkpoints.new() -> Checkpoints { Checkpoints { known: [] } }

// The last checkpoint that isn't past this many strokes.
fn Checkpoints.nearest(self, course: Course, strokes: Size) -> Checkpoint {
  claim result.course == course and result.strokes <= strokes and result.is_right()

  var best = Checkpoint { course, strokes: 0, stir: course.start }
  for checkpoint in @known {
    if checkpoint.course == course and best.strokes < checkpoint.strokes <= strokes {
      best = checkpoint
    }
  }

  best
}

// Where a course has got to after this many strokes.
pub fn Checkpoints.stir_after(self, course: Course, strokes: Size) -> Stir {
  claim result == course.after(strokes)

  from = @nearest(course, strokes)
  proof goes_on(course, from.strokes, strokes)
  advance(from.stir, course.lap_size, from.strokes, strokes)
}

// The same, and keeps the answer as a checkpoint.
pub fn Checkpoints.reach(edit self, course: Course, strokes: Size) -> Stir {
  claim result == course.after(strokes)

  from = @nearest(course, strokes)
  proof goes_on(course, from.strokes, strokes)
  if from.strokes == strokes { return from.stir }

  stir = advance(from.stir, course.lap_size, from.strokes, strokes)
  @known.push(Checkpoint { course, strokes, stir })
  stir
}

// Adds a checkpoint at each of these stops, for a course from each of these starts.
pub fn Checkpoints.reach_all(edit self, starts: [Stir], lap_size: LapSize, stops: [Size]) {
  require stops.is_sorted()

  for group in starts.chunks(lanes) {
    var stirs = [group[0]; lanes], done: Size = 0
    stirs[..group.size].copy_from(group)
    for strokes in stops {
      invariant every k, start in group { stirs[k] == Course { start, lap_size }.after(done) }

      prove done <= strokes
      prove every start in group {
        stirred(Course { start, lap_size }.after(done), lap_size, done, strokes)
          == Course { start, lap_size }.after(strokes)
      } by {
        goes_on(Course { start, lap_size }, done, strokes)
      }

      if group.size == 1 {
        stirs[0] = advance(stirs[0], lap_size, done, strokes)
      } else {
        advance_lanes(edit stirs, lap_size, done, strokes)
      }

      for k, start in group {
        @known.push(Checkpoint { course: Course { start, lap_size }, strokes, stir: stirs[k] })
      }

      done = strokes
    }
  }
}
