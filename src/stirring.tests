import random

// Stirs a tray of bytes, as the bytecode does.
fn plain_stir(course: Course, strokes: Int) -> Stir {
  var tray = course.start.tray.le_bytes(), tally = course.start.tally
  for stroke in 0..strokes {
    trinket = tray[tally % 8]
    tray[tally % 8] = tally
    tally = u8.wrap(Int(trinket) + stroke % course.lap_size).rotate_left(3)
  }

  Stir { tray: tray.load_le64(0), tally }
}

test "a stroke swaps the tally into the tray" {
  expect Stir { tray: 0x0706_0504_0302_0100, tally: 0xfa }.after_stroke(0x1f)
    == Stir { tray: 0x0706_0504_03fa_0100, tally: 0x09 }
}

test "one stroke is as the bytecode's" (start: Stir, lap_size: LapSize, done: u8) {
  course = Course { start, lap_size }
  expect plain_stir(course, done).after_stroke(done % lap_size) == plain_stir(course, Int(done) + 1)
}

type Strokes = Int where 0 <= it <= 1_000

test "checkpoints change no answer, in whatever order they're reached" (
  courses: [Course; 2],
  visits: List<(Bool, Strokes, Bool)>,
) {
  var checkpoints = Checkpoints()
  for (is_second, strokes, is_kept) in visits {
    course = courses[Int(is_second)]
    expect checkpoints.stir_after(course, strokes) == plain_stir(course, strokes)
    if is_kept {
      expect checkpoints.reach(course, strokes) == plain_stir(course, strokes)
    }
  }
}

test "a checkpoint for laps of another size is no use" {
  start = Stir { tray: 0x0123_4567_89ab_cdef, tally: 0x5a }
  var checkpoints = Checkpoints()
  _ = checkpoints.reach(Course { start, lap_size: 255 }, 600)
  other = Course { start, lap_size: 254 }
  expect checkpoints.stir_after(other, 700) == plain_stir(other, 700)
}

test "courses that are stirred side by side go as they would alone" (
  starts: [Stir; 9],
  count: u8,
  lap_size: LapSize,
  stops: [Strokes; 3],
) {
  var checkpoints = Checkpoints()
  checkpoints.reach_all(starts[..count % 10], lap_size, stops.map(stop => Size(stop)).sorted())
  expect checkpoints.known.size == 3 * (count % 10)
  for Checkpoint { course, strokes, stir } in checkpoints.known {
    expect stir == plain_stir(course, strokes)
  }
}

test "long courses agree too, whether or not their trays ever settle" (seed: u64) {
  var rng = random.new(seed), checkpoints = Checkpoints()
  starts = List.filled_by(5, _ => Stir { tray: rng.next(), tally: u8.wrap(rng.next()) })
  checkpoints.reach_all(starts, LapSize(rng.between(100, 255)), [700, 2_000])
  expect checkpoints.known.all(checkpoint => checkpoint.stir.is_settled())

  // With laps of one stroke, an empty tray stays empty.
  checkpoints.reach_all([Stir { tray: 0, tally: 0 }, starts[0]], 1, [500])
  for Checkpoint { course, strokes, stir } in checkpoints.known {
    expect stir == plain_stir(course, strokes)
  }
}
