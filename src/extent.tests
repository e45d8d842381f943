import random
import ./builder { Builder }
import ./cast
import ./household { Household }
import ./plain_slicing
import ./samples { Sample }

fn plain_measure(journal: Journal, origin: Time) -> Size {
  plain_slicing.backward_slice(journal.unfolded(), origin).count(is_in => is_in)
}

// Only a pastime can keep a slice from being measured.
fn expect_plain_measure(journal: Journal, origin: Time) {
  if measure(journal, origin) is some(size) {
    expect size == plain_measure(journal, origin)
  } else {
    expect journal.sessions.any(session => session.start <= origin)
  }
}

test "any slice measures the same as the plain one" (seed: u64, has_pastimes: Bool) {
  Sample { program, memory, slips } = if has_pastimes {
    samples.sample_with_pastimes(seed)
  } else {
    samples.sample(seed)
  }

  journal = Journal(program, memory, slips, Checkpoints())
  var rng = random.new(seed)
  for _ in 0..20 {
    entry = journal.entries[rng.below(journal.entries.size)]
    expect_plain_measure(journal, entry.time)

    // This one may be inside a session.
    expect_plain_measure(journal, Time(rng.between(0, entry.time)))
  }
}

test "the sweep counts a session rightly, whatever else is read after it" (seed: u64) {
  var rng = random.new(seed), code = Builder()
  main = code.routine((edit body) => {
    body.repeat(0, 2, (edit round) => round.pastime(0x40, 2, u8(rng.between(1, 6))))
    body.write(:unary(1, :keep, :cell(cell_of(0x40, :tally))))
    for cell in 0x40..0x40 + room_cells {
      if rng.below(3) == 0 { body.write(:binary(1, :toggle, 1, :cell(u8(cell)))) }
    }
  })

  var memory = [u8(0); cell_count]
  for edit byte in memory { byte = u8(rng.below(256)) }
  journal = Journal(code.finish(main), memory, [], Checkpoints())
  origin = journal.last_write(1) else panic("it's written")
  expect measure(journal, origin) == plain_measure(journal, origin)
}

test "a household's things are measured without the plain trace" (seed: u64) {
  var rng = random.new(seed)
  household = Household(edit rng, 4_000)
  journal = Journal(household.program(), household.memory, [], Checkpoints())
  for thing in rng.sample(cast.things(), 4) {
    origin = journal.last_write(thing) else panic("every thing is used")
    expect measure(journal, origin) == plain_measure(journal, origin)
  }
}
