import random
import ./household { Household }
import ./model
import ./samples { Sample }

fn record(sample: Sample) -> Journal {
  Journal(sample.program, sample.memory, sample.slips, Checkpoints())
}

fn expect_plain_trace(sample: Sample) {
  journal = record(sample)
  plain = plain_machine.run(sample.program, sample.memory, sample.slips)
  expect journal.size == plain.events.size
  for time, event in plain.events {
    expect journal.event(Time(time)) == event
    if event.step.target is some(cell) {
      expect journal.value_from(cell, Time(time)) == event.step.value
    }
  }

  for cell in 0..cell_count {
    expect journal.last_write(Cell(cell)) == plain.last_write(Cell(cell))
    expect journal.final_value(Cell(cell)) == plain.final_value(Cell(cell))
  }
}

test "any program's journal has the plain machine's events" (seed: u64) {
  expect_plain_trace(samples.sample(seed))
}

test "so does one whose pastimes are disturbed" (seed: u64) {
  expect_plain_trace(samples.sample_with_pastimes(seed))
}

fn household_sample(seed: u64, length: household.Length) -> Sample {
  var rng = random.new(seed)
  house = Household(edit rng, length)
  Sample { program: house.program(), memory: house.memory, slips: [] }
}

test "so does a household's" (seed: u64) { expect_plain_trace(household_sample(seed, 2_000)) }

test "a long evening takes no more entries than a short one" {
  (short, long) = (record(household_sample(1, 2_000)), record(household_sample(1, 400_000)))
  expect long.size > 400_000 and long.sessions.size == 96 and short.sessions.size == 96
  expect long.entries.size < 1_300 and short.entries.size < 1_300
}

test "a slip unfolds just its own lap" {
  var code = builder.Builder()
  main = code.routine((edit body) => body.pastime(0x40, 9, 100))
  program = code.finish(main)
  slip = Slip { address: program.pastimes[0].top + Address(Int(Line.add)), occasion: 450, bit: 1 }
  journal = record(Sample { program, memory: [7; cell_count], slips: [slip] })
  expect journal.sessions.map(session => (session.first_lap, session.laps)) == [(0, 4), (5, 4)]
  expect journal.final_value(0x48) == journal.unfolded().final_value(0x48)
}

test "occasions are counted through sessions" (seed: u64) {
  sample = samples.sample_with_pastimes(seed)
  journal = record(sample)
  var times = sample.program.code.map(_ => List<Time>())
  for time, event in journal.unfolded().events {
    expect journal.occasion_at(Time(time)) == times[event.step.address].size
    times[event.step.address].push(Time(time))
  }

  // Only a write can slip.
  for slip in sample.slips {
    is_write =
      sample.program.code[slip.address] is :unary(..) | :binary(..) | :fetch(..) | :store(..)
    expect journal.time_of(slip)
      == if is_write { times[slip.address].get(slip.occasion) } else { none }
  }
}

test "a household's checkpoints are all that its evening needs" (seed: u64) {
  var rng = random.new(seed)
  house = Household(edit rng, 5_000)
  journal = Journal(house.program(), house.memory, [], house.checkpoints)
  expect journal.checkpoints == house.checkpoints
  expect journal.entries == Journal(house.program(), house.memory, [], Checkpoints()).entries
}

test "a supposed write leaves just its byte, and the rest goes as in the slow model" (
  seed: u64,
  which: u16,
  byte: u8,
) {
  sample = samples.sample_with_pastimes(seed)
  Sample { program, memory, slips } = sample
  journal = record(sample)
  writes = List
    .filled_by(journal.size, time => Time(time))
    .filter(time => journal.event(time).step.target is not none)
  for time in slips.filter_map(slip => journal.time_of(slip)) + [writes[which % writes.size]] {
    rerun = journal.supposing(time, byte)
    moments = model.run(program.code, program.entry, memory, slips, supposed: (time, byte))
    expect rerun.event(time).step.value == byte and rerun.size == moments.size
    for cell in 0..cell_count {
      expect rerun.final_value(Cell(cell)) == model.final_value(moments, memory, cell)
    }
  }
}
