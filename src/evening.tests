import random
import ./model

test "a household's testimony agrees with the slow model" (seed: u64) {
  var rng = random.new(seed)
  household = Household(edit rng, 2_000)
  evening = Evening(household, [])
  code = evening.journal.program.code
  moments = model.run(code, evening.journal.program.entry, household.memory, [])
  for _ in 0..20 {
    now = rng.below(moments.size)
    told = evening.testimony(Time(now))
    readings = [told.first, told.second].filter_map(read => read)
    expect told.instruction == code[moments[now].address]
    expect readings.map(read => (Int(read.cell), Int(read.value))) == moments[now].reads
    expect told.target.map(cell => (Int(cell), Int(told.value))) == moments[now].write
    expect told.governor.map(time => Int(time)) == model.governor(code, moments, now)
    for read in readings {
      expect read.source.map(time => Int(time)) == model.blamed_write(moments, now, read.cell)
    }
  }
}

test "every witness blames the write that the plain trace does, and quotes what it left" (
  seed: u64,
) {
  var rng = random.new(seed)
  evening = Evening(Household(edit rng, 2_000), [])
  plain = evening.journal.unfolded()
  for now, event in plain.events {
    told = evening.testimony(Time(now))
    for (reading, read, source) in [
      (told.first, event.step.first_cell, event.first_source),
      (told.second, event.step.second_cell, event.second_source),
    ] {
      expect reading
        == read.map(cell => Reading { cell, value: plain.value_from(cell, source), source })
    }
  }
}
