import ./journal { Journal }
import ./plain_machine
import ./plain_trace { Trace }

fn run(household: Household) -> Trace {
  plain_machine.run(household.program(), household.memory, [])
}

test "everyone is busy, every thing is used, and nobody disturbs the library" (seed: u64) {
  var rng = random.new(seed)
  household = Household(edit rng, 2_000)
  trace = run(household)
  owners = Set.of(trace.events.filter_map(event => household.owner_of(event.step.address)))
  expect owners.size == Suspect.all.size
  expect cast.things().all(thing => trace.last_write(thing) is not none)
  for cell in cast.shelf..cast.shelf_mark { expect trace.last_write(Cell(cell)) is none }
}

test "an evening is about as long as was asked" {
  var rng = random.new(1)
  size = run(Household(edit rng, 300_000)).events.size
  expect 294_000 <= size <= 306_000
}

test "the longest evening's counters fit in a byte" {
  var rng = random.new(1)
  household = Household(edit rng, 49_000_000)
  journal = Journal(household.program(), household.memory, [], household.checkpoints)
  expect 48_500_000 <= journal.size <= 49_500_000 and journal.final_value(cast.clock_hand) == 12

  // A counter that had wrapped would have fallen short. There are 12 rounds of 8 pastimes.
  for suspect in Suspect.all {
    laps = Int(journal.final_value(suspect.own(:laps)))
    strokes = Int(journal.final_value(suspect.own(:strokes)))
    expect 48_500_000 <= 12 * 8 * laps * strokes * pastime.stroke_length <= 49_000_000
  }
}

test "a last errand comes after the rest of the evening" {
  var rng = random.new(1)
  var household = Household(edit rng, 2_000)
  before = run(household)
  household.add_last_errand(
    :maid,
    (edit code) => code.write(:unary(cast.shelf, :keep, :cell(0x20))),
  )
  after = run(household)
  expect after.final_value(cast.shelf) == before.final_value(0x20)
  expect after.last_write(cast.shelf) is some(time)
    and household.owner_of(after.events[time].step.address) == :maid
}
