// Compares cases of the size that's played with the plain machine's trace of them. None of this
// depends on the wording.
import random
import /src/bytecode { Cell, cell_count }
import /src/cast
import /src/dealing
import /src/events { Time }
import /src/journal { Journal }
import /src/mystery { Crime, Level, Mystery }
import /src/plain_machine
import /src/plain_slicing
import /src/plain_trace { Trace }

type Mismatch { what: Text }

fn check(is_same: Bool, what: Str) {
  if not is_same { fail Mismatch { what } }
}

// Looks at each earlier instruction in turn.
fn scan_back(plain: Trace, cell: Cell, now: Time) -> Time? {
  plain.events[..now].find_last_where(event => event.step.target == cell).map(time => Time(time))
}

// Every instruction outside a session, and of each session, both ends and a stretch of the middle.
fn times_to_compare(journal: Journal) -> List<Time> {
  var times = journal.entries.map(entry => entry.time), rng = random.new(1)
  for session in journal.sessions {
    last_start = Int(session.end()) - 16
    for start in [Int(session.start), rng.between(session.start, last_start), last_start] {
      for time in start..start + 16 { times.push(Time(time)) }
    }
  }

  times
}

fn compare_testimony(crime: Crime, plain: Trace) {
  for time in times_to_compare(crime.evening.journal) {
    event = plain.events[time]
    told = crime.evening.testimony(time)
    check(crime.evening.journal.event(time) == event, "the event at {time}")
    for read in [told.first, told.second] {
      reading = read else continue
      check(reading.source == scan_back(plain, reading.cell, time), "a write blamed at {time}")
      check(reading.value == plain.value_from(reading.cell, reading.source), "a value at {time}")
    }
  }
}

fn compare(case: Mystery) {
  journal = case.crime.evening.journal
  plain = journal.unfolded()
  check(journal.size == plain.events.size, "the length")
  compare_testimony(case.crime, plain)
  for cell in 0..cell_count {
    check(journal.final_value(Cell(cell)) == plain.final_value(Cell(cell)), "cell {cell}")
  }

  slice = plain_slicing.backward_slice(plain, case.crime.murder)
  check(plain.last_write(case.crime.victim) == case.crime.murder, "the fatal write")
  check(slice[case.crime.act] and slice.count(is_in => is_in) == case.slice_size, "the slice")
}

fn rerun_without_the_act(crime: Crime) {
  household = crime.evening.household
  innocent = plain_machine.run(household.program(), household.memory, crime.herrings)
  check(cast.armchairs.all(cell => innocent.final_value(cell) == household.memory[cell]), "a guest")
}

// The second case of each level has a slip inside a pastime, which few do.
const cases: List<(Level, u64)> = [
  (:easy, 1),
  (:easy, 137),
  (:normal, 2),
  (:normal, 39),
  (:hard, 3),
  (:hard, 44),
]

fn main() -> u8 {
  for i, (level, number) in cases {
    case = dealing.deal(number, level, 3_000_000)
    {
      check(
        (case.crime.evening.journal.entries.size > 2_000) == (i % 2 == 1),
        "the place of a slip",
      )
      compare(case)
      rerun_without_the_act(case.crime)
    } catch e {
      Log.line("case {number}, {level.name}: {e.what} isn't as it should be")
      return 1
    }
  }

  0
}
