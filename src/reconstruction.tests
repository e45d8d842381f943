import random
import ./bytecode { Cell }
import ./cast { Suspect }
import ./dealing
import ./model
import ./mystery { Level }
import ./pastime { Belonging }

// Compares a reconstruction with the slow model, which is told the byte and not which bits to flip.
fn expect_as_modeled(real: Journal, time: Time, byte: u8) {
  (program, memory) = (real.program, real.initial_memory)
  moments = model.run(program.code, program.entry, memory, real.slips(), supposed: (time, byte))
  outcome = reconstruct(real, time, byte)
  expect outcome.size == moments.size and outcome.fates.size == 4
  for guest, fate in outcome.fates {
    value = model.final_value(moments, memory, 0x14 + guest)
    expect fate.value == value and fate.is_dead == (value != memory[0x14 + guest])
  }
}

fn writes_to(real: Journal, cell: Cell) -> List<Time> {
  var times = List<Time>()
  for time, event in real.unfolded().events {
    if event.step.target == cell { times.push(Time(time)) }
  }

  times
}

test "the fatal write, the act or a red herring may leave any byte" (
  number: u64,
  level: Level,
  which: u8,
  byte: u8,
) {
  crime = dealing.deal(number, level, 2_000).crime
  real = crime.evening.journal

  // A slip that was planted but never happened might turn up in a longer evening.
  times = real.slips().filter_map(slip => real.time_of(slip)) + [crime.murder]
  expect times.size == real.slips().size + 1
  expect_as_modeled(real, times[which % times.size], byte)
}

test "so may the hall clock, or any line of a pastime" (number: u64, owner: Suspect, byte: u8) {
  var rng = random.new(number)
  real = dealing.deal(number, :normal, 2_000).crime.evening.journal
  for cell in Belonging.all.map(belonging => owner.own(belonging)) + [cast.clock_hand] {
    times = writes_to(real, cell)
    expect_as_modeled(real, times[rng.below(times.size)], byte)
  }
}

test "a stray finger may store the tally on a guest, the clock hand, a counter or another's tray" (
  number: u64,
) {
  var rng = random.new(number)
  real = dealing.deal(number, :normal, 2_000).crime.evening.journal
  (cook, maid) = (Suspect.cook, Suspect.maid)
  times = writes_to(real, cook.own(:finger))
  for cell in [
    cast.first_armchair,
    cast.clock_hand,
    cook.own(:laps),
    cook.own(:strokes),
    maid.room(),
  ] {
    expect_as_modeled(real, times[rng.below(times.size)], cell -% cook.room())
  }
}

test "nobody dies if the act is undone, and the victim still does if a red herring is" (
  number: u64,
  level: Level,
) {
  crime = dealing.deal(number, level, 2_000).crime
  real = crime.evening.journal
  for slip in real.slips() {
    time = real.time_of(slip) else panic("every slip happens")
    outcome = reconstruct(real, time, crime.evening.testimony(time).value ^ bytecode.mask(slip.bit))
    expect outcome.fates.map(fate => fate.is_dead)
      == cast.armchairs.map(cell => cell == crime.victim and time != crime.act)
  }
}

test "three new reconstructions are paid for, and repeats and refusals are free" {
  crime = dealing.deal(1, :easy, 2_000).crime
  real = crime.evening.journal
  (murder, act) = (crime.evening.testimony(crime.murder), crime.evening.testimony(crime.act))
  call = crime.evening.testimony(0)
  var reconstructions = Reconstructions()
  for flips in u8(1)..=3 {
    byte = murder.value ^ flips
    outcome = reconstruct(real, murder.time, byte)
    expect reconstructions.suppose(real, murder, byte) == :reconstructed(outcome)
    expect reconstructions.suppose(real, murder, byte) == :seen_before(outcome)
    expect reconstructions.suppose(real, murder, murder.value) == :as_it_happened
    expect reconstructions.suppose(real, call, call.value) == :wrote_nothing
    expect reconstructions.left() == 3 - flips
  }

  expect reconstructions.suppose(real, murder, murder.value ^ 4) == :none_left
  expect reconstructions.suppose(real, act, murder.value ^ 1) == :none_left
}
