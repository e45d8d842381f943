// Runs a plot for real, and makes a case of it only if it's fair.
import random { Rng }
import ./bytecode { Slip, mask }
import ./casualties
import ./evening { Evening }
import ./extent
import ./fairness { acts_alone, is_fair, is_murder }
import ./mystery { Crime, Level, Mystery, Solution }
import ./plotting { Plot }
import ./red_herrings

// A run of a plot that had one victim, and that the detective solved.
data Staging { crime: Crime, solution: Solution }

// Whether the crime is what came of this plot, and can be solved at this level.
spec fn is_staged(crime: Crime, plot: Plot, level: Level) -> Bool {
  plot.household.is_played(crime.truth(), crime.herrings + [plot.act])
    and crime.evening.household == plot.household
    and is_murder(crime)
    and crime.truth().commits(plot.act, crime.act)
    and plot.household.is_duty_of(crime.culprit, plot.act.address)
    and crime.solution_within(level.questions) is not none
}

fn stage(plot: Plot, herrings: [Slip], level: Level) -> Staging? {
  claim if result is some(staging) { is_staged(staging.crime, plot, level) }

  evening = Evening(plot.household, herrings + [plot.act])
  [victim] = casualties.in_journal(evening.journal) else return none
  damage = evening.journal.final_value(victim) ^ evening.journal.initial_memory[victim]
  if plot.cause is :poisoned(bit) and damage != mask(bit) { return none }

  murder = try evening.journal.last_write(victim)
  act = try evening.journal.time_of(plot.act)
  culprit = try plot.household.owner_of(plot.act.address)
  crime = Crime { evening, cause: plot.cause, victim, murder, act, culprit, herrings }
  solution = try crime.solution_within(level.questions)
  Staging { crime, solution }
}

// Stages the plot alone, to find its trail, and then with red herrings along it.
pub fn stage_with_herrings(edit rng: Rng, take plot: Plot, level: Level) -> Mystery? {
  claim if result is some(mystery) { is_fair(mystery) and mystery.questions == level.questions }

  // The block frees the first run's journal before the next is recorded.
  herrings = {
    alone = try stage(plot, [], level)
    picked = try red_herrings.pick(edit rng, alone.crime, alone.solution, level.herrings)
    if picked.is_empty() { return approve(alone, plot, level) }

    // If the act is in a pastime, the next run will want the same arithmetic.
    plot.household.checkpoints = alone.crime.evening.journal.checkpoints
    picked
  }

  approve(try stage(plot, herrings, level), plot, level)
}

// Makes a case of a staging, if it passes the checks that every case must.
fn approve(take staging: Staging, plot: Plot, level: Level) -> Mystery? {
  proved require is_staged(staging.crime, plot, level)
  claim if result is some(mystery) { is_fair(mystery) and mystery.questions == level.questions }

  Staging { crime, solution } = take staging
  remarks = solution.remarks
  is_as_planned = level.nearest <= remarks.size - 1 <= level.farthest
    and remarks.count(remark => remark.stray_bits != 0) == level.herrings
    and crime.herrings.all(herring => herring.address != plot.act.address)
  if not is_as_planned or not red_herrings.are_harmless(crime.herrings, plot, crime.victim) {
    return none
  }

  spec truth = crime.truth()
  proof {
    truth.follows_chain(crime.murder, crime.act, level.questions, level.questions)
    truth.slips_alone(crime.herrings, plot.act, crime.act)
  }

  slice_size = try extent.measure(crime.evening.journal, crime.murder)
  Mystery { crime, questions: level.questions, slice_size }
}
