// Deals a case: builds a household, plants the culprit, and keeps the result only if it's fair.
import random { Rng }
import ./bytecode { Bit, Cell, has_bit, mask }
import ./cast { Suspect }
import ./detective { Cause, Remark }
import ./evening { Evening, Testimony }
import ./extent
import ./household { Household, Length }
import ./inquiry { Inquiry }
import ./journal { Journal }
import ./machine { Slip }
import ./semantics { Run }
import ./trace { Time }
import ./trails { Trail }

// The fatal bit's trail is from `nearest` to `farthest` questions long, though other leads may
// reach the culprit sooner. An easy case has enough questions to take a hint at every step.
pub table Level | questions: Size | nearest: Size | farthest: Size | herrings: Size {
  easy          | 13              | 4             | 6              | 0
  normal        | 14              | 8             | 11             | 1
  hard          | 19              | 14            | 18             | 3
}

// What really happened.
pub data Crime {
  evening: Evening,
  cause: Cause,
  victim: Cell,
  murder: Time,  // the fatal write
  act: Time,     // the culprit's slip
  culprit: Suspect,
  herrings: List<Slip>,  // harmless slips, by other witnesses on the trail
}

// The run that its evening is a record of.
pub spec fn Crime.truth(self) -> Run { @evening.recording.truth() }

// A crime, as it's put to the player.
pub data Mystery { crime: Crime, questions: Size, slice_size: Size }

// How the murder is to be done. The plot's last errand acts on one bit of one thing.
pub type Method = poison | overrun | false_order

// A household that's ready for the murder, and the slip that should bring it about.
pub data Plot { household: Household, cause: Cause, act: Slip }

// Each household has several trails worth trying, and most households have one that works.
const plots_per_household = 4
const max_households = 1_000

// The bits of a thing that the method could act on.
fn usable_bits(method: Method, innocent_value: u8) -> u8 {
  match method {
    :poison => 0xff
    :overrun => mask(detective.overrun_bit) & ~innocent_value
    :false_order => ~innocent_value
  }
}

// Adds a last errand that's harmless unless the bit at the trail's end has been flipped.
pub fn make_plot(edit rng: Rng, rehearsal: Evening, method: Method, trail: Trail) -> Plot {
  var household = rehearsal.household
  hand = Suspect.all[rng.below(Suspect.all.size)]
  armchair = cast.first_armchair + Cell(rng.below(cast.guests.size))
  other_things = cast.things().filter(thing => thing != trail.thing)
  other = other_things[rng.below(other_things.size)]
  household.add_last_errand(hand, (edit code) => match method {
    :poison => code.write(:unary(armchair, :keep, :cell(trail.thing)))
    :overrun => {
      code.write(:binary(cast.shelf_mark, :both, trail.thing, :constant(2 * cast.shelf_size - 1)))
      code.write(:store(cast.shelf, cast.shelf_mark, other))
    }
    :false_order => code.when(
      trail.thing,
      :has_bit(trail.bit),
      (edit arm) => arm.write(:unary(armchair, :keep, :cell(other))),
    )
  })

  if method is :poison {
    household.memory[armchair] = rehearsal.recording.final_value(trail.thing)
  }

  cause: Cause = match method {
    :poison => :poisoned(trail.bit)
    :overrun => :misplaced
    :false_order => :misinformed
  }

  Plot { household, cause, act: trails.slip_at(rehearsal, trail.act, trail.act_bit) }
}

// Rehearses a new household, and returns its most interesting plots in which the fatal bit's trail
// should be `distance` questions long.
fn draft_plots(edit rng: Rng, length: Length, method: Method, distance: Int) -> List<Plot> {
  rehearsal = Evening(Household(edit rng, length), [])

  // Unless it's a plain copy, the last errand takes up a question of its own.
  steps = if method is :poison { distance } else { distance - 1 }
  var search = trails.Search(rehearsal), found = List<Trail>()
  for thing in cast.things() {
    bits = usable_bits(method, rehearsal.recording.final_value(thing))
    search.add_trails(edit found, thing, bits, steps)
  }

  rng.shuffle(edit found)
  most_interesting(found).map(trail => make_plot(edit rng, rehearsal, method, trail))
}

// The best few, in order. Of two that are as good, the earlier wins.
fn most_interesting(found: [Trail]) -> List<Trail> {
  var best = List<Trail>()
  for trail in found {
    if best.size == plots_per_household {
      if trail.interest <= best[best.size - 1].interest { continue }
      best.pop()
    }

    best.insert(best.count(other => other.interest >= trail.interest), trail)
  }

  best
}

// The guests who aren't what they were at six o'clock.
fn casualties(recording: Journal) -> List<Cell> {
  claim every cell: Cell {
    result.has(cell) == is_casualty(recording.truth(), recording.size, cell)
  }

  cast.armchairs.filter(cell => recording.final_value(cell) != recording.initial_memory[cell])
}

spec fn is_casualty(run: Run, size: Int, cell: Cell) -> Bool {
  cast.armchairs.has(cell) and run.held(cell, size) != run.memory[cell]
}

// What the detective heard, and what he made of it.
pub data Solution { inquiry: Inquiry, remarks: List<Remark> }

pub fn Mystery.open_inquiry(self) -> Inquiry { Inquiry(@crime.evening, @crime.murder, @questions) }

// The detective's work on the case.
pub fn Mystery.solve(self) -> Solution { @crime.investigate(@questions) }

fn Crime.investigate(self, questions: Size) -> Solution {
  claim result.inquiry.follows(@truth(), @murder) and result.inquiry.allowed == questions
  claim detective.are_about(result.remarks, result.inquiry.heard)

  var inquiry = Inquiry(@evening, @murder, questions)
  remarks = detective.investigate(edit inquiry, @evening, @cause)
  Solution { inquiry, remarks }
}

// The detective's work, if he names the culprit and the act within this many questions.
pub fn Crime.solution_within(self, questions: Size) -> Solution? {
  claim if result is not none { @truth().leads_back(@murder, @act, questions) }

  // He pays for each link that he follows, so all that he hears is within reach.
  solution = @investigate(questions)
  prove every asked, told in solution.inquiry.heard {
    @truth().leads_back(@murder, told.time, questions)
  } by {
    @truth().follows_chain(@murder, told.time, asked, questions)
  }

  guilty = solution.inquiry.heard[try detective.guilty_position(solution.remarks)]
  if guilty.time == @act and guilty.witness == @culprit { solution } else { none }
}

pub fn Mystery.is_solvable(self) -> Bool { @crime.solution_within(@questions) is not none }

// A run of a plot that had one victim, and that the detective solved.
data Staging { crime: Crime, solution: Solution }

// Whether the crime is what came of this plot, and can be solved at this level.
spec fn is_staged(crime: Crime, plot: Plot, level: Level) -> Bool {
  plot.household.is_played(crime.truth(), crime.herrings + [plot.act])
    and crime.evening.household == plot.household
    and is_murder(crime)
    and crime.truth().commits(plot.act, crime.act)
    and plot.household.is_duty_of(crime.culprit, plot.act.address)
    and crime.solution_within(level.questions) is not none
}

fn stage(plot: Plot, herrings: [Slip], level: Level) -> Staging? {
  claim if result is some(staging) { is_staged(staging.crime, plot, level) }

  evening = Evening(plot.household, herrings + [plot.act])
  [victim] = casualties(evening.recording) else return none
  damage = evening.recording.final_value(victim) ^ evening.recording.initial_memory[victim]
  if plot.cause is :poisoned(bit) and damage != mask(bit) { return none }

  murder = try evening.recording.last_write(victim)
  act = try evening.recording.time_of(plot.act)
  culprit = try plot.household.owner_of(plot.act.address)
  crime = Crime { evening, cause: plot.cause, victim, murder, act, culprit, herrings }
  solution = try crime.solution_within(level.questions)
  Staging { crime, solution }
}

// Picks slips for innocent witnesses on the trail, one each, in bits other than the fatal one.
fn pick_herrings(edit rng: Rng, staging: Staging, count: Size) -> List<Slip>? {
  Solution { inquiry, remarks } = staging.solution
  var herrings = List<Slip>(), has_slipped = [false; Suspect.all.size]
  has_slipped[Int(staging.crime.culprit)] = true
  for remark in rng.sample(remarks[1..], remarks.size) {
    if herrings.size == count { break }
    told = inquiry.heard[remark.position]
    (some(fatal_bit), some(witness)) = (remark.bit, told.witness) else continue
    if has_slipped[Int(witness)] { continue }
    has_slipped[Int(witness)] = true
    herrings.push(
      trails.slip_at(staging.crime.evening, told.time, Bit((fatal_bit + rng.between(1, 7)) % 8))
    )
  }

  if herrings.size == count { herrings } else { none }
}

// The guests who die in an evening with only these slips.
fn casualties_of(household: Household, slips: [Slip]) -> List<Cell> {
  claim every run: Run {
    if household.is_played(run, slips) and result.is_empty() { spares_everyone(run) }
  }

  claim every run: Run {
    if household.is_played(run, slips) and result is [victim] { kills_only(run, victim) }
  }

  casualties(Journal(household.program(), household.memory, slips, household.checkpoints))
}

// Each way to keep some of these slips, from none of them to all.
fn selections(slips: [Slip]) -> List<List<Slip>> {
  claim every kept: List<Slip> {
    if are_some_of(kept, slips) { result.has(kept) }
  }

  last = slips.last() else return [[]]
  without_last = selections(slips[..slips.size - 1])
  without_last + without_last.map(kept => kept + [last])
}

// Whether the act alone settles who dies. One herring may undo another, so it isn't enough to try
// them all together.
fn are_harmless(herrings: [Slip], plot: Plot, victim: Cell) -> Bool {
  claim every run: Run {
    if result and plot.household.is_played(run, herrings + [plot.act]) {
      acts_alone(run, herrings, plot.act, victim)
    }
  }

  for kept in selections(herrings) {
    if not casualties_of(plot.household, kept).is_empty() { return false }
    if casualties_of(plot.household, kept + [plot.act]) != [victim] { return false }
  }

  true
}

// Stages the plot alone, to find its trail, and then with red herrings along it.
fn stage_with_herrings(edit rng: Rng, take plot: Plot, level: Level) -> Mystery? {
  claim if result is some(mystery) { is_fair(mystery) and mystery.questions == level.questions }

  // The block frees the first run's journal before the next is recorded.
  herrings = {
    alone = try stage(plot, [], level)
    picked = try pick_herrings(edit rng, alone, level.herrings)
    if picked.is_empty() { return approve(alone, plot, level) }

    // If the act is in a pastime, the next run will want the same arithmetic.
    plot.household.checkpoints = alone.crime.evening.recording.checkpoints
    picked
  }

  approve(try stage(plot, herrings, level), plot, level)
}

// Makes a case of a staging, if it passes the checks that every case must.
fn approve(take staging: Staging, plot: Plot, level: Level) -> Mystery? {
  proved require is_staged(staging.crime, plot, level)
  claim if result is some(mystery) { is_fair(mystery) and mystery.questions == level.questions }

  Staging { crime, solution } = take staging
  remarks = solution.remarks
  is_as_planned = level.nearest <= remarks.size - 1 <= level.farthest
    and remarks.count(remark => remark.stray_bits != 0) == level.herrings
    and crime.herrings.all(herring => herring.address != plot.act.address)
  if not is_as_planned or not are_harmless(crime.herrings, plot, crime.victim) { return none }

  spec truth = crime.truth()
  proof {
    truth.follows_chain(crime.murder, crime.act, level.questions, level.questions)
    truth.slips_alone(crime.herrings, plot.act, crime.act)
    prove acts_alone(truth, crime.herrings, plot.act, crime.victim)
  }

  slice = try extent.measure(crime.evening.recording, crime.murder, crime.act)
  Mystery { crime, questions: level.questions, slice_size: slice.size }
}

// All that's promised of a case. Only the last part takes the detective's word for anything.
pub spec fn is_fair(mystery: Mystery) -> Bool {
  crime = mystery.crime
  is_murder(crime)
    and is_within_reach(crime, mystery.questions)
    and is_guilty(crime)
    and has_no_accomplice(crime)
    and mystery.slice_size == crime.truth().slice_size(crime.murder, 0)
    and mystery.is_solvable()
}

// Whether the victim is the one guest who has changed, and `murder` is the last write to them.
spec fn is_murder(crime: Crime) -> Bool {
  size = crime.evening.recording.size
  crime.truth().last_write(crime.victim, size) == crime.murder and every cell: Cell {
    is_casualty(crime.truth(), size, cell) == (cell == crime.victim)
  }
}

// The act is in the victim's slice, and no more links from the fatal write than there are
// questions.
spec fn is_within_reach(crime: Crime, questions: Size) -> Bool {
  crime.truth().is_in_slice(crime.murder, crime.act)
    and crime.truth().leads_back(crime.murder, crime.act, questions)
}

// The act is one of the culprit's instructions, and got one bit wrong. It's the evening's only slip
// besides the red herrings.
spec fn is_guilty(crime: Crime) -> Bool {
  truth = crime.truth()
  slip = truth.slips.last() else return false
  truth.slips == crime.herrings + [slip]
    and truth.commits(slip, crime.act)
    and truth.value(crime.act) == truth.honest_value(crime.act) ^ mask(slip.bit)
    and crime.evening.household.is_played(truth, truth.slips)
    and crime.evening.household.is_duty_of(crime.culprit, truth.address(crime.act))
}

// No red herring has a hand in the death, or would have harmed anyone.
spec fn has_no_accomplice(crime: Crime) -> Bool {
  truth = crime.truth()
  truth.slips.last() is some(act) and acts_alone(truth, crime.herrings, act, crime.victim)
}

// Whichever of the herrings happen, the victim alone dies if the act does, and otherwise nobody.
spec fn acts_alone(run: Run, herrings: [Slip], act: Slip, victim: Cell) -> Bool {
  every others: List<Slip> {
    if are_some_of(others, herrings) {
      spares_everyone(Run { ..run, slips: others })
        and kills_only(Run { ..run, slips: others + [act] }, victim)
    }
  }
}

// Whether `kept` is what's left of these slips once any number of them have been left out.
spec fn are_some_of(kept: [Slip], slips: [Slip]) -> Bool {
  // So `acts_alone` covers the real evening, and that evening with just its act left out.
  claim if kept == slips { result }

  last = slips.last() else return kept.size == 0
  earlier = slips[..slips.size - 1]
  are_some_of(kept, earlier)
    or (kept.last() == last and are_some_of(kept[..kept.size - 1], earlier))
}

// Whether the run ends, and the victim is then the one guest who has changed.
spec fn kills_only(run: Run, victim: Cell) -> Bool {
  opaque

  any size: Size {
    run.lasts(size) and every cell: Cell { is_casualty(run, size, cell) == (cell == victim) }
  }
}

// Whether the run ends, and every guest is then as they were at six o'clock.
spec fn spares_everyone(run: Run) -> Bool {
  opaque

  any size: Size {
    run.lasts(size) and every cell: Cell { not is_casualty(run, size, cell) }
  }
}

// The same arguments always give the same case.
pub fn deal(number: u64, level: Level, length: Length) -> Mystery {
  claim is_fair(result) and result.questions == level.questions

  var rng = random.stream(number, Int(level))
  method = Method.all[rng.below(Method.all.size)]
  distance = rng.between(level.nearest, level.farthest)
  for _ in 0..max_households {
    for plot in take draft_plots(edit rng, length, method, distance) {
      if stage_with_herrings(edit rng, plot, level) is some(mystery) { return mystery }
    }
  }

  panic("no household had a fair case")
}

// The case that `deal` gives, but with this many questions, unless they're too few for its trail.
pub fn deal_with_questions(number: u64, level: Level, length: Length, questions: Size) -> Mystery? {
  spec wanted = Mystery { ..deal(number, level, length), questions }
  claim if result is some(mystery) { mystery == wanted } else { not wanted.is_solvable() }
  claim if questions == level.questions { result == deal(number, level, length) }

  // However few the questions, nobody is given a case that can't be won.
  claim if result is some(mystery) { is_fair(mystery) }

  usual = deal(number, level, length)
  if questions == usual.questions { return usual }
  mystery = Mystery { ..usual, questions }
  if mystery.is_solvable() { mystery } else { none }
}
