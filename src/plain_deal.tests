// The plain way to deal a case. It searches with the plain search, and makes every check of every
// staging against the plain trace.
import random { Rng }
import ./bytecode { Bit, Cell, Slip, has_bit, mask }
import ./cast { Suspect }
import ./dealing
import ./detective
import ./evening { Evening }
import ./events { Time }
import ./household { Household, Length }
import ./mystery { Crime, Level, Mystery, Solution }
import ./plain_machine
import ./plain_slicing
import ./plain_trace { Trace }
import ./plain_trails
import ./plotting { Method, Plot }
import ./trails { Trail }

fn draft_plots(edit rng: Rng, length: Length, method: Method, distance: Int) -> List<Plot> {
  rehearsal = Evening(Household(edit rng, length), [])
  plain = rehearsal.journal.unfolded()
  steps = if method is :poison { distance } else { distance - 1 }
  var found = List<Trail>()
  for thing in cast.things() {
    for bit in 0..8 {
      is_clear = not has_bit(plain.final_value(thing), Bit(bit))
      is_usable = match method {
        :poison => true
        :overrun => bit == detective.overrun_bit and is_clear
        :false_order => is_clear
      }

      if is_usable {
        found.append(plain_trails.leading_to(rehearsal, thing, Bit(bit), steps))
      }
    }
  }

  rng.shuffle(edit found)
  found.sort_by(trail => -trail.interest)
  found.first_items(4).map(trail => plotting.make_plot(edit rng, rehearsal, method, trail))
}

fn casualties(plain: Trace) -> List<Cell> {
  cast.armchairs.filter(cell => plain.final_value(cell) != plain.initial_memory[cell])
}

fn time_of(plain: Trace, slip: Slip) -> Time? {
  var seen = 0
  for time, event in plain.events {
    if event.step.address != slip.address { continue }
    if seen == slip.occasion { return Time(time) }
    seen += 1
  }

  none
}

fn stage(plot: Plot, herrings: [Slip], level: Level) -> Mystery? {
  evening = Evening(plot.household, herrings + [plot.act])
  plain = evening.journal.unfolded()
  [victim] = casualties(plain) else return none
  damage = plain.final_value(victim) ^ plain.initial_memory[victim]
  if plot.cause is :poisoned(bit) and damage != mask(bit) { return none }

  (murder, act) = (try plain.last_write(victim), try time_of(plain, plot.act))
  culprit = try plot.household.owner_of(plot.act.address)
  slice = plain_slicing.backward_slice(plain, murder)
  if act > murder or not slice[act] { return none }

  case = Mystery {
    crime: Crime { evening, cause: plot.cause, victim, murder, act, culprit, herrings },
    questions: level.questions,
    slice_size: slice.count(is_in => is_in),
  }

  Solution { inquiry, remarks } = case.solve()
  told = inquiry.heard[try detective.guilty_position(remarks)]
  if told.time == act and told.witness == culprit { case } else { none }
}

fn pick_herrings(edit rng: Rng, case: Mystery, count: Size) -> List<Slip>? {
  Solution { inquiry, remarks } = case.solve()
  events = case.crime.evening.journal.unfolded().events
  var herrings = List<Slip>(), slipped = Set<Suspect>.of([case.crime.culprit])
  for remark in rng.sample(remarks[1..], remarks.size) {
    if herrings.size == count { break }
    told = inquiry.heard[remark.position]
    (some(fatal_bit), some(witness)) = (remark.bit, told.witness) else continue
    if slipped.has(witness) { continue }
    slipped.add(witness)
    address = events[told.time].step.address
    occasion = events[..told.time].count(event => event.step.address == address)
    herrings.push(Slip { address, occasion, bit: Bit((fatal_bit + rng.between(1, 7)) % 8) })
  }

  if herrings.size == count { herrings } else { none }
}

fn stage_with_herrings(edit rng: Rng, plot: Plot, level: Level) -> Mystery? {
  alone = try stage(plot, [], level)
  herrings = try pick_herrings(edit rng, alone, level.herrings)
  (program, memory) = (plot.household.program(), plot.household.memory)
  for choice in 0..1 << herrings.size {
    var kept = List<Slip>()
    for i, herring in herrings {
      if (choice >> i) % 2 == 1 { kept.push(herring) }
    }

    if not casualties(plain_machine.run(program, memory, kept)).is_empty() { return none }
    if casualties(plain_machine.run(program, memory, kept + [plot.act])) != [alone.crime.victim] {
      return none
    }
  }

  case = try stage(plot, herrings, level)
  remarks = case.solve().remarks
  is_as_planned = level.nearest <= remarks.size - 1 <= level.farthest
    and remarks.count(remark => remark.stray_bits != 0) == level.herrings
  if is_as_planned { case } else { none }
}

fn deal(number: u64, level: Level, length: Length) -> Mystery {
  var rng = random.stream(number, Int(level))
  method = Method.all[rng.below(Method.all.size)]
  distance = rng.between(level.nearest, level.farthest)
  loop {
    for plot in draft_plots(edit rng, length, method, distance) {
      if stage_with_herrings(edit rng, plot, level) is some(case) { return case }
    }
  }
}

fn expect_same_case(number: u64, level: Level, length: Length) {
  (fast, plain) = (dealing.deal(number, level, length), deal(number, level, length))

  // The evenings may have different checkpoints.
  expect Mystery { ..fast, crime: Crime { ..fast.crime, evening: plain.crime.evening } } == plain
  expect fast.crime.evening.journal.unfolded() == plain.crime.evening.journal.unfolded()
}

test "any case is the one that the plain way deals" (number: u64, level: Level) {
  expect_same_case(number, level, 2_000)
}

test "so is one whose pastimes have several laps" {
  set_time_limit(120s)
  expect_same_case(1, each(Level.all), 200_000)
}
