// What makes a case fair, for the claims to refer to. None of this is built.
import ./bytecode { Cell, Slip, mask }
import ./cast
import ./mystery { Crime, Mystery }
import ./semantics { Run }

// All that's promised of a case. Only the last part takes the detective's word for anything.
pub spec fn is_fair(mystery: Mystery) -> Bool {
  crime = mystery.crime
  is_murder(crime)
    and is_within_reach(crime, mystery.questions)
    and is_guilty(crime)
    and has_no_accomplice(crime)
    and mystery.slice_size == crime.truth().slice_size(crime.murder, 0)
    and mystery.is_solvable()
}

// Whether the victim is the one guest who has changed, and `murder` is the last write to them.
pub spec fn is_murder(crime: Crime) -> Bool {
  size = crime.evening.journal.size
  crime.truth().last_write(crime.victim, size) == crime.murder and every cell: Cell {
    is_casualty(crime.truth(), size, cell) == (cell == crime.victim)
  }
}

// The act is in the victim's slice, and no more links from the fatal write than there are
// questions.
spec fn is_within_reach(crime: Crime, questions: Size) -> Bool {
  crime.truth().is_in_slice(crime.murder, crime.act)
    and crime.truth().leads_back(crime.murder, crime.act, questions)
}

// The act is one of the culprit's instructions, and got one bit wrong. It's the evening's only slip
// besides the red herrings.
spec fn is_guilty(crime: Crime) -> Bool {
  truth = crime.truth()
  slip = truth.slips.last() else return false
  truth.slips == crime.herrings + [slip]
    and truth.commits(slip, crime.act)
    and truth.value(crime.act) == truth.honest_value(crime.act) ^ mask(slip.bit)
    and crime.evening.household.is_played(truth, truth.slips)
    and crime.evening.household.is_duty_of(crime.culprit, truth.address(crime.act))
}

// No red herring has a hand in the death, or would have harmed anyone.
spec fn has_no_accomplice(crime: Crime) -> Bool {
  truth = crime.truth()
  truth.slips.last() is some(act) and acts_alone(truth, crime.herrings, act, crime.victim)
}

// Whichever of the herrings happen, the victim alone dies if the act does, and otherwise nobody.
pub spec fn acts_alone(run: Run, herrings: [Slip], act: Slip, victim: Cell) -> Bool {
  every others: List<Slip> {
    if are_some_of(others, herrings) {
      spares_everyone(Run { ..run, slips: others })
        and kills_only(Run { ..run, slips: others + [act] }, victim)
    }
  }
}

// Whether `kept` is what's left of these slips once any number of them have been left out.
pub spec fn are_some_of(kept: [Slip], slips: [Slip]) -> Bool {
  // So `acts_alone` covers the real evening, and that evening with just its act left out.
  claim if kept == slips { result }

  last = slips.last() else return kept.size == 0
  earlier = slips[..slips.size - 1]
  are_some_of(kept, earlier)
    or (kept.last() == last and are_some_of(kept[..kept.size - 1], earlier))
}

pub spec fn is_casualty(run: Run, size: Int, cell: Cell) -> Bool {
  cast.armchairs.has(cell) and run.held(cell, size) != run.memory[cell]
}

// Whether the run ends, and the victim is then the one guest who has changed.
pub spec fn kills_only(run: Run, victim: Cell) -> Bool {
  opaque

  any size: Size {
    run.lasts(size) and every cell: Cell { is_casualty(run, size, cell) == (cell == victim) }
  }
}

// Whether the run ends, and every guest is then as they were at six o'clock.
pub spec fn spares_everyone(run: Run) -> Bool {
  opaque

  any size: Size {
    run.lasts(size) and every cell: Cell { not is_casualty(run, size, cell) }
  }
}
