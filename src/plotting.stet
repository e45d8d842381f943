// Drafts plots: rehearses an innocent evening, and picks a slip that should end in a murder.
import random { Rng }
import ./bytecode { Cell, Slip, mask }
import ./cast { Suspect }
import ./detective { Cause }
import ./evening { Evening }
import ./household { Household, Length }
import ./trails { Trail }

// How the murder is to be done. The plot's last errand acts on one bit of one thing.
pub type Method = poison | overrun | false_order

// A household that's ready for the murder, and the slip that should bring it about.
pub data Plot { household: Household, cause: Cause, act: Slip }

// Each household has several trails worth trying.
const plots_per_household = 4

// The bits of a thing that the method could act on.
fn usable_bits(method: Method, innocent_value: u8) -> u8 {
  match method {
    :poison => 0xff
    :overrun => mask(detective.overrun_bit) & ~innocent_value
    :false_order => ~innocent_value
  }
}

// Adds a last errand that's harmless unless the bit at the trail's end has been flipped.
pub fn make_plot(edit rng: Rng, rehearsal: Evening, method: Method, trail: Trail) -> Plot {
  var household = rehearsal.household
  hand = Suspect.all[rng.below(Suspect.all.size)]
  armchair = cast.first_armchair + Cell(rng.below(cast.guests.size))
  other_things = cast.things().filter(thing => thing != trail.thing)
  other = other_things[rng.below(other_things.size)]
  household.add_last_errand(hand, (edit code) => match method {
    :poison => code.write(:unary(armchair, :keep, :cell(trail.thing)))
    :overrun => {
      code.write(:binary(cast.shelf_mark, :both, trail.thing, :constant(2 * cast.shelf_size - 1)))
      code.write(:store(cast.shelf, cast.shelf_mark, other))
    }
    :false_order => code.when(
      trail.thing,
      :has_bit(trail.bit),
      (edit arm) => arm.write(:unary(armchair, :keep, :cell(other))),
    )
  })

  if method is :poison {
    household.memory[armchair] = rehearsal.journal.final_value(trail.thing)
  }

  cause: Cause = match method {
    :poison => :poisoned(trail.bit)
    :overrun => :misplaced
    :false_order => :misinformed
  }

  Plot { household, cause, act: trails.slip_at(rehearsal, trail.act, trail.act_bit) }
}

// Rehearses a new household, and returns its most interesting plots in which the fatal bit's trail
// should be `distance` questions long.
pub fn draft_plots(edit rng: Rng, length: Length, method: Method, distance: Int) -> List<Plot> {
  rehearsal = Evening(Household(edit rng, length), [])

  // Unless it's a plain copy, the last errand takes up a question of its own.
  steps = if method is :poison { distance } else { distance - 1 }
  var search = trails.Search(rehearsal), found = List<Trail>()
  for thing in cast.things() {
    bits = usable_bits(method, rehearsal.journal.final_value(thing))
    search.add_trails(edit found, thing, bits, steps)
  }

  rng.shuffle(edit found)
  most_interesting(found).map(trail => make_plot(edit rng, rehearsal, method, trail))
}

// The best few, in order. Of two that are as good, the earlier wins.
fn most_interesting(found: [Trail]) -> List<Trail> {
  var best = List<Trail>()
  for trail in found {
    if best.size == plots_per_household {
      if trail.interest <= best[best.size - 1].interest { continue }
      best.pop()
    }

    best.insert(best.count(other => other.interest >= trail.interest), trail)
  }

  best
}
