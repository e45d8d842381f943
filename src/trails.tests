import random
import ./household { Household }

// Cell 3 ends up as the OR of cells 1 and 2, rotated left by one place.
fn household_mixing(a: u8, b: u8) -> Household {
  var rng = random.new(1)
  var household = Household(edit rng, 2_000)
  household.add_last_errand(:maid, (edit code) => code.repeat(0, 3, (edit body) => {
    body.write(:unary(1, :keep, :constant(a)))
    body.write(:unary(2, :keep, :constant(b)))
    body.write(:binary(3, :either, 1, :cell(2)))
    body.write(:unary(3, :rotate(1), :cell(3)))
  }))

  household
}

test "a slip at the start of a trail flips the bit at its end" {
  household = household_mixing(0, 0)
  rehearsal = Evening(household, [])
  trails = leading_to(rehearsal, 3, 5, 3)
  expect trails.size == 2
  for trail in trails {
    slip = slip_at(rehearsal, trail.act, trail.act_bit)
    expect slip.occasion == 2 and slip.bit == 4
    expect Evening(household, [slip]).recording.final_value(3) == 0b10_0000
  }
}

test "there's no trail where the player would have to guess" {
  // Clearing the one set bit would leave two zeros, and either could be the poisoned one.
  expect leading_to(Evening(household_mixing(0b1_0000, 0), []), 3, 5, 3).is_empty()
}

test "no trail goes through a loop's counter" {
  rehearsal = Evening(household_mixing(0, 0), [])
  for length in 4..10 { expect leading_to(rehearsal, 3, 5, length).is_empty() }
}
