import random
import ./cast
import ./evening
import ./household { Household }
import ./plain_trails

fn leading_to(rehearsal: Evening, thing: Cell, bit: Bit, length: Int) -> List<Trail> {
  var search = Search(rehearsal), trails = List<Trail>()
  search.add_trails(edit trails, thing, mask(bit), length)
  trails
}

// Cell 3 ends up as the OR of cells 1 and 2, rotated left by one place.
fn household_mixing(a: u8, b: u8) -> Household {
  var rng = random.new(1)
  var household = Household(edit rng, 2_000)
  household.add_last_errand(:maid, (edit code) => code.repeat(0, 3, (edit body) => {
    body.write(:unary(1, :keep, :constant(a)))
    body.write(:unary(2, :keep, :constant(b)))
    body.write(:binary(3, :either, 1, :cell(2)))
    body.write(:unary(3, :rotate(1), :cell(3)))
  }))

  household
}

test "a slip at the start of a trail flips the bit at its end" {
  household = household_mixing(0, 0)
  rehearsal = Evening(household, [])
  trails = leading_to(rehearsal, 3, 5, 3)
  expect trails.size == 2
  for trail in trails {
    slip = slip_at(rehearsal, trail.act, trail.act_bit)
    expect slip.occasion == 2 and slip.bit == 4
    expect Evening(household, [slip]).journal.final_value(3) == 0b10_0000
  }
}

test "there's no trail where the player would have to guess" {
  // Clearing the one set bit would leave two zeros, and either could be the poisoned one.
  expect leading_to(Evening(household_mixing(0b1_0000, 0), []), 3, 5, 3).is_empty()
}

test "no trail goes through a loop's counter" {
  rehearsal = Evening(household_mixing(0, 0), [])
  for length in 4..10 { expect leading_to(rehearsal, 3, 5, length).is_empty() }
}

// Compares the two searches, for some bits of each of these cells.
fn expect_plain_trails(rehearsal: Evening, cells: [Cell], bits: u8, length: Int) {
  var search = Search(rehearsal), found = List<Trail>(), expected = List<Trail>()
  for cell in cells {
    search.add_trails(edit found, cell, bits, length)
    for bit in 0..8 {
      if not bytecode.has_bit(bits, Bit(bit)) { continue }
      expected.append(plain_trails.leading_to(rehearsal, cell, Bit(bit), length))
    }
  }

  expect found == expected
}

test "a household's trails are the plain search's, in the same order" (seed: u64, skipped: u8) {
  var rng = random.new(seed)
  rehearsal = Evening(Household(edit rng, 2_000), [])
  expect_plain_trails(rehearsal, rng.sample(cast.things(), 8), ~skipped, rng.between(1, 18))
}

test "so are those that start in a pastime" (seed: u64) {
  var rng = random.new(seed)
  var household = Household(edit rng, 2_000)
  cell = cast.Suspect.cook.room() + Cell(rng.below(pastime.room_cells))
  household.add_last_errand(:maid, (edit code) => code.write(:unary(1, :mirror, :cell(cell))))
  for length in 1..7 {
    expect_plain_trails(Evening(household, []), [1, cell], 0xff, length)
  }
}

test "any instruction's ways back are the ones that the detective would allow" (
  instruction: Instruction,
  a: u8,
  b: u8,
) {
  reading = evening.Reading { cell: 0, value: a, source: none }
  told = evening.Testimony {
    time: 0,
    witness: none,
    instruction,
    first: reading,
    second: evening.Reading { ..reading, value: b },
    target: none,
    value: 0,
    governor: none,
  }

  ways = ways_back(instruction, a, b)
  for bit in 0..8 {
    watched = u64(mask(Bit(bit)))
    found = [
      (Lead.first, in_inputs(among(watched, ways.first), instruction)),
      (Lead.second, in_inputs(among(watched, ways.second), instruction)),
      (Lead.why, in_governor(among(watched, ways.why))),
    ]

    expect found.filter(way => way.1 != 0)
      == plain_trails.ways_back(told, Bit(bit)).map(way => (way.lead, u64(mask(way.bit))))
  }
}
