import random
import ./bytecode { Binary, Slip }
import ./household { Household }
import ./plain_trails

fn mixing(operation: Binary, a: u8, b: u8, value: u8) -> Testimony {
  Testimony {
    time: 9,
    witness: :cook,
    instruction: :binary(3, operation, 1, :cell(2)),
    first: Reading { cell: 1, value: a, source: 7 },
    second: Reading { cell: 2, value: b, source: 8 },
    target: 3,
    value,
    governor: 6,
  }
}

fn finding(told: Testimony, bit: Bit) -> Finding { examine([told], 0, bit).finding }

test "a bit is traced to the one input that it hangs on" {
  expect finding(mixing(:either, 0b01, 0b10, 0b11), 1)
    == :carried(Carrier { lead: :second, bit: 1 })
  expect finding(mixing(:both, 0b01, 0b11, 0b01), 1) == :carried(Carrier { lead: :first, bit: 1 })
  expect finding(mixing(:splice(3), 0, 0x80, 0b100), 2)
    == :carried(Carrier { lead: :second, bit: 7 })
  expect finding(mixing(:toggle, 0b01, 0b10, 0b11), 1) == :unclear
}

test "any honest result is traced as a plain list of its carriers says" (
  instruction: Instruction,
  a: u8,
  b: u8,
  bit: Bit,
) {
  read = Testimony { ..mixing(:both, a, b, 0), instruction }
  told = Testimony { ..read, value: honest_value(read) }
  expected: Finding = match plain_trails.carriers_of(told, bit) {
    [] => :ordered
    [carrier] => :carried(carrier)
    else => :unclear
  }

  expect finding(told, bit) == expected
}

test "only a slip in the fatal bit is guilt" {
  told = mixing(:either, 0b001, 0b010, 0b111)
  expect finding(told, 2) == :guilty
  expect examine([told], 0, 0) == Remark {
    position: 0,
    bit: 0,
    finding: :carried(Carrier { lead: :first, bit: 0 }),
    stray_bits: 0b100,
  }
}

// Bit 0 of a zero slips, is rotated to bit 3, and sends a branch the way that overwrites a guest.
fn investigate_slip(allowed: Size) -> List<Remark> {
  var rng = random.new(1)
  var household = Household(edit rng, 2_000)
  address = u16(household.program().code.size)
  household.add_last_errand(:maid, (edit code) => {
    code.write(:unary(1, :keep, :constant(0)))
    code.write(:unary(2, :rotate(3), :cell(1)))
    code.when(
      2,
      :has_bit(3),
      (edit arm) => arm.write(:unary(cast.first_armchair, :keep, :constant(0))),
    )
  })

  evening = Evening(household, [Slip { address, occasion: 0, bit: 0 }])
  murder = evening.journal.last_write(cast.first_armchair) else panic("the slip leads to it")
  var inquiry = Inquiry(evening, murder, allowed)
  investigate(edit inquiry, evening, :misinformed)
}

test "he follows a bit through a branch and a rotation" {
  expect investigate_slip(3).map(remark => remark.finding) == [
    :ordered,
    :carried(Carrier { lead: :first, bit: 3 }),
    :carried(Carrier { lead: :first, bit: 0 }),
    :guilty,
  ]
}

test "he gets no more questions than the player" {
  expect guilty_position(investigate_slip(3)) == 3 and guilty_position(investigate_slip(2)) is none
}
