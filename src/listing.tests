import random
import ./household { Household }

test instruction_text {
  :unary(0x20, :rotate(3), :cell(0x58))        => "sherry = rotate_left(cook.tally, 3)"
  :unary(0x20, :keep, :constant(0))            => "sherry = 0"
  :binary(0x22, :splice(3), 0x20, :cell(0x21)) => "soup = sherry << 3 | trifle >> 5"
  :binary(0x22, :both, 0x20, :constant(0x1e))  => "soup = sherry & 0b00011110"
  :store(0x10, 0x18, 0x20)                     => "[0x10 + shelf mark] = sherry"
  :branch(:has_bit(2), 0x20, 7, 9)             => "unless bit 2 of sherry, jump 007"
}

test "each instruction is listed under its owner, and nobody else" (seed: u64, suspect: Suspect) {
  var rng = random.new(seed)
  evening = Evening(Household(edit rng, 2_000), [])
  page = duties(evening, suspect)
  for address in 0..evening.journal.program.code.size {
    is_theirs = evening.household.owner_of(Address(address)) == suspect
    expect page.contains("\n  {address.zero_pad(3)}  ") == is_theirs
  }
}
