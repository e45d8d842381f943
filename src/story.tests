import ./bytecode { Binary }
import ./dealing
import ./detective { Carrier, Finding }
import ./evening { Reading }

// The soup should be the sherry OR the trifle, which is 0b011, but the cook left 0b111.
const told = Testimony {
  time: 9,
  witness: :cook,
  instruction: :binary(0x22, Binary.either, 0x20, :cell(0x21)),
  first: Reading { cell: 0x20, value: 0b001, source: 7 },
  second: Reading { cell: 0x21, value: 0b010, source: 8 },
  target: 0x22,
  value: 0b111,
  governor: 6,
}

fn said(bit: u8?, finding: Finding, stray_bits: u8 = 0) -> Text {
  remark_text([told], Remark {
    position: 0,
    bit: bit.map(it => bytecode.Bit(it)),
    finding,
    stray_bits,
  })
}

test "the detective names the bits and the things that he means" {
  expect said(2, :guilty) == "By this very account, bit 2 of the soup should be 0. Yet it is 1!"
  expect said(1, :carried(Carrier { lead: :second, bit: 1 }), stray_bits: 0b100)
    == "We want bit 1 of the soup, and that came from bit 1 of the trifle. Bit 2 is wrong, but it is not our bit. A red herring!"
  expect said(none, :carried(Carrier { lead: :first, bit: 3 }))
    == "It all turned on bit 3 of the sherry."
}

test "the coroner names the bit that's wrong in the body" (number: u64) {
  case = dealing.deal(number, :easy, 2_000)
  (journal, victim) = (case.crime.evening.journal, case.crime.victim)
  (before, after) = (journal.initial_memory[victim], journal.final_value(victim))
  page = opening(case, "")
  expect page.contains("in life    {bits(before)}\n    in death   {bits(after)}\n")
  if case.crime.cause is :poisoned(_) {
    expect coroners_finding(case.crime).contains("bit {(before ^ after).trailing_zeros()} of it")
  }
}

test "an announcement says WIN unless the verdict is wrong, and then it says LOSE" {
  (verdict, accused) = (each(Verdict.all), each(Suspect.all))
  text = announcement(verdict, accused).replace("\n", " ")
  expect text.contains("YOU WIN") == (verdict is not :wrong)
  expect text.contains("YOU LOSE") == (verdict is :wrong)
  expect text.contains("lucky guess") == (verdict is :lucky_guess)
}
