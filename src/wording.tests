import random
import unicode/wrapping
import ./builder { Builder }
import ./bytecode { Instruction, Slip }
import ./household { Household }

// An evening that the cook ends with this instruction. The sherry is 1100 1010, and was written.
// The trifle is 1010 0110, and was written. Cell 1 is 0000 0001, and has never been written.
fn ending_with(slip_bit: u8?, ending: fn(edit Builder)) -> (Evening, Testimony) {
  var rng = random.new(1)
  var household = Household(edit rng, 2_000)
  household.memory[1] = 1
  address = u16(household.program().code.size + 2)
  household.add_last_errand(:cook, (edit code) => {
    code.write(:unary(0x20, :keep, :constant(0b1100_1010)))
    code.write(:unary(0x21, :keep, :constant(0b1010_0110)))
    ending(edit code)
  })

  evening = Evening(
    household,
    if slip_bit is some(bit) { [Slip { address, occasion: 0, bit }] } else { [] },
  )
  time = evening.journal.unfolded().events.find_where(event => event.step.address == address)
    else panic("it runs")
  (evening, evening.testimony(Time(time)))
}

fn page_for(instruction: Instruction, slip_bit: u8? = none) -> Text {
  (evening, told) = ending_with(slip_bit, (edit code) => code.write(instruction))
  testimony(evening, told, 2)
}

test "a testimony shows the task, what was read, and what was left" {
  expect page_for(:binary(0x22, :blend(0xf0), 0x20, :cell(0x21))) == """
    [3] Mrs Carry, the cook, at 11:59 pm (instruction 2,945)
        "Well, I never! I was to BLEND the sherry, where my stencil has a 1,
        with the trifle, where it has a 0. Here is how I left the soup."

                                 bit  7654 3210
        a    the sherry               1100 1010
        b    the trifle               1010 0110
             the stencil              1111 0000
        =    the soup                 1100 0110
        why  ask what made them do it

    """
}

test "a slip changes nothing in a testimony but the result" {
  instruction: Instruction = :binary(0x22, :both, 0x20, :constant(0x0f))
  expect page_for(instruction).contains("the fixed value          0000 1111\n")
  expect page_for(instruction, slip_bit: 7)
    == page_for(instruction).replace("0000 1010", "1000 1010")
}

test "a value that nobody wrote offers no lead" {
  expect page_for(:store(0x10, 1, 0x20))
    .contains("         cell 0x01                0000 0001   untouched since six o'clock\n")
}

test "each instruction's account" {
  cases: List<(Instruction, Str)> = [
    (:unary(0x22, :keep, :cell(0x20)), "copy the sherry"),
    (:unary(0x22, :mirror, :cell(0x20)), "MIRROR the sherry, end for end"),
    (:unary(0x22, :rotate(3), :cell(0x20)), "ROTATE the sherry left by 3"),
    (:binary(0x22, :both, 0x20, :cell(0x21)), "AND the sherry with the trifle"),
    (:binary(0x22, :either, 0x20, :cell(0x21)), "OR the sherry with the trifle"),
    (:binary(0x22, :toggle, 0x20, :constant(1)), "XOR the sherry with a fixed value"),
    (:binary(0x22, :add, 0x20, :cell(0x21)), "ADD the sherry and the trifle"),
    (
      :binary(0x22, :splice(2), 0x20, :cell(0x21)),
      "SHIFT the sherry left by 2, and fill the gap from the top of the trifle",
    ),
    (:fetch(0x22, 0x10, 1), "fetch whatever cell 0x01 pointed at"),
    (:store(0x21, 1, 0x20), "put the sherry wherever cell 0x01 pointed"),
  ]

  for (instruction, task) in cases {
    (evening, told) = ending_with(none, (edit code) => code.write(instruction))
    expect account(evening, told) == "I was to {task}. Here is how I left the soup."
  }
}

test "a branch says which way it went" {
  (bit, outcome) = each((u8(1), "It was"), (u8(2), "It wasn't"))
  (evening, told) = ending_with(none, (edit code) => code.when(0x20, :has_bit(bit), (edit _) => {}))
  expect account(evening, told)
    .starts_with("I looked to see if bit {bit} of the sherry was set. {outcome}, and")
}

test "the hall clock testifies to its calls and its loop" {
  (evening, _) = ending_with(none, (edit _) => {})
  heard = [Time(0), 1, 2, 3].map(time => evening.testimony(time))
  expect account(evening, heard[0]) == "I began the evening."
  expect account(evening, heard[2])
    .starts_with("I looked to see if the clock hand was below 12. It was,")
  expect account(evening, heard[3]) == "I sent for {witness_name(evening.testimony(4).witness)}."
  expect notebook(evening, heard[2..]) == """
    [1]   6:00 pm  The hall clock tested the clock hand        a:? why:?
    [2]   6:00 pm  The hall clock made a call                  why:1

    """
}

test "however long the notes are, each number has a space after it, and the times line up" (
  seed: u64,
) {
  var rng = random.new(seed)
  evening = Evening(Household(edit rng, 2_000), [])
  heard = List.filled_by(101, _ => evening.testimony(Time(rng.below(evening.journal.size))))
  for count in [1, 9, 10, 99, 100, 101, rng.between(1, 101)] {
    page = notebook(evening, heard[..count])
    lines = page.lines()
    expect lines.size == count
    for position, line in lines {
      expect line.starts_with("[{position + 1}] ") and line.size <= 80
      expect line.bytes.find_bytes(" pm  ") == if count < 100 { 10 } else { 11 }
    }
  }
}

test "a paragraph is wrapped as the library would wrap it" (
  first: u8,
  rest: List<u8>,
  is_indented: Bool,
) {
  // A few of the words are longer than a line.
  sizes = ([first] + rest).map(size => if size >= 240 { Int(size) - 170 } else { 1 + size % 20 })
  text = sizes.map(size => "x".repeat(size)).join(" ")
  indent = 4 * Int(is_indented)
  lines = wrapping.at_spaces(text, F64(page_width - indent), word => F64(word.size))
  expect paragraph(text, indent) == lines.map(line => "{" ".repeat(indent)}{line}\n").join("")
}

test "bits are shown in two groups of four" (value: u8) {
  digits = value.to_radix(2, 8)
  expect bits(value) == "{digits[..4]} {digits[4..]}"
}

// The proofs stop at a Testimony, so this reads one back from the page.
test "the page shows each value beside its cell, with a key just where there's a lead" (seed: u64) {
  var rng = random.new(seed)
  evening = Evening(Household(edit rng, 2_000), [])
  for _ in 0..30 {
    told = evening.testimony(Time(rng.below(evening.journal.size)))
    page = testimony(evening, told, 0)
    rows = page.lines().map(line => line.words().list().join(" "))
    expect rows[0].contains(witness_name(told.witness))
    for (key, read) in [("a", told.first), ("b", told.second)] {
      expect page.contains("\n    {key}    ") == (read is some(it) and it.source is not none)
      Reading { cell, value, source } = read else continue
      row = "{cell_name(cell)} {bits(value)}"
      expect rows.has(
        if source is none { "{row} untouched since six o'clock" } else { "{key} {row}" }
      )
    }

    expect rows.first_where(row => row.starts_with("= "))
      == told.target.map(cell => "= {cell_name(cell)} {bits(told.value)}")
    expect rows.has("why ask what made them do it") == (told.governor is not none)
  }
}
