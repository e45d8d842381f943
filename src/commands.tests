test parse {
  "a"                             => :ask(none, :first)
  " B "                           => :ask(none, :second)
  "12why"                         => :ask(12, :why)
  "3 a"                           => :ask(3, :first)
  "3"                             => :reread(3)
  "give  up"                      => :give_up
  "code vicar"                    => :code(:vicar)
  "accuse the Cook"               => :accuse(:cook)
  "accuse Mrs Carry"              => :accuse(:cook)
  "accuse"                        => :accuse(none)
  "accuse the"                    => :accuse(none)
  "accuse cook butler"            => :accuse(none)
  "accuse not the cook"           => :accuse(none)
  "accuse Mrs Carry, the cook"    => :accuse(:cook)
  "accuse Dr. Checksum"           => :accuse(:doctor)
  "accuse Dr.Checksum"            => :accuse(:doctor)
  "accuse the butler!"            => :accuse(:butler)
  "code Mrs. Carry"               => :code(:cook)
  "accuse gardener?"              => :accuse(none)
  "accuse cook, butler"           => :accuse(none)
  "accuse Polly Nomial, the cook" => :accuse(none)
  "accuse ..."                    => :accuse(none)
  "accuse, cook"                  => none
  "a."                            => none
  ""                              => none
  "c"                             => none
  "3é"                            => none
  "-1a"                           => none
  "99999999999999999999a"         => none
}

test "every name that the game has for a suspect can be typed back" {
  suspect = each(Suspect.all)
  for name in [suspect.title(), suspect.full_name, suspect.name, "the {suspect.name}"] {
    expect parse("accuse {name}") == :accuse(suspect) and parse("code {name}") == :code(suspect)
  }
}

type Word = role(Suspect) | surname(Suspect) | title(Suspect) | the | stranger

table Gap     | text: Str {
  space       | " "
  tab         | "\t"
  comma       | ","
  full_stop   | "."
  exclamation | "!"
}

// Each word comes with the gaps that follow it, of which there's at least one.
type Phrase = List<(Word, Gap, List<Gap>)> where it.size <= 3

test "a name is understood just when its words all mean one suspect, whatever parts them" (
  opening: List<Gap>,
  phrase: Phrase,
) {
  var name = opening.map(gap => gap.text).join(""), meant = Set<Suspect?>()
  for (word, first_gap, more_gaps) in phrase {
    name.add(match word {
      :role(suspect) => suspect.name
      :surname(suspect) => suspect.full_name.words().last() else panic("nobody is nameless")
      :title(suspect) => suspect.title()
      :the => "the"
      :stranger => "not"
    })

    name.add(first_gap.text + more_gaps.map(gap => gap.text).join(""))
    match word {
      :role(suspect) | :surname(suspect) | :title(suspect) => meant.add(suspect)
      :stranger => meant.add(none)
      :the => {}
    }
  }

  named = if meant.keys() is [only] { only } else { none }
  expect parse("accuse {name}") == :accuse(named) and parse("code {name}") == :code(named)
}

test "no other mark counts as a space, and none does outside a name" {
  for mark in "!\"#$%&'()*+,-./:;<=>?@[\\]^_`\{|}~…’¡，。".chars {
    named: Suspect? = if mark is ',' | '.' | '!' { :cook } else { none }
    for name in ["cook{mark}", "{mark}cook", "Mrs{mark}Carry", "cook {mark}"] {
      expect parse("accuse {name}") == :accuse(named) and parse("code {name}") == :code(named)
    }

    for line in [
      "accuse{mark} cook",
      "accuse{mark}cook",
      "{mark}code cook",
      "a{mark}",
      "3{mark}a",
      "give{mark}up",
      "quit{mark}",
    ] {
      expect parse(line) is none
    }
  }
}

fn supposition(number: Int?, change: Change) -> Command { :suppose(Supposition { number, change }) }

test "any bit or byte can be supposed, with a number or without" (
  number: u16?,
  bit: Bit,
  byte: u8,
) {
  (which, typed) = (number.map(it => Int(it)), number.map(it => "{it}") else "")
  expect parse("suppose {typed} bit {bit}") == supposition(which, :flipped(bit))
  for digits in [byte.to_radix(2, 8), wording.bits(byte)] {
    expect parse("suppose {typed} left {digits}") == supposition(which, :replaced(byte))
  }
}

test "capitals, extra spaces and a number's leading zeros don't matter to a supposition" {
  expect parse("  SUPPOSE  1  Bit 2 ") == supposition(1, :flipped(2))
  expect parse("Suppose\t007 LEFT 0110   0011") == supposition(7, :replaced(0b0110_0011))
}

test "any other line whose first word is suppose is asked for again" {
  rest = each(
    "",
    "1",
    "bit",
    "left",
    "bit 8",
    "bit 07",
    "bit +1",
    "bit a",
    "bit 2.",
    "bit 2 3",
    "bit2",
    "3bit 2",
    "1 2 bit 3",
    "-1 bit 2",
    "+1 bit 2",
    "99999999999999999999 bit 2",
    "left 1000",
    "left 10 000000",
    "left 0110 001",
    "left 011000111",
    "left 0110 0012",
    "left +1100011",
    "left 0110 -011",
    "left 0110_011",
    "left 01 10 0011",
    "left 01100011 0011",
    "left 0110 éé",
  )
  expect parse("suppose {rest}") == :suppose(none)
}

expect parse("suppose3 bit 2") is none and parse("suppose, bit 2") is none
