test parse {
  "a"                             => :ask(none, :first)
  " B "                           => :ask(none, :second)
  "12why"                         => :ask(12, :why)
  "3 a"                           => :ask(3, :first)
  "3"                             => :reread(3)
  "give  up"                      => :give_up
  "code vicar"                    => :code(:vicar)
  "accuse the Cook"               => :accuse(:cook)
  "accuse Mrs Carry"              => :accuse(:cook)
  "accuse"                        => :accuse(none)
  "accuse the"                    => :accuse(none)
  "accuse cook butler"            => :accuse(none)
  "accuse not the cook"           => :accuse(none)
  "accuse Mrs Carry, the cook"    => :accuse(:cook)
  "accuse Dr. Checksum"           => :accuse(:doctor)
  "accuse Dr.Checksum"            => :accuse(:doctor)
  "accuse the butler!"            => :accuse(:butler)
  "code Mrs. Carry"               => :code(:cook)
  "accuse gardener?"              => :accuse(none)
  "accuse cook, butler"           => :accuse(none)
  "accuse Polly Nomial, the cook" => :accuse(none)
  "accuse ..."                    => :accuse(none)
  "accuse, cook"                  => none
  "a."                            => none
  ""                              => none
  "c"                             => none
  "3é"                            => none
  "-1a"                           => none
  "99999999999999999999a"         => none
}

test "every name that the game has for a suspect can be typed back" {
  suspect = each(Suspect.all)
  for name in [suspect.title(), suspect.full_name, suspect.name, "the {suspect.name}"] {
    expect parse("accuse {name}") == :accuse(suspect) and parse("code {name}") == :code(suspect)
  }
}

type Word = role(Suspect) | surname(Suspect) | title(Suspect) | the | stranger

table Gap     | text: Str {
  space       | " "
  tab         | "\t"
  comma       | ","
  full_stop   | "."
  exclamation | "!"
}

// Each word comes with the gaps that follow it, of which there's at least one.
type Phrase = List<(Word, Gap, List<Gap>)> where it.size <= 3

test "a name is understood just when its words all mean one suspect, whatever parts them" (
  opening: List<Gap>,
  phrase: Phrase,
) {
  var name = opening.map(gap => gap.text).join(""), meant = Set<Suspect?>()
  for (word, first_gap, more_gaps) in phrase {
    name.add(match word {
      :role(suspect) => suspect.name
      :surname(suspect) => suspect.full_name.words().last() else panic("nobody is nameless")
      :title(suspect) => suspect.title()
      :the => "the"
      :stranger => "not"
    })

    name.add(first_gap.text + more_gaps.map(gap => gap.text).join(""))
    match word {
      :role(suspect) | :surname(suspect) | :title(suspect) => meant.add(suspect)
      :stranger => meant.add(none)
      :the => {}
    }
  }

  named = if meant.keys() is [only] { only } else { none }
  expect parse("accuse {name}") == :accuse(named) and parse("code {name}") == :code(named)
}

test "no other mark counts as a space, and none does outside a name" {
  for mark in "!\"#$%&'()*+,-./:;<=>?@[\\]^_`\{|}~…’¡，。".chars {
    named: Suspect? = if mark is ',' | '.' | '!' { :cook } else { none }
    for name in ["cook{mark}", "{mark}cook", "Mrs{mark}Carry", "cook {mark}"] {
      expect parse("accuse {name}") == :accuse(named) and parse("code {name}") == :code(named)
    }

    for line in [
      "accuse{mark} cook",
      "accuse{mark}cook",
      "{mark}code cook",
      "a{mark}",
      "3{mark}a",
      "give{mark}up",
      "quit{mark}",
    ] {
      expect parse(line) is none
    }
  }
}
