test cell_name {
  0x13 => "book 3"
  0x14 => "Lord Octet"
  0x17 => "Great-Aunt Ascii"
  0x3f => "the will"
  0x47 => "the butler's tray[7]"
  0x58 => "the cook's tally"
  0xff => "cell 0xff"
}

test "no two cells share a name, so testimony is never ambiguous" {
  expect Set.of(List.filled_by(256, cell => cell_name(Cell(cell)))).size == 256
}

test "a suspect answers to a role, and to each word of a name" {
  for suspect in Suspect.all {
    expect find_suspect(suspect.name) == suspect
    for word in suspect.full_name.words() { expect find_suspect(word.upper_ascii()) == suspect }
  }

  expect find_suspect("") is none and find_suspect("the") is none
}
