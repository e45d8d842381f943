// Reads what the player types.
import ./bytecode { Bit }
import ./cast { Suspect }
import ./events { Lead }
import ./wording

// How a result might have been different.
pub type Change = flipped(Bit) | replaced(u8)

pub fn Change.apply(self, real: u8) -> u8 {
  match self {
    :flipped(bit) => real ^ bytecode.mask(bit)
    :replaced(byte) => byte
  }
}

pub data Supposition { number: Int?, change: Change }

// A number is a testimony's, counted from 1. Without one, a command is about the last one shown.
pub type Command =
  | ask(number: Int?, lead: Lead)
  | reread(number: Int)
  | suppose(Supposition?)
  | accuse(Suspect?)
  | code(Suspect?)
  | notes
  | hint
  | give_up
  | cast
  | help
  | quit

// The one suspect that the words name, as in "the cook" or "mrs. carry, the cook!". An accusation
// is final, so any other word or mark spoils the name.
fn parse_suspect(words: [Str]) -> Suspect? {
  spaced = words.join(" ").replace(",", " ").replace(".", " ").replace("!", " ")
  names = spaced.words().filter(word => word != "the").map(word => cast.find_suspect(word))
  first = try names.first()
  if names.all(name => name == first) { first } else { none }
}

// Reads "a", "3a", "3 why" or "3".
fn parse_question(text: Str) -> Command? {
  digits = ascii_set("0123456789")
  digit_count = text.skip(0, digits)
  key = text[digit_count..].trim()
  number = if digit_count == 0 { none } else { some(try text[..digit_count].to_int()) }
  if key.is_empty() { return :reread(try number) }
  :ask(number, try Lead.all.first_where(lead => wording.lead_key(lead) == key))
}

// Reads "bit 7", "left 01100011" or "left 0110 0011".
fn parse_change(words: [Str]) -> Change? {
  match words {
    ["bit", digit] if digit.size == 1 => :flipped(Bit(try digit.parse_digits(8)))
    ["left", digits] if digits.size == 8 => :replaced(u8(try digits.parse_digits(2)))
    ["left", high, low] if high.size == 4 and low.size == 4 =>
      :replaced(u8(try "{high}{low}".parse_digits(2)))
    else => none
  }
}

// Reads a change, which may have a testimony's number before it.
fn parse_supposition(words: [Str]) -> Supposition? {
  number = (try words.first()).parse_digits(10)
  Supposition { number, change: try parse_change(if number is none { words } else { words[1..] }) }
}

pub fn parse(line: Str) -> Command? {
  text = line.trim().lower_ascii()
  words = text.words().list()
  match words {
    ["suppose", ..] => :suppose(parse_supposition(words[1..]))
    ["accuse", ..] => :accuse(parse_suspect(words[1..]))
    ["code", ..] => :code(parse_suspect(words[1..]))
    ["notes"] => :notes
    ["hint"] => :hint
    ["give", "up"] => :give_up
    ["cast"] => :cast
    ["help"] | ["?"] => :help
    ["quit"] | ["exit"] => :quit
    else => parse_question(text)
  }
}
