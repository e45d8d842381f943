// Reads what the player types.
import ./cast { Suspect }
import ./trace { Lead }
import ./wording

// A number is a testimony's, counted from 1. Without one, a question is about the last one shown.
pub type Command =
  | ask(number: Int?, lead: Lead)
  | reread(number: Int)
  | accuse(Suspect?)
  | code(Suspect?)
  | notes
  | hint
  | give_up
  | cast
  | help
  | quit

// The one suspect that the words name, as in "the cook" or "mrs. carry, the cook!". An accusation
// is final, so any other word or mark spoils the name.
fn parse_suspect(words: [Str]) -> Suspect? {
  spaced = words.join(" ").replace(",", " ").replace(".", " ").replace("!", " ")
  names = spaced.words().filter(word => word != "the").map(word => cast.find_suspect(word))
  first = try names.first()
  if names.all(name => name == first) { first } else { none }
}

// Reads "a", "3a", "3 why" or "3".
fn parse_question(text: Str) -> Command? {
  digits = ascii_set("0123456789")
  digit_count = text.skip(0, digits)
  key = text[digit_count..].trim()
  number = if digit_count == 0 { none } else { some(try text[..digit_count].to_int()) }
  if key.is_empty() { return :reread(try number) }
  :ask(number, try Lead.all.first_where(lead => wording.lead_key(lead) == key))
}

pub fn parse(line: Str) -> Command? {
  text = line.trim().lower_ascii()
  words = text.words().list()
  match words {
    ["accuse", ..] => :accuse(parse_suspect(words[1..]))
    ["code", ..] => :code(parse_suspect(words[1..]))
    ["notes"] => :notes
    ["hint"] => :hint
    ["give", "up"] => :give_up
    ["cast"] => :cast
    ["help"] | ["?"] => :help
    ["quit"] | ["exit"] => :quit
    else => parse_question(text)
  }
}
