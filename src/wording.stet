// Words a testimony. The guilty and the innocent say the same things: what they were meant to do,
// what they read, and what they really left behind.
import unicode/wrapping
import ./bytecode { Binary, Cell, Operand, Test, Unary }
import ./cast { Suspect, cell_name }
import ./evening { Evening, Reading, Testimony }
import ./trace { Lead, Time }

const page_width = 76

// Wraps the text, and ends each line with a newline.
pub fn paragraph(text: Str, indent: Size = 0) -> Text {
  lines = wrapping.at_spaces(text, F64(page_width - indent), word => F64(word.size))
  lines.map(line => "{" ".repeat(indent)}{line}\n").join("")
}

pub fn bits(value: u8) -> Text {
  "{(value >> 4).to_radix(2, 4)} {(value & 15).to_radix(2, 4)}"
}

// What the player types to follow a lead.
pub table lead_key(lead: Lead) -> Str {
  :first  => "a"
  :second => "b"
  :why    => "why"
}

// The evening runs from six o'clock until midnight, however many instructions it has.
pub fn clock_time(evening: Evening, time: Time) -> Text {
  minutes = Int(time) * 6 * 60 / evening.recording.size
  "{6 + minutes / 60}:{(minutes % 60).zero_pad(2)} pm"
}

pub fn witness_name(witness: Suspect?) -> Text {
  if witness is some(suspect) { suspect.full_name } else { "The hall clock" }
}

table mannerisms(witness: Suspect) -> [Str; 3] {
  :butler    => ["If I may, Inspector.", "One does not like to gossip.", "Very good, Inspector."]
  :cook      => ["Mind my clean floor!", "I had six pans on the go.", "Well, I never!"]
  :maid      => ["I only do as I'm told.", "Please, I don't want trouble.", "Ooh, is there a body?"]
  :colonel   => ["Confounded impertinence!", "Orders are orders, what?", "Hrrumph."]
  :vicar     => ["We are all but dust and bits.", "Oh dear, oh dear.", "Heaven is my witness."]
  :doctor    => ["A routine procedure.", "I keep careful notes.", "Do sit down. You look pale."]
  :governess => ["Pay attention, please.", "I shall say this only once.", "Sit up straight."]
  :gardener  => ["Arr.", "Forty years I've been here.", "Don't mind the boots."]
}

fn operand_name(operand: Operand) -> Text {
  match operand {
    :cell(cell) => cell_name(cell)
    :constant(_) => "a fixed value"
  }
}

fn unary_task(operation: Unary, a: Str) -> Text {
  match operation {
    :keep => "copy {a}"
    :mirror => "MIRROR {a}, end for end"
    :rotate(places) => "ROTATE {a} left by {places}"
  }
}

fn binary_task(operation: Binary, a: Str, b: Str) -> Text {
  match operation {
    :both => "AND {a} with {b}"
    :either => "OR {a} with {b}"
    :toggle => "XOR {a} with {b}"
    :add => "ADD {a} and {b}"
    :blend(_) => "BLEND {a}, where my stencil has a 1, with {b}, where it has a 0"
    :splice(places) => "SHIFT {a} left by {places}, and fill the gap from the top of {b}"
  }
}

fn condition(test: Test, cell: Cell) -> Text {
  match test {
    :has_bit(bit) => "bit {bit} of {cell_name(cell)} was set"
    :below(limit) => "{cell_name(cell)} was below {limit}"
  }
}

fn account(evening: Evening, told: Testimony) -> Text {
  task = match told.instruction {
    :unary(_, operation, a) => unary_task(operation, operand_name(a))
    :binary(_, operation, a, b) => binary_task(operation, cell_name(a), operand_name(b))
    :fetch(_, _, index) => "fetch whatever {cell_name(index)} pointed at"
    :store(_, index, source) => "put {cell_name(source)} wherever {cell_name(index)} pointed"
    :branch(test, cell, _, _) => {
      outcome = if told.value == 1 { "It was" } else { "It wasn't" }
      return "I looked to see if {condition(test, cell)}. {outcome}, and that settled what was done next."
    }
    :call(start) => {
      callee = evening.household.owner_of(start)
      return if callee is some(suspect) {
        "I sent for {suspect.full_name}."
      } else {
        "I began the evening."
      }
    }
    :jump(_) => return "I moved along."
    :leave => return "I had finished, and I left."
  }

  target = cell_name(told.target else panic("these instructions all write"))
  "I was to {task}. Here is how I left {target}."
}

fn row(key: Str, label: Str, value: Str) -> Text {
  "    {key.pad_end(5)}{label.pad_end(25)}{value}\n"
}

fn reading_row(lead: Lead, reading: Reading) -> Text {
  (name, value) = (cell_name(reading.cell), bits(reading.value))
  if reading.source is none {
    return row("", name, "{value}   untouched since six o'clock")
  }

  row(lead_key(lead), name, value)
}

// The values, one above another, with the key for each lead beside it.
fn exhibits(told: Testimony) -> Text {
  var rows = ""
  if told.first is some(reading) { rows += reading_row(:first, reading) }
  if told.second is some(reading) { rows += reading_row(:second, reading) }
  match told.instruction {
    :unary(_, _, :constant(value)) | :binary(_, _, _, :constant(value)) =>
      rows += row("", "the fixed value", bits(value))
    else => {}
  }

  if told.instruction is :binary(_, :blend(stencil), _, _) {
    rows += row("", "the stencil", bits(stencil))
  }

  if told.target is some(target) { rows += row("=", cell_name(target), bits(told.value)) }
  if not rows.is_empty() { rows = row("", "bit".pad_start(23), "7654 3210") + rows }
  if told.governor is not none { rows += "    why  ask what made them do it\n" }
  rows
}

// Testimonies are numbered from 1, in the order that they were heard.
pub fn testimony(evening: Evening, told: Testimony, position: Size) -> Text {
  name = if told.witness is some(suspect) { suspect.title() } else { witness_name(none) }
  opening = if told.witness is some(suspect) {
    mannerisms(suspect)[told.time % 3]
  } else {
    "Tick, tock."
  }

  when = "{clock_time(evening, told.time)} (instruction {Int(told.time).with_commas()})"
  speech = paragraph("\"{opening} {account(evening, told)}\"", indent: 4)
  "[{position + 1}] {name}, at {when}\n{speech}\n{exhibits(told)}"
}

fn summary(told: Testimony) -> Text {
  if told.target is some(target) { return "wrote {cell_name(target)}" }
  if told.first is some(reading) { return "tested {cell_name(reading.cell)}" }
  "made a call"
}

// A line for each testimony. Each lead shows the testimony that answers it, or ? if it's still
// open.
pub fn notebook(evening: Evening, heard: [Testimony]) -> Text {
  var page = ""
  for position, told in heard {
    page += "[{position + 1}]".pad_end(5) + clock_time(evening, told.time).pad_start(8)
    page += "  {witness_name(told.witness).pad_end(15)}{summary(told).pad_end(28)}"
    for lead in Lead.all {
      time = told.link(lead) else continue
      answer = heard.find_where(other => other.time == time).map(at => "{at + 1}") else "?"
      page += " {lead_key(lead)}:{answer}"
    }

    page += "\n"
  }

  page
}
