// Words a testimony. The guilty and the innocent say the same things: what they were meant to do,
// what they read, and what they really left behind.
//
// Here and in the other modules of words, every public function returns its text. The private
// `add_` functions write straight onto a testimony's page instead, because a text for each row made
// a testimony about a quarter slower.
import ./bytecode { Binary, Cell, Operand, Test, Unary }
import ./cast { Suspect, cell_name }
import ./evening { Evening, Reading, Testimony }
import ./events { Lead, Time }
import ./reconstruction { Outcome, Reconstruction }

const page_width = 76

// Indents and padding are borrowed from this, where `repeat` and `pad_end` would allocate.
const spaces = " ".repeat(page_width)

// An empty text with room for this many bytes. That isn't a limit, but it saves growing by steps.
pub fn blank_page(room: Size) -> Text {
  var page = ""
  page.reserve(room)
  page
}

// Wraps the text, and ends each line with a newline. Its words have one space between them.
pub fn paragraph(text: Str, indent: Size = 0) -> Text {
  width = page_width - indent
  var page = blank_page(text.size + page_width), rest = text
  while rest.size > width {
    // A word that's too long for a line has one to itself.
    end = rest.bytes[..=width].find_last(' ') else rest.find(' ') else break
    page.add("{spaces[..indent]}{rest[..end]}\n")
    rest = rest[end + 1..]
  }

  page.add("{spaces[..indent]}{rest}\n")
  page
}

// Every byte in binary, end to end. It's made at build time, so that `bits` needn't allocate.
const all_bits =
  List.filled_by(256, byte => "{(byte / 16).to_radix(2, 4)} {(byte % 16).to_radix(2, 4)}").join("")

pub fn bits(value: u8) -> Str {
  width = "0000 0000".size
  all_bits[width * Int(value)..][..width]
}

// What the player types to follow a lead.
pub table lead_key(lead: Lead) -> Str {
  :first  => "a"
  :second => "b"
  :why    => "why"
}

// The evening runs from six o'clock until midnight, however many instructions it has.
pub fn clock_time(evening: Evening, time: Time) -> Text {
  minutes = Int(time) * 6 * 60 / evening.journal.size
  "{6 + minutes / 60}:{(minutes % 60).zero_pad(2)} pm"
}

pub fn witness_name(witness: Suspect?) -> Str {
  if witness is some(suspect) { suspect.full_name } else { "The hall clock" }
}

table mannerisms(witness: Suspect) -> [Str; 3] {
  :butler    => ["If I may, Inspector.", "One does not like to gossip.", "Very good, Inspector."]
  :cook      => ["Mind my clean floor!", "I had six pans on the go.", "Well, I never!"]
  :maid      => ["I only do as I'm told.", "Please, I don't want trouble.", "Ooh, is there a body?"]
  :colonel   => ["Confounded impertinence!", "Orders are orders, what?", "Hrrumph."]
  :vicar     => ["We are all but dust and bits.", "Oh dear, oh dear.", "Heaven is my witness."]
  :doctor    => ["A routine procedure.", "I keep careful notes.", "Do sit down. You look pale."]
  :governess => ["Pay attention, please.", "I shall say this only once.", "Sit up straight."]
  :gardener  => ["Arr.", "Forty years I've been here.", "Don't mind the boots."]
}

fn operand_name(operand: Operand) -> Str {
  match operand {
    :cell(cell) => cell_name(cell)
    :constant(_) => "a fixed value"
  }
}

fn unary_task(operation: Unary, a: Str) -> Text {
  match operation {
    :keep => "copy {a}"
    :mirror => "MIRROR {a}, end for end"
    :rotate(places) => "ROTATE {a} left by {places}"
  }
}

fn binary_task(operation: Binary, a: Str, b: Str) -> Text {
  match operation {
    :both => "AND {a} with {b}"
    :either => "OR {a} with {b}"
    :toggle => "XOR {a} with {b}"
    :add => "ADD {a} and {b}"
    :blend(_) => "BLEND {a}, where my stencil has a 1, with {b}, where it has a 0"
    :splice(places) => "SHIFT {a} left by {places}, and fill the gap from the top of {b}"
  }
}

fn condition(test: Test, cell: Cell) -> Text {
  match test {
    :has_bit(bit) => "bit {bit} of {cell_name(cell)} was set"
    :below(limit) => "{cell_name(cell)} was below {limit}"
  }
}

fn account(evening: Evening, told: Testimony) -> Text {
  task = match told.instruction {
    :unary(_, operation, a) => unary_task(operation, operand_name(a))
    :binary(_, operation, a, b) => binary_task(operation, cell_name(a), operand_name(b))
    :fetch(_, _, index) => "fetch whatever {cell_name(index)} pointed at"
    :store(_, index, source) => "put {cell_name(source)} wherever {cell_name(index)} pointed"
    :branch(test, cell, _, _) => {
      outcome = if told.value == 1 { "It was" } else { "It wasn't" }
      return "I looked to see if {condition(test, cell)}. {outcome}, and that settled what was done next."
    }
    :call(start) => {
      callee = evening.household.owner_of(start)
      return if callee is some(suspect) {
        "I sent for {suspect.full_name}."
      } else {
        "I began the evening."
      }
    }
    :jump(_) => return "I moved along."
    :leave => return "I had finished, and I left."
  }

  target = cell_name(told.target else panic("these instructions all write"))
  "I was to {task}. Here is how I left {target}."
}

// The spaces that fill a column after this text.
fn padding(text: Str, width: Size) -> Str { spaces[..max(width - text.size, 0)] }

fn add_row(edit page: Text, key: Str, label: Str, value: u8, note: Str = "") {
  page.add("    {key}{padding(key, 5)}{label}{padding(label, 25)}{bits(value)}{note}\n")
}

fn add_reading(edit page: Text, lead: Lead, reading: Reading) {
  Reading { cell, value, source } = reading
  if source is none {
    add_row(edit page, "", cell_name(cell), value, note: "   untouched since six o'clock")
  } else {
    add_row(edit page, lead_key(lead), cell_name(cell), value)
  }
}

// The values, one above another, with the key for each lead beside it.
fn add_exhibits(edit page: Text, told: Testimony) {
  if told.instruction is not :jump(_) | :call(_) | :leave {
    page.add("{spaces[..29]}bit  7654 3210\n")
  }

  if told.first is some(reading) { add_reading(edit page, :first, reading) }
  if told.second is some(reading) { add_reading(edit page, :second, reading) }
  match told.instruction {
    :unary(_, _, :constant(value)) | :binary(_, _, _, :constant(value)) =>
      add_row(edit page, "", "the fixed value", value)
    else => {}
  }

  if told.instruction is :binary(_, :blend(stencil), _, _) {
    add_row(edit page, "", "the stencil", stencil)
  }

  if told.target is some(target) { add_row(edit page, "=", cell_name(target), told.value) }
  if told.governor is not none { page.add("    why  ask what made them do it\n") }
}

const usual_testimony_size = 640

// Testimonies are numbered from 1, in the order that they were heard.
pub fn testimony(evening: Evening, told: Testimony, position: Size) -> Text {
  name: Text = if told.witness is some(suspect) { suspect.title() } else { witness_name(none) }
  opening = if told.witness is some(suspect) {
    mannerisms(suspect)[told.time % 3]
  } else {
    "Tick, tock."
  }

  var page = blank_page(usual_testimony_size)
  page.add("[{position + 1}] {name}, at {clock_time(evening, told.time)}")
  page.add(" (instruction {Int(told.time).with_commas()})\n")
  page.add(paragraph("\"{opening} {account(evening, told)}\"", indent: 4))
  page.add("\n")
  add_exhibits(edit page, told)
  page
}

// What came of supposing that the testimony at this position had left this byte.
pub fn reconstruction(position: Size, byte: u8, outcome: Outcome, left: Int) -> Text {
  var page = "Suppose that testimony {position + 1} had left {bits(byte)}.\n"
  page += "The household acts it out, in {outcome.size.with_commas()} instructions.\n\n"
  for guest, fate in outcome.fates {
    state = if fate.is_dead { "dead" } else { "alive" }
    page += "    {cast.guests[guest].pad_end(20)}{bits(fate.value)}   {state}\n"
  }

  "{page}\nReconstructions left: {left}\n"
}

fn summary(told: Testimony) -> Text {
  if told.target is some(target) { return "wrote {cell_name(target)}" }
  if told.first is some(reading) { return "tested {cell_name(reading.cell)}" }
  "made a call"
}

// A line for each testimony. Each lead shows the testimony that answers it, or ? if it's still
// open.
pub fn notebook(evening: Evening, heard: [Testimony]) -> Text {
  number_width = max("[99] ".size, "[{heard.size}] ".size)
  var page = ""
  for position, told in heard {
    page += "[{position + 1}]".pad_end(number_width) + clock_time(evening, told.time).pad_start(8)
    page += "  {witness_name(told.witness).pad_end(15)}{summary(told).pad_end(28)}"
    for lead in Lead.all {
      time = told.link(lead) else continue
      answer = heard.find_where(other => other.time == time).map(at => "{at + 1}") else "?"
      page += " {lead_key(lead)}:{answer}"
    }

    page += "\n"
  }

  page
}

// A line for each reconstruction, to go after the notebook.
pub fn reconstruction_notes(heard: [Testimony], paid: [Reconstruction]) -> Text {
  var page = ""
  for Reconstruction { time, byte, outcome } in paid {
    position = heard.find_where(told => told.time == time) else panic("its write has been heard")
    var dead = List<Str>()
    for guest, fate in outcome.fates {
      if fate.is_dead { dead.push(cast.guests[guest]) }
    }

    names = if dead.is_empty() { "nobody" } else { dead.join(", ") }
    page += "Had [{position + 1}] left {bits(byte)}: {names} dead\n"
  }

  page
}
