import ./dealing
import ./model
import ./mystery { Crime, Level }

fn new_game(number: u64, level: Level) -> Game { Game(dealing.deal(number, level, 2_000)) }

// Types the detective's questions, and returns the last reply.
fn Game.follow_trail(edit self) -> Text {
  var reply = ""
  for remark in @mystery.solve().remarks {
    if remark.next_lead() is some(next) { reply = @respond(wording.lead_key(next.lead)) }
  }

  reply
}

test "accusing the culprit wins, and accusing anyone else loses" (number: u64, accused: Suspect) {
  var game = new_game(number, :normal)
  culprit = game.mystery.crime.culprit
  expect game.follow_trail().contains("] {culprit.title()}, at")
  reply = game.respond("accuse {accused.name}").replace("\n", " ")
  expect reply.contains("YOU WIN.") == (accused == culprit)
  expect reply.contains("YOU LOSE.") == (accused != culprit)
  expect game.is_over and reply.contains("The murderer is {culprit.title()}")
}

test "a witness can be accused by the name in their heading, or in the notes" (number: u64) {
  var game = new_game(number, :easy)
  heading = game.follow_trail().cut_text(", at ").0.cut_text("] ").1 else panic("it's numbered")
  notes = game.respond("notes").lines().last()?.cut_text(" pm  ").1 else panic("it has a time")
  name = each(heading, notes.cut_text("  ").0)
  expect game.respond("accuse {name}").replace("\n", " ").contains("YOU WIN.")
}

test "a right accusation without the testimony is a lucky guess" {
  var game = new_game(1, :easy)
  expect game.respond("accuse {game.mystery.crime.culprit.name}")
    .replace("\n", " ")
    .contains("by a lucky guess")
}

test "mistakes and rereading cost nothing" {
  var game = new_game(1, :easy)
  for line in [
    "", "dance", "0", "2", "7a", "1", "accuse", "accuse nobody", "code", "code maid", "notes",
    "cast", "help",
  ] {
    expect not game.respond(line).is_empty()
    expect game.prompt() == "(13 left) > " and not game.is_over
  }
}

test "a question is about the testimony that was shown last, unless it has a number" {
  var game = new_game(1, :easy)
  first_answer = game.respond("why")
  expect first_answer.starts_with("[2]") and game.respond("1a").starts_with("[3]")
  expect game.respond("1").starts_with("[1]") and game.respond("why").ends_with(first_answer)
  expect game.prompt() == "(11 left) > "
}

test "when the questions run out, the player can still accuse" {
  var game = new_game(1, :easy)
  var replies = List<Text>()
  for number in 1..=14 {
    for key in ["a", "b", "why"] { replies.push(game.respond("{number}{key}")) }
  }

  expect replies.count(reply => reply.starts_with("[")) == 13 and replies.has(time_to_accuse)
  expect game.respond("hint") == time_to_accuse
  expect game.respond("accuse cook").contains("The murderer is")
}

test "the notes show where each lead went" {
  var game = new_game(1, :easy)
  _ = game.respond("why")
  lines = game.respond("notes").lines().map(line => Text(line))
  expect lines.size == 2
    and lines[0].starts_with("[1]  11:59 pm")
    and lines[0].ends_with(":? why:2")
}

test "an easy case can be won by hints alone, and a repeated hint is free" (number: u64) {
  var game = new_game(number, :easy)
  loop {
    left = game.inquiry.questions_left()
    hint = game.respond("hint")
    expect game.respond("hint") == hint and game.inquiry.questions_left() == left - 1

    words = hint.words().list()
    if words[words.size - 2] != "Ask" { break }
    expect game.respond(words[words.size - 1].trim_suffix(".\"")).starts_with("[")
  }

  expect game.inquiry.heard.last()?.time == game.mystery.crime.act
}

test "giving up ends the game with the solution" {
  var game = new_game(1, :easy)
  expect game.respond("give up").contains("The murderer is") and game.is_over
}

// What a drawn player may type. None of it ends the game.
type Move = bare(Lead) | numbered(back: u8, Lead) | reread(back: u8) | hint | aside(u8)

const asides: List<Str> = [
  "notes", "cast", "help", "code", "code cook", "accuse", "accuse cook?", "", "2c", "255",
]

// Counts back from the latest testimony. It wraps round through 0 and the next number, which
// haven't been heard.
fn Game.number_at(self, back: u8) -> Int {
  (@inquiry.heard.size - back).floor_mod(@inquiry.heard.size + 2)
}

fn Game.line_for(self, move: Move) -> Text {
  match move {
    :bare(lead) => wording.lead_key(lead)
    :numbered(back, lead) => "{@number_at(back)}{wording.lead_key(lead)}"
    :reread(back) => "{@number_at(back)}"
    :hint => "hint"
    :aside(which) => asides[which % asides.size]
  }
}

fn Game.make(edit self, move: Move) -> Text { @respond(@line_for(move)) }

// The number in the last heading on the page. The notes are numbered too, but name no instruction.
fn last_heading(page: Str) -> Str? {
  heading =
    try page.lines().last_where(line => line.starts_with("[") and line.contains("(instruction "))
  heading[1..].cut(']').0
}

test "the prompt counts just the new testimonies and the new hints that were printed" (
  number: u64,
  moves: List<Move>,
) {
  var game = new_game(number, :easy), pages = Set.of([game.respond("1")]), hints = Set<Text>()
  for move in moves + moves + moves {
    reply = game.make(move)
    if last_heading(reply) is not none and reply.find('[') is some(start) {
      pages.add(reply[start..].trim_suffix("\n{time_to_accuse}"))
    }

    if reply.starts_with("Hercule") { hints.add(reply) }
    left = 13 - (pages.size - 1) - hints.size
    expect left >= 0 and game.prompt() == "({left} left) > "
    expect left == 0 or not reply.ends_with(time_to_accuse)
  }
}

test "a question with no number gets the same reply as with the number that's last on the screen" (
  number: u64,
  questions: u8,
  moves: List<Move>,
) {
  var game = Game(Mystery { ..dealing.deal(number, :easy, 2_000), questions: questions % 14 })
  var screen = game.introduction()
  for move in moves + moves {
    screen += game.make(move)
    seen = last_heading(screen) else panic("the introduction has one")
    for key in ["a", "b", "why"] {
      var bare = copy game, numbered = copy game
      expect bare.respond(key) == numbered.respond("{seen}{key}")
    }
  }
}

// What the ending should say of the murder, as a player would find it by following the fatal bit.
fn account_of_murder(take fresh: Game) -> Text {
  _ = fresh.follow_trail()
  act = fresh.inquiry.heard[fresh.shown]
  bit = (act.value ^ detective.honest_value(act)).trailing_zeros()
  target = cast.cell_name(act.target else panic("the act is a write"))
  culprit = act.witness else panic("the clock never slips")
  when = wording.clock_time(fresh.mystery.crime.evening, act.time)
  spent = fresh.inquiry.allowed - fresh.inquiry.questions_left()
  wording.paragraph(
    "The murderer is {culprit.title()}, who flipped bit {bit} of {target} at {when}. The fatal bit's trail from the body is {spent} questions long."
  )
}

test "the ending tells what following the fatal bit would show, whatever the player asked" (
  number: u64,
  level: Level,
  moves: List<Move>,
  accused: Suspect?,
) {
  var game = new_game(number, level)
  account = account_of_murder(game)
  for move in moves { _ = game.make(move) }
  ending = game.respond(if accused is some(suspect) { "accuse {suspect.name}" } else { "give up" })
  expect ending.contains("\n\n{account}\n")
}

// A byte is given by how it differs from the real one. There are few, so that they often repeat.
type FewBits = u8 where it < 4
type Theory = bit(FewBits) | left(flips: FewBits) | garbled
type Turn = other(Move) | suppose(number: u8?, Theory)

fn spaced(byte: Int) -> Text { "{(byte / 16).to_radix(2, 4)} {(byte % 16).to_radix(2, 4)}" }

// What the slow model makes of a reconstruction, as far as its last guest.
fn modeled_page(crime: Crime, number: Int, time: Time, byte: Int) -> Text {
  real = crime.evening.journal
  (program, memory) = (real.program, real.initial_memory)
  moments = model.run(program.code, program.entry, memory, real.slips(), supposed: (time, byte))
  var page = "Suppose that testimony {number} had left {spaced(byte)}.\n"
  page += "The household acts it out, in {moments.size.with_commas()} instructions.\n\n"
  for i, name in cast.guests {
    value = model.final_value(moments, memory, 0x14 + i)
    page += "    {name.pad_end(20)}{spaced(value)}   "
    page += if value == memory[0x14 + i] { "alive\n" } else { "dead\n" }
  }

  page
}

// The reply that's due to a supposition. `paid` has each number and byte that has been paid for.
fn modeled_reply(game: Game, edit paid: List<(Int, Int)>, number: Int, supposed: Int?) -> Text {
  byte = supposed else return "Try \"suppose 3 bit 7\" or \"suppose 3 left 0110 0011\".\n"
  told = game.inquiry.heard.get(number - 1)
    else return "There's no testimony {number} in your notebook.\n"
  if told.instruction is :branch(..) | :call(_) { return "Testimony {number} wrote nothing.\n" }
  if byte == told.value { return "That's just what happened.\n" }

  is_repeat = paid.has((number, byte))
  if not is_repeat {
    if paid.size == 3 { return "You have no reconstructions left.\n" }
    paid.push((number, byte))
  }

  opening = if is_repeat { "You've seen this already, so it's free.\n\n" } else { "" }
  page = modeled_page(game.mystery.crime, number, told.time, byte)
  "{opening}{page}\nReconstructions left: {3 - paid.size}\n"
}

// The line that the notes should have for a reconstruction that was printed like this.
fn note_on(reply: Str, number: Int) -> Text {
  lines = reply.lines()
  byte = lines[0].trim_suffix(".").last_bytes(9)
  dead =
    lines.filter(line => line.ends_with("dead")).map(line => Text(line[..24].trim())).join(", ")
  "Had [{number}] left {byte}: {if dead.is_empty() { "nobody" } else { dead }} dead\n"
}

test "each suppose gets the model's reply, and the rest of the game goes as it would without them" (
  case_number: u64,
  level: Level,
  spent: u8,
  turns: [Turn; 30],
) {
  var game = new_game(case_number, level)
  for _ in 0..spent % 20 { _ = game.inquiry.pay_for_hint() }

  var without = copy game, paid = List<(Int, Int)>(), screen = game.introduction(), notes = ""
  for turn in turns {
    match turn {
      :other(move) => {
        line = game.line_for(move)
        reply = game.respond(line)
        expect reply == without.respond(line) + if line == "notes" { notes } else { "" }
        screen += reply
      }
      :suppose(which, theory) => {
        typed = which.map(it => "{it % 5}")
        number = (typed else last_heading(screen))?.to_int() else panic("the introduction has one")
        real = game.inquiry.heard.get(number - 1)?.value else 0
        (words, byte): (Text, Int?) = match theory {
          :bit(bit) => ("bit {bit}", real ^ (1 << bit))
          :left(flips) => ("left {spaced(real ^ flips)}", real ^ flips)
          :garbled => ("bit 8", none)
        }

        due = modeled_reply(without, edit paid, number, byte)
        expect game.respond("suppose {typed else ""} {words}") == due
        if due.starts_with("Suppose") { notes += note_on(due, number) }
      }
    }

    expect game.prompt() == without.prompt()
  }

  expect game.respond("notes") == without.respond("notes") + notes
  expect game.respond("accuse cook") == without.respond("accuse cook")
}

// In about one hard case in 400, putting the fatal bit right at some steps doesn't save the victim,
// since the change spreads. The help warns of that, and just one of these 300 cases is like it.
test "putting the fatal bit right saves everyone, at the act and at nearly every other step" {
  (number, level) = (u64(each(0..100)), each(Level.all))
  var game = Game(dealing.deal(number, level, 3_000_000))
  _ = game.follow_trail()
  for remark in game.mystery.solve().remarks {
    bit = remark.bit else continue
    testimony = remark.position + 1
    var trial = copy game
    is_spared = trial.respond("suppose {testimony} bit {bit}").count("alive\n") == 4
    if number == 38 and level is :hard and 12 <= testimony <= 15 {
      expect not is_spared and remark.finding is not :guilty
    } else {
      expect is_spared
    }
  }
}
