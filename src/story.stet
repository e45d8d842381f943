// The story around the testimony: the body's discovery, the detective's remarks, the verdict and
// the denouement.
import ./bytecode { has_bit }
import ./cast { Suspect, cell_name }
import ./detective { Remark }
import ./evening { Testimony }
import ./mystery { Crime, Mystery, Solution, Verdict }
import ./wording { bits, paragraph }

const banner = """
   .------------------------------------------.
   |     M U R D E R   O F   A   B Y T E      |
   |   [0] [1] [1] [0]   [1] [X] [0] [1]      |
   '------------------------------------------'
  """

table motive(culprit: Suspect) -> Str {
  :butler    => "Thirty years of service, and never once a return value."
  :cook      => "I carried and I carried, and they called it overflow."
  :maid      => "They found out about me and the remainder."
  :colonel   => "One word about that core dump, and I'd have lost my pension."
  :vicar     => "I was promised a living, and I was left pointing at nothing."
  :doctor    => "They knew that my diploma didn't add up."
  :governess => "They called me odd. Well, now we are even."
  :gardener  => "They was going to sell my heap to the garbage collector."
}

table petty_secret(suspect: Suspect) -> Str {
  :butler    => "He had been sampling the cellar."
  :cook      => "She sells the spare ones at the back door."
  :maid      => "She was busy reading someone else's love letters."
  :colonel   => "He is too vain to wear his spectacles."
  :vicar     => "His mind was on the 3:30 at Ascot."
  :doctor    => "He can't read his own handwriting."
  :governess => "She is secretly writing a novel."
  :gardener  => "He was hiding a stolen marrow."
}

fn coroners_finding(crime: Crime) -> Text {
  victim = cell_name(crime.victim)
  match crime.cause {
    :poisoned(bit) => "Poison. {victim} is refreshed every midnight, with what should be the very same value. Tonight bit {bit} of it was wrong. Find out where that bit came from."
    :misplaced => "A blow from a stray store. The shelf has places 0 to {cast.shelf_size - 1}, and the armchairs lie just past its end. Tonight bit {detective.overrun_bit} of the shelf mark was set. Find out where that bit came from."
    :misinformed => "Crushed. Somebody took the armchair for empty, and put something down on it. Never mind what it was. Find out why they did it, and which bit misled them."
  }
}

pub fn opening(mystery: Mystery, case_name: Str) -> Text {
  (journal, victim) = (mystery.crime.evening.journal, mystery.crime.victim)
  (before, after) = (journal.initial_memory[victim], journal.final_value(victim))
  discovery = "Midnight at Heapstead Hall. {cell_name(victim)} lies overwritten in the library, at 0x{victim.hex(2)}."
  records = "The household ran {journal.size.with_commas()} instructions this evening, and the death depends on {mystery.slice_size.with_commas()} of them. One of those is the murder: somebody flipped the fatal bit, and the rest passed it on. You have {mystery.questions} questions."
  finding = "The coroner: \"{coroners_finding(mystery.crime)}\""
  """
    {banner}
       {case_name}

    {paragraph(discovery)}
        in life    {bits(before)}
        in death   {bits(after)}

    {paragraph(finding)}
    {paragraph(records)}
    """
}

fn reasoning(told: Testimony, remark: Remark) -> Text {
  result = if (remark.bit, told.target) is (some(bit), some(target)) {
    "bit {bit} of {cell_name(target)}"
  } else {
    ""
  }

  match remark.finding {
    :guilty => {
      left = Int(has_bit(told.value, remark.bit else panic("only a write is guilty")))
      "By this very account, {result} should be {1 - left}. Yet it is {left}!"
    }
    :carried(carrier) => {
      reading = (if carrier.lead is :first { told.first } else { told.second })
        else panic("a carrier was read")
      source = "bit {carrier.bit} of {cell_name(reading.cell)}"
      if result.is_empty() {
        "It all turned on {source}."
      } else {
        "We want {result}, and that came from {source}."
      }
    }
    :ordered if result.is_empty() => "This one only did as they were told. But by whom?"
    :ordered => "We want {result}, and the fixed value forced that. So who chose this task?"
    :unclear => "I confess that {result} could have come from anywhere."
  }
}

// What the detective says about one step of the trail.
fn remark_text(heard: [Testimony], remark: Remark) -> Text {
  text = reasoning(heard[remark.position], remark)
  if remark.stray_bits == 0 { return text }
  "{text} Bit {remark.stray_bits.trailing_zeros()} is wrong, but it is not our bit. A red herring!"
}

fn detectives_words(words: Str) -> Text { paragraph("Hercule Pointer: \"{words}\"") }

// His remark on a step of the trail, and what the player should do next.
pub fn hint(heard: [Testimony], remark: Remark) -> Text {
  number = remark.position + 1
  advice = if remark.next_lead() is some(next) {
    "Ask {number}{wording.lead_key(next.lead)}."
  } else {
    "I think that you know whom to accuse."
  }

  detectives_words("Look at testimony {number}. {remark_text(heard, remark)} {advice}")
}

pub fn announcement(verdict: Verdict, accused: Suspect) -> Text {
  name = accused.full_name
  paragraph(match verdict {
    :proved => "You read the testimony aloud, and {name} turns pale. YOU WIN."
    :lucky_guess => "You have no proof, but {name} bolts for the door. YOU WIN, by a lucky guess."
    :wrong => "{name} is led away, and is innocent. YOU LOSE."
  })
}

// Clears the red herrings, and names the culprit.
pub fn denouement(crime: Crime, solution: Solution) -> Text {
  var page = ""
  for remark in solution.remarks {
    if remark.stray_bits == 0 { continue }
    suspect = solution.inquiry.heard[remark.position].witness else panic("the clock never slips")
    excuse = "{suspect.full_name} got a bit wrong, but it harmed nobody. {petty_secret(suspect)}"
    page += "{paragraph(excuse)}\n"
  }

  act = crime.evening.testimony(crime.act)
  bit = solution.remarks.last()?.bit else panic("the trail ends at a write")
  target = cell_name(act.target else panic("the act is a write"))
  when = wording.clock_time(crime.evening, crime.act)
  trail_length = (solution.remarks.size - 1).with_noun("question", "questions")
  charge = "The murderer is {crime.culprit.title()}, who flipped bit {bit} of {target} at {when}. The fatal bit's trail from the body is {trail_length} long."
  confession = "\"{motive(crime.culprit)}\""
  "{page}{paragraph(charge)}\n{paragraph(confession, indent: 4)}"
}

// Enough for a hard case's demonstration.
const usual_demonstration_size = 12_000

// The whole case, as the detective solves it.
pub fn demonstration(mystery: Mystery) -> Text {
  (crime, solution) = (mystery.crime, mystery.solve())
  heard = solution.inquiry.heard
  var page = wording.blank_page(usual_demonstration_size)
  for remark in solution.remarks {
    page += wording.testimony(crime.evening, heard[remark.position], remark.position)
    page += "\n{detectives_words(remark_text(heard, remark))}"
    page += "\n({mystery.questions - remark.position} left) > "
    if remark.next_lead() is some(next) {
      page += "{wording.lead_key(next.lead)}\n\n"
    } else {
      page += "accuse {crime.culprit.name}\n\n"
    }
  }

  page + denouement(crime, solution)
}
