// The options, and the case that they ask for. Every refusal is a `cli.Error`.
import cli
import ./dealing
import ./fairness
import ./household { Length }
import ./mystery { Level, Mystery }

// Murder of a Byte, a whodunnit for people who enjoy debugging.
pub data Options {
  number: u64?,            // which case to open, or else one at random
  level: Level = :normal,  // how long the trail is
  // how many questions you get, in place of the level's (too few for the case's trail are refused)
  questions: Questions?,
  instructions: Length = 3_000_000,  // about how long the evening is
  watch: Bool,                       // watch the detective solve the case
}

Options is cli.Cli { number as "--case N", level as "--level" }

const min_questions = 4
const max_questions = 99

pub type Questions = Int where min_questions <= it <= max_questions

// The range begins at the shortest trail of any level, and reaches the longest.
claim any level: Level { level.nearest == min_questions }

claim every level: Level {
  min_questions <= level.nearest and level.farthest <= max_questions
}

fn questions_out_of_range() -> cli.Error {
  cli.invalid("murder", "--questions must be {min_questions} to {max_questions}")
}

// This gives the level's longest trail, since the case's own would be a clue.
fn too_few_questions(level: Level) -> cli.Error {
  cli.invalid(
    "murder",
    "--questions is too few to follow the trail, but {level.farthest} are enough for any case at this level, with no hint or wrong turn",
  )
}

// A request for the help is a failure too, and is left for the caller to print.
pub fn read() -> Options {
  cli.read<Options>("murder", prints_help: false) catch e {
    // `cli` would leave out the range for a number that's too large for an Int.
    if e.reason is :invalid and e.name == "--questions" { fail questions_out_of_range() }
    fail e
  }
}

// The case and its number. A random case is drawn from those whose trail fits the questions.
pub fn Options.choose_case(self) -> (u64, Mystery) {
  claim if succeeds {
    (number, case) = result
    usual = dealing.deal(number, @level, @instructions)
    case == Mystery { ..usual, questions: @questions else usual.questions }
      and number == (@number else number)
      and fairness.is_fair(case)
  }

  claim if @questions is none or @questions == @level.questions { succeeds }

  questions = @questions else @level.questions
  if questions < @level.nearest { fail too_few_questions(@level) }

  // Each length of trail is about as common as another, so a case that fits is soon drawn.
  loop {
    number = @number else u64(Random.below(1_000_000))
    dealt = dealing.deal_with_questions(number, @level, @instructions, questions)
    if dealt is some(case) { return (number, case) }
    if @number is not none { fail too_few_questions(@level) }
  }
}
