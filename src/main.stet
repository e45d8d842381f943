// Murder of a Byte: reads the command line, deals a case, and talks to the terminal.
import cli
import io
import ./dealing
import ./fairness
import ./game { Game }
import ./household { Length }
import ./mystery { Level, Mystery }
import ./plain_machine
import ./story

// The game never runs the plain machine, whose trace of the longest evening takes 1.2 GB.
claim never uses plain_machine.run

const min_questions = 4
const max_questions = 99

type Questions = Int where min_questions <= it <= max_questions

// The range begins at the shortest trail of any level, and reaches the longest.
claim any level: Level { level.nearest == min_questions }

claim every level: Level {
  min_questions <= level.nearest and level.farthest <= max_questions
}

// Murder of a Byte, a whodunnit for people who enjoy debugging.
data Options {
  number: u64?,            // which case to open, or else one at random
  level: Level = :normal,  // how long the trail is
  // how many questions you get, in place of the level's (too few for the case's trail are refused)
  questions: Questions?,
  instructions: Length = 3_000_000,  // about how long the evening is
  watch: Bool,                       // watch the detective solve the case
}

Options is cli.Cli { number as "--case N", level as "--level" }

// The end of the input is as good as "quit".
fn play(take current: Game) {
  var input = io.stdin()
  io.write_stdout("\n{current.introduction()}")
  while not current.is_over {
    io.write_stdout("\n{current.prompt()}")
    line = input.read_line().map(bytes => bytes.utf8_lossy()) else "quit"
    io.write_stdout("\n{current.respond(line)}")
  }
}

// The case and its number, or none if its trail is longer than the questions that were asked for. A
// random case is drawn from those that fit.
fn choose_case(options: Options) -> (u64, Mystery)? {
  claim if result is some((number, case)) {
    usual = dealing.deal(number, options.level, options.instructions)
    case == Mystery { ..usual, questions: options.questions else usual.questions }
      and number == (options.number else number)
      and fairness.is_fair(case)
  }

  claim if options.questions is none or options.questions == options.level.questions {
    result is not none
  }

  questions = options.questions else options.level.questions
  if questions < options.level.nearest { return none }

  // Each length of trail is about as common as another, so a case that fits is soon drawn.
  loop {
    number = options.number else u64(Random.below(1_000_000))
    dealt = dealing.deal_with_questions(number, options.level, options.instructions, questions)
    if dealt is some(case) { return (number, case) }
    if options.number is not none { return none }
  }
}

fn refuse(message: LogLine) -> u8 { cli.report(cli.invalid("murder", message)) }

// This gives the level's longest trail, since the case's own would be a clue.
fn refuse_questions(level: Level) -> u8 {
  refuse(
    "--questions is too few to follow the trail, but {level.farthest} are enough for any case at this level, with no hint or wrong turn"
  )
}

fn run(options: Options, number: u64, take case: Mystery) {
  opening = story.opening(case, "Case {number}, {options.level.name}")
  if options.watch {
    io.write_stdout("{opening}\n{story.demonstration(case)}")
  } else {
    io.write_stdout(opening)
    play(Game(case))
  }
}

fn report(e: io.Error) -> u8 {
  if e.reason is :closed { 141 } else { io.report(1, "murder: {e}") }
}

// If `cli` printed the help, a failed write would have a panic's exit code.
fn print_help(lines: [LogLine]) -> u8 {
  io.write_stdout(lines.map(line => "{line}\n").join("")) catch e { return report(e) }
  0
}

fn main() -> u8 {
  options = cli.read<Options>("murder", prints_help: false) catch e {
    return match e.reason {
      :help => print_help(e.help)
      // `cli` would leave out the range for a number that's too large for an Int.
      :invalid if e.name == "--questions" =>
        refuse("--questions must be {min_questions} to {max_questions}")
      else => cli.report(e)
    }
  }

  (number, case) = choose_case(options) else return refuse_questions(options.level)
  run(options, number, case) catch e { return report(e) }
  0
}
