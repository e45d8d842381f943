// Murder of a Byte: reads the command line, deals a case, and talks to the terminal.
import cli
import io
import ./game { Game }
import ./household { Length }
import ./machine
import ./mystery { Level }
import ./story

// The game never runs the plain machine, whose trace of the longest evening takes 1.2 GB.
claim never uses machine.run

// Murder of a Byte, a whodunnit for people who enjoy debugging.
data Options {
  number: u64?,                      // which case to open, or else one at random
  level: Level = :normal,            // how long the trail is
  instructions: Length = 3_000_000,  // about how long the evening is
  watch: Bool,                       // watch the detective solve the case
}

Options is cli.Cli { number as "--case N", level as "--level" }

// The end of the input is as good as "quit".
fn play(take current: Game) {
  var input = io.stdin()
  io.write_stdout("\n{current.introduction()}")
  while not current.is_over {
    io.write_stdout("\n{current.prompt()}")
    line = input.read_line().map(bytes => bytes.utf8_lossy()) else "quit"
    io.write_stdout("\n{current.respond(line)}")
  }
}

// Enough for a hard case's demonstration.
const usual_page_size = 12_000

fn run(options: Options) {
  number = options.number else u64(Random.below(1_000_000))
  case = mystery.deal(number, options.level, options.instructions)
  var page = ""
  page.reserve(usual_page_size)
  story.add_opening(edit page, case, "Case {number}, {options.level.name}")
  if options.watch {
    page.add("\n")
    story.add_demonstration(edit page, case)
  }

  io.write_stdout(page)
  if not options.watch { play(Game(case)) }
}

fn report(e: io.Error) -> u8 {
  if e.reason is :closed { 141 } else { io.report(1, "murder: {e}") }
}

// If `cli` printed the help, a failed write would have a panic's exit code.
fn print_help(lines: [LogLine]) -> u8 {
  io.write_stdout(lines.map(line => "{line}\n").join("")) catch e { return report(e) }
  0
}

fn main() -> u8 {
  options = cli.read<Options>("murder", prints_help: false) catch e {
    return if e.reason is :help { print_help(e.help) } else { cli.report(e) }
  }

  run(options) catch e { return report(e) }
  0
}
