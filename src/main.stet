// Murder of a Byte: opens the case that the command line asks for, and talks to the terminal.
import cli
import io
import ./command_line { Options }
import ./game { Game }
import ./mystery { Mystery }
import ./plain_machine
import ./story

// The game never runs the plain machine, whose trace of the longest evening takes 1.2 GB.
claim never uses plain_machine.run

// The end of the input is as good as "quit".
fn play(take current: Game) {
  var input = io.stdin()
  io.write_stdout("\n{current.introduction()}")
  while not current.is_over {
    io.write_stdout("\n{current.prompt()}")
    line = input.read_line().map(bytes => bytes.utf8_lossy()) else "quit"
    io.write_stdout("\n{current.respond(line)}")
  }
}

fn run(options: Options, number: u64, take case: Mystery) {
  opening = story.opening(case, "Case {number}, {options.level.name}")
  if options.watch {
    io.write_stdout("{opening}\n{story.demonstration(case)}")
  } else {
    io.write_stdout(opening)
    play(Game(case))
  }
}

// A reader that has gone away isn't worth a message.
fn report_io_error(e: io.Error) -> u8 {
  if e.reason is :closed { 141 } else { io.report(1, "murder: {e}") }
}

// If `cli` printed the help, a failed write would have a panic's exit code.
fn print_help(lines: [LogLine]) -> u8 {
  io.write_stdout(lines.map(line => "{line}\n").join("")) catch e { return report_io_error(e) }
  0
}

fn main() -> u8 {
  options = command_line.read() catch e {
    return if e.reason is :help { print_help(e.help) } else { cli.report(e) }
  }

  (number, case) = options.choose_case() catch e { return cli.report(e) }
  run(options, number, case) catch e { return report_io_error(e) }
  0
}
