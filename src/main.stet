// Murder of a Byte: reads the command line, deals a case, and talks to the terminal.
import cli
import ./household { Length }
import ./mystery { Level }
import ./story

// Murder of a Byte, a whodunnit for people who enjoy debugging.
data Options {
  number: u64?,  // which case to open, or else one at random
  level: Level = :normal,
  instructions: Length = 3_000_000,  // about how long the evening is
}

Options is cli.Cli { number as "--case N", level as "--level" }

fn main() -> u8 {
  options = cli.read<Options>("murder") catch e { return cli.report(e) }
  number = options.number else u64(Random.below(1_000_000))
  case = mystery.deal(number, options.level, options.instructions)
  Console.print(story.opening(case, "Case {number}, {options.level.name}"))
  Console.print(story.demonstration(case))
  0
}
