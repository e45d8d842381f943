// Deals a case: tries the plots of one household after another, until one makes a fair case.
import random
import ./fairness { is_fair }
import ./household { Length }
import ./mystery { Level, Mystery }
import ./plotting { Method, draft_plots }
import ./staging { stage_with_herrings }

// Most households have a plot that works.
const max_households = 1_000

// The same arguments always give the same case.
pub fn deal(number: u64, level: Level, length: Length) -> Mystery {
  claim is_fair(result) and result.questions == level.questions

  var rng = random.stream(number, Int(level))
  method = Method.all[rng.below(Method.all.size)]
  distance = rng.between(level.nearest, level.farthest)
  for _ in 0..max_households {
    for plot in take draft_plots(edit rng, length, method, distance) {
      if stage_with_herrings(edit rng, plot, level) is some(mystery) { return mystery }
    }
  }

  panic("no household had a fair case")
}

// The case that `deal` gives, but with this many questions, unless they're too few for its trail.
pub fn deal_with_questions(number: u64, level: Level, length: Length, questions: Size) -> Mystery? {
  spec wanted = Mystery { ..deal(number, level, length), questions }
  claim if result is some(mystery) { mystery == wanted } else { not wanted.is_solvable() }
  claim if questions == level.questions { result == deal(number, level, length) }

  // However few the questions, nobody is given a case that can't be won.
  claim if result is some(mystery) { is_fair(mystery) }

  usual = deal(number, level, length)
  if questions == usual.questions { return usual }
  mystery = Mystery { ..usual, questions }
  if mystery.is_solvable() { mystery } else { none }
}
