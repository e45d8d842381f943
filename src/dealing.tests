import ./bytecode { Cell, Slip }
import ./cast { Suspect }
import ./casualties
import ./detective
import ./events { Time }
import ./inquiry { Inquiry }
import ./model
import ./mystery { Crime, Solution }
import ./trails

test "every case has one victim, and the detective finds the planted act" (
  number: u64,
  level: Level,
) {
  crime = deal(number, level, 2_000).crime
  expect casualties.in_journal(crime.evening.journal) == [crime.victim]

  var inquiry = Inquiry(crime.evening, crime.murder, level.questions)
  remarks = detective.investigate(edit inquiry, crime.evening, crime.cause)
  expect detective.guilty_position(remarks) is some(position)
    and inquiry.heard[position].time == crime.act
  expect level.nearest <= inquiry.heard.size - 1 <= level.farthest
}

// Runs the case's program on the slow model, and returns the cells of the guests that it changes.
fn model_casualties(crime: Crime, slips: [Slip]) -> List<Int> {
  (program, memory) = (crime.evening.journal.program, crime.evening.household.memory)
  moments = model.run(program.code, program.entry, memory, slips)
  [0x14, 0x15, 0x16, 0x17].filter(cell => {
    model.blamed_write(moments, moments.size, cell) is some(time)
      and moments[time].write != (cell, Int(memory[cell]))
  })
}

// The slip that the detective finds.
fn act_of(mystery: Mystery) -> Slip {
  bit = mystery.solve().remarks.last()?.bit else panic("the act is a write")
  trails.slip_at(mystery.crime.evening, mystery.crime.act, bit)
}

test "without the culprit's slip, the victim lives" (number: u64, level: Level) {
  mystery = deal(number, level, 2_000)
  Solution { inquiry, remarks } = mystery.solve()
  (crime, act) = (mystery.crime, act_of(mystery))
  expect model_casualties(crime, crime.herrings).is_empty()
  expect model_casualties(crime, crime.herrings + [act]) == [Int(crime.victim)]

  // Each red herring is met on the trail, and is a different person's.
  slipped = remarks
    .filter(remark => remark.stray_bits != 0)
    .filter_map(remark => inquiry.heard[remark.position].witness)
  expect Set.of(slipped + [crime.culprit]).size == level.herrings + 1
}

// In the first plots that these try, two herrings undo each other. One alone would save the victim
// in case 630, kill a guest in case 78, or have another guest die in case 19.
test "no red herring has a hand in the death" {
  mystery = deal(each(u64(630), 78, 19), :hard, 2_000)
  (crime, act) = (mystery.crime, act_of(mystery))
  for herring in crime.herrings {
    others = crime.herrings.filter(other => other != herring)
    expect model_casualties(crime, others + [act]) == [Int(crime.victim)]
    expect model_casualties(crime, [herring]).is_empty()
  }
}

test "a case takes any number of questions that's as long as its trail, and has the same solution" (
  number: u64,
  level: Level,
  drawn: u8,
) {
  usual = deal(number, level, 2_000).solve()
  needed = usual.remarks.size - 1
  for questions in [0, needed - 1, needed, Int(drawn)] {
    dealt = deal_with_questions(number, level, 2_000, questions)
    expect (dealt is none) == (questions < needed)
    Solution { inquiry, remarks } = dealt?.solve() else continue
    expect inquiry.heard == usual.inquiry.heard and remarks == usual.remarks
    expect inquiry.questions_left() == questions - needed
  }
}

test "anyone may be the culprit, and anyone the victim" {
  var culprits = Set<Suspect>(), victims = Set<Cell>()
  for number in 0..40 {
    crime = deal(u64(number), :easy, 2_000).crime
    culprits.add(crime.culprit)
    victims.add(crime.victim)
  }

  expect culprits.size == 8 and victims.size == 4
}

test "in a whole evening, only the culprit and the red herrings get anything wrong" {
  level = each(Level.all)
  crime = deal(1, level, 2_000).crime
  var wrong = List<Time>()
  for time in 0..crime.evening.journal.size {
    told = crime.evening.testimony(Time(time))
    if told.value != detective.honest_value(told) { wrong.push(told.time) }
  }

  expect wrong.size == level.herrings + 1 and wrong[0] == crime.act
}

// The culprit, the victim, the act, the fatal write and the size of its slice.
fn facts(number: u64, level: Level, length: Length) -> (Suspect, Cell, Time, Time, Size) {
  mystery = deal(number, level, length)
  Crime { culprit, victim, act, murder, .. } = mystery.crime
  (culprit, victim, act, murder, mystery.slice_size)
}

// These pin full-size cases as test/same_cases.sh does, but a change of wording leaves them alone.
test facts {
  1, :easy, 3_000_000    => (:cook, 0x14, 2_818_933, 3_006_860, 301_388)
  2, :normal, 3_000_000  => (:colonel, 0x16, 2_161_246, 3_006_955, 301_365)
  3, :hard, 3_000_000    => (:vicar, 0x14, 1_534_810, 3_006_980, 246_646)
  2, :easy, 49_000_000   => (:gardener, 0x14, 34_768_180, 49_084_482, 3_574_568)
  3, :normal, 49_000_000 => (:gardener, 0x14, 29_655_206, 49_084_466, 13_850_504)
  1, :hard, 49_000_000   => (:maid, 0x17, 18_406_706, 49_084_545, 4_914_988)
}

// A deal keeps its method and its distance, so none may be rare. If one household in ten works, the
// chance that 1,000 in a row don't is under 10^-45.
test "for every method and distance, at least one household in ten has a fair case" {
  set_time_limit(120s)
  (level, method, length) = (each(Level.all), each(Method.all), each(Length(2_000), 3_000_000))
  for distance in level.nearest..=level.farthest {
    var rng = random.new(1), found = 0, tried = 0
    while found < 10 {
      expect tried < 100
      plots = draft_plots(edit rng, length, method, distance)
      found += Int(plots.any(plot => stage_with_herrings(edit rng, plot, level) is not none))
      tried += 1
    }
  }
}

test "an evening of any length has a case" (number: u64, level: Level, length: Length) {
  set_time_limit(120s)
  size = deal(number, level, length).crime.evening.journal.size
  expect length * 98 / 100 <= size <= length * 101 / 100 + 2_000
}

// README.md gives these figures. The pastimes grow by 768 instructions at a time, so the lengths
// are those that overshoot most and least, at each end of the range.
test "a short evening runs about 550 to 1,700 instructions over" {
  (level, length) = (each(Level.all), each(Length(2_304), 3_071, 99_839, 99_840))
  excesses =
    List.filled_by(150, i => deal(u64(i), level, length).crime.evening.journal.size - length)
  expect excesses.all(excess => 500 <= excess <= 1_850)
  expect excesses.count(excess => 550 <= excess <= 1_700) >= 140
}
