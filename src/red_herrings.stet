// Picks the innocent slips that go along a trail, and checks that they have no hand in the death.
import random { Rng }
import ./bytecode { Bit, Cell, Slip }
import ./cast { Suspect }
import ./casualties
import ./fairness { acts_alone, are_some_of }
import ./mystery { Crime, Solution }
import ./plotting { Plot }
import ./semantics { Run }
import ./trails

// Picks slips for innocent witnesses on the trail, one each, in bits other than the fatal one.
pub fn pick(edit rng: Rng, crime: Crime, solution: Solution, count: Size) -> List<Slip>? {
  Solution { inquiry, remarks } = solution
  var herrings = List<Slip>(), has_slipped = [false; Suspect.all.size]
  has_slipped[Int(crime.culprit)] = true
  for remark in rng.sample(remarks[1..], remarks.size) {
    if herrings.size == count { break }
    told = inquiry.heard[remark.position]
    (some(fatal_bit), some(witness)) = (remark.bit, told.witness) else continue
    if has_slipped[Int(witness)] { continue }
    has_slipped[Int(witness)] = true
    herrings.push(
      trails.slip_at(crime.evening, told.time, Bit((fatal_bit + rng.between(1, 7)) % 8))
    )
  }

  if herrings.size == count { herrings } else { none }
}

// Each way to keep some of these slips, from none of them to all.
fn selections(slips: [Slip]) -> List<List<Slip>> {
  claim every kept: List<Slip> {
    if are_some_of(kept, slips) { result.has(kept) }
  }

  last = slips.last() else return [[]]
  without_last = selections(slips[..slips.size - 1])
  without_last + without_last.map(kept => kept + [last])
}

// Whether the act alone settles who dies. One herring may undo another, so it isn't enough to try
// them all together.
pub fn are_harmless(herrings: [Slip], plot: Plot, victim: Cell) -> Bool {
  claim every run: Run {
    if result and plot.household.is_played(run, herrings + [plot.act]) {
      acts_alone(run, herrings, plot.act, victim)
    }
  }

  for kept in selections(herrings) {
    if not casualties.with_slips(plot.household, kept).is_empty() { return false }
    if casualties.with_slips(plot.household, kept + [plot.act]) != [victim] { return false }
  }

  true
}
