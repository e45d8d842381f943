// A case: its level, what really happened, and whether the detective can solve it.
import ./bytecode { Cell, Slip }
import ./cast { Suspect }
import ./detective { Cause, Remark }
import ./evening { Evening }
import ./events { Time }
import ./inquiry { Inquiry }
import ./semantics { Run }

// The fatal bit's trail is from `nearest` to `farthest` questions long, though other leads may
// reach the culprit sooner. An easy case has enough questions to take a hint at every step.
pub table Level | questions: Size | nearest: Size | farthest: Size | herrings: Size {
  easy          | 13              | 4             | 6              | 0
  normal        | 14              | 8             | 11             | 1
  hard          | 19              | 14            | 18             | 3
}

// What really happened.
pub data Crime {
  evening: Evening,
  cause: Cause,
  victim: Cell,
  murder: Time,  // the fatal write
  act: Time,     // the culprit's slip
  culprit: Suspect,
  herrings: List<Slip>,  // harmless slips, by other witnesses on the trail
}

// The run that its evening is a record of.
pub spec fn Crime.truth(self) -> Run { @evening.journal.truth() }

// A crime, as it's put to the player.
pub data Mystery { crime: Crime, questions: Size, slice_size: Size }

// What comes of an accusation.
pub type Verdict = proved | lucky_guess | wrong

// What the detective heard, and what he made of it.
pub data Solution { inquiry: Inquiry, remarks: List<Remark> }

pub fn Mystery.open_inquiry(self) -> Inquiry { Inquiry(@crime.evening, @crime.murder, @questions) }

// The detective's work on the case.
pub fn Mystery.solve(self) -> Solution { @crime.investigate(@questions) }

fn Crime.investigate(self, questions: Size) -> Solution {
  claim result.inquiry.follows(@truth(), @murder) and result.inquiry.allowed == questions
  claim detective.are_about(result.remarks, result.inquiry.heard)

  var inquiry = Inquiry(@evening, @murder, questions)
  remarks = detective.investigate(edit inquiry, @evening, @cause)
  Solution { inquiry, remarks }
}

// The detective's work, if he names the culprit and the act within this many questions.
pub fn Crime.solution_within(self, questions: Size) -> Solution? {
  claim if result is not none { @truth().leads_back(@murder, @act, questions) }

  // He pays for each link that he follows, so all that he hears is within reach.
  solution = @investigate(questions)
  prove every asked, told in solution.inquiry.heard {
    @truth().leads_back(@murder, told.time, questions)
  } by {
    @truth().follows_chain(@murder, told.time, asked, questions)
  }

  guilty = solution.inquiry.heard[try detective.guilty_position(solution.remarks)]
  if guilty.time == @act and guilty.witness == @culprit { solution } else { none }
}

pub fn Mystery.is_solvable(self) -> Bool { @crime.solution_within(@questions) is not none }
