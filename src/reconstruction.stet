// Reconstructs the evening, with one write changed, to see what becomes of the guests.
import ./cast
import ./evening { Testimony }
import ./events { Time }
import ./journal { Journal }
import ./semantics { Run }

// How a guest ends the evening.
pub data Fate { value: u8, is_dead: Bool }

// How many instructions an evening took, and each guest's fate, in the order of `cast.guests`.
pub data Outcome { size: Size, fates: List<Fate> }

// Whether the run ends after just this many instructions, and leaves the guests like this.
spec fn Outcome.is_true_of(self, run: Run) -> Bool {
  run.lasts(@size) and @fates.size == cast.armchairs.size and every guest, cell in cast.armchairs {
    @fates[guest].value == run.held(cell, @size)
      and @fates[guest].is_dead == (run.held(cell, @size) != run.memory[cell])
  }
}

// Whether this is how the real run would have ended, had its write at this time left this byte.
pub spec fn Outcome.follows_from(self, real: Run, time: Time, byte: u8) -> Bool {
  opaque

  any run: Run { run.supposes(real, time, byte) and @is_true_of(run) }
}

// What would have come of the evening if the write at this time had left this byte.
pub fn reconstruct(real: Journal, time: Time, byte: u8) -> Outcome {
  // A reconstruction never lies.
  claim if real.truth().target(time) is not none { result.follows_from(real.truth(), time, byte) }

  rerun = real.supposing(time, byte)
  fates = cast.armchairs.map(cell => {
    value = rerun.final_value(cell)
    Fate { value, is_dead: value != real.initial_memory[cell] }
  })

  Outcome { size: rerun.size, fates }
}

// `time` is that of the write which was supposed to have left `byte`.
pub data Reconstruction { time: Time, byte: u8, outcome: Outcome }

const allowed = 3

// The reconstructions that the player has paid for, oldest first.
pub type Reconstructions { pub readonly paid: List<Reconstruction> }
  // There are never more than three, and none is paid for twice.
  claim @paid.size <= 3
  claim every i, seen in @paid {
    every earlier in @paid[..i] { earlier.time != seen.time or earlier.byte != seen.byte }
  }

pub spec fn Reconstructions.are_true_of(self, real: Run) -> Bool {
  every seen in @paid { seen.outcome.follows_from(real, seen.time, seen.byte) }
}

pub spec fn Reconstructions.outcome_of(self, time: Time, byte: u8) -> Outcome? {
  (try @paid.first_where(seen => seen.time == time and seen.byte == byte)).outcome
}

pub type Answer =
  | reconstructed(Outcome)
  | seen_before(Outcome)
  | wrote_nothing
  | as_it_happened
  | none_left

pub fn Reconstructions.new() -> Reconstructions { Reconstructions { paid: [] } }

pub fn Reconstructions.left(self) -> Int { allowed - @paid.size }

// Supposes that this witness had left this byte. Only a new reconstruction costs anything.
pub fn Reconstructions.suppose(edit self, real: Journal, told: Testimony, byte: u8) -> Answer {
  claim if told.is_true_of(real.truth()) and (old self).are_true_of(real.truth()) {
    @are_true_of(real.truth())
  }

  if told.target is none { return :wrote_nothing }
  if told.value == byte { return :as_it_happened }
  if @paid.first_where(seen => seen.time == told.time and seen.byte == byte) is some(seen) {
    return :seen_before(seen.outcome)
  }

  if @left() == 0 { return :none_left }

  outcome = reconstruct(real, told.time, byte)
  @paid.push(Reconstruction { time: told.time, byte, outcome })
  :reconstructed(outcome)
}
