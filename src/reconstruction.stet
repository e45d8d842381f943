// Acts the evening out again, with one write changed, to see what becomes of the guests.
import ./cast
import ./journal { Journal }
import ./trace { Time }

// How a guest ends the evening.
pub data Fate { value: u8, is_dead: Bool }

// How many instructions an evening took, and each guest's fate, in the order of `cast.guests`.
pub data Outcome { size: Size, fates: List<Fate> }

// What would have come of the evening if the write at this time had left this byte.
pub fn act_out(real: Journal, time: Time, byte: u8) -> Outcome {
  rerun = real.supposing(time, byte)
  fates = cast.armchairs.map(cell => {
    value = rerun.final_value(cell)
    Fate { value, is_dead: value != real.initial_memory[cell] }
  })

  Outcome { size: rerun.size, fates }
}
