// Finds out which guests die in an evening.
import ./bytecode { Cell, Slip }
import ./cast
import ./fairness { is_casualty, kills_only, spares_everyone }
import ./household { Household }
import ./journal { Journal }
import ./semantics { Run }

// The guests who aren't what they were at six o'clock.
pub fn in_journal(journal: Journal) -> List<Cell> {
  claim every cell: Cell {
    result.has(cell) == is_casualty(journal.truth(), journal.size, cell)
  }

  cast.armchairs.filter(cell => journal.final_value(cell) != journal.initial_memory[cell])
}

// The guests who die in an evening with only these slips.
pub fn with_slips(household: Household, slips: [Slip]) -> List<Cell> {
  claim every run: Run {
    if household.is_played(run, slips) and result.is_empty() { spares_everyone(run) }
  }

  claim every run: Run {
    if household.is_played(run, slips) and result is [victim] { kills_only(run, victim) }
  }

  in_journal(Journal(household.program(), household.memory, slips, household.checkpoints))
}
