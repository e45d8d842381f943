// Builds a household of routines at random. Every half hour the hall clock calls each suspect, who
// does a few chores with the household's things and then goes back to a long pastime.
import random { Rng }
import ./builder { Builder, Program, Routine }
import ./bytecode { Address, Binary, Bit, Cell, Instruction, Memory, Operand, Slip, cell_count }
import ./cast { Suspect }
import ./pastime
import ./semantics { Run }
import ./stirring { Checkpoints, LapSize, Stir }

const rounds = 12

// About how many instructions an evening has. The chores alone take some 1,500, and a pastime's two
// one-byte counters run out at just under 50 million.
pub type Length = Int where 2_000 <= it <= 49_000_000

// The hall clock's routines have no owner.
pub data Job { routine: Routine, owner: Suspect? }

pub type Household {
  code: Builder,
  main: Routine,
  pub readonly jobs: List<Job>,
  pub memory: Memory,            // as it is at six o'clock
  pub checkpoints: Checkpoints,  // at first, for the pastimes whose tallies the chores use
}

// A household that's still being built.
type Draft { code: Builder, jobs: List<Job> }

// Each chore writes one thing. An order is a decision that leaves the writing to others.
type Chore =
  | plain(Instruction)
  | decision(flag: Cell, bit: Bit, if_set: Instruction, if_clear: Instruction)
  | order(flag: Cell, bit: Bit, if_set: Routine, if_clear: Routine)

fn Draft.hire(edit self, owner: Suspect?, body: fn(edit Builder)) -> Routine {
  routine = @code.routine(body)
  @jobs.push(Job { routine, owner })
  routine
}

// A byte with four bits set.
fn stencil(edit rng: Rng) -> u8 {
  var bits: u8 = 0
  while bits.count_ones() < 4 { bits |= bytecode.mask(Bit(rng.below(8))) }
  bits
}

// Most chores take each bit of their result from just one place, so a poisoned bit leaves a trail.
fn Draft.invent_chore(edit self, edit rng: Rng, owner: Suspect, target: Cell) -> Chore {
  inputs = rng.sample(cast.things().filter(thing => thing != target), 2)
  a = inputs[0]
  b: Operand = :cell(if rng.below(10) == 0 { owner.own(:tally) } else { inputs[1] })
  places = Bit(rng.between(1, 7))
  bits = stencil(edit rng)
  mix = match rng.below(16) {
    0..=2 => Binary.blend(bits)
    3..=5 => :splice(places)
    6 | 7 => :both
    8 | 9 => :either
    10 => return :plain(:unary(target, :rotate(places), :cell(a)))
    11 => return :plain(:unary(target, :mirror, :cell(a)))
    12 => return :plain(:binary(target, :toggle, a, :constant(bits)))
    else => return @invent_decision(edit rng, owner, target, a, inputs[1])
  }

  :plain(:binary(target, mix, a, b))
}

// One bit of the flag decides whether some bits are set or cleared on their way to the target.
fn Draft.invent_decision(
  edit self,
  edit rng: Rng,
  owner: Suspect,
  target: Cell,
  source: Cell,
  flag: Cell,
) -> Chore {
  bits = stencil(edit rng)
  bit = Bit(rng.below(8))
  set: Instruction = :binary(target, :either, source, :constant(bits))
  clear: Instruction = :binary(target, :both, source, :constant(~bits))
  if rng.below(2) == 0 { return :decision(flag, bit, set, clear) }

  helpers = rng.sample(Suspect.all.filter(suspect => suspect != owner), 2)
  setter = @hire(helpers[0], (edit code) => code.write(set))
  clearer = @hire(helpers[1], (edit code) => code.write(clear))
  :order(flag, bit, setter, clearer)
}

fn add_chore(edit code: Builder, chore: Chore) {
  match chore {
    :plain(instruction) => code.write(instruction)
    :decision(flag, bit, if_set, if_clear) => code.choose(
      flag,
      :has_bit(bit),
      (edit arm, is_set) => {
        arm.write(if is_set { if_set } else { if_clear })
      },
    )
    :order(flag, bit, if_set, if_clear) => code.choose(flag, :has_bit(bit), (edit arm, is_set) => {
      arm.call(if is_set { if_set } else { if_clear })
    })
  }
}

fn uses_tally(chore: Chore, owner: Suspect) -> Bool {
  chore is :plain(:binary(_, _, _, :cell(cell))) and cell == owner.own(:tally)
}

// How many laps each pastime has, and how many strokes are in a lap.
fn pastime_shape(length: Length) -> (u8, LapSize) {
  // Every length fits the one-byte counters, and the strokes alone come within 1% of it, give or
  // take a stroke for each session.
  spec each_stroke = rounds * Suspect.all.size * pastime.stroke_length
  claim never panics
  claim result.0 >= 1
    and length * 99 / 100 - each_stroke < result.0 * result.1 * each_stroke <= length

  stroke_count = length / (rounds * Suspect.all.size * pastime.stroke_length)
  laps = stroke_count.ceil_div(255)
  (u8(laps), LapSize(stroke_count / laps))
}

pub fn Household.new(edit rng: Rng, length: Length) -> Household {
  var draft = Draft { code: Builder(), jobs: [] }, visits = List<Routine>()
  var tally_users = List<Suspect>()
  var suspects = Suspect.all.map(suspect => suspect), things = cast.things()
  rng.shuffle(edit suspects)
  rng.shuffle(edit things)
  (laps, lap_size) = pastime_shape(length)
  share = things.size / suspects.size
  for i, owner in suspects {
    chores =
      things[i * share..(i + 1) * share].map(thing => draft.invent_chore(edit rng, owner, thing))
    if chores.any(chore => uses_tally(chore, owner)) { tally_users.push(owner) }
    visits.push(draft.hire(owner, (edit code) => {
      for chore in chores { add_chore(edit code, chore) }
      code.pastime(owner.room(), laps, lap_size)
    }))
  }

  main = draft.hire(none, (edit code) => {
    code.repeat(cast.clock_hand, rounds, (edit round) => {
      for visit in visits { round.call(visit) }
    })
  })

  var memory: Memory = [0; cell_count]
  for edit byte in memory { byte = u8(rng.below(256)) }

  // Every run of this household will want these. The last round's pastimes come after all the
  // chores.
  var checkpoints = Checkpoints()
  checkpoints.reach_all(
    tally_users.map(owner => Stir.of(memory[owner.room()..])),
    lap_size,
    List.filled_by(rounds - 1, round => Size((round + 1) * laps * lap_size - 1)),
  )

  Household { code: draft.code, main, jobs: draft.jobs, memory, checkpoints }
}

// Gives a suspect one more thing to do, after everything else. Existing code keeps its addresses.
pub fn Household.add_last_errand(edit self, owner: Suspect, body: fn(edit Builder)) {
  errand = @code.routine(body)
  evening = @main
  @main = @code.routine((edit code) => {
    code.call(evening)
    code.call(errand)
  })

  @jobs.extend([Job { routine: errand, owner }, Job { routine: @main, owner: none }])
}

pub fn Household.program(self) -> Program { (copy @code).finish(@main) }

// Whether this is the run of its evening that has these slips.
pub spec fn Household.is_played(self, run: Run, slips: [Slip]) -> Bool {
  run == Run { code: @code.instructions(), entry: @main.start, memory: @memory, slips }
}

// Returns none for the hall clock.
pub fn Household.owner_of(self, address: Address) -> Suspect? {
  claim if result is some(suspect) { @is_duty_of(suspect, address) }

  job = @jobs.first_where(job => job.routine.start <= address < job.routine.end)
    else panic("every instruction is in a job")
  job.owner
}

// Whether the instruction at this address is in one of the suspect's routines.
pub spec fn Household.is_duty_of(self, suspect: Suspect, address: Int) -> Bool {
  any job in @jobs {
    job.owner == suspect and job.routine.start <= address < job.routine.end
  }
}
