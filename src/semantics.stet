// What it means to run a program, for the claims to refer to. None of this is built. Each function
// looks back from `now`, which is the number of instructions that have run so far.
part proofs/supposing

import ./builder { Program }
import ./bytecode { Address, Cell, Instruction, Memory, Operand, Slip }
import ./events { Event, Step }

// All that a run depends on.
pub spec data Run { code: List<Instruction>, entry: Address, memory: Memory, slips: List<Slip> }

pub spec fn Run.of(program: Program, memory: Memory, slips: [Slip]) -> Run {
  Run { code: program.code, entry: program.entry, memory, slips }
}

// Where the instruction that runs at this time is.
pub spec fn Run.address(self, now: Int) -> Int {
  opaque

  decreases (max(now, 0), 0)

  if now <= 0 { return @entry }
  match @instruction(now - 1) {
    :branch(test, cell, otherwise, _) if not test.holds(@held(cell, now - 1)) => otherwise
    :jump(destination) | :call(destination) => destination
    :leave => if @governor(now - 1) is some(call) { @end(call) else 0 } else { 0 }
    else => @address(now - 1) + 1
  }
}

pub spec fn Run.instruction(self, now: Int) -> Instruction {
  opaque

  decreases (max(now, 0), 1)

  @code.get(@address(now)) else :leave
}

// The slow backward scan for the write that's to blame for what a cell holds.
pub spec fn Run.last_write(self, cell: Cell, now: Int) -> Int? {
  opaque

  decreases max(now, 0)
  claim if result is some(time) { 0 <= time < now }

  if now <= 0 { return none }
  if @target(now - 1) == cell { now - 1 } else { @last_write(cell, now - 1) }
}

// What a cell holds just before this time.
pub spec fn Run.held(self, cell: Cell, now: Int) -> u8 {
  opaque

  decreases (max(now, 0), 0)

  if now <= 0 { return @memory[cell] }
  if @target(now - 1) == cell { @value(now - 1) } else { @held(cell, now - 1) }
}

pub spec fn cell_in(operand: Operand) -> Cell? {
  if operand is :cell(cell) { cell } else { none }
}

// The cells that the instruction reads.
pub spec fn Run.first_cell(self, now: Int) -> Cell? {
  match @instruction(now) {
    :unary(_, _, a) => cell_in(a)
    :binary(_, _, cell, _) | :fetch(_, _, cell) | :store(_, cell, _) | :branch(_, cell, _, _) =>
      cell
    :jump(_) | :call(_) | :leave => none
  }
}

pub spec fn Run.second_cell(self, now: Int) -> Cell? {
  match @instruction(now) {
    :binary(_, _, _, b) => cell_in(b)
    :fetch(_, base, index) => base +% @held(index, now)
    :store(_, _, source) => source
    else => none
  }
}

// The cell that it writes.
pub spec fn Run.target(self, now: Int) -> Cell? {
  opaque

  decreases (max(now, 0), 2)

  match @instruction(now) {
    :unary(cell, _, _) | :binary(cell, _, _, _) | :fetch(cell, _, _) => cell
    :store(base, index, _) => base +% @held(index, now)
    else => none
  }
}

pub spec fn Run.operand(self, operand: Operand, now: Int) -> u8 {
  decreases (max(now, 0), 1)

  match operand {
    :cell(cell) => @held(cell, now)
    :constant(value) => value
  }
}

// The result that it should have. A branch's is 1 if the test holds.
pub spec fn Run.honest_value(self, now: Int) -> u8 {
  opaque

  decreases (max(now, 0), 2)

  match @instruction(now) {
    :unary(_, operation, a) => operation.apply(@operand(a, now))
    :binary(_, operation, a, b) => operation.apply(@held(a, now), @operand(b, now))
    :fetch(_, base, index) => @held(base +% @held(index, now), now)
    :store(_, _, source) => @held(source, now)
    :branch(test, cell, _, _) => u8(test.holds(@held(cell, now)))
    :jump(_) | :call(_) | :leave => 0
  }
}

// The result that it does have. Only a write can slip.
pub spec fn Run.value(self, now: Int) -> u8 {
  opaque

  decreases (max(now, 0), 3)

  if @target(now) is none { return @honest_value(now) }
  @honest_value(now) ^ flips(@slips, @address(now), @occasions(@address(now), now))
}

pub spec fn Run.may_slip(self, address: Address) -> Bool {
  @code.get(address) is some(:unary(..) | :binary(..) | :fetch(..) | :store(..))
}

// How often the instruction at this address has run.
pub spec fn Run.occasions(self, address: Int, now: Int) -> Int {
  opaque

  decreases (max(now, 0), 0)

  if now <= 0 {
    0
  } else {
    @occasions(address, now - 1) + Int(@address(now - 1) == address)
  }
}

// Whether this slip happens at this time.
pub spec fn Run.commits(self, slip: Slip, now: Int) -> Bool {
  @address(now) == slip.address
    and @occasions(slip.address, now) == slip.occasion
    and @target(now) is not none
}

// The bits that these slips flip on one occasion.
pub spec fn flips(slips: [Slip], address: Int, occasion: Int) -> u8 {
  slip = slips.last() else return 0
  earlier = flips(slips[..slips.size - 1], address, occasion)
  is_due = slip.address == address and slip.occasion == occasion
  if is_due { earlier ^ bytecode.mask(slip.bit) } else { earlier }
}

// A branch governs what runs until its two ways meet again, and a call until it returns. This is
// that address, if the instruction is one of those.
pub spec fn Run.end(self, now: Int) -> Int? {
  opaque

  decreases (max(now, 0), 2)

  match @instruction(now) {
    :branch(_, _, _, join) => Int(join)
    :call(_) => @address(now) + 1
    else => none
  }
}

// The innermost branch or call that hasn't reached its end.
pub spec fn Run.governor(self, now: Int) -> Int? {
  opaque

  decreases (max(now, 0), 1)
  claim if result is some(time) { 0 <= time < now }

  if now <= 0 { return none }
  @in_charge(if @end(now - 1) is none { @governor(now - 1) } else { now - 1 }, @address(now))
}

// Who governs once control has come to this address. That's the opener, unless this is its end, and
// then it's up to whatever governed the opener.
pub spec fn Run.in_charge(self, opener: Int?, address: Int) -> Int? {
  opaque

  decreases (max(opener else -1, -1) + 1, 0)
  claim if result is some(time) { opener is some(latest) and 0 <= time <= latest }

  time = try opener
  if time < 0 { return none }
  if @end(time) == address { @in_charge(@governor(time), address) } else { time }
}

// Whether the run ends after this many instructions, as it does once the main routine leaves.
pub spec fn Run.lasts(self, size: Int) -> Bool {
  size >= 1 and @is_last(size - 1) and every now in 0..size - 1 { not @is_last(now) }
}

pub spec fn Run.is_last(self, now: Int) -> Bool {
  @instruction(now) is :leave and @governor(now) is none
}

// The write behind a read that's made at this time.
pub spec fn Run.source(self, read: Cell?, now: Int) -> Int? { @last_write(try read, now) }

// Whether one question leads from the instruction at `later` to the one at `time`.
pub spec fn Run.depends_on(self, later: Int, time: Int) -> Bool {
  @source(@first_cell(later), later) == time
    or @source(@second_cell(later), later) == time
    or @governor(later) == time
}

// Whether `origin` depends on the instruction at this time, directly or through others.
pub spec fn Run.is_in_slice(self, origin: Int, time: Int) -> Bool {
  opaque

  decreases origin - time

  time == origin or any later in time + 1..origin + 1 {
    @is_in_slice(origin, later) and @depends_on(later, time)
  }
}

// Whether a chain of at most this many links leads back from `origin` to this time.
pub spec fn Run.leads_back(self, origin: Int, time: Int, links: Int) -> Bool {
  opaque

  decreases origin - time

  if time == origin { return links >= 0 }
  any later in time + 1..origin + 1 {
    @depends_on(later, time) and @leads_back(origin, later, links - 1)
  }
}

// How many of the instructions from this time on are in the slice.
pub spec fn Run.slice_size(self, origin: Int, from: Int) -> Int {
  opaque

  decreases origin - from

  if from > origin {
    0
  } else {
    Int(@is_in_slice(origin, from)) + @slice_size(origin, from + 1)
  }
}

// Whether this is just what the instruction at this time did, whoever governed it.
pub spec fn Run.has_deed(self, now: Int, step: Step) -> Bool {
  step.address == @address(now)
    and step.first_cell == @first_cell(now)
    and step.second_cell == @second_cell(now)
    and step.target == @target(now)
    and step.value == @value(now)
}

pub spec fn Run.has_event(self, now: Int, event: Event) -> Bool {
  @has_deed(now, event.step)
    and event.step.governor == @governor(now)
    and event.first_source == @source(@first_cell(now), now)
    and event.second_source == @source(@second_cell(now), now)
}

// Whether this is what the real run would have been, if its write at `time` had left this byte. All
// before that is unchanged, and each later write slips just as the real run's would on that
// occasion.
pub spec fn Run.supposes(self, real: Run, time: Int, byte: u8) -> Bool {
  opaque

  self == Run { ..real, slips: @slips }
    and (every now in 0..time + 1 {
      @address(now) == real.address(now)
        and @target(now) == real.target(now)
        and @value(now) == if now == time { byte } else { real.value(now) }
    })
    and every now: Int {
      if now > time and @target(now) is not none {
        @value(now)
          == @honest_value(now) ^ flips(real.slips, @address(now), @occasions(@address(now), now))
      }
    }
}

// An instruction changes no cell but its target.
pub proof fn Run.holds_on(self, now: Int) {
  require now >= 0
  claim every cell: Cell {
    @held(cell, now + 1) == if @target(now) == cell { @value(now) } else { @held(cell, now) }
  }
}

// The blamed write did write the cell, nothing has written it since, and its value is still there.
pub proof fn blame_is_true(run: Run, cell: Cell, now: Int) {
  claim if run.last_write(cell, now) is some(time) {
    run.target(time) == cell and run.held(cell, now) == run.value(time)
  } else {
    run.held(cell, now) == run.memory[cell]
  }

  claim every later in (run.last_write(cell, now) else -1) + 1..now { run.target(later) != cell }

  if now > 0 { blame_is_true(run, cell, now - 1) }
}

// An instruction governs nothing unless it's a branch or a call that doesn't end at once.
pub proof fn governs_nothing(run: Run, time: Int, now: Int) {
  require run.end(time) is none or run.end(time) == run.address(time + 1)
  claim run.governor(now) != time
  decreases (max(now, 0), 1)

  if now > 0 {
    governs_nothing(run, time, now - 1)
    if run.end(now - 1) is none {
      hands_over_nothing(run, time, run.governor(now - 1), run.address(now))
    } else {
      hands_over_nothing(run, time, now - 1, run.address(now))
    }
  }
}

proof fn hands_over_nothing(run: Run, time: Int, opener: Int?, address: Int) {
  require run.end(time) is none or run.end(time) == run.address(time + 1)
  require opener != time or run.end(time) == address
  claim run.in_charge(opener, address) != time
  decreases (max(opener else -1, -1) + 1, 0)

  if opener is some(inner) and inner >= 0 and run.end(inner) == address {
    governs_nothing(run, time, inner)
    hands_over_nothing(run, time, run.governor(inner), address)
  }
}

// A governor is a branch or a call, and each one that has run since has reached its end.
pub proof fn governor_is_innermost(run: Run, now: Int) {
  claim if run.governor(now) is some(time) {
    run.end(time) is some(end) and end != run.address(now)
  }

  claim every later in (run.governor(now) else -1) + 1..now { has_ended(run, later, now) }
  decreases (max(now, 0), 1)

  if now > 0 {
    governor_is_innermost(run, now - 1)
    passes_over_the_ended(
      run,
      if run.end(now - 1) is none { run.governor(now - 1) } else { now - 1 },
      now,
    )
  }
}

// Whether all that the instruction at `time` governed, if anything, is over by now.
pub spec fn has_ended(run: Run, time: Int, now: Int) -> Bool {
  run.end(time) is none or any later in time + 1..now + 1 { run.end(time) == run.address(later) }
}

proof fn passes_over_the_ended(run: Run, opener: Int?, now: Int) {
  require if opener is some(time) { 0 <= time < now and run.end(time) is not none }
  require every later in (opener else -1) + 1..now { has_ended(run, later, now) }

  spec found = run.in_charge(opener, run.address(now))
  claim if found is some(time) { run.end(time) is some(end) and end != run.address(now) }
  claim every later in (found else -1) + 1..now { has_ended(run, later, now) }

  decreases (max(opener else -1, -1) + 1, 0)

  if opener is some(time) and run.end(time) == run.address(now) {
    governor_is_innermost(run, time)
    passes_over_the_ended(run, run.governor(time), now)
  }
}

// What a chain leads to is in the slice, and can be reached with more links to spare.
pub proof fn Run.follows_chain(self, origin: Int, time: Int, links: Int, more: Int) {
  require @leads_back(origin, time, links), links <= more
  claim time <= origin and @is_in_slice(origin, time) and @leads_back(origin, time, more)
  decreases origin - time

  prove every later in time + 1..origin + 1 {
    if @leads_back(origin, later, links - 1) {
      @is_in_slice(origin, later) and @leads_back(origin, later, more - 1)
    }
  } by {
    @follows_chain(origin, later, links - 1, more - 1)
  }
}

pub proof fn no_slip_is_due(slips: [Slip], address: Int, occasion: Int) {
  require every slip in slips { slip.address != address or slip.occasion != occasion }
  claim flips(slips, address, occasion) == 0

  if slips.size > 0 { no_slip_is_due(slips[..slips.size - 1], address, occasion) }
}

// A slip that has an address to itself gets just its own bit wrong.
pub proof fn Run.slips_alone(self, others: [Slip], slip: Slip, now: Int) {
  require @slips == others + [slip], @commits(slip, now)
  require every other in others { other.address != slip.address }
  claim @value(now) == @honest_value(now) ^ bytecode.mask(slip.bit)

  no_slip_is_due(others, slip.address, slip.occasion)
}
