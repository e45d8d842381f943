// Searches an innocent rehearsal of the evening for places to plant a slip. It only proposes them:
// a slip has other effects too, so each one has to be tried in a real run.
import ./bytecode { Bit, Cell, Instruction, Operand, Slip, mask }
import ./evening { Evening }
import ./events { Lead, Time }
import ./journal { Entry, Journal }
import ./pastime

// Flipping `act_bit` of what's written at `act` should flip `bit` of `thing` at the evening's end.
pub data Trail { thing: Cell, bit: Bit, act: Time, act_bit: Bit, interest: Int }

// The bits of a result that a poisoned bit could reach by each lead, and be traced back without a
// guess. That's so if the bit hangs on nothing that was read, or if flipping one bit that was read
// would flip it and leave it hanging on that bit alone.
data Ways { first: u8 = 0, second: u8 = 0, why: u8 = 0 }

// These bits come from `a`, and the rest from `b`.
inline fn shared_with(b: Operand, bits: u8) -> Ways {
  if b is :cell(_) { Ways { first: bits, second: ~bits } } else { Ways { first: bits, why: ~bits } }
}

// The bits of `a + b` whose carry no one lower bit of `a` could change.
fn steady_bits(a: u8, b: u8) -> u8 {
  var steady: u8 = 0xff
  for bit in 0..8 {
    flip = mask(Bit(bit))
    steady &= ~((a +% b) ^ ((a ^ flip) +% b)) | flip
  }

  steady
}

inline fn ways_back(instruction: Instruction, a: u8, b: u8) -> Ways {
  match instruction {
    :unary(_, _, :cell(_)) => Ways { first: 0xff }
    :binary(_, operation, _, operand) => match (operation, operand) {
      (:blend(stencil), _) => shared_with(operand, stencil)
      (:splice(places), _) => shared_with(operand, u8(0xff) <<% places)
      (:both, :cell(_)) => Ways { first: a & b, second: a & b, why: ~(a | b) }
      (:either, :cell(_)) => Ways { first: ~(a | b), second: ~(a | b), why: a & b }
      (:toggle | :add, :cell(_)) => Ways {}
      (:both, :constant(fixed)) => shared_with(operand, fixed)
      (:either, :constant(fixed)) => shared_with(operand, ~fixed)
      (:toggle, :constant(_)) => Ways { first: 0xff }
      (:add, :constant(fixed)) => Ways { first: steady_bits(a, fixed) }
    }
    :fetch(..) | :store(..) => Ways { second: 0xff }
    :branch(:has_bit(_), _, _, _) => Ways { first: 1, why: 0xfe }

    // A slip in a loop's counter could keep the evening from ending.
    :branch(:below(_), _, _, _) => Ways {}
    :unary(_, _, :constant(_)) | :jump(_) | :call(_) | :leave => Ways { why: 0xff }
  }
}

// All eight bits of a thing are followed at once. Byte n of this is for the thing's bit n. It has
// the one bit that has to be watched at this step, or it's 0 if that trail doesn't come this way.
type Watched = u64

const each_byte: u64 = 0x0101_0101_0101_0101

inline fn among(watched: Watched, bits: u8) -> Watched { watched & (each_byte * bits) }

inline fn rotated_right(watched: Watched, places: Bit) -> Watched {
  staying = among(watched, u8(0xff) <<% places)
  (staying >> places) | ((watched ^ staying) <<% (8 - places))
}

// Moves the watch from bits of the result to the bits that were read for them.
inline fn in_inputs(watched: Watched, instruction: Instruction) -> Watched {
  match instruction {
    :unary(_, :mirror, _) => watched.reverse_bits().swap_bytes()
    :unary(_, :rotate(places), _) | :binary(_, :splice(places), _, _) =>
      rotated_right(watched, places)
    :branch(:has_bit(bit), _, _, _) => watched <<% bit
    else => watched
  }
}

// Moves the watch to bit 0, which is a governor's result.
inline fn in_governor(watched: Watched) -> Watched {
  ((watched + each_byte * 0x7f) >> 7) & each_byte
}

// What a path has met so far. `witnesses` has a bit for each suspect.
data Sights { witnesses: u8 = 0, has_order: Bool = false, forks: Int = 0, repeats: Int = 0 }

// A good trail has many witnesses, many forks, an order that was obeyed, and few repeats.
fn Sights.interest(self) -> Int {
  2 * Int(@witnesses.count_ones()) + @forks + 3 * Int(@has_order) - 3 * @repeats
}

// What the search knows about one address.
data Site { witness: u8 = 0, is_on_path: Bool = false }

// The far end of a path that's long enough.
data Ending { act: Time, watched: Watched, interest: Int }

pub type Search { journal: read Journal, sites: List<Site>, endings: List<Ending> = [] }

pub fn Search.new(rehearsal: Evening) -> Search {
  var sites = List.filled(rehearsal.journal.program.code.size, Site {})
  for job in rehearsal.household.jobs {
    owner = job.owner else continue
    sites[job.routine.start..job.routine.end].fill(Site { witness: mask(Bit(Int(owner))) })
  }

  Search { journal: rehearsal.journal, sites }
}

// Adds this step to the path, and finds each way to go on for `left` more.
fn Search.walk(edit self, entry: Entry, watched: Watched, left: Size, before: Sights) {
  instruction = @journal.program.code[entry.address]
  site: Site = @sites[entry.address]
  sights = Sights {
    witnesses: before.witnesses | site.witness,
    has_order: before.has_order or instruction is :branch(..),
    forks: before.forks + Int(instruction is :binary(_, _, _, :cell(_)) | :fetch(..) | :store(..)),
    repeats: before.repeats + Int(site.is_on_path),
  }

  if left == 0 {
    if instruction is :unary(..) | :binary(..) | :fetch(..) | :store(..) {
      @endings.push(Ending { act: entry.time, watched, interest: sights.interest() })
    }

    return
  }

  ways = ways_back(instruction, entry.first_value, entry.second_value)
  @sites[entry.address].is_on_path = true
  @follow(entry, :first, in_inputs(among(watched, ways.first), instruction), left - 1, sights)
  @follow(entry, :second, in_inputs(among(watched, ways.second), instruction), left - 1, sights)
  @follow(entry, :why, in_governor(among(watched, ways.why)), left - 1, sights)
  @sites[entry.address] = site
}

inline fn Search.follow(
  edit self,
  entry: Entry,
  lead: Lead,
  watched: Watched,
  left: Size,
  sights: Sights,
) {
  if watched == 0 { return }

  source = @journal.entries[entry.link(lead) else return]
  if not source.is_session {
    @walk(source, watched, left, sights)
  } else if not is_dead_end(@journal, entry, lead, source, left) {
    time = @journal.event(entry.time).link(lead) else return
    @walk(@journal.entry_at(time), watched, left, sights)
  }
}

// A session's last tally leads to its rotation, and then to a sum of two cells, which has no way
// back.
fn is_dead_end(journal: Journal, reader: Entry, lead: Lead, source: Entry, left: Size) -> Bool {
  room = (journal.session_of(source) else return false).pastime.room
  cells = journal.cells(reader)
  read = if lead is :first { cells.first } else { cells.second }
  left >= 2 and not reader.is_session and lead is not :why and read == pastime.cell_of(room, :tally)
}

// Adds the trails to these bits of a thing, lowest bit first. Each has `length` steps, counting the
// act and the thing's last write.
pub fn Search.add_trails(edit self, edit trails: List<Trail>, thing: Cell, bits: u8, length: Int) {
  require length >= 1

  if bits == 0 { return }
  last_write = @journal.last_write(thing) else return
  @endings.clear()
  @walk(@journal.entry_at(last_write), among(0x8040_2010_0804_0201, bits), length - 1, Sights {})
  for bit in 0..8 {
    for Ending { act, watched, interest } in @endings {
      act_mask = u8.wrap(watched >> (8 * bit))
      if act_mask == 0 { continue }
      trails.push(Trail {
        thing,
        bit: Bit(bit),
        act,
        act_bit: Bit(act_mask.trailing_zeros()),
        interest,
      })
    }
  }
}

// The slip that flips a bit of what was written at this time.
pub fn slip_at(evening: Evening, time: Time, bit: Bit) -> Slip {
  journal = evening.journal
  Slip { address: journal.event(time).step.address, occasion: journal.occasion_at(time), bit }
}
