// Hercule Pointer, the built-in detective. He follows the fatal bit from witness to witness, until
// he meets a result that doesn't follow from its inputs. He's given only what the player has: the
// coroner's finding and the testimony that has been heard.
import ./bytecode { Bit, Instruction, Operand, has_bit, mask }
import ./cast
import ./evening { Evening, Reading, Testimony }
import ./events { Lead }
import ./inquiry { Inquiry }

// The coroner's finding.
pub type Cause =
  | poisoned(Bit)  // The victim was due to be refreshed, and this bit of the value was wrong.
  | misplaced      // A book was stored past the end of the shelf.
  | misinformed    // Nothing should have been stored at all.

// The bit that takes a shelf mark past the end of the shelf.
pub const overrun_bit = Bit(cast.shelf_size.trailing_zeros())

// A bit of one of the values that a witness read.
pub data Carrier { lead: Lead, bit: Bit }

pub type Finding =
  | guilty            // The bit doesn't follow from what the witness read.
  | carried(Carrier)  // It hangs on one bit that the witness read.
  | ordered           // It hangs on nothing that they read, so on whatever made them act.
  | unclear           // It hangs on several bits.

// What he makes of one testimony. `bit` is the fatal bit of its result, if the result matters, and
// `stray_bits` are any others that are wrong.
pub data Remark { position: Size, bit: Bit?, finding: Finding, stray_bits: u8 = 0 }

// The result that the witness should have had. A branch's is its bit 0.
pub fn honest_value(told: Testimony) -> u8 {
  (a, b) = inputs(told)
  result_of(told.instruction, a, b)
}

// What the witness read, with 0 for a read that the instruction doesn't make.
fn inputs(told: Testimony) -> (u8, u8) {
  match told.instruction {
    :binary(_, _, _, :cell(_)) | :fetch(..) | :store(..) =>
      (value_read(told.first), value_read(told.second))
    :unary(_, _, :cell(_)) | :binary(..) | :branch(..) => (value_read(told.first), 0)
    :unary(..) | :jump(_) | :call(_) | :leave => (0, 0)
  }
}

inline fn result_of(instruction: Instruction, first: u8, second: u8) -> u8 {
  match instruction {
    :unary(_, operation, a) => operation.apply(operand_value(a, first))
    :binary(_, operation, _, b) => operation.apply(first, operand_value(b, second))
    :fetch(..) | :store(..) => second
    :branch(test, _, _, _) => u8(test.holds(first))
    :jump(_) | :call(_) | :leave => 0
  }
}

fn value_read(reading: Reading?) -> u8 {
  reading?.value else panic("the instruction reads this cell")
}

fn operand_value(operand: Operand, read: u8) -> u8 {
  if operand is :constant(value) { value } else { read }
}

fn examine(heard: [Testimony], position: Size, bit: Bit) -> Remark {
  told = heard[position]
  (a, b) = inputs(told)
  honest = result_of(told.instruction, a, b)
  wrong_bits = told.value ^ honest

  // The bits that were read, any one of which would have changed this bit of the result. Those of
  // the second value are in the high byte.
  var carriers: u16 = 0
  for input_bit in 0..16 {
    flip = u16(1) << input_bit
    other = result_of(told.instruction, a ^ u8.wrap(flip), b ^ u8(flip >> 8))
    carriers |= u16(has_bit(honest ^ other, bit)) << input_bit
  }

  finding: Finding = if has_bit(wrong_bits, bit) {
    :guilty
  } else if carriers == 0 {
    :ordered
  } else if carriers.is_power_of_two() {
    lead: Lead = if carriers < 256 { :first } else { :second }
    :carried(Carrier { lead, bit: Bit(carriers.trailing_zeros() % 8) })
  } else {
    :unclear
  }

  Remark {
    position,
    bit: if told.target is none { none } else { bit },
    finding,
    stray_bits: wrong_bits & ~mask(bit),
  }
}

fn opening_remark(heard: [Testimony], cause: Cause) -> Remark {
  match cause {
    :poisoned(bit) => examine(heard, 0, bit)
    :misplaced => Remark {
      position: 0,
      bit: none,
      finding: :carried(Carrier { lead: :first, bit: overrun_bit }),
    }
    :misinformed => Remark { position: 0, bit: none, finding: :ordered }
  }
}

// The lead to follow next, and the bit to watch there.
pub fn Remark.next_lead(self) -> Carrier? {
  match @finding {
    :carried(carrier) => carrier
    :ordered => Carrier { lead: :why, bit: 0 }
    :guilty | :unclear => none
  }
}

// Whether he has remarked only on what has been heard.
pub spec fn are_about(remarks: [Remark], heard: [Testimony]) -> Bool {
  remarks.size > 0 and every remark in remarks { remark.position < heard.size }
}

// Follows the trail from the fatal write as far as it has been heard, with a remark for each step.
pub fn review(heard: [Testimony], cause: Cause) -> List<Remark> {
  claim if heard.size > 0 { are_about(result, heard) }

  var remarks: List<Remark> = [opening_remark(heard, cause)]
  read_on(edit remarks, heard)
  remarks
}

// Adds a remark for each further step of the trail that has been heard.
fn read_on(edit remarks: List<Remark>, heard: [Testimony]) {
  claim if are_about(old remarks, heard) { are_about(remarks, heard) }

  loop {
    last = remarks[remarks.size - 1]
    next = last.next_lead() else return
    time = heard[last.position].link(next.lead) else return
    position = heard.find_where(told => told.time == time) else return
    remarks.push(examine(heard, position, next.bit))
  }
}

// Asks questions by the player's rules until he has the culprit or can't go on.
pub fn investigate(edit inquiry: Inquiry, evening: Evening, cause: Cause) -> List<Remark> {
  spec truth = evening.journal.truth()
  spec start = (old inquiry.heard)[0].time
  proved require inquiry.follows(truth, start)
  claim inquiry.follows(truth, start) and inquiry.allowed == old inquiry.allowed
  claim are_about(result, inquiry.heard)

  var remarks = review(inquiry.heard, cause)
  loop {
    last = remarks[remarks.size - 1]
    next = last.next_lead() else return remarks
    if inquiry.ask(evening, last.position, next.lead) is not :told(_) { return remarks }
    read_on(edit remarks, inquiry.heard)
  }
}

// The testimony in which the remarks find the guilty act.
pub fn guilty_position(remarks: [Remark]) -> Size? {
  last = try remarks.last()
  if last.finding is :guilty { last.position } else { none }
}
