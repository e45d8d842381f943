// What one executed instruction did, and its links to the earlier ones that it depended on. Both
// the journal and the plain trace tell a run as these events.
import ./bytecode { Address, Cell }

// A Time stops short of u32's limit, so that a `Time?` takes no more room than a u32.
pub const max_events = (1 << 32) - 1

// How many instructions ran before this one.
pub type Time = u32 where it < max_events

// What the machine saw an instruction do.
pub data Step {
  address: Address,
  first_cell: Cell? = none,  // the cells that it read
  second_cell: Cell? = none,
  target: Cell? = none,    // the cell that it wrote
  value: u8 = 0,           // what it wrote, or for a branch, 1 if the test held
  governor: Time? = none,  // the branch or the call that it ran because of
}

// A step, and the writes that it read. A source is none if the cell hadn't been written yet.
// This takes 24 bytes.
pub data Event { step: Step, first_source: Time?, second_source: Time? }

// The ways back from an event: to the write behind each read, and to its governor.
pub type Lead = first | second | why

pub inline fn Event.link(self, lead: Lead) -> Time? {
  match lead {
    :first => @first_source
    :second => @second_source
    :why => @step.governor
  }
}
