// The plain record of a run, with an event stored for each instruction. The game keeps a journal in
// its place.
import ./bytecode { Cell, cell_count }
import ./events { Event, Step, Time }

pub type Trace {
  pub readonly initial_memory: [u8; cell_count],
  pub readonly events: List<Event>,
  last_writes: [Time?; cell_count],
}
  // The write that's blamed for a value is the one that a backward scan would find.
  claim every now in 0..@events.size {
    is_blamed(@events, now, @events[now].step.first_cell, @events[now].first_source)
      and is_blamed(@events, now, @events[now].step.second_cell, @events[now].second_source)
  }
  claim every now, event in @events {
    if event.step.governor is some(time) { time < now }
  }
  claim every cell in 0..cell_count {
    is_last_write(@events, @events.size, cell, @last_writes[cell])
  }

// Going back from just before `now`, `found` is the first write to the cell that turns up.
pub spec fn is_last_write(events: [Event], now: Int, cell: Int, found: Time?) -> Bool {
  match found {
    some(time) => time < now
      and writes(events, time, cell)
      and every later in Int(time) + 1..now { not writes(events, later, cell) }
    none => every earlier in 0..now { not writes(events, earlier, cell) }
  }
}

spec fn writes(events: [Event], time: Int, cell: Int) -> Bool {
  0 <= time < events.size and events[time].step.target is some(target) and target == cell
}

pub spec fn is_blamed(events: [Event], now: Int, read: Cell?, source: Time?) -> Bool {
  if read is some(cell) { is_last_write(events, now, cell, source) } else { source is none }
}

pub fn Trace.new(initial_memory: [u8; cell_count]) -> Trace {
  Trace { initial_memory, events: [], last_writes: [none; cell_count] }
}

// The time that the next event will have.
pub fn Trace.now(self) -> Time { Time(@events.size) }

pub inline fn Trace.record(edit self, step: Step) {
  require if step.governor is some(time) { time < @events.size }
  claim @events.size == old @events.size + 1
  claim @events[..@events.size - 1] == old @events and @events[@events.size - 1].step == step

  now = @now()
  first_source = if step.first_cell is some(cell) { @last_writes[cell] } else { none }
  second_source = if step.second_cell is some(cell) { @last_writes[cell] } else { none }
  @events.push(Event { step, first_source, second_source })
  if step.target is some(cell) { @last_writes[cell] = now }
}

pub fn Trace.last_write(self, cell: Cell) -> Time? {
  claim is_last_write(@events, @events.size, cell, result)

  @last_writes[cell]
}

// What a cell held once `source` had written it. Events don't store the values that they read.
pub fn Trace.value_from(self, cell: Cell, source: Time?) -> u8 {
  if source is some(time) { @events[time].step.value } else { @initial_memory[cell] }
}

pub fn Trace.final_value(self, cell: Cell) -> u8 { @value_from(cell, @last_write(cell)) }
