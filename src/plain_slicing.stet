// The plain way to find a dynamic backward slice, which src/extent.stet is tested against.
import ./events { Event, Time }
import ./plain_trace { Trace }

// Returns a flag for each event up to `origin`, which is true if `origin` depends on it, directly
// or through others. Links only point backwards, so one sweep finds them all.
pub fn backward_slice(trace: Trace, origin: Time) -> List<Bool> {
  require origin < trace.events.size
  claim result.size == Int(origin) + 1 and result[origin]

  // Nothing is missing.
  claim every later in 0..=Int(origin) {
    every time in 0..later {
      if result[later] and depends_on(trace.events[later], time) { result[time] }
    }
  }

  // Nothing is there without a reason.
  claim every time in 0..Int(origin) {
    if result[time] { is_needed(trace.events, result, time) }
  }

  var marks = List.filled(Int(origin) + 1, false)
  marks[origin] = true
  for now in reverse 0..marks.size {
    if not marks[now] { continue }
    event = trace.events[now]
    if event.first_source is some(time) { marks[time] = true }
    if event.second_source is some(time) { marks[time] = true }
    if event.step.governor is some(time) { marks[time] = true }
  }

  marks
}

pub spec fn depends_on(event: Event, time: Int) -> Bool {
  (event.first_source is some(first) and first == time)
    or (event.second_source is some(second) and second == time)
    or (event.step.governor is some(governor) and governor == time)
}

// Whether a later event that's marked depends on the one at `time`.
spec fn is_needed(events: [Event], marks: [Bool], time: Int) -> Bool {
  any later in max(time + 1, 0)..min(marks.size, events.size) {
    marks[later] and depends_on(events[later], time)
  }
}
