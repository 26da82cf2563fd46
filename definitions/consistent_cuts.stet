// What it means for a cut of whole logs to be consistent, and to be the nearest that is.

import ../counters { Counters, at_most }
import ../events { EventId }
import ../whole/logs { Logs }

// The cut doesn't run past the end of any log.
pub spec fn fits(logs: Logs, cut: Counters) -> Bool {
  every process: Text { cut.get(process) <= logs.log(process).size }
}

// The cut stops one of the logs at this event, which is past that log's end.
pub spec fn stops_past_end(logs: Logs, cut: Counters, id: EventId) -> Bool {
  id.number == cut.get(id.process) and id.number > logs.log(id.process).size
}

pub spec fn includes(cut: Counters, id: EventId) -> Bool { id.number <= cut.get(id.process) }

// The cut never includes a receipt without its send. This says nothing about stamps.
pub spec fn is_consistent(logs: Logs, cut: Counters) -> Bool {
  fits(logs, cut) and every id: EventId {
    if includes(cut, id) and logs.send_of(id) is some(send) { includes(cut, send) }
  }
}

pub spec fn is_nearest_before(logs: Logs, cut: Counters, before: Counters) -> Bool {
  is_consistent(logs, before) and at_most(before, cut) and every other: Counters {
    if is_consistent(logs, other) and at_most(other, cut) { at_most(other, before) }
  }
}

pub spec fn is_nearest_after(logs: Logs, cut: Counters, after: Counters) -> Bool {
  is_consistent(logs, after) and at_most(cut, after) and every other: Counters {
    if is_consistent(logs, other) and at_most(cut, other) { at_most(after, other) }
  }
}
