// Which cuts of partial logs may be asked about, and what the cuts before and after one hold.

import ../counters { Counters }
import ../events { EventId }
import ../partial/partial_logs { PartialLogs }
import ./partial_rules { has_heard_of }

pub spec fn is_inside(logs: PartialLogs, cut: Counters, id: EventId) -> Bool {
  logs.has(id) and id.number <= cut.get(id.process)
}

// The cut holds all that the line has heard of.
pub spec fn holds_stamp(logs: PartialLogs, cut: Counters, id: EventId) -> Bool {
  every process: Text { logs.heard(id, process) <= cut.get(process) }
}

// The line has heard of nothing outside the cut.
pub spec fn is_early(logs: PartialLogs, cut: Counters, id: EventId) -> Bool {
  logs.has(id) and holds_stamp(logs, cut, id)
}

// The cut stops each process at 0, or at an event that a line inside it has heard of.
pub spec fn is_allowed(logs: PartialLogs, cut: Counters) -> Bool {
  every process: Text {
    cut.get(process) == 0 or any id: EventId {
      is_inside(logs, cut, id) and cut.get(process) <= logs.heard(id, process)
    }
  }
}

// The cut stops a process at this event, which no line inside it has heard of.
pub spec fn stops_unheard(logs: PartialLogs, cut: Counters, event: EventId) -> Bool {
  1 <= event.number == cut.get(event.process) and not logs.has(event) and every id: EventId {
    if is_inside(logs, cut, id) { not has_heard_of(logs, id, event) }
  }
}

// It holds just what the lines inside the cut have heard of.
pub spec fn is_cut_after(logs: PartialLogs, cut: Counters, after: Counters) -> Bool {
  (every id: EventId {
    if is_inside(logs, cut, id) { holds_stamp(logs, after, id) }
  })
    and every process: Text {
      after.get(process) == 0 or any id: EventId {
        is_inside(logs, cut, id) and logs.heard(id, process) == after.get(process)
      }
    }
}

// It holds just what's been heard of by the lines that have heard of nothing outside the cut.
pub spec fn is_cut_before(logs: PartialLogs, cut: Counters, before: Counters) -> Bool {
  (every id: EventId {
    if is_early(logs, cut, id) { holds_stamp(logs, before, id) }
  })
    and every process: Text {
      before.get(process) == 0 or any id: EventId {
        is_early(logs, cut, id) and logs.heard(id, process) == before.get(process)
      }
    }
}

pub spec fn has_each_send(logs: PartialLogs, cut: Counters) -> Bool {
  every id: EventId {
    if is_inside(logs, cut, id) and logs.send_of(id) is some(send) {
      send.number <= cut.get(send.process)
    }
  }
}
