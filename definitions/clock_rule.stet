// The rule that every line of whole logs has to obey.

import ../events { EventId }
import ../whole/logs { Logs }

pub spec fn is_possible(logs: Logs) -> Bool {
  every id: EventId {
    if logs.has(id) { is_well_stamped(logs, id) }
  }
}

// The rule of vector clocks. An event counts itself, and knows just what its process knew before
// and what its message told it. That message comes from a send that hadn't heard of the receipt.
pub spec fn is_well_stamped(logs: Logs, id: EventId) -> Bool {
  logs.has(id) and has_real_send(logs, id) and every process: Text {
    logs.heard(id, process) == should_have_heard(logs, id, process)
  }
}

pub spec fn has_real_send(logs: Logs, id: EventId) -> Bool {
  send = logs.send_of(id) else return true
  logs.has(send) and logs.event(send).kind == :send and logs.heard(send, id.process) < id.number
}

pub spec fn should_have_heard(logs: Logs, id: EventId, process: Text) -> Int {
  require logs.has(id)

  previous = EventId { ..id, number: id.number - 1 }
  send = logs.send_of(id) else previous
  if process == id.process {
    id.number
  } else {
    max(logs.heard(previous, process), logs.heard(send, process))
  }
}
