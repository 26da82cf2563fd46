// What it means for a chain of local steps and messages to link two events.

import ../events { EventId }
import ../whole/logs { Logs }

// One local step, or one message.
pub spec fn is_link(logs: Logs, first: EventId, second: EventId) -> Bool {
  is_step = first.process == second.process and first.number + 1 == second.number
  logs.has(first) and logs.has(second) and (is_step or logs.send_of(second) == first)
}

pub spec fn is_chain(logs: Logs, events: [EventId], first: EventId, last: EventId) -> Bool {
  events.size >= 2
    and events[0] == first
    and events[events.size - 1] == last
    and every i in 1..events.size { is_link(logs, events[i - 1], events[i]) }
}

pub spec data Chain { events: List<EventId> }

pub spec fn is_linked(logs: Logs, first: EventId, last: EventId) -> Bool {
  opaque

  any chain: Chain { is_chain(logs, chain.events, first, last) }
}

// The second event has heard all that the first has, and the first hasn't heard of the second.
pub spec fn is_stamped_before(logs: Logs, first: EventId, second: EventId) -> Bool {
  logs.heard(first, second.process) < second.number
    and every process: Text { logs.heard(first, process) <= logs.heard(second, process) }
}
