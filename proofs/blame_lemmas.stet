// Why the lines that the check of whole logs finds are fair ones to name.

import ../counters { Counters }
import ../definitions/chains { is_chain }
import ../definitions/clock_rule { is_well_stamped }
import ../definitions/fair_blame {
  goes_back_to, has_no_contradiction, has_sound_causes, holds_causes, is_faithful_receipt, is_sound,
}
import ../events { EventId }
import ../whole/logs { Logs }

pub proof fn chain_is_sound(
  logs: Logs,
  cut: Counters,
  events: [EventId],
  first: EventId,
  last: EventId,
) {
  require is_sound(logs, cut) and is_chain(logs, events, first, last)
  require holds_causes(logs, cut, last) or last.number <= cut.get(last.process)
  claim is_well_stamped(logs, first)
  decreases events.size

  previous = events[events.size - 2]
  if events.size > 2 {
    chain_is_sound(logs, cut, events[..events.size - 1], first, previous)
  }
}

pub proof fn shows_sound_causes(logs: Logs, cut: Counters, id: EventId) {
  require is_sound(logs, cut) and holds_causes(logs, cut, id)
  claim has_sound_causes(logs, id)
}

pub proof fn shows_going_back(logs: Logs, id: EventId, later: EventId) {
  require logs.has(later) and later.process == id.process
  require logs.heard(later, id.process) <= id.number < later.number
  claim goes_back_to(logs, id)
}

// If a faithful receipt looks wrong, its message isn't in the place that it names. Nor is it before
// that place, since those lines are in order. So it's after it.
pub proof fn faithful_is_misled(logs: Logs, id: EventId) {
  require not is_well_stamped(logs, id)
  require has_no_contradiction(logs) or has_sound_causes(logs, id)
  claim if is_faithful_receipt(logs, id) {
    logs.send_of(id) is some(send) and goes_back_to(logs, send)
  }
}
