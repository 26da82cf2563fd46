// What it means for the right event and fault to be named in whole logs.

import ../counters { Counters }
import ../events { EventId, Fault, Impossible }
import ../whole/logs { Logs }
import ./clock_rule { has_real_send, is_well_stamped, should_have_heard }

// The line that's named breaks the rule and isn't a faithful receipt, and its fault is true.
pub spec fn is_at_fault(logs: Logs, found: Impossible) -> Bool {
  logs.has(found.event)
    and not is_well_stamped(logs, found.event)
    and not is_faithful_receipt(logs, found.event)
    and is_true_of(logs, found.fault, found.event)
}

// What the fault says of the event is true, and a stamp is only faulted if its send is in order.
pub spec fn is_true_of(logs: Logs, fault: Fault, id: EventId) -> Bool {
  logs.has(id) and match fault {
    :missing_send(send) => logs.send_of(id) == send and not logs.has(send)
    :not_a_send(send) =>
      logs.send_of(id) == send and logs.has(send) and logs.event(send).kind != :send
    :received_before_sent(send) => logs.send_of(id) == send
      and logs.has(send)
      and logs.event(send).kind == :send
      and logs.heard(send, id.process) >= id.number
    :wrong_stamp(found, expected, send) => logs.send_of(id) == send
      and has_real_send(logs, id)
      and every process: Text {
        found.get(process) == logs.heard(id, process)
          and expected.get(process) == should_have_heard(logs, id, process)
      }
    // Whole logs are never given the faults of partial ones.
    else => false
  }
}

// The event didn't inherit its damage, since all of its causes are well stamped. A cycle has no
// first event, so there it's a stray or a line that contradicts itself, if the logs have one. It's
// such a line too if it's in a log whose reused numbers have made a receipt look wrong.
pub spec fn is_origin(logs: Logs, id: EventId) -> Bool {
  has_sound_causes(logs, id)
    or (has_cycle(logs) and (is_blamed_in_cycle(logs, id) or has_no_contradiction(logs)))
    or (has_misled_a_receipt(logs, id.process) and is_first_contradiction(logs, id))
}

// Even in a cycle, the earlier lines of its log obey the rule, unless the event contradicts itself.
pub spec fn is_first_in_its_log(logs: Logs, id: EventId) -> Bool {
  contradicts_itself(logs, id) or is_well_stamped_before(logs, id)
}

pub spec fn is_well_stamped_before(logs: Logs, id: EventId) -> Bool {
  every earlier: EventId {
    if earlier.process == id.process and 1 <= earlier.number < id.number {
      is_well_stamped(logs, earlier)
    }
  }
}

spec fn has_misled_a_receipt(logs: Logs, process: Text) -> Bool {
  any receipt: EventId {
    logs.send_of(receipt) is some(send)
      and send.process == process
      and goes_back_to(logs, send)
      and not is_well_stamped(logs, receipt)
      and has_sound_causes(logs, receipt)
  }
}

// Further on in the log, its clock has gone back to this number or to one before it.
pub spec fn goes_back_to(logs: Logs, id: EventId) -> Bool {
  any later: EventId {
    logs.has(later)
      and later.process == id.process
      and logs.heard(later, id.process) <= id.number < later.number
  }
}

// The event is just what a working clock would stamp, after the line before it, on receiving one of
// the logged sends.
pub spec fn is_faithful_receipt(logs: Logs, id: EventId) -> Bool {
  opaque

  any message: EventId { is_receipt_of(logs, id, message) }
}

// A clock names a send by the number in its stamp, wherever in its log that send ends up.
spec fn is_receipt_of(logs: Logs, id: EventId, message: EventId) -> Bool {
  if not logs.has(id) { return false }

  previous = EventId { ..id, number: id.number - 1 }
  logs.has(message)
    and logs.event(message).kind == :send
    and logs.send_of(id) == EventId { ..message, number: logs.heard(message, message.process) }
    and logs.heard(message, id.process) < id.number
    and every process: Text {
      known = max(logs.heard(previous, process), logs.heard(message, process))
      logs.heard(id, process) == if process == id.process { id.number } else { known }
    }
}

pub spec fn has_sound_causes(logs: Logs, id: EventId) -> Bool {
  opaque

  any cut: Counters { is_sound(logs, cut) and holds_causes(logs, cut, id) }
}

// Each event in the cut is well stamped, and has its send in the cut too.
pub spec fn is_sound(logs: Logs, cut: Counters) -> Bool {
  every id: EventId {
    if 1 <= id.number <= cut.get(id.process) {
      is_well_stamped(logs, id)
        and if logs.send_of(id) is some(send) { send.number <= cut.get(send.process) }
    }
  }
}

// The cut has the events before this one in its log, and the send's log as far as the send. If the
// send is missing, it has all of that log, so that a lost line there would have been found.
pub spec fn holds_causes(logs: Logs, cut: Counters, id: EventId) -> Bool {
  cut.get(id.process) == id.number - 1
    and if logs.send_of(id) is some(send) { reaches(logs, cut, send) }
}

pub spec fn reaches(logs: Logs, cut: Counters, id: EventId) -> Bool {
  cut.get(id.process) >= min(id.number, logs.log(id.process).size)
}

pub spec data Cycle { events: List<EventId> }

pub spec fn has_cycle(logs: Logs) -> Bool {
  opaque

  any cycle: Cycle { is_deadlock(logs, cycle.events) }
}

// None of these events could have happened until another of them had.
pub spec fn is_deadlock(logs: Logs, events: [EventId]) -> Bool {
  events.size > 0 and every id in events {
    any receipt: EventId { is_waiting(logs, id, receipt, events) }
  }
}

// The receipt is the event or comes before it in its log, and names one of the sends. The lines
// before the receipt obey the rule.
pub spec fn is_waiting(logs: Logs, id: EventId, receipt: EventId, sends: [EventId]) -> Bool {
  receipt.process == id.process
    and receipt.number <= id.number
    and is_well_stamped_before(logs, receipt)
    and logs.send_of(receipt) is some(send)
    and sends.has(send)
}

// The line is wrong, whatever the other lines say.
pub spec fn contradicts_itself(logs: Logs, id: EventId) -> Bool {
  is_out_of_place(logs, id)
    or (logs.send_of(id) is some(send)
      and (send == id or logs.heard(id, send.process) < send.number))
}

pub spec fn is_out_of_place(logs: Logs, id: EventId) -> Bool {
  logs.has(id) and logs.heard(id, id.process) != id.number
}

// A lost line puts all the later ones out of place too, and they aren't the ones to name.
pub spec fn is_first_contradiction(logs: Logs, id: EventId) -> Bool {
  contradicts_itself(logs, id) and every earlier: EventId {
    if earlier.process == id.process and earlier.number < id.number {
      not is_out_of_place(logs, earlier)
    }
  }
}

pub spec fn has_no_contradiction(logs: Logs) -> Bool {
  every id: EventId { not contradicts_itself(logs, id) }
}

// A line that a stray pushed out of place isn't blamed, unless a hidden contradiction leaves that
// in doubt. The stray is blamed if no line that contradicts itself could have made the cycle.
pub spec fn is_blamed_in_cycle(logs: Logs, id: EventId) -> Bool {
  (is_first_contradiction(logs, id) and (not follows_stray(logs, id) or hides_contradiction(logs)))
    or (is_stray(logs, id) and has_no_leading_contradiction(logs))
}

pub spec fn hides_contradiction(logs: Logs) -> Bool {
  any id: EventId { contradicts_itself(logs, id) and is_well_stamped(logs, id) }
}

// Each line that contradicts itself comes after one in its log that breaks the rule.
pub spec fn has_no_leading_contradiction(logs: Logs) -> Bool {
  every id: EventId {
    not (contradicts_itself(logs, id) and is_well_stamped_before(logs, id))
  }
}

// The line is the first in its log to break the rule, the next is a send that's numbered for its
// place, and it could be a line of another log.
pub spec fn is_stray(logs: Logs, id: EventId) -> Bool {
  if not logs.has(id) { return false }

  next = EventId { ..id, number: id.number + 1 }
  is_well_stamped_before(logs, id)
    and not is_well_stamped(logs, id)
    and logs.has(next)
    and logs.event(next).kind == :send
    and logs.heard(next, id.process) == id.number
    and any home: Text { could_come_from(logs, id, home) }
}

pub spec fn follows_stray(logs: Logs, id: EventId) -> Bool {
  logs.has(id) and is_stray(logs, EventId { ..id, number: id.number - 1 })
}

// Its stamp counts an event of that log which it wasn't told of.
pub spec fn could_come_from(logs: Logs, id: EventId, home: Text) -> Bool {
  number = logs.heard(id, home)
  home != id.process and number > 0 and every source: EventId {
    if could_tell(logs, source, id) { logs.heard(source, home) < number }
  }
}

// The source is the line before this one, or a send with the number that it names, in any place.
pub spec fn could_tell(logs: Logs, source: EventId, id: EventId) -> Bool {
  if not logs.has(source) { return false }

  named = EventId { ..source, number: logs.heard(source, source.process) }
  (source.process == id.process and source.number + 1 == id.number)
    or (logs.event(source).kind == :send and logs.send_of(id) == named)
}
