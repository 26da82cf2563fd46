// How damaged logs compare with the ones that were written, and what it means to point to the
// damage.

import ../events { EventId, Impossible }
import ../whole/logs { Logs }
import ./clock_rule { is_well_stamped }
import ./fair_blame { is_out_of_place }

// Any number of lines may be lost, repeated or moved, or have a new kind or a new stamp. What's
// ruled out is a line that has both, and still gives its own place. It may be a perfect forgery,
// and then the only lines that look wrong are intact.
pub spec fn is_unforged(original: Logs, damaged: Logs) -> Bool {
  every id: EventId {
    if damaged.has(id) {
      is_out_of_place(damaged, id)
        or keeps_kind(original, damaged, id)
        or keeps_stamp(original, damaged, id)
    }
  }
}

// The line that's named was damaged, and comes before any other that's out of place in its log. Or
// else it's a receipt whose fault names a send that was changed, or was lost from the end of its
// log.
pub spec fn points_to_damage(original: Logs, damaged: Logs, found: Impossible) -> Bool {
  if not is_intact(original, damaged, found.event) {
    return is_in_place_before(damaged, found.event)
  }

  match found.fault {
    :missing_send(send) =>
      original.has(send) and not damaged.has(send) and is_in_place_before(damaged, send)
    :not_a_send(send) =>
      not keeps_kind(original, damaged, send) and is_in_place_before(damaged, send)
    else => false
  }
}

// What's left of that if lines may be forged too. The line that's named was damaged, or the send
// that its fault gives was, or else the line just before it was changed and still obeys the rule.
pub spec fn is_beside_damage(original: Logs, damaged: Logs, found: Impossible) -> Bool {
  if not is_intact(original, damaged, found.event) { return true }
  if found.fault.send() is some(send) and not is_intact(original, damaged, send) { return true }

  previous = EventId { ..found.event, number: found.event.number - 1 }
  is_well_stamped(damaged, previous) and not keeps_stamp(original, damaged, previous)
}

spec fn is_in_place_before(logs: Logs, id: EventId) -> Bool {
  every earlier: EventId {
    if earlier.process == id.process and earlier.number < id.number {
      not is_out_of_place(logs, earlier)
    }
  }
}

pub spec fn is_intact(original: Logs, damaged: Logs, id: EventId) -> Bool {
  keeps_kind(original, damaged, id) and keeps_stamp(original, damaged, id)
}

pub spec fn keeps_kind(original: Logs, damaged: Logs, id: EventId) -> Bool {
  original.has(id) and damaged.has(id) and damaged.event(id).kind == original.event(id).kind
}

pub spec fn keeps_stamp(original: Logs, damaged: Logs, id: EventId) -> Bool {
  original.has(id)
    and damaged.has(id)
    and every process: Text { damaged.heard(id, process) == original.heard(id, process) }
}
