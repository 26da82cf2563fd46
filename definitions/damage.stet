// Compares damaged logs with the ones that were written, and proves that an intact line isn't
// blamed. Nothing here is compiled.

import ../counters { Counters }
import ../events { EventId, Impossible }
import ../whole/logs { Logs }
import ./chains { depth, depth_rises }
import ./fair_blame {
  Cycle, has_causes, has_cycle, has_no_leading_contradiction, has_sound_causes, is_contradiction,
  is_deadlock, is_first_in_its_log, is_misnumbered, is_origin, is_sound, is_true_of, is_waiting,
}

// Any number of lines may be lost, repeated or moved, or have a new kind or a new stamp. What's
// ruled out is a line that has both, and still gives its own place. It may be a perfect forgery,
// and then the only lines that look wrong are intact.
pub spec fn is_unforged(original: Logs, damaged: Logs) -> Bool {
  every id: EventId {
    if damaged.has(id) {
      is_misnumbered(damaged, id)
        or keeps_kind(original, damaged, id)
        or keeps_stamp(original, damaged, id)
    }
  }
}

// The line that's named was damaged, and comes before any other that's out of place in its log. Or
// else it's a receipt whose fault names a send that was changed, or was lost from the end of its
// log.
pub spec fn points_to_damage(original: Logs, damaged: Logs, found: Impossible) -> Bool {
  if not is_intact(original, damaged, found.event) {
    return is_in_place_before(damaged, found.event)
  }

  match found.fault {
    :missing_send(send) =>
      original.has(send) and not damaged.has(send) and is_in_place_before(damaged, send)
    :not_a_send(send) =>
      not keeps_kind(original, damaged, send) and is_in_place_before(damaged, send)
    else => false
  }
}

// What's left of that if lines may be forged too. The line that's named was damaged, or the send
// that its fault gives was, or else the line just before it was changed and still obeys the rule.
pub spec fn is_beside_damage(original: Logs, damaged: Logs, found: Impossible) -> Bool {
  if not is_intact(original, damaged, found.event) { return true }
  if found.fault.send() is some(send) and not is_intact(original, damaged, send) { return true }

  previous = EventId { ..found.event, number: found.event.number - 1 }
  damaged.is_well_stamped(previous) and not keeps_stamp(original, damaged, previous)
}

spec fn is_in_place_before(logs: Logs, id: EventId) -> Bool {
  every earlier: EventId {
    if earlier.process == id.process and earlier.number < id.number {
      not is_misnumbered(logs, earlier)
    }
  }
}

spec fn is_intact(original: Logs, damaged: Logs, id: EventId) -> Bool {
  keeps_kind(original, damaged, id) and keeps_stamp(original, damaged, id)
}

spec fn keeps_kind(original: Logs, damaged: Logs, id: EventId) -> Bool {
  original.has(id) and damaged.has(id) and damaged.event(id).kind == original.event(id).kind
}

spec fn keeps_stamp(original: Logs, damaged: Logs, id: EventId) -> Bool {
  original.has(id)
    and damaged.has(id)
    and every process: Text { damaged.heard(id, process) == original.heard(id, process) }
}

pub proof fn fault_is_beside_damage(original: Logs, damaged: Logs, found: Impossible) {
  require original.is_possible() and is_true_of(damaged, found.fault, found.event)
  require not damaged.is_well_stamped(found.event) and is_first_in_its_log(damaged, found.event)
  claim is_beside_damage(original, damaged, found)

  if is_intact(original, damaged, found.event) {
    is_no_contradiction(original, found.event)
    prove original.is_well_stamped(found.event)
  }
}

pub proof fn origin_is_damaged(original: Logs, damaged: Logs, found: Impossible) {
  require original.is_possible() and is_unforged(original, damaged)
  require is_origin(damaged, found.event) and is_true_of(damaged, found.fault, found.event)
  require not damaged.is_well_stamped(found.event)
  claim points_to_damage(original, damaged, found)

  if has_sound_causes(damaged, found.event) {
    prove every cut: Counters {
      if is_sound(damaged, cut) and has_causes(damaged, cut, found.event) {
        points_to_damage(original, damaged, found)
      }
    } by {
      first_fault_is_damage(original, damaged, cut, found)
    }
  } else if has_cycle(damaged) and has_no_leading_contradiction(damaged) {
    makes_no_cycle(original, damaged)
  } else if is_intact(original, damaged, found.event) {
    is_no_contradiction(original, found.event)
  }
}

proof fn first_fault_is_damage(original: Logs, damaged: Logs, cut: Counters, found: Impossible) {
  require original.is_possible() and is_unforged(original, damaged)
  require is_sound(damaged, cut) and has_causes(damaged, cut, found.event)
  require is_true_of(damaged, found.fault, found.event) and not damaged.is_well_stamped(found.event)
  claim points_to_damage(original, damaged, found)

  id = found.event
  if is_intact(original, damaged, id) {
    prove original.is_well_stamped(id)
    if id.number > 1 {
      sound_stamp_is_original(original, damaged, cut, EventId { ..id, number: id.number - 1 })
    }

    if damaged.send_of(id) is some(send) and damaged.has(send) {
      sound_stamp_is_original(original, damaged, cut, send)
    }
  }
}

// The rule leaves one stamp for each event, so those that obey it from the start haven't changed.
proof fn sound_stamp_is_original(original: Logs, damaged: Logs, cut: Counters, id: EventId) {
  require original.is_possible() and is_unforged(original, damaged)
  require is_sound(damaged, cut) and 1 <= id.number <= cut.get(id.process)
  claim keeps_stamp(original, damaged, id)
  decreases depth(original, id)

  prove damaged.is_well_stamped(id)

  if keeps_kind(original, damaged, id) {
    prove original.is_well_stamped(id)
    if id.number > 1 {
      previous = EventId { ..id, number: id.number - 1 }
      depth_rises(original, previous, id)
      sound_stamp_is_original(original, damaged, cut, previous)
    }

    if original.send_of(id) is some(send) {
      // The receipt has heard of its send.
      is_no_contradiction(original, id)

      // So the send is a real cause, and the induction reaches it first.
      depth_rises(original, send, id)
      sound_stamp_is_original(original, damaged, cut, send)
    }
  }
}

// If no receipt in a cycle contradicts itself, each names one of its real causes, and those have no
// cycle.
proof fn makes_no_cycle(original: Logs, damaged: Logs) {
  require original.is_possible()
    and is_unforged(original, damaged)
    and has_no_leading_contradiction(damaged)
  claim not has_cycle(damaged)

  prove every cycle: Cycle { not is_deadlock(damaged, cycle.events) } by {
    if is_deadlock(damaged, cycle.events) {
      prove every receipt: EventId {
        not is_waiting(damaged, cycle.events[0], receipt, cycle.events)
      } by {
        is_not_waiting(original, damaged, cycle.events, cycle.events[0], receipt)
      }
    }
  }
}

proof fn is_not_waiting(
  original: Logs,
  damaged: Logs,
  events: [EventId],
  id: EventId,
  receipt: EventId,
) {
  require original.is_possible()
    and is_unforged(original, damaged)
    and has_no_leading_contradiction(damaged)
  claim not (is_deadlock(damaged, events) and is_waiting(damaged, id, receipt, events))
  decreases depth(original, receipt)

  if is_deadlock(damaged, events)
      and is_waiting(damaged, id, receipt, events)
      and damaged.send_of(receipt) is some(send) {
    // The receipt kept its kind, or its stamp counts this send. Either way the send came before it.
    prove original.has(receipt) and send.number <= original.heard(receipt, send.process)

    // So a receipt that holds the send up is earlier still, and that can't go on forever.
    prove every earlier: EventId { not is_waiting(damaged, send, earlier, events) } by {
      if is_waiting(damaged, send, earlier, events) {
        depth_rises(original, earlier, receipt)
        is_not_waiting(original, damaged, events, send, earlier)
      }
    }
  }
}

proof fn is_no_contradiction(logs: Logs, id: EventId) {
  require logs.is_possible()
  claim not is_contradiction(logs, id)
}
