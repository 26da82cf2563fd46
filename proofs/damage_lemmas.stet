// Why an intact line of damaged logs isn't blamed.

import ../counters { Counters }
import ../definitions/clock_rule { is_possible, is_well_stamped }
import ../definitions/damage {
  is_beside_damage, is_intact, is_unforged, keeps_kind, keeps_stamp, points_to_damage,
}
import ../definitions/fair_blame {
  Cycle, contradicts_itself, has_cycle, has_no_leading_contradiction, has_sound_causes,
  holds_causes, is_deadlock, is_first_in_its_log, is_origin, is_sound, is_true_of, is_waiting,
}
import ../events { EventId, Impossible }
import ../whole/logs { Logs }
import ./chain_lemmas { depth, depth_rises }

pub proof fn fault_is_beside_damage(original: Logs, damaged: Logs, found: Impossible) {
  require is_possible(original) and is_true_of(damaged, found.fault, found.event)
  require not is_well_stamped(damaged, found.event) and is_first_in_its_log(damaged, found.event)
  claim is_beside_damage(original, damaged, found)

  if is_intact(original, damaged, found.event) {
    is_no_contradiction(original, found.event)
    prove is_well_stamped(original, found.event)
  }
}

pub proof fn origin_is_damaged(original: Logs, damaged: Logs, found: Impossible) {
  require is_possible(original) and is_unforged(original, damaged)
  require is_origin(damaged, found.event) and is_true_of(damaged, found.fault, found.event)
  require not is_well_stamped(damaged, found.event)
  claim points_to_damage(original, damaged, found)

  if has_sound_causes(damaged, found.event) {
    prove every cut: Counters {
      if is_sound(damaged, cut) and holds_causes(damaged, cut, found.event) {
        points_to_damage(original, damaged, found)
      }
    } by {
      first_fault_is_damage(original, damaged, cut, found)
    }
  } else if has_cycle(damaged) and has_no_leading_contradiction(damaged) {
    makes_no_cycle(original, damaged)
  } else if is_intact(original, damaged, found.event) {
    is_no_contradiction(original, found.event)
  }
}

proof fn first_fault_is_damage(original: Logs, damaged: Logs, cut: Counters, found: Impossible) {
  require is_possible(original) and is_unforged(original, damaged)
  require is_sound(damaged, cut) and holds_causes(damaged, cut, found.event)
  require is_true_of(damaged, found.fault, found.event)
    and not is_well_stamped(damaged, found.event)
  claim points_to_damage(original, damaged, found)

  id = found.event
  if is_intact(original, damaged, id) {
    prove is_well_stamped(original, id)
    if id.number > 1 {
      sound_stamp_is_original(original, damaged, cut, EventId { ..id, number: id.number - 1 })
    }

    if damaged.send_of(id) is some(send) and damaged.has(send) {
      sound_stamp_is_original(original, damaged, cut, send)
    }
  }
}

// The rule leaves one stamp for each event, so those that obey it from the start haven't changed.
proof fn sound_stamp_is_original(original: Logs, damaged: Logs, cut: Counters, id: EventId) {
  require is_possible(original) and is_unforged(original, damaged)
  require is_sound(damaged, cut) and 1 <= id.number <= cut.get(id.process)
  claim keeps_stamp(original, damaged, id)
  decreases depth(original, id)

  prove is_well_stamped(damaged, id)

  if keeps_kind(original, damaged, id) {
    prove is_well_stamped(original, id)
    if id.number > 1 {
      previous = EventId { ..id, number: id.number - 1 }
      depth_rises(original, previous, id)
      sound_stamp_is_original(original, damaged, cut, previous)
    }

    if original.send_of(id) is some(send) {
      // The receipt has heard of its send.
      is_no_contradiction(original, id)

      // So the send is a real cause, and the induction reaches it first.
      depth_rises(original, send, id)
      sound_stamp_is_original(original, damaged, cut, send)
    }
  }
}

// If no receipt in a cycle contradicts itself, each names one of its real causes, and those have no
// cycle.
proof fn makes_no_cycle(original: Logs, damaged: Logs) {
  require is_possible(original)
    and is_unforged(original, damaged)
    and has_no_leading_contradiction(damaged)
  claim not has_cycle(damaged)

  prove every cycle: Cycle { not is_deadlock(damaged, cycle.events) } by {
    if is_deadlock(damaged, cycle.events) {
      prove every receipt: EventId {
        not is_waiting(damaged, cycle.events[0], receipt, cycle.events)
      } by {
        is_not_waiting(original, damaged, cycle.events, cycle.events[0], receipt)
      }
    }
  }
}

proof fn is_not_waiting(
  original: Logs,
  damaged: Logs,
  events: [EventId],
  id: EventId,
  receipt: EventId,
) {
  require is_possible(original)
    and is_unforged(original, damaged)
    and has_no_leading_contradiction(damaged)
  claim not (is_deadlock(damaged, events) and is_waiting(damaged, id, receipt, events))
  decreases depth(original, receipt)

  if is_deadlock(damaged, events)
      and is_waiting(damaged, id, receipt, events)
      and damaged.send_of(receipt) is some(send) {
    // The receipt kept its kind, or its stamp counts this send. Either way the send came before it.
    prove original.has(receipt) and send.number <= original.heard(receipt, send.process)

    // So a receipt that holds the send up is earlier still, and that can't go on forever.
    prove every earlier: EventId { not is_waiting(damaged, send, earlier, events) } by {
      if is_waiting(damaged, send, earlier, events) {
        depth_rises(original, earlier, receipt)
        is_not_waiting(original, damaged, events, send, earlier)
      }
    }
  }
}

proof fn is_no_contradiction(logs: Logs, id: EventId) {
  require is_possible(logs)
  claim not contradicts_itself(logs, id)
}
