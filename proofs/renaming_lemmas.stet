// Why a line under another process's name gets one of its two places named.

import ../counters { Counters }
import ../definitions/clock_rule { is_possible, is_well_stamped }
import ../definitions/fair_blame {
  contradicts_itself, could_come_from, could_tell, goes_back_to, has_cycle, has_no_contradiction,
  has_sound_causes, hides_contradiction, holds_causes, is_blamed_in_cycle, is_first_contradiction,
  is_origin, is_out_of_place, is_sound, is_stray, is_true_of,
}
import ../definitions/renaming { Renaming, is_renamed, is_same_line, names_either_place, old_place }
import ../events { EventId, Impossible }
import ../whole/logs { Logs }
import ./chain_lemmas { heard_is_sent, stamps_match_chains }

// This takes each kind of event that `History.of` may name in turn.
pub proof fn origin_is_either_place(
  original: Logs,
  damaged: Logs,
  renaming: Renaming,
  found: Impossible,
) {
  require is_possible(original) and is_renamed(original, damaged, renaming)
  require is_origin(damaged, found.event) and is_true_of(damaged, found.fault, found.event)
  require not is_well_stamped(damaged, found.event)
  claim names_either_place(found, renaming)

  id = found.event
  shows_numbers(original, damaged, renaming)
  if has_sound_causes(damaged, id) {
    prove every cut: Counters {
      if is_sound(damaged, cut) and holds_causes(damaged, cut, id) {
        names_either_place(found, renaming)
      }
    } by {
      first_fault_is_either_place(original, damaged, renaming, cut, found)
    }
  } else if is_stray(damaged, id) {
    stray_is_renamed(original, damaged, renaming, id)
  } else if has_cycle(damaged) and is_blamed_in_cycle(damaged, id) {
    hides_no_contradiction(original, damaged, renaming)
    if not is_out_of_place(damaged, renaming.to) { renamed_is_stray(original, damaged, renaming) }
    first_contradiction_is_near(original, damaged, renaming, id)
  } else if has_no_contradiction(damaged) {
    if not is_out_of_place(damaged, renaming.to) { renamed_is_stray(original, damaged, renaming) }
  } else {
    first_contradiction_is_near(original, damaged, renaming, id)

    // The send is before the renamed line, so only that line's own counter can seem to reuse it.
    prove every receipt: EventId {
      if damaged.send_of(receipt) is some(send)
          and goes_back_to(damaged, send)
          and has_sound_causes(damaged, receipt) {
        is_out_of_place(damaged, renaming.to)
      }
    }
  }
}

spec fn just_after(id: EventId) -> EventId {
  EventId { ..id, number: min(id.number + 1, Int.max_value()) }
}

// The line is still where it was.
spec fn is_unmoved(renaming: Renaming, id: EventId) -> Bool {
  (id.process != renaming.from.process or id.number < renaming.from.number)
    and (id.process != renaming.to.process or id.number < renaming.to.number)
}

// Every line but the renamed one is numbered for its old place.
proof fn shows_numbers(original: Logs, damaged: Logs, renaming: Renaming) {
  require is_possible(original) and is_renamed(original, damaged, renaming)
  claim damaged.has(renaming.to)
  claim every id: EventId {
    if damaged.has(id) and id != renaming.to {
      damaged.heard(id, id.process) == old_place(renaming, id).number
    }
  }
}

proof fn unmoved_is_sound(original: Logs, damaged: Logs, renaming: Renaming, id: EventId) {
  require is_possible(original) and is_renamed(original, damaged, renaming)
  require damaged.has(id) and is_unmoved(renaming, id)
  claim not contradicts_itself(damaged, id)
  claim if damaged.send_of(id) is some(send) { original.has(send) }
  claim is_well_stamped(damaged, id)
    or (damaged.send_of(id) is some(send) and not is_unmoved(renaming, send))

  previous = EventId { ..id, number: id.number - 1 }
  prove is_same_line(original, id, damaged, id)
  prove is_same_line(original, previous, damaged, previous)
  prove is_well_stamped(original, id)
  if damaged.send_of(id) is some(send) {
    prove is_well_stamped(original, send)
    prove if is_unmoved(renaming, send) { is_same_line(original, send, damaged, send) }
  }
}

// A line that's numbered for its new place has heard of the send that had that place, and so of
// the lines before it. None of those, and none of its own causes, had heard of it.
proof fn renamed_is_stray(original: Logs, damaged: Logs, renaming: Renaming) {
  require is_possible(original) and is_renamed(original, damaged, renaming)
  require not is_out_of_place(damaged, renaming.to)
  claim is_stray(damaged, renaming.to)

  Renaming { from, to } = renaming
  shows_numbers(original, damaged, renaming)
  heard_is_sent(original, from, to)

  prove every source: EventId {
    if could_tell(damaged, source, to) { damaged.heard(source, from.process) < from.number }
  } by {
    stamps_match_chains(original, old_place(renaming, source), from)
  }

  prove could_come_from(damaged, to, from.process)

  prove every earlier: EventId {
    if earlier.process == to.process and 1 <= earlier.number < to.number {
      is_well_stamped(damaged, earlier)
    }
  } by {
    cause_is_sound(original, damaged, renaming, earlier)
  }
}

// The lines that the renamed one has heard of in its new log still obey the rule, before its place.
proof fn cause_is_sound(original: Logs, damaged: Logs, renaming: Renaming, id: EventId) {
  require is_possible(original) and is_renamed(original, damaged, renaming)
  require id.process == renaming.to.process and 1 <= id.number < renaming.to.number
  require id.number <= original.heard(renaming.from, id.process)
  claim is_well_stamped(damaged, id)

  unmoved_is_sound(original, damaged, renaming, id)
  stamps_match_chains(original, id, renaming.from)
}

// Its stamp still counts it in its old log, and none of its causes had heard of that.
pub proof fn renamed_breaks_rule(original: Logs, damaged: Logs, renaming: Renaming) {
  require is_possible(original) and is_renamed(original, damaged, renaming)
  claim damaged.has(renaming.to) and not is_well_stamped(damaged, renaming.to)

  Renaming { from, to } = renaming
  previous = EventId { ..to, number: to.number - 1 }
  if is_well_stamped(damaged, to) {
    prove damaged.heard(to, to.process) == to.number
    if original.has(previous) { stamps_match_chains(original, previous, from) }
    if original.send_of(from) is some(send) { prove is_well_stamped(original, send) }
  }
}

proof fn sound_cut_stops_short(original: Logs, damaged: Logs, renaming: Renaming, cut: Counters) {
  require is_possible(original) and is_renamed(original, damaged, renaming)
  require is_sound(damaged, cut)
  claim cut.get(renaming.to.process) < renaming.to.number
  claim cut.get(renaming.from.process) < renaming.from.number

  renamed_breaks_rule(original, damaged, renaming)
  shows_numbers(original, damaged, renaming)
}

proof fn first_fault_is_either_place(
  original: Logs,
  damaged: Logs,
  renaming: Renaming,
  cut: Counters,
  found: Impossible,
) {
  require is_possible(original) and is_renamed(original, damaged, renaming)
  require is_sound(damaged, cut) and holds_causes(damaged, cut, found.event)
  require is_true_of(damaged, found.fault, found.event)
    and not is_well_stamped(damaged, found.event)
  claim names_either_place(found, renaming)

  sound_cut_stops_short(original, damaged, renaming, cut)
  if is_unmoved(renaming, found.event) {
    unmoved_is_sound(original, damaged, renaming, found.event)
  }
}

proof fn stray_is_renamed(original: Logs, damaged: Logs, renaming: Renaming, id: EventId) {
  require is_possible(original) and is_renamed(original, damaged, renaming)
  require is_stray(damaged, id)
  claim id == renaming.to

  shows_numbers(original, damaged, renaming)
  renamed_breaks_rule(original, damaged, renaming)
  if just_after(id) == renaming.to { cause_is_sound(original, damaged, renaming, id) }
}

proof fn hides_no_contradiction(original: Logs, damaged: Logs, renaming: Renaming) {
  require is_possible(original) and is_renamed(original, damaged, renaming)
  claim not hides_contradiction(damaged)

  prove every id: EventId {
    if is_well_stamped(damaged, id) { not contradicts_itself(damaged, id) }
  } by {
    unmoved_is_sound(original, damaged, renaming, id)
  }
}

proof fn first_contradiction_is_near(
  original: Logs,
  damaged: Logs,
  renaming: Renaming,
  id: EventId,
) {
  require is_possible(original) and is_renamed(original, damaged, renaming)
  require is_first_contradiction(damaged, id)
  claim id == renaming.from
    or id == renaming.to
    or (id == just_after(renaming.to) and not is_out_of_place(damaged, renaming.to))

  shows_numbers(original, damaged, renaming)
  if is_unmoved(renaming, id) { unmoved_is_sound(original, damaged, renaming, id) }
}
