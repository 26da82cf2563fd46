// Why it's enough to compare a line with a few of those that it has heard of.

import ../counters { Counters, at_most }
import ../definitions/partial_rules {
  agrees, follows_causes, has_heard_of, is_beside_gap, is_faithful, is_stamped_before,
  names_possible_send, obeys_first_four_rules, obeys_rules_two_to_four,
}
import ../events { Event, EventId }
import ../partial/partial_logs { PartialLogs, Place }
import ./partial_log_lemmas { total_heard, total_rises }

pub spec fn passes_up_to(logs: PartialLogs, checked: Counters) -> Bool {
  every process: Text {
    every index in 0..min(checked.get(process), logs.log(process).size) {
      passes(logs, logs.id_at(process, index))
    }
  }
}

pub proof fn all_pass(logs: PartialLogs, checked: Counters) {
  require logs.is_numbered() and passes_up_to(logs, checked)
  require every process: Text { checked.get(process) >= logs.log(process).size }
  claim obeys_first_four_rules(logs)

  prove every id: EventId {
    if logs.has(id) { obeys_rules_two_to_four(logs, id) }
  } by {
    passing_is_enough(logs, id)
  }
}

pub spec fn is_line_beside_gap(logs: PartialLogs, id: EventId, line: Event) -> Bool {
  logs.is_numbered()
    and logs.has(id)
    and identical(line, logs.event(id))
    and is_beside_gap(logs, id)
}

// Every line within these counts is stamped before this one, if those that are can be trusted.
pub spec fn is_covered(logs: PartialLogs, id: EventId, covered: Counters) -> Bool {
  if causes_agree(logs, id) {
    every other: EventId {
      if logs.has(other) and other.number <= covered.get(other.process) {
        is_stamped_before(logs, other, id)
      }
    }
  }
}

// The counts include each other line of one log that this line has heard of.
pub spec fn covers_log(logs: PartialLogs, id: EventId, covered: Counters, process: Text) -> Bool {
  every other: EventId {
    if other.process == process
        and logs.has(other)
        and other != id
        and has_heard_of(logs, id, other) {
      other.number <= covered.get(process)
    }
  }
}

// This is why a line's check can skip all that one of its causes has heard of.
pub proof fn answers_for_causes(logs: PartialLogs, id: EventId, cause: EventId) {
  require logs.is_numbered() and logs.has(cause) and is_stamped_before(logs, cause, id)
  claim is_covered(logs, id, logs.event(cause).stamp)
}

pub proof fn faithful_passes(logs: PartialLogs, id: EventId) {
  require logs.is_numbered() and logs.has(id) and is_faithful(logs, id)
  claim passes(logs, id)
}

pub spec fn has_passed(logs: PartialLogs, line: Place?) -> Bool {
  if line is some(place) { logs.has_place(place) and passes(logs, logs.id_of(place)) }
}

// What's stamped before the other line is stamped before this one, so that line's check took
// nothing on trust that this one's doesn't.
pub proof fn answers_for_past(logs: PartialLogs, id: EventId, other: EventId, past: Counters) {
  require logs.is_numbered() and logs.has(id) and logs.has(other) and passes(logs, other)
  require at_most(past, logs.event(id).stamp) and past.get(id.process) < id.number
  require every process: Text {
    past.get(process) == logs.heard(other, process) - if process == other.process { 1 } else { 0 }
  }

  claim is_covered(logs, id, past)

  prove every earlier: EventId {
    if is_stamped_before(logs, earlier, other) { is_stamped_before(logs, earlier, id) }
  }
}

// What the check of one line shows. It takes the lines that are stamped before that one on trust.
pub spec fn passes(logs: PartialLogs, id: EventId) -> Bool {
  opaque

  names_possible_send(logs, id)
    and follows_causes(logs, id)
    and if causes_agree(logs, id) { agrees(logs, id) }
}

spec fn causes_agree(logs: PartialLogs, id: EventId) -> Bool {
  every other: EventId {
    if logs.has(other) and is_stamped_before(logs, other, id) { agrees(logs, other) }
  }
}

// That trust is safe, since no line is stamped before itself, however indirectly.
proof fn passing_is_enough(logs: PartialLogs, id: EventId) {
  require logs.has(id) and every other: EventId {
    if logs.has(other) { passes(logs, other) }
  }

  claim obeys_rules_two_to_four(logs, id)
  decreases total_heard(logs, id, logs.lines.by_process.keys())

  prove every other: EventId {
    if logs.has(other) and is_stamped_before(logs, other, id) { agrees(logs, other) }
  } by {
    total_rises(logs, other, id, logs.lines.by_process.keys())
    passing_is_enough(logs, other)
  }
}
