// Why the check of the fifth rule names a line that didn't inherit its news.

import ../definitions/partial_rules {
  has_heard_of, is_beside_gap, is_fifth_rule_fault, is_possible, obeys_fifth_rule,
  obeys_first_four_rules, obeys_rules_two_to_four, shows_fifth_rule_broken,
}
import ../events { EventId, Impossible }
import ../partial/partial_logs { PartialLogs }
import ./partial_log_lemmas { total_heard, total_rises }

// The fault is true, and no earlier line of its log breaks the rule beside a gap.
pub spec fn is_first_fault_of_log(logs: PartialLogs, found: Impossible) -> Bool {
  id = found.event
  breaks_fifth_rule_beside_gap(logs, id)
    and shows_fifth_rule_broken(logs, id, found.fault)
    and every earlier: EventId {
      if earlier.process == id.process and earlier.number < id.number {
        not breaks_fifth_rule_beside_gap(logs, earlier)
      }
    }
}

pub proof fn first_fault_is_not_inherited(logs: PartialLogs, found: Impossible) {
  require obeys_first_four_rules(logs) and is_first_fault_of_log(logs, found)
  require every id: EventId {
    if breaks_fifth_rule_beside_gap(logs, id) {
      id == found.event or not has_heard_of(logs, found.event, id)
    }
  }

  claim is_fifth_rule_fault(logs, found.event, found.fault)

  prove every other: EventId {
    if logs.has(other) and other != found.event and has_heard_of(logs, found.event, other) {
      obeys_fifth_rule(logs, other)
    }
  } by {
    fifth_rule_breaks_at_gaps(logs, other)
  }
}

pub proof fn fifth_rule_holds(logs: PartialLogs) {
  require obeys_first_four_rules(logs)
    and every id: EventId { not breaks_fifth_rule_beside_gap(logs, id) }
  claim is_possible(logs)

  prove every id: EventId {
    if logs.has(id) { obeys_fifth_rule(logs, id) }
  } by {
    fifth_rule_breaks_at_gaps(logs, id)
  }
}

// The line breaks the fifth rule, and the event just before it or its send is missing.
pub spec fn breaks_fifth_rule_beside_gap(logs: PartialLogs, id: EventId) -> Bool {
  logs.has(id) and is_beside_gap(logs, id) and not obeys_fifth_rule(logs, id)
}

// Any other line can only break the fifth rule if it has heard of one of those.
proof fn fifth_rule_breaks_at_gaps(logs: PartialLogs, id: EventId) {
  require obeys_first_four_rules(logs) and logs.has(id)
  require every other: EventId {
    if has_heard_of(logs, id, other) { not breaks_fifth_rule_beside_gap(logs, other) }
  }

  claim obeys_fifth_rule(logs, id)
  decreases total_heard(logs, id, logs.lines.by_process.keys())

  prove obeys_rules_two_to_four(logs, id) and has_heard_of(logs, id, id)
  prove every other: EventId {
    if logs.has(other) and other != id and has_heard_of(logs, id, other) {
      obeys_fifth_rule(logs, other)
    }
  } by {
    total_rises(logs, other, id, logs.lines.by_process.keys())
    fifth_rule_breaks_at_gaps(logs, other)
  }
}
