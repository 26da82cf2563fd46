// The check of the fifth rule of partial logs, that news only leaves a process in a send.

import ../definitions/partial_rules {
  agrees, has_heard_of, is_fifth_rule_fault, is_possible, obeys_first_four_rules,
}
import ../events { Event, EventId, Impossible }
import ../proofs/fifth_rule_lemmas {
  breaks_fifth_rule_beside_gap, fifth_rule_holds, first_fault_is_not_inherited,
  is_first_fault_of_log,
}
import ../proofs/partial_log_lemmas { is_found_at }
import ./partial_line_check { is_beside_gap }
import ./partial_logs { PartialLogs, Place }

// Finds a line that counts another process up to a line that isn't a send, and has heard of no
// other line that does.
pub fn find_fifth_rule_fault(logs: PartialLogs) -> Impossible? {
  proved require obeys_first_four_rules(logs)
  claim (result is none) == is_possible(logs)
  claim if result is some(found) { is_fifth_rule_fault(logs, found.event, found.fault) }

  var earliest: Impossible? = none
  for process, _ in logs.lines.by_process {
    invariant if earliest is some(found) { is_first_fault_of_log(logs, found) }
    invariant every id: EventId {
      if breaks_fifth_rule_beside_gap(logs, id) and not _rest.has(id.process) {
        earliest is some(found) and (id == found.event or not has_heard_of(logs, found.event, id))
      }
    }

    found = find_fifth_rule_fault_in(logs, process) else continue
    if earliest is some(other)
        and logs.line(other.event) is some(line)
        and line.stamp.get(process) < found.event.number {
      continue
    }

    proof if earliest is some(other) { prove agrees(logs, other.event) }
    earliest = found
  }

  proof if earliest is some(found) {
    first_fault_is_not_inherited(logs, found)
  } else {
    fifth_rule_holds(logs)
  }

  earliest
}

fn find_fifth_rule_fault_in(logs: PartialLogs, process: Str) -> Impossible? {
  proved require logs.is_numbered()
  claim if result is some(found) {
    found.event.process == process and is_first_fault_of_log(logs, found)
  } else {
    every id: EventId {
      id.process != process or not breaks_fifth_rule_beside_gap(logs, id)
    }
  }

  for index, line in logs.log(process) {
    invariant every earlier in 0..index {
      not breaks_fifth_rule_beside_gap(logs, logs.id_at(process, earlier))
    }

    // Any other line has just the counters of its causes, so it can't be the first to break the
    // rule.
    proof is_found_at(logs, process, index)
    if not is_beside_gap(logs, Place { process, index }) { continue }
    if first_non_send(logs, process, line) is some(news) {
      return Impossible {
        event: EventId(process, line.stamp.get(process)),
        fault: :heard_up_to_non_send(news, line.kind.named_send()),
      }
    }
  }

  none
}

// Of the lines of other processes that this one's counters stop at, the first by name that isn't a
// send.
fn first_non_send(logs: PartialLogs, process: Str, line: Event) -> EventId? {
  proved require logs.is_numbered()
  claim if result is some(news) {
    news.process != process
      and news.number == line.stamp.get(news.process)
      and not logs.could_be_send(news)
  } else {
    every other, count in line.stamp.counts {
      other == process or logs.could_be_send(EventId { process: other, number: count })
    }
  }

  var first: EventId? = none
  for other, count in line.stamp.counts {
    if other == process or (first is some(found) and found.process < other) { continue }
    news = EventId(other, count)
    if logs.line(news) is some(source) and source.kind != :send { first = news }
  }

  first
}
