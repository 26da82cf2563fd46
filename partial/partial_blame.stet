// Chooses which line of partial logs to name, once some line has failed its check.

import ../counters { Counters, at_most }
import ../definitions/partial_rules { is_at_fault, obeys_first_four_rules }
import ../events { EventId, Fault, Impossible }
import ../proofs/partial_check_lemmas { all_pass, passes_up_to }
import ../proofs/walk_lemmas { events_past, leaves_fewer }
import ./partial_line_check { causes_of, fault_of, reaches, trusted_send }
import ./partial_logs { PartialLogs, Place }

// Walks through the lines that haven't passed, each after its causes, since one wrong stamp makes
// the lines that follow from it look wrong too. The first with a fault is named, or else its send.
pub fn find_line_to_blame(logs: PartialLogs, take passed: Counters) -> Impossible? {
  proved require logs.is_numbered() and passes_up_to(logs, passed)
  claim terminates
  claim (result is none) == obeys_first_four_rules(logs)
  claim if result is some(found) { is_at_fault(logs, found.event, found.fault) }

  // How many lines of each log have been checked, and how many have had their causes made goals.
  var checked = passed, followed = Counters.zero()

  for process, _ in logs.lines.by_process {
    invariant every done: Text { _rest.has(done) or checked.get(done) >= logs.log(done).size }

    // A log has to be checked as far as each of these numbers, starting with the last.
    var goals: List<EventId> = [EventId(process, Int.max_value())]
    spec at_start = checked
    while goals.last() is some(goal) {
      invariant passes_up_to(logs, checked) and at_most(at_start, checked)
      invariant checked.get(process) >= logs.log(process).size
        or goals.first() == EventId(process, Int.max_value())
      decreases (events_past(logs.lines, checked), events_past(logs.lines, followed), goals.size)

      if reaches(logs, checked, goal) {
        _ = goals.pop()
        continue
      }

      place = Place { process: goal.process, index: checked.get(goal.process) }
      if followed.get(place.process) <= place.index {
        // A line is only put off once, so lines that form a cycle can't keep this going.
        spec was_followed = followed
        followed.set(place.process, place.index + 1)
        proof leaves_fewer(logs.lines, was_followed, followed, place.process)
        goals.extend(causes_of(logs, place))
      } else if fault_of(logs, place) is some(fault) {
        return blame_line_or_send(logs, place, fault)
      } else {
        spec was_checked = checked
        checked.set(place.process, place.index + 1)
        proof leaves_fewer(logs.lines, was_checked, checked, place.process)
      }
    }
  }

  proof all_pass(logs, checked)
  none
}

// A stamp that's too high after a gap can make a cycle, in which a receipt is checked before its
// send. If both look wrong, the damage began with the send.
fn blame_line_or_send(logs: PartialLogs, place: Place, fault: Fault) -> Impossible {
  proved require logs.is_numbered() and logs.has_place(place)
  proved require is_at_fault(logs, logs.id_of(place), fault)
  claim is_at_fault(logs, result.event, result.fault)

  line = logs.log(place.process)[place.index]
  if trusted_send(line) is some(send)
      and logs.place_of(send) is some(place_of_send)
      and fault_of(logs, place_of_send) is some(fault_of_send) {
    return Impossible { event: send, fault: fault_of_send }
  }

  Impossible { event: EventId(place.process, line.stamp.get(place.process)), fault }
}
