// The check of the stamps in partial logs, by their second, third and fourth rules.

import ../counters { Counters, at_most }
import ../definitions/partial_rules { is_at_fault, is_coherent }
import ../events { EventId, Fault, Impossible }
import ../proofs/partial_check_lemmas { all_pass, has_passed, passes_up_to }
import ../proofs/walk_lemmas { events_past, leaves_fewer }
import ./partial_line_check { causes_of, fault_of, has_causes, reaches, trusted_send }
import ./partial_logs { PartialLogs, Place }

// Finds a line that its process's clock couldn't have stamped as it is. One wrong stamp makes the
// lines that follow from it look wrong too, so each line is checked after its causes.
pub fn find_impossible(logs: PartialLogs) -> Impossible? {
  proved require logs.is_numbered()
  claim terminates
  claim (result is none) == is_coherent(logs)
  claim if result is some(found) { is_at_fault(logs, found.event, found.fault) }

  // How many lines of each log have been checked, and how many have had their causes made goals.
  var checked = count_sound_lines(logs), followed = Counters.zero()

  for process, _ in logs.lines.by_process {
    invariant every done: Text { _rest.has(done) or checked.get(done) >= logs.log(done).size }

    // A log has to be checked as far as each of these numbers, starting with the last.
    var goals: List<EventId> = [EventId(process, Int.max_value())]
    spec at_start = checked
    while goals.last() is some(goal) {
      invariant passes_up_to(logs, checked) and at_most(at_start, checked)
      invariant checked.get(process) >= logs.log(process).size
        or goals.first() == EventId(process, Int.max_value())
      decreases (events_past(logs.lines, checked), events_past(logs.lines, followed), goals.size)

      if reaches(logs, checked, goal) {
        _ = goals.pop()
        continue
      }

      place = Place { process: goal.process, index: checked.get(goal.process) }
      if followed.get(place.process) <= place.index {
        // A line is only put off once, so lines that form a cycle can't keep this going.
        spec was_followed = followed
        followed.set(place.process, place.index + 1)
        proof leaves_fewer(logs.lines, was_followed, followed, place.process)
        goals.extend(causes_of(logs, place))
      } else if fault_of(logs, place) is some(fault) {
        return blame_line_or_send(logs, place, fault)
      } else {
        spec was_checked = checked
        checked.set(place.process, place.index + 1)
        proof leaves_fewer(logs.lines, was_checked, checked, place.process)
      }
    }
  }

  proof all_pass(logs, checked)
  none
}

// How many lines at the start of each log pass their check, as do all of their causes. Lines that
// have heard of nearly the same events are checked one after another, so that each can build on the
// last. A line that fails is left for `find_impossible`, whose order decides which one is named.
fn count_sound_lines(logs: PartialLogs) -> Counters {
  proved require logs.is_numbered()
  claim passes_up_to(logs, result)

  var checked = Counters.zero(), last_beside_gap: Place? = none
  for (place, _) in least_informed_first(logs) {
    // The order only affects the speed. A line is counted because it passed, whenever that was.
    invariant passes_up_to(logs, checked) and has_passed(logs, last_beside_gap)

    Place { process, index } = place
    if index != checked.get(process) { continue }
    if not causes_of(logs, place).all(cause => reaches(logs, checked, cause)) { continue }
    if fault_of(logs, place, last_beside_gap) is not none { continue }

    checked.set(process, index + 1)
    if not has_causes(logs, place) { last_beside_gap = place }
  }

  checked
}

// Each line, with how many events it has heard of. A sound line has heard of more than any of its
// causes, so this puts it after them.
fn least_informed_first(logs: PartialLogs) -> List<(Place, i128)> {
  from logs
  claim every entry in result { logs.has_place(entry.0) }

  var entries = List<(Place, i128)>()
  for process, log in logs.lines.by_process {
    for index, line in log {
      entries.push((Place { process, index }, line.stamp.counts.values().sum(n => i128(n))))
    }
  }

  entries.sort_by(((_, heard)) => heard)
  entries
}

// A stamp that's too high after a gap can make a cycle, in which a receipt is checked before its
// send. If both look wrong, the damage began with the send.
fn blame_line_or_send(logs: PartialLogs, place: Place, fault: Fault) -> Impossible {
  proved require logs.is_numbered() and logs.has_place(place)
  proved require is_at_fault(logs, logs.id_of(place), fault)
  claim is_at_fault(logs, result.event, result.fault)

  line = logs.log(place.process)[place.index]
  if trusted_send(line) is some(send)
      and logs.place_of(send) is some(place_of_send)
      and fault_of(logs, place_of_send) is some(fault_of_send) {
    return Impossible { event: send, fault: fault_of_send }
  }

  Impossible { event: EventId(place.process, line.stamp.get(place.process)), fault }
}
