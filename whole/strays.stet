// A line under the wrong name can land just where its stamp's counter for that name puts it. Then
// it doesn't contradict itself, but the send that it pushed out of that place does.

import ../counters { Counters, at_most }
import ../definitions/clock_rule { is_well_stamped }
import ../definitions/fair_blame {
  could_come_from, could_tell, follows_stray, is_at_fault, is_well_stamped_before,
}
import ../events { EventId, Impossible }
import ./line_check { contradicts_itself, fault_of }
import ./logs { Logs }

// The line before this one, if it strayed in from another log and took this one's place.
pub fn find_stray_before(logs: Logs, pushed: EventId) -> Impossible? {
  require logs.has(pushed)
  claim (result is not none) == follows_stray(logs, pushed)
  claim if result is some(found) {
    is_at_fault(logs, found) and found.event == EventId { ..pushed, number: pushed.number - 1 }
  }

  id = EventId { ..pushed, number: pushed.number - 1 }
  if not logs.has(id) or logs.event(pushed).kind != :send { return none }
  if logs.event(pushed).stamp.get(id.process) != id.number or not has_untold_news(logs, id) {
    return none
  }

  for number in 1..id.number {
    invariant is_well_stamped_before(logs, EventId { ..id, number })

    if fault_of(logs, EventId { ..id, number }) is not none { return none }
  }

  Impossible { event: id, fault: try fault_of(logs, id) }
}

// Whether the stamp counts an event of another process that nothing could have told this line of.
// If the line strayed, that event is the line itself.
fn has_untold_news(logs: Logs, id: EventId) -> Bool {
  require logs.has(id)
  claim result == any home: Text { could_come_from(logs, id, home) }

  told = told_to(logs, id)
  stamp = logs.event(id).stamp
  for home, number in stamp.counts {
    invariant every done: Text { _rest.has(done) or not could_come_from(logs, id, done) }

    if home != id.process and number > told.get(home) { return true }
  }

  false
}

// All that the line before this one had heard of, and any send with the number that it names.
fn told_to(logs: Logs, id: EventId) -> Counters {
  require logs.has(id)
  claim every source: EventId {
    if could_tell(logs, source, id) { at_most(logs.event(source).stamp, result) }
  }

  claim every process: Text {
    result.get(process) == 0 or any source: EventId {
      could_tell(logs, source, id) and logs.heard(source, process) == result.get(process)
    }
  }

  var told = if id.number == 1 {
    Counters.zero()
  } else {
    logs.log(id.process)[id.number - 2].stamp
  }

  prove id.number == 1 or could_tell(logs, EventId { ..id, number: id.number - 1 }, id)
  :receive(send) = logs.event(id).kind else return told
  for index, line in logs.log(send.process) {
    invariant every source: EventId {
      if could_tell(logs, source, id)
          and (source.number <= index or source == EventId { ..id, number: id.number - 1 }) {
        at_most(logs.event(source).stamp, told)
      }
    }

    invariant every process: Text {
      told.get(process) == 0 or any source: EventId {
        could_tell(logs, source, id) and logs.heard(source, process) == told.get(process)
      }
    }

    if line.kind == :send and line.stamp.get(send.process) == send.number {
      prove could_tell(logs, EventId { ..send, number: index + 1 }, id)
      told.merge(line.stamp)
    }
  }

  told
}

// A receipt of a line that's out of place can contradict itself, and still obey the rule.
pub fn hides_contradiction(logs: Logs) -> Bool {
  claim result == fair_blame.hides_contradiction(logs)

  for process, log in logs.by_process {
    invariant every id: EventId {
      _rest.has(id.process)
        or not (fair_blame.contradicts_itself(logs, id) and is_well_stamped(logs, id))
    }

    for index in 0..log.size {
      invariant every id: EventId {
        if id.process == process and id.number <= index {
          not (fair_blame.contradicts_itself(logs, id) and is_well_stamped(logs, id))
        }
      }

      id = EventId(process, index + 1)
      if contradicts_itself(logs, id) and fault_of(logs, id) is none { return true }
    }
  }

  false
}
