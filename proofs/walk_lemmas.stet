// Why the check of the logs ends, and reaches each event after its causes. Nothing here is
// compiled.

import ../counters { Counters, at_most }
import ../definitions/clock_rule { is_well_stamped }
import ../definitions/fair_blame { has_cycle, is_reached, is_waiting }
import ../events { EventId }
import ../whole/logs { Logs }

// How many events a cut leaves out. The check of the logs ends because this keeps falling.
pub spec fn events_past(logs: Logs, cut: Counters) -> Int {
  claim result >= 0

  logs.by_process.keys().sum(process => max(logs.log(process).size - cut.get(process), 0))
}

pub proof fn leaves_fewer(logs: Logs, cut: Counters, longer: Counters, added: EventId) {
  require logs.has(added) and at_most(cut, longer)
  require cut.get(added.process) < added.number <= longer.get(added.process)
  claim events_past(logs, longer) < events_past(logs, cut)
}

// The first event of a process's log that the cut leaves out.
spec fn next_after(cut: Counters, process: Text) -> EventId {
  require cut.get(process) < Int.max_value()

  EventId { process, number: cut.get(process) + 1 }
}

spec fn is_within_logs(logs: Logs, cut: Counters) -> Bool {
  every process: Text { cut.get(process) <= logs.log(process).size }
}

// Each goal but the last is held up by a receipt, whose send is the next goal.
pub spec fn are_waiting(logs: Logs, checked: Counters, goals: [EventId]) -> Bool {
  is_within_logs(logs, checked) and every at in 1..goals.size {
    receipt = next_after(checked, goals[at - 1].process)
    receipt.number <= goals[at - 1].number and logs.send_of(receipt) == goals[at]
  }
}

// The send of each receipt that was put off has been checked, or else is still a goal.
pub spec fn are_followed(
  logs: Logs,
  checked: Counters,
  followed: Counters,
  goals: [EventId],
) -> Bool {
  is_within_logs(logs, checked) and every process: Text {
    followed.get(process) <= checked.get(process) + 1
      and if followed.get(process) > checked.get(process)
          and logs.send_of(next_after(checked, process)) is some(send) {
            is_reached(logs, checked, send) or goals.has(send)
          }
  }
}

// If the last goal is held up by another goal, they all wait for each other.
pub proof fn closes_cycle(logs: Logs, checked: Counters, goals: [EventId], next: EventId) {
  require are_waiting(logs, checked, goals) and goals.size > 0
  require is_well_stamped_up_to(logs, checked)
  require is_waiting(logs, goals[goals.size - 1], next, goals)
  claim has_cycle(logs)
}

pub spec fn is_well_stamped_up_to(logs: Logs, cut: Counters) -> Bool {
  every id: EventId {
    if 1 <= id.number <= cut.get(id.process) { is_well_stamped(logs, id) }
  }
}
