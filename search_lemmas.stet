// Why the check of the logs ends, and reaches each event after its causes. Nothing here is
// compiled.

part of logs

// How many events a cut leaves out. The check of the logs ends because this keeps falling.
pub spec fn Logs.events_past(self, cut: Counters) -> Int {
  claim result >= 0

  @by_process.keys().sum(process => max(@log(process).size - cut.get(process), 0))
}

pub proof fn leaves_fewer(logs: Logs, cut: Counters, longer: Counters, added: EventId) {
  require logs.has(added) and at_most(cut, longer)
  require cut.get(added.process) < added.number <= longer.get(added.process)
  claim logs.events_past(longer) < logs.events_past(cut)
}

// The first event of a process's log that the cut leaves out.
spec fn next_after(cut: Counters, process: Text) -> EventId {
  require cut.get(process) < Int.max_value()

  EventId { process, number: cut.get(process) + 1 }
}

spec fn Logs.is_within_logs(self, cut: Counters) -> Bool {
  every process: Text { cut.get(process) <= @log(process).size }
}

// Each goal but the last is held up by a receipt, whose send is the next goal.
spec fn Logs.are_waiting(self, checked: Counters, goals: [EventId]) -> Bool {
  @is_within_logs(checked) and every at in 1..goals.size {
    receipt = next_after(checked, goals[at - 1].process)
    receipt.number <= goals[at - 1].number and @send_of(receipt) == goals[at]
  }
}

// The send of each receipt that was put off has been checked, or else is still a goal.
spec fn Logs.are_followed(self, checked: Counters, followed: Counters, goals: [EventId]) -> Bool {
  @is_within_logs(checked) and every process: Text {
    followed.get(process) <= checked.get(process) + 1
      and if followed.get(process) > checked.get(process)
          and @send_of(next_after(checked, process)) is some(send) {
            is_reached(self, checked, send) or goals.has(send)
          }
  }
}

// If the last goal is held up by another goal, they all wait for each other.
proof fn closes_cycle(logs: Logs, checked: Counters, goals: [EventId], next: EventId) {
  require logs.are_waiting(checked, goals) and goals.size > 0
  require logs.is_well_stamped_up_to(checked)
  require is_waiting(logs, goals[goals.size - 1], next, goals)
  claim has_cycle(logs)
}
