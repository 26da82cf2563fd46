// Why the walk through whole logs ends, and reaches each line after its causes.

import ../counters { Counters, at_most }
import ../definitions/clock_rule { is_well_stamped }
import ../definitions/consistent_cuts { fits }
import ../definitions/fair_blame {
  has_cycle, has_sound_causes, is_sound, is_true_of, is_waiting, is_well_stamped_before, reaches,
}
import ../events { EventId, Impossible, Kind }
import ../whole/logs { Logs }
import ../whole/walk { Walk }

// What the walk knows of the line that it stops at.
pub spec fn is_fair_suspect(logs: Logs, found: Impossible, has_met_cycle: Bool) -> Bool {
  not is_well_stamped(logs, found.event)
    and is_true_of(logs, found.fault, found.event)
    and is_well_stamped_before(logs, found.event)
    and if has_met_cycle { has_cycle(logs) } else { has_sound_causes(logs, found.event) }
}

// What holds between any two steps of the walk.
pub spec fn is_on_course(logs: Logs, walk: Walk) -> Bool {
  is_well_stamped_up_to(logs, walk.checked)
    and if walk.has_met_cycle {
      has_cycle(logs)
    } else {
      is_sound(logs, walk.checked)
        and are_followed(logs, walk.checked, walk.followed, walk.goals)
        and are_waiting(logs, walk.checked, walk.goals)
    }
}

spec fn is_well_stamped_up_to(logs: Logs, cut: Counters) -> Bool {
  every id: EventId {
    if 1 <= id.number <= cut.get(id.process) { is_well_stamped(logs, id) }
  }
}

// It's the next line to check on the way to the last goal, and it's of this kind.
pub spec fn is_due(logs: Logs, walk: Walk, next: EventId, kind: Kind) -> Bool {
  goal = walk.goals.last() else return false
  logs.has(next)
    and logs.event(next).kind == kind
    and next.process == goal.process
    and walk.checked.get(next.process) + 1 == next.number <= goal.number
}

pub spec fn needs_putting_off(logs: Logs, walk: Walk, id: EventId) -> Bool {
  logs.send_of(id) is not none and walk.followed.get(id.process) < id.number
}

// How many events a cut leaves out. The check of the logs ends because this keeps falling.
pub spec fn events_past(logs: Logs, cut: Counters) -> Int {
  claim result >= 0

  logs.by_process.keys().sum(process => max(logs.log(process).size - cut.get(process), 0))
}

pub proof fn leaves_fewer(logs: Logs, cut: Counters, longer: Counters, process: Text) {
  require at_most(cut, longer)
    and cut.get(process) < min(longer.get(process), logs.log(process).size)
  claim events_past(logs, longer) < events_past(logs, cut)
}

// The first event of a process's log that the cut leaves out.
spec fn next_after(cut: Counters, process: Text) -> EventId {
  require cut.get(process) < Int.max_value()

  EventId { process, number: cut.get(process) + 1 }
}

// Each goal but the last is held up by a receipt, whose send is the next goal.
spec fn are_waiting(logs: Logs, checked: Counters, goals: [EventId]) -> Bool {
  fits(logs, checked) and every at in 1..goals.size {
    receipt = next_after(checked, goals[at - 1].process)
    receipt.number <= goals[at - 1].number and logs.send_of(receipt) == goals[at]
  }
}

// The send of each receipt that was put off has been checked, or else is still a goal.
spec fn are_followed(logs: Logs, checked: Counters, followed: Counters, goals: [EventId]) -> Bool {
  fits(logs, checked) and every process: Text {
    followed.get(process) <= checked.get(process) + 1
      and if followed.get(process) > checked.get(process)
          and logs.send_of(next_after(checked, process)) is some(send) {
            reaches(logs, checked, send) or goals.has(send)
          }
  }
}

// If the last goal is held up by another goal, they all wait for each other.
pub proof fn closes_cycle(logs: Logs, checked: Counters, goals: [EventId], next: EventId) {
  require are_waiting(logs, checked, goals) and goals.size > 0
  require is_well_stamped_up_to(logs, checked)
  require is_waiting(logs, goals[goals.size - 1], next, goals)
  claim has_cycle(logs)
}
