// Checks whole logs, and chooses which line to name.

import ../counters { Counters, at_most }
import ../definitions/clock_rule { is_possible, is_well_stamped }
import ../definitions/fair_blame {
  has_cycle, has_no_contradiction, is_blamed_in_cycle, is_contradiction, is_faithful_receipt,
  is_first_contradiction, is_first_in_its_log, is_origin, is_reused, is_sound, is_stray, is_true_of,
  is_well_stamped_before,
}
import ../events { EventId, Impossible }
import ../proofs/blame_lemmas { faithful_is_misled, shows_reuse, shows_sound_causes }
import ../proofs/walk_lemmas {
  are_followed, are_waiting, closes_cycle, events_past, is_well_stamped_up_to, leaves_fewer,
}
import ./line_check { contradicts_itself, fault_of }
import ./logs { Logs }
import ./strays { find_stray_before, hides_contradiction }

// Finds an event that its process's clock couldn't have stamped as it is. One wrong stamp makes the
// events that follow from it look wrong too, so each event is checked after its causes.
pub fn find_impossible(logs: Logs) -> Impossible? {
  claim terminates
  claim (result is none) == is_possible(logs)
  claim if result is some(found) {
    logs.has(found.event) and not is_well_stamped(logs, found.event)
  }

  claim if result is some(found) { is_true_of(logs, found.fault, found.event) }
  claim if result is some(found) { is_origin(logs, found.event) }
  claim if result is some(found) { is_first_in_its_log(logs, found.event) }
  claim if result is some(found) { not is_faithful_receipt(logs, found.event) }

  // How far each log has been checked, and the last receipt in it whose send has been made a goal.
  var checked = Counters.zero(), followed = Counters.zero()
  var has_met_cycle = false

  for process, log in logs.by_process {
    invariant is_well_stamped_up_to(logs, checked)
    invariant every done: Text { _rest.has(done) or checked.get(done) >= logs.log(done).size }
    invariant if has_met_cycle {
      has_cycle(logs)
    } else {
      is_sound(logs, checked) and are_followed(logs, checked, followed, [])
    }

    // A log has to be checked as far as each of these, starting with the last.
    var goals: List<EventId> = [EventId(process, log.size)]
    spec at_start = checked
    while goals.last() is some(goal) {
      invariant is_well_stamped_up_to(logs, checked) and at_most(at_start, checked)
      invariant checked.get(process) >= log.size or goals.first() == EventId(process, log.size)
      invariant if has_met_cycle { has_cycle(logs) }
      invariant has_met_cycle or is_sound(logs, checked)
      invariant has_met_cycle or are_followed(logs, checked, followed, goals)
      invariant has_met_cycle or are_waiting(logs, checked, goals)
      decreases (events_past(logs, checked), events_past(logs, followed), goals.size)

      if reaches(logs, checked, goal) {
        _ = goals.pop()
        continue
      }

      next = EventId(goal.process, checked.get(goal.process) + 1)
      if logs.event(next).kind is :receive(send) and followed.get(next.process) < next.number {
        // A receipt is only put off once, so messages that form a cycle can't keep this going.
        spec was_followed = followed
        followed.set(next.process, next.number)
        proof leaves_fewer(logs, was_followed, followed, next)
        goals.push(send)
      } else {
        // A receipt only comes up again before its send if that send is waiting for it.
        if logs.event(next).kind is :receive(send) and not reaches(logs, checked, send) {
          proof if not has_met_cycle { closes_cycle(logs, checked, goals, next) }
          has_met_cycle = true
        }

        proof if not has_met_cycle { shows_sound_causes(logs, checked, next) }

        if fault_of(logs, next) is some(fault) {
          if has_met_cycle and find_fault_in_cycle(logs) is some(found) { return found }
          if find_fault_of_sender(logs, next) is some(found) { return found }
          proof faithful_is_misled(logs, checked, next)
          return Impossible { event: next, fault }
        }

        spec was_checked = checked
        checked.set(next.process, next.number)
        proof leaves_fewer(logs, was_checked, checked, next)
      }
    }
  }

  none
}

// Whether the cut gets as far as the event, or to the end of a log that stops short of it.
fn reaches(logs: Logs, cut: Counters, id: EventId) -> Bool {
  cut.get(id.process) >= min(id.number, logs.log(id.process).size)
}

// In a cycle no event can be checked after its causes, so an intact one may look wrong first. It
// only takes a lost line to make a cycle, since receipts then name later events than they should.
// So this looks for a line that's wrong whatever the others say. It passes over one that a stray
// line pushed out of place, and names the stray if there's no other.
fn find_fault_in_cycle(logs: Logs) -> Impossible? {
  claim if result is some(found) {
    logs.has(found.event) and not is_well_stamped(logs, found.event)
  }

  claim if result is some(found) { is_true_of(logs, found.fault, found.event) }
  claim if result is some(found) { not is_faithful_receipt(logs, found.event) }
  claim if result is some(found) {
    is_blamed_in_cycle(logs, found.event)
  } else {
    has_no_contradiction(logs)
  }

  // A hidden contradiction may be what made the cycle, so then a line that looks stray may be
  // intact.
  can_tell_strays = not hides_contradiction(logs)
  var stray: Impossible? = none
  for process, _ in logs.by_process {
    invariant if stray is some(found) {
      can_tell_strays
        and is_stray(logs, found.event)
        and is_true_of(logs, found.fault, found.event)
        and not is_faithful_receipt(logs, found.event)
    }

    invariant every id: EventId {
      if not _rest.has(id.process)
          and is_contradiction(logs, id)
          and not is_well_stamped(logs, id) {
        stray is not none and not is_well_stamped_before(logs, id)
      }
    }

    found = find_contradiction_in(logs, process) else continue
    if not can_tell_strays { return found }
    before = find_stray_before(logs, found.event) else return found
    if stray is none { stray = before }
  }

  stray
}

// A clock that goes back, as after a bad restart, gives out its numbers again. A receipt of one of
// those sends looks wrong, since it names an earlier line. So the fault is in the sender's log.
fn find_fault_of_sender(logs: Logs, receipt: EventId) -> Impossible? {
  require logs.has(receipt)
  claim if result is some(found) {
    logs.has(found.event) and not is_well_stamped(logs, found.event)
  }

  claim if result is some(found) { is_true_of(logs, found.fault, found.event) }
  claim if result is some(found) { is_first_contradiction(logs, found.event) }
  claim if result is some(found) { not is_faithful_receipt(logs, found.event) }
  claim (result is not none) == (logs.send_of(receipt) is some(send) and is_reused(logs, send))
  claim if result is some(found) { logs.send_of(receipt)?.process == found.event.process }

  :receive(send) = logs.event(receipt).kind else return none
  if goes_back_to(logs, send) { find_contradiction_in(logs, send.process) } else { none }
}

fn goes_back_to(logs: Logs, id: EventId) -> Bool {
  claim result == is_reused(logs, id)

  for index, event in logs.log(id.process) {
    // Line n is at index n - 1, so the lines after this event start at its number.
    if index >= id.number and event.stamp.get(id.process) <= id.number {
      proof shows_reuse(logs, id, EventId { ..id, number: index + 1 })
      return true
    }
  }

  false
}

// The first line of one log that contradicts itself, and breaks the rule.
fn find_contradiction_in(logs: Logs, process: Str) -> Impossible? {
  claim if result is some(found) {
    logs.has(found.event) and not is_well_stamped(logs, found.event)
  }

  claim if result is some(found) { is_true_of(logs, found.fault, found.event) }
  claim if result is some(found) { not is_faithful_receipt(logs, found.event) }
  claim if result is some(found) {
    found.event.process == process and is_first_contradiction(logs, found.event)
  }

  claim every id: EventId {
    if id.process == process and is_contradiction(logs, id) and not is_well_stamped(logs, id) {
      result is some(found) and found.event.number <= id.number
    }
  }

  for index in 0..logs.log(process).size {
    invariant every id: EventId {
      if id.process == process and id.number <= index {
        not is_contradiction(logs, id) or is_well_stamped(logs, id)
      }
    }

    id = EventId(process, index + 1)
    if contradicts_itself(logs, id) and fault_of(logs, id) is some(fault) {
      return Impossible { event: id, fault }
    }
  }

  none
}
