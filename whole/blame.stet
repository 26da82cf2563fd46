// Chooses which line of whole logs to name. definitions/fair_blame.stet says what makes that fair.

import ../definitions/clock_rule { is_possible, is_well_stamped }
import ../definitions/fair_blame {
  has_no_contradiction, is_at_fault, is_blamed_in_cycle, is_first_contradiction,
  is_first_in_its_log, is_origin, is_stray, is_well_stamped_before,
}
import ../events { EventId, Impossible }
import ../proofs/blame_lemmas { faithful_is_misled, shows_going_back }
import ./line_check { contradicts_itself, fault_of }
import ./logs { Logs }
import ./strays { find_stray_before, hides_contradiction }
import ./walk { find_suspect }

// Finds a line that its process's clock couldn't have stamped as it is. The walk does the checking,
// and stops at the first line that looks wrong. That line may be intact, so this names the first of
// these that there is:
// 1. If the walk met a cycle, a line that contradicts itself, or the stray that made one do so.
// 2. If the line is a receipt whose sender's clock went back, a line of the sender's log that
//    contradicts itself.
// 3. The line that the walk stopped at.
pub fn find_impossible(logs: Logs) -> Impossible? {
  claim terminates
  claim (result is none) == is_possible(logs)
  claim if result is some(found) {
    is_at_fault(logs, found)
      and is_origin(logs, found.event)
      and is_first_in_its_log(logs, found.event)
  }

  suspect = try find_suspect(logs)
  if suspect.has_met_cycle and find_fault_in_cycle(logs) is some(found) { return found }
  if find_fault_of_sender(logs, suspect.found.event) is some(found) { return found }

  // A faithful receipt only looks wrong if its sender's clock went back, and it didn't.
  proof faithful_is_misled(logs, suspect.found.event)
  suspect.found
}

// In a cycle no event can be checked after its causes, so an intact one may look wrong first. It
// only takes a lost line to make a cycle, since receipts then name later events than they should.
// So this looks for a line that's wrong whatever the others say. It passes over one that a stray
// line pushed out of place, and names the stray if there's no other.
fn find_fault_in_cycle(logs: Logs) -> Impossible? {
  claim if result is some(found) {
    is_at_fault(logs, found) and is_blamed_in_cycle(logs, found.event)
  } else {
    has_no_contradiction(logs)
  }

  // A hidden contradiction may be what made the cycle, so then a line that looks stray may be
  // intact.
  can_tell_strays = not hides_contradiction(logs)
  var stray: Impossible? = none
  for process, _ in logs.by_process {
    invariant if stray is some(found) {
      can_tell_strays and is_at_fault(logs, found) and is_stray(logs, found.event)
    }

    invariant every id: EventId {
      if not _rest.has(id.process)
          and fair_blame.contradicts_itself(logs, id)
          and not is_well_stamped(logs, id) {
        stray is not none and not is_well_stamped_before(logs, id)
      }
    }

    found = find_contradiction_in(logs, process) else continue
    if not can_tell_strays { return found }
    before = find_stray_before(logs, found.event) else return found
    if stray is none { stray = before }
  }

  stray
}

// A clock that goes back, as after a bad restart, gives out its numbers again. A receipt of one of
// those sends looks wrong, since it names an earlier line. So the fault is in the sender's log.
fn find_fault_of_sender(logs: Logs, receipt: EventId) -> Impossible? {
  require logs.has(receipt)
  claim (result is not none)
    == (logs.send_of(receipt) is some(send) and fair_blame.goes_back_to(logs, send))
  claim if result is some(found) {
    is_at_fault(logs, found)
      and is_first_contradiction(logs, found.event)
      and logs.send_of(receipt)?.process == found.event.process
  }

  :receive(send) = logs.event(receipt).kind else return none
  if goes_back_to(logs, send) { find_contradiction_in(logs, send.process) } else { none }
}

fn goes_back_to(logs: Logs, id: EventId) -> Bool {
  claim result == fair_blame.goes_back_to(logs, id)

  for index, event in logs.log(id.process) {
    // Line n is at index n - 1, so the lines after this event start at its number.
    if index >= id.number and event.stamp.get(id.process) <= id.number {
      proof shows_going_back(logs, id, EventId { ..id, number: index + 1 })
      return true
    }
  }

  false
}

// The first line of one log that contradicts itself, and breaks the rule.
fn find_contradiction_in(logs: Logs, process: Str) -> Impossible? {
  claim if result is some(found) {
    is_at_fault(logs, found)
      and is_first_contradiction(logs, found.event)
      and found.event.process == process
  }

  claim every id: EventId {
    if id.process == process
        and fair_blame.contradicts_itself(logs, id)
        and not is_well_stamped(logs, id) {
      result is some(found) and found.event.number <= id.number
    }
  }

  for index in 0..logs.log(process).size {
    id = EventId(process, index + 1)
    if contradicts_itself(logs, id) and fault_of(logs, id) is some(fault) {
      return Impossible { event: id, fault }
    }
  }

  none
}
