// The check of the first rule of partial logs, that numbers start above 0 and rise along a log.

import ../definitions/partial_rules { is_first_rule_fault }
import ../events { EventId, Impossible }
import ./partial_logs { PartialLogs }

// The first line of some log whose number is 0, or isn't above that of the line before it. Lines
// are looked up by binary search, so this has to be ruled out before anything else is checked.
pub fn find_first_rule_fault(logs: PartialLogs) -> Impossible? {
  claim (result is none) == logs.is_numbered()
  claim if result is some(found) { is_first_rule_fault(logs, found.event, found.fault) }

  for process, _ in logs.lines.by_process {
    if find_first_rule_fault_in(logs, process) is some(found) { return found }
  }

  none
}

fn find_first_rule_fault_in(logs: PartialLogs, process: Str) -> Impossible? {
  claim (result is none) == logs.rises_up_to(process, logs.log(process).size)
  claim if result is some(found) { is_first_rule_fault(logs, found.event, found.fault) }

  var previous = 0
  for index, number in logs.numbers(process) {
    invariant previous == logs.number_at(process, index - 1) and logs.rises_up_to(process, index)

    if number <= previous {
      send = logs.log(process)[index].kind.named_send()
      return Impossible {
        event: EventId(process, number),
        fault: if index == 0 {
          :unnumbered(send)
        } else {
          :out_of_order(EventId(process, previous), send)
        },
      }
    }

    previous = number
  }

  none
}
