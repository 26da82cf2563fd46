// Checks partial logs by the five rules in README.md.

import ../counters { Counters }
import ../definitions/partial_rules { is_possible }
import ../events { Impossible }
import ../proofs/partial_check_lemmas { has_passed, passes_up_to }
import ./fifth_rule { find_fifth_rule_fault }
import ./first_rule { find_first_rule_fault }
import ./partial_blame { find_line_to_blame }
import ./partial_line_check { causes_of, fault_of, is_beside_gap, reaches }
import ./partial_logs { PartialLogs, Place }

// Finds a line that its process's clock couldn't have stamped as it is.
pub fn find_impossible(logs: PartialLogs) -> Impossible? {
  claim (result is none) == is_possible(logs)

  if find_first_rule_fault(logs) is some(found) { return found }

  // Nearly all of the work is here. If every line passes, there's none left to blame.
  passed = check_lines(logs)
  if find_line_to_blame(logs, passed) is some(found) { return found }

  find_fifth_rule_fault(logs)
}

// Checks each line by the second, third and fourth rules, and returns how many at the start of each
// log passed, along with all of their causes. Lines that have heard of nearly the same events are
// checked one after another, so that each can build on the last.
fn check_lines(logs: PartialLogs) -> Counters {
  proved require logs.is_numbered()
  claim passes_up_to(logs, result)

  var passed = Counters.zero(), last_beside_gap: Place? = none
  for (place, _) in least_informed_first(logs) {
    // The order only affects the speed. A line is counted because it passed, whenever that was.
    invariant passes_up_to(logs, passed) and has_passed(logs, last_beside_gap)

    Place { process, index } = place
    if index != passed.get(process) { continue }
    if not causes_of(logs, place).all(cause => reaches(logs, passed, cause)) { continue }
    if fault_of(logs, place, last_beside_gap) is not none { continue }

    passed.set(process, index + 1)
    if is_beside_gap(logs, place) { last_beside_gap = place }
  }

  passed
}

// Each line, with how many events it has heard of. A sound line has heard of more than any of its
// causes, so this puts it after them.
fn least_informed_first(logs: PartialLogs) -> List<(Place, i128)> {
  from logs
  claim every entry in result { logs.has_place(entry.0) }

  var entries = List<(Place, i128)>()
  for process, log in logs.lines.by_process {
    for index, line in log {
      entries.push((Place { process, index }, line.stamp.counts.values().sum(n => i128(n))))
    }
  }

  entries.sort_by(((_, heard)) => heard)
  entries
}
