// Lists the events that partial logs have heard of, but don't hold.

import ../definitions/missing_events { are_sorted_and_apart, is_gap, is_listed, is_missing }
import ../definitions/partial_rules { is_possible }
import ../definitions/printed_text { is_one_line }
import ../events { EventId }
import ../proofs/partial_log_lemmas { is_found_at }
import ./partial_cuts { heard_inside }
import ./partial_logs { PartialLogs }

// One process's events from number `first` to number `last`, including both.
pub data EventRange { process: Text, first: Int, last: Int }

pub EventRange is Shown {
  fn text(self) -> Text {
    claim is_one_line(result)

    first = EventId(@process, @first)
    if @first == @last { "{first}" } else { "{first} to {EventId(@process, @last)}" }
  }
}

// The ranges are as long as they can be, and sorted by name and then by number.
pub fn missing_ranges(logs: PartialLogs) -> List<EventRange> {
  proved require is_possible(logs)
  claim every id: EventId { is_listed(result, id) == is_missing(logs, id) }
  claim are_sorted_and_apart(result)

  heard = heard_inside(logs, logs.full_cut())
  processes = heard.counts.keys().sorted()
  var ranges = List<EventRange>()
  for at, process in processes {
    invariant are_sorted_and_apart(ranges)
    invariant every range in ranges { at > 0 and range.process <= processes[at - 1] }
    invariant every id: EventId {
      is_listed(ranges, id)
        == (processes[..at].has(id.process) and is_gap(logs, heard.get(id.process), id))
    }

    proof if logs.log(process).size > 0 { is_found_at(logs, process, logs.log(process).size - 1) }
    ranges.append(gaps_in(logs, process, heard.get(process)))
  }

  ranges
}

// What one log lacks of its process's events, up to the last that any line has heard of.
fn gaps_in(logs: PartialLogs, process: Str, heard: Int) -> List<EventRange> {
  proved require logs.is_numbered() and heard >= logs.number_at(process, logs.log(process).size - 1)
  claim are_sorted_and_apart(result) and every range in result { range.process == process }
  claim every id: EventId {
    is_listed(result, id) == (id.process == process and is_gap(logs, heard, id))
  }

  var gaps = List<EventRange>(), previous = 0
  for index, line in logs.log(process) {
    invariant previous == logs.number_at(process, index - 1) and are_sorted_and_apart(gaps)
    invariant every range in gaps { range.process == process and range.last < previous }
    invariant every id: EventId {
      is_listed(gaps, id) == (id.process == process and is_gap(logs, previous, id))
    }

    number = line.stamp.get(process)
    if previous < number - 1 {
      gaps.push(EventRange { process, first: previous + 1, last: number - 1 })
    }

    previous = number
  }

  if previous < heard {
    gaps.push(EventRange { process, first: previous + 1, last: heard })
  }

  gaps
}
