// Lists the events that partial logs have heard of, but don't hold.

import ./counters { Counters }
import ./events { Event, EventId }
import ./partial_logs { PartialLogs }

// One process's events from number `first` to number `last`, including both.
pub data EventRange { process: Text, first: Int, last: Int }

pub EventRange is Shown {
  fn text(self) -> Text {
    first = EventId(@process, @first)
    if @first == @last { "{first}" } else { "{first} to {EventId(@process, @last)}" }
  }
}

// The ranges are as long as they can be, and sorted by name and then by number.
pub fn missing_ranges(logs: PartialLogs) -> List<EventRange> {
  // The last line of each log has heard the most.
  var heard = Counters.zero()
  for _, log in logs.lines.by_process {
    if log.last() is some(line) { heard.merge(line.stamp) }
  }

  var ranges = List<EventRange>()
  for process in heard.counts.keys().sorted() {
    ranges.append(gaps_in(logs.log(process), process, heard.get(process)))
  }

  ranges
}

// What one log lacks of its process's events, up to the last that any line has heard of.
fn gaps_in(log: [Event], process: Str, heard: Int) -> List<EventRange> {
  var gaps = List<EventRange>(), previous = 0
  for line in log {
    number = line.stamp.get(process)
    if previous < number - 1 {
      gaps.push(EventRange { process, first: previous + 1, last: number - 1 })
    }

    previous = number
  }

  if previous < heard {
    gaps.push(EventRange { process, first: previous + 1, last: heard })
  }

  gaps
}
