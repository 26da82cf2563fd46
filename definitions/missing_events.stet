// Which events of partial logs are missing, and what it means to list them as ranges.

import ../events { EventId }
import ../partial/gaps { EventRange }
import ../partial/partial_logs { PartialLogs }
import ./partial_rules { has_heard_of }

pub spec fn is_missing(logs: PartialLogs, id: EventId) -> Bool {
  not logs.has(id) and any line: EventId { has_heard_of(logs, line, id) }
}

pub spec fn is_gap(logs: PartialLogs, end: Int, id: EventId) -> Bool {
  1 <= id.number <= end and not logs.has(id)
}

pub spec fn is_listed(ranges: [EventRange], id: EventId) -> Bool {
  any range in ranges {
    range.process == id.process and range.first <= id.number <= range.last
  }
}

// No range is empty, and no two could be joined.
pub spec fn are_sorted_and_apart(ranges: [EventRange]) -> Bool {
  every at, range in ranges {
    range.first <= range.last and every before in 0..at {
      earlier = ranges[before]
      earlier.process < range.process
        or (earlier.process == range.process and earlier.last + 1 < range.first)
    }
  }
}
