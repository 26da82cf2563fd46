// Which lines of partial logs are repeats, and which are kept.

import ../events { Event, EventId }

// The lines that aren't repeats, in the order that they were given.
pub spec fn kept_lines(events: [Event]) -> [Event] {
  claim result.size <= events.size

  last = events.last() else return []
  kept = kept_lines(events[..events.size - 1])
  if is_repeat(kept, last) { kept } else { kept + [last] }
}

// The first line with this one's process and number is just like it.
pub spec fn is_repeat(earlier: [Event], line: Event) -> Bool {
  any index, first in earlier { is_first_with(earlier, line.id(), index) and first == line }
}

pub spec fn is_first_with(lines: [Event], id: EventId, index: Int) -> Bool {
  0 <= index < lines.size
    and has_id(lines[index], id)
    and every before in 0..index { not has_id(lines[before], id) }
}

pub spec fn has_id(line: Event, id: EventId) -> Bool {
  line.process == id.process and line.stamp.get(line.process) == id.number
}

pub spec fn have_distinct_ids(lines: [Event]) -> Bool {
  every at, line in lines {
    every before in 0..at { not has_id(lines[before], line.id()) }
  }
}
