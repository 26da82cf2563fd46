// Skips the lines that overlapping copies of a log give more than once.

import ../events { Event, EventId }
import ./partial_logs { PartialLogs }

// A line that only shares its number with an earlier one is kept, so that the check rejects it. It
// may be another event, from a clock that went back, and skipping it would make the answers wrong.
pub fn without_repeats(take events: List<Event>) -> List<Event> {
  claim identical(result, kept_lines(old events))

  // Most logs have no repeats, and indexing their lines would make them a quarter slower to load.
  if numbers_rise(events) {
    proof keeps_distinct_lines(events)
    return events
  }

  var kept = List<Event>(), first_places = Map<EventId, Size>()
  for at, event in take events {
    invariant identical(kept, kept_lines((old events)[..at]))
    invariant every id: EventId {
      if first_places.get(id) is some(place) {
        is_first_with(kept, id, place)
      } else {
        every line in kept { not has_id(line, id) }
      }
    }

    first = first_places.get_or_insert(event.id(), kept.size)
    if first == kept.size or kept[first] != event { kept.push(event) }
  }

  kept
}

fn numbers_rise(events: [Event]) -> Bool {
  claim if result { have_distinct_ids(events) }

  var latest = Map<Text, Int>()
  for at, event in events {
    invariant have_distinct_ids(events[..at])
    invariant every line in events[..at] {
      line.stamp.get(line.process) <= (latest.get(line.process) else 0)
    }

    number = event.stamp.get(event.process)
    edit previous = latest.get_or_insert(event.process, 0)
    if number <= previous { return false }
    previous = number
  }

  true
}

// The lines that aren't repeats, in the order that they were given.
pub spec fn kept_lines(events: [Event]) -> [Event] {
  claim result.size <= events.size

  last = events.last() else return []
  kept = kept_lines(events[..events.size - 1])
  if is_repeat(kept, last) { kept } else { kept + [last] }
}

// The first line with this one's process and number is just like it.
pub spec fn is_repeat(earlier: [Event], line: Event) -> Bool {
  any place, first in earlier { is_first_with(earlier, line.id(), place) and first == line }
}

spec fn is_first_with(lines: [Event], id: EventId, place: Int) -> Bool {
  0 <= place < lines.size
    and has_id(lines[place], id)
    and every before in 0..place { not has_id(lines[before], id) }
}

spec fn has_id(line: Event, id: EventId) -> Bool {
  line.process == id.process and line.stamp.get(line.process) == id.number
}

pub spec fn have_distinct_ids(lines: [Event]) -> Bool {
  every at, line in lines {
    every before in 0..at { not has_id(lines[before], line.id()) }
  }
}

proof fn keeps_distinct_lines(events: [Event]) {
  require have_distinct_ids(events)
  claim identical(kept_lines(events), events)
  decreases events.size

  if events.size > 0 { keeps_distinct_lines(events[..events.size - 1]) }
}

// Logs whose numbers rise have no repeats, so all of their lines are kept.
pub proof fn numbered_lines_are_kept(logs: PartialLogs, events: [Event]) {
  require logs.is_numbered() and every process: Text {
    identical(logs.log(process), events.filter(event => event.process == process))
  }

  claim have_distinct_ids(events) and identical(kept_lines(events), events)

  keeps_distinct_lines(events)
}
