// Skips the lines that overlapping copies of a log give more than once.

import ../definitions/kept_lines { has_id, have_distinct_ids, is_first_with, kept_lines }
import ../events { Event, EventId }
import ../proofs/repeat_lemmas { keeps_distinct_lines }

// A line that only shares its number with an earlier one is kept, so that the check rejects it. It
// may be another event, from a clock that went back, and skipping it would make the answers wrong.
pub fn without_repeats(take events: List<Event>) -> List<Event> {
  claim identical(result, kept_lines(old events))

  // Most logs have no repeats, and indexing their lines would make them a quarter slower to load.
  if numbers_rise(events) {
    proof keeps_distinct_lines(events)
    return events
  }

  var kept = List<Event>(), first_indexes = Map<EventId, Size>()
  for at, event in take events {
    invariant identical(kept, kept_lines((old events)[..at]))
    invariant every id: EventId {
      if first_indexes.get(id) is some(index) {
        is_first_with(kept, id, index)
      } else {
        every line in kept { not has_id(line, id) }
      }
    }

    first = first_indexes.get_or_insert(event.id(), kept.size)
    if first == kept.size or kept[first] != event { kept.push(event) }
  }

  kept
}

fn numbers_rise(events: [Event]) -> Bool {
  claim if result { have_distinct_ids(events) }

  var latest = Map<Text, Int>()
  for at, event in events {
    invariant have_distinct_ids(events[..at])
    invariant every line in events[..at] {
      line.stamp.get(line.process) <= (latest.get(line.process) else 0)
    }

    number = event.stamp.get(event.process)
    edit previous = latest.get_or_insert(event.process, 0)
    if number <= previous { return false }
    previous = number
  }

  true
}
