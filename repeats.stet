// Skips the lines that overlapping copies of a log give more than once.

import ./events { Event, EventId }

// A line that only shares its number with an earlier one is kept, so that the check rejects it. It
// may be another event, from a clock that went back, and skipping it would make the answers wrong.
pub fn without_repeats(take events: List<Event>) -> List<Event> {
  // Most logs have no repeats, and indexing their lines would make them a quarter slower to load.
  if numbers_rise(events) { return events }

  var kept = List<Event>(), first_places = Map<EventId, Size>()
  for event in take events {
    first = first_places.get_or_insert(event.id(), kept.size)
    if first == kept.size or kept[first] != event { kept.push(event) }
  }

  kept
}

fn numbers_rise(events: [Event]) -> Bool {
  var latest = Map<Text, Int>()
  for event in events {
    number = event.stamp.get(event.process)
    edit previous = latest.get_or_insert(event.process, 0)
    if number <= previous { return false }
    previous = number
  }

  true
}
