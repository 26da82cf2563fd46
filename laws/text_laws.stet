// Laws about reading and writing JSON, and about what gets printed.

import json
import ../counters { Counters }
import ../definitions/printed_text { is_one_line }
import ../events { Event, EventId, Impossible, NoSuchEvent }
import ../stamping { CannotResume }

// No bytes in a message or a log file can make its reader panic or hang.
pub fn reads_any_line(line: [u8]) -> Event fails json.Error {
  claim never panics
  claim terminates

  json.decode<Event>(line)
}

// Nor can writing the event out again.
pub fn writes_any_event(event: Event) -> Text {
  claim never panics
  claim terminates

  json.encode(event)
}

// Nor can printing any of the failures.
pub fn prints_any_failure(
  impossible: Impossible,
  missing: NoSuchEvent,
  refusal: CannotResume,
) -> Text {
  claim never panics
  claim terminates

  "{impossible} {missing} {refusal}"
}

// Whatever the names are, each failure prints as one line with no control character.
pub proof fn failures_print_on_one_line(
  impossible: Impossible,
  missing: NoSuchEvent,
  refusal: CannotResume,
) {
  claim is_one_line("{impossible}")
  claim is_one_line("{missing}")
  claim is_one_line("{refusal}")
}

pub proof fn different_ids_print_differently(first: EventId, second: EventId) {
  claim if "{first}" == "{second}" { first == second }
}

pub proof fn different_stamps_print_differently(first: Counters, second: Counters) {
  claim if "{first}" == "{second}" { first.compare(second) == :same }
}
