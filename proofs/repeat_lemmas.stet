// Why skipping repeats loses no line, and why adding them changes none that are kept.

import ../definitions/kept_lines { have_distinct_ids, is_repeat, kept_lines }
import ../events { Event }
import ../partial/partial_logs { PartialLogs }

pub proof fn keeps_distinct_lines(events: [Event]) {
  require have_distinct_ids(events)
  claim identical(kept_lines(events), events)
  decreases events.size

  if events.size > 0 { keeps_distinct_lines(events[..events.size - 1]) }
}

// Logs whose numbers rise have no repeats, so all of their lines are kept.
pub proof fn numbered_lines_are_kept(logs: PartialLogs, events: [Event]) {
  require logs.is_numbered() and every process: Text {
    identical(logs.log(process), events.filter(event => event.process == process))
  }

  claim have_distinct_ids(events) and identical(kept_lines(events), events)

  keeps_distinct_lines(events)
}

pub proof fn given_line_is_kept(events: [Event], line: Event) {
  require events.has(line)
  claim kept_lines(events).has(line)
  decreases events.size

  earlier = events[..events.size - 1]
  if earlier.has(line) { given_line_is_kept(earlier, line) }
}

pub proof fn kept_line_is_found(logs: PartialLogs, kept: [Event], line: Event) {
  require logs.is_numbered() and kept.has(line)
  require identical(logs.log(line.process), kept.filter(event => event.process == line.process))
  claim logs.has(line.id()) and logs.event(line.id()) == line

  log = logs.log(line.process)
  index = log.find(line) else 0
  prove logs.id_at(line.process, index) == line.id()
}

pub proof fn copy_is_skipped(events: [Event], line: Event, place: Int) {
  require 0 <= place <= events.size and events[..place].has(line)
  require have_distinct_ids(kept_lines(events))
  claim identical(kept_lines(events[..place] + [line] + events[place..]), kept_lines(events))
  decreases events.size

  if place == events.size {
    given_line_is_kept(events, line)
    prove is_repeat(kept_lines(events), line)
  } else {
    copy_is_skipped(events[..events.size - 1], line, place)
  }
}
