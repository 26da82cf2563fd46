// The check of the fifth rule of partial logs, that news only leaves a process in a send.

part partial_news_lemmas

import ./events { Event, EventId, Impossible }
import ./partial_check { has_causes }
import ./partial_logs { PartialLogs, is_found_at }
import ./partial_rules {
  agrees, brings_unsent_news, has_heard_of, hears_from_sends, is_first_misinformed, is_coherent,
  is_possible, shows_unsent_news, unsent_news_is_brought,
}

// The numbers of the lines in each log that aren't sends.
type NonSends = Map<Text, Set<Int>>

// Finds a line that counts another process up to a line that isn't a send, and has heard of no
// other line that does.
pub fn find_unsent_news(logs: PartialLogs) -> Impossible? {
  proved require is_coherent(logs)
  claim (result is none) == is_possible(logs)
  claim if result is some(found) { is_first_misinformed(logs, found.event, found.fault) }

  non_sends = non_sends_of(logs)
  var earliest: Impossible? = none
  for process, _ in logs.lines.by_process {
    invariant if earliest is some(found) { is_first_of_log(logs, found) }
    invariant every id: EventId {
      if brings_unsent_news(logs, id) and not _rest.has(id.process) {
        earliest is some(found) and (id == found.event or not has_heard_of(logs, found.event, id))
      }
    }

    found = find_in_log(logs, non_sends, process) else continue
    if earliest is some(other)
        and logs.line(other.event) is some(line)
        and line.stamp.get(process) < found.event.number {
      continue
    }

    proof if earliest is some(other) { prove agrees(logs, other.event) }
    earliest = found
  }

  proof if earliest is some(found) { is_origin(logs, found) } else { has_no_origin(logs) }
  earliest
}

fn find_in_log(logs: PartialLogs, non_sends: NonSends, process: Str) -> Impossible? {
  proved require logs.is_numbered() and lists_non_sends(logs, non_sends)
  claim if result is some(found) {
    found.event.process == process and is_first_of_log(logs, found)
  } else {
    every id: EventId { id.process != process or not brings_unsent_news(logs, id) }
  }

  for index, line in logs.log(process) {
    invariant every earlier in 0..index {
      not brings_unsent_news(logs, logs.id_at(process, earlier))
    }

    // Any other line has just the counters of its causes, so it can't be the first to break the
    // rule.
    proof is_found_at(logs, process, index)
    if has_causes(logs, process, index) { continue }
    if unsent_news(non_sends, process, line) is some(news) {
      return Impossible {
        event: EventId(process, line.stamp.get(process)),
        fault: :heard_up_to_non_send(news, line.kind.named_send()),
      }
    }
  }

  none
}

// Of the lines of other processes that this one's counters stop at, the first by name that isn't a
// send.
fn unsent_news(non_sends: NonSends, process: Str, line: Event) -> EventId? {
  claim if result is some(news) {
    news.process != process
      and news.number == line.stamp.get(news.process)
      and is_listed(non_sends, news.process, news.number)
  } else {
    every other, count in line.stamp.counts {
      other == process or not is_listed(non_sends, other, count)
    }
  }

  var first: EventId? = none
  for other, count in line.stamp.counts {
    if other == process or not is_listed(non_sends, other, count) { continue }
    if first is some(news) and news.process < other { continue }
    first = EventId(other, count)
  }

  first
}

fn is_listed(non_sends: NonSends, process: Str, number: Int) -> Bool {
  non_sends.get(process) is some(numbers) and numbers.has(number)
}

// A binary search for each counter would take longer than all of the other checks.
fn non_sends_of(logs: PartialLogs) -> NonSends {
  proved require logs.is_numbered()
  claim lists_non_sends(logs, result)

  var non_sends = NonSends()
  for process, _ in logs.lines.by_process {
    invariant every id: EventId {
      is_listed(non_sends, id.process, id.number)
        == (not _rest.has(id.process) and not logs.could_be_send(id))
    }

    non_sends[process] = non_sends_in(logs, process)
  }

  non_sends
}

fn non_sends_in(logs: PartialLogs, process: Str) -> Set<Int> {
  proved require logs.is_numbered()
  claim every id: EventId {
    if id.process == process { result.has(id.number) == not logs.could_be_send(id) }
  }

  var numbers = Set<Int>()
  for index, line in logs.log(process) {
    invariant every id: EventId {
      if id.process == process {
        numbers.has(id.number) == (not logs.could_be_send(id) and (logs.place(id) else 0) < index)
      }
    }

    proof is_found_at(logs, process, index)
    if line.kind != :send { numbers.add(line.stamp.get(process)) }
  }

  numbers
}
