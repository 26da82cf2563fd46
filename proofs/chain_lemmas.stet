// Why possible stamps say just which events a chain links.

import ../definitions/chains { Chain, is_chain, is_link, is_linked, is_stamped_before }
import ../definitions/clock_rule { is_possible, is_well_stamped }
import ../events { EventId }
import ../whole/logs { Logs }

// The theorem of vector clocks, both for one counter and for whole stamps.
pub proof fn stamps_match_chains(logs: Logs, first: EventId, last: EventId) {
  require is_possible(logs) and logs.has(first) and logs.has(last)
  claim is_linked(logs, first, last)
    == (first != last and first.number <= logs.heard(last, first.process))
  claim is_linked(logs, first, last) == is_stamped_before(logs, first, last)

  if first != last and first.number <= logs.heard(last, first.process) {
    has_chain(logs, chain_between(logs, first, last), first, last)
  }

  prove every chain: Chain {
    if is_chain(logs, chain.events, first, last) { is_stamped_before(logs, first, last) }
  } by {
    stamps_rise_along_chain(logs, chain.events, first, last)
  }
}

// A stamp never counts an event that isn't in the logs.
pub proof fn heard_is_logged(logs: Logs, event: EventId, process: Text) {
  require is_possible(logs) and logs.has(event)
  claim logs.heard(event, process) <= logs.log(process).size

  news = EventId { process, number: logs.event(event).stamp.get(process) }
  if news.number > 0 and news != event {
    chain = chain_between(logs, news, event)
    prove is_link(logs, chain[0], chain[1])
  }
}

// A stamp counts each other process up to one of its sends, if it counts it at all.
pub proof fn heard_is_sent(logs: Logs, event: EventId, news: EventId) {
  require is_possible(logs) and logs.has(event)
  require news.process != event.process and 1 <= news.number == logs.heard(event, news.process)
  claim logs.has(news) and logs.event(news).kind == :send
  decreases depth(logs, event)

  source = informant(logs, event, news)
  prove is_well_stamped(logs, event) and is_well_stamped(logs, source)
  total_rises(logs, source, event, logs.by_process.keys())
  if source.process != news.process { heard_is_sent(logs, source, news) }
}

proof fn has_chain(logs: Logs, events: [EventId], first: EventId, last: EventId) {
  require is_chain(logs, events, first, last)
  claim is_linked(logs, first, last)
}

proof fn stamps_rise_along_link(logs: Logs, first: EventId, second: EventId) {
  require is_possible(logs) and is_link(logs, first, second)
  claim is_stamped_before(logs, first, second)
}

proof fn stamps_rise_along_chain(logs: Logs, events: [EventId], first: EventId, last: EventId) {
  require is_possible(logs) and is_chain(logs, events, first, last)
  claim is_stamped_before(logs, first, last)
  decreases events.size

  // Stamps rise over the last link, and by induction over the ones before it.
  previous = events[events.size - 2]
  stamps_rise_along_link(logs, previous, last)
  if events.size > 2 {
    stamps_rise_along_chain(logs, events[..events.size - 1], first, previous)
  }
}

// Walks back from the last event, always to one that has still heard of the first.
pub spec fn chain_between(logs: Logs, first: EventId, last: EventId) -> [EventId] {
  require is_possible(logs) and logs.has(last)
  require first != last and 1 <= first.number <= logs.heard(last, first.process)
  claim is_chain(logs, result, first, last)
  decreases total_heard(logs, last, logs.by_process.keys())

  source = informant(logs, last, first)
  proof total_rises(logs, source, last, logs.by_process.keys())
  if source == first { [first, last] } else { chain_between(logs, first, source) + [last] }
}

// The event, one link back, from which an event heard of another.
spec fn informant(logs: Logs, event: EventId, news: EventId) -> EventId {
  require is_possible(logs) and logs.has(event)
  require news != event and 1 <= news.number <= logs.heard(event, news.process)
  claim is_link(logs, result, event) and is_stamped_before(logs, result, event)
  claim news.number <= logs.heard(result, news.process)

  previous = EventId { ..event, number: event.number - 1 }
  prove is_well_stamped(logs, event)
  prove if logs.has(previous) { is_well_stamped(logs, previous) }
  source = if news.number <= logs.heard(previous, news.process) {
    previous
  } else {
    logs.send_of(event) else previous
  }

  proof stamps_rise_along_link(logs, source, event)
  source
}

// A number that's lower for each of an event's causes, to do induction on.
pub spec fn depth(logs: Logs, event: EventId) -> Int {
  claim result >= 0

  total_heard(logs, event, logs.by_process.keys())
}

pub proof fn depth_rises(logs: Logs, first: EventId, last: EventId) {
  require is_possible(logs) and logs.has(first) and logs.has(last)
  require first != last and first.number <= logs.heard(last, first.process)
  claim depth(logs, first) < depth(logs, last)

  stamps_match_chains(logs, first, last)
  total_rises(logs, first, last, logs.by_process.keys())
}

// The sum of an event's counters. It falls with each link back, so a walk back has to end.
spec fn total_heard(logs: Logs, event: EventId, processes: [Text]) -> Int {
  claim result >= 0

  process = processes.first() else return 0
  logs.heard(event, process) + total_heard(logs, event, processes[1..])
}

proof fn total_rises(logs: Logs, first: EventId, second: EventId, processes: [Text]) {
  require is_well_stamped(logs, second) and is_stamped_before(logs, first, second)
  claim total_heard(logs, first, processes) <= total_heard(logs, second, processes)
  claim if processes.has(second.process) {
    total_heard(logs, first, processes) < total_heard(logs, second, processes)
  }

  if not processes.is_empty() { total_rises(logs, first, second, processes[1..]) }
}
