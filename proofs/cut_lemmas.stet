// Why stamps are enough to find consistent cuts.

import ../counters { Counters, at_most }
import ../definitions/chains { is_chain }
import ../definitions/clock_rule { is_possible }
import ../definitions/consistent_cuts { fits, includes, is_consistent, is_nearest_before }
import ../events { EventId }
import ../whole/logs { Logs }
import ./chain_lemmas { chain_between, heard_is_logged, stamps_match_chains }

// An event's stamp is the smallest consistent cut that includes the event.
pub proof fn stamp_is_least_cut(logs: Logs, event: EventId) {
  require is_possible(logs) and logs.has(event)

  stamp = logs.event(event).stamp
  claim includes(stamp, event) and is_consistent(logs, stamp)
  claim every cut: Counters {
    if is_consistent(logs, cut) and includes(cut, event) { at_most(stamp, cut) }
  }

  stamp_is_consistent(logs, event)
  prove every cut: Counters {
    if is_consistent(logs, cut) and includes(cut, event) { at_most(stamp, cut) }
  } by {
    includes_all_heard(logs, cut, event)
  }
}

proof fn stamp_is_consistent(logs: Logs, event: EventId) {
  require is_possible(logs) and logs.has(event)
  claim is_consistent(logs, logs.event(event).stamp)

  stamp = logs.event(event).stamp
  prove every process: Text { stamp.get(process) <= logs.log(process).size } by {
    heard_is_logged(logs, event, process)
  }

  prove every id: EventId {
    if includes(stamp, id) and logs.send_of(id) is some(send) { includes(stamp, send) }
  } by {
    stamps_match_chains(logs, id, event)
  }
}

proof fn has_heard_of_send(logs: Logs, receipt: EventId) {
  require is_possible(logs)
  claim if logs.send_of(receipt) is some(send) {
    logs.has(send)
      and includes(logs.event(receipt).stamp, send)
      and at_most(logs.event(send).stamp, logs.event(receipt).stamp)
  }
}

proof fn includes_all_heard(logs: Logs, cut: Counters, event: EventId) {
  require is_possible(logs) and logs.has(event)
  require is_consistent(logs, cut) and includes(cut, event)
  claim at_most(logs.event(event).stamp, cut)

  stamp = logs.event(event).stamp
  prove every process: Text { stamp.get(process) <= cut.get(process) } by {
    news = EventId { process, number: stamp.get(process) }
    if news.number > 0 and news != event {
      includes_chain(logs, cut, chain_between(logs, news, event), news, event)
    }
  }
}

proof fn includes_chain(
  logs: Logs,
  cut: Counters,
  events: [EventId],
  first: EventId,
  last: EventId,
) {
  require is_chain(logs, events, first, last) and is_consistent(logs, cut) and includes(cut, last)
  claim includes(cut, first)
  decreases events.size

  previous = events[events.size - 2]
  if events.size > 2 {
    includes_chain(logs, cut, events[..events.size - 1], first, previous)
  }
}

// If one stamp in a log is within a cut and the next isn't, the whole log divides there.
pub proof fn splits_log(logs: Logs, process: Text, cut: Counters, count: Size) {
  log = logs.log(process)

  require is_possible(logs) and count <= log.size
  require count == 0 or at_most(log[count - 1].stamp, cut)
  require count == log.size or not at_most(log[count].stamp, cut)

  claim count <= cut.get(process)
  claim every id: EventId {
    if logs.has(id) and id.process == process {
      (id.number <= count) == at_most(logs.event(id).stamp, cut)
    }
  }

  prove every id: EventId {
    if logs.has(id) and id.process == process {
      (id.number <= count) == at_most(logs.event(id).stamp, cut)
    }
  } by {
    // Stamps rise along a log, so each event is settled by the one on its side of the split.
    if id.number <= count {
      stamps_rise_along_log(logs, id, EventId { process, number: count })
    } else {
      stamps_rise_along_log(logs, EventId { process, number: count + 1 }, id)
    }
  }
}

proof fn stamps_rise_along_log(logs: Logs, first: EventId, last: EventId) {
  require is_possible(logs) and logs.has(first) and logs.has(last)
  require first.process == last.process and first.number <= last.number
  claim at_most(logs.event(first).stamp, logs.event(last).stamp)

  stamps_match_chains(logs, first, last)
}

// The events whose stamps are within a cut make up the largest consistent cut inside it.
pub proof fn is_largest_inside(logs: Logs, cut: Counters, before: Counters) {
  require is_possible(logs) and fits(logs, cut) and at_most(before, cut)
  require every id: EventId {
    if logs.has(id) and cut.get(id.process) > 0 {
      includes(before, id) == at_most(logs.event(id).stamp, cut)
    }
  }

  claim is_nearest_before(logs, cut, before)

  prove every id: EventId {
    if includes(before, id) and logs.send_of(id) is some(send) { includes(before, send) }
  } by {
    has_heard_of_send(logs, id)
  }

  prove every other: Counters {
    if is_consistent(logs, other) and at_most(other, cut) { at_most(other, before) }
  } by {
    prove every process: Text { other.get(process) <= before.get(process) } by {
      last = EventId { process, number: other.get(process) }
      if last.number > 0 { includes_all_heard(logs, other, last) }
    }
  }
}
