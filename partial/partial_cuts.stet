// Finds the consistent cuts on each side of a proposed one, in partial logs. A cut still counts
// each process's events from its true start.

import ../counters { Counters, at_most }
import ../definitions/partial_rules { has_heard_of, is_possible, stamps_rise_along_log }
import ../events { EventId, NoSuchEvent }
import ./partial_logs { PartialLogs, is_found_at }

// All that's been heard of by the lines that have heard of nothing outside the cut.
pub fn cut_before(logs: PartialLogs, cut: Counters) -> Counters {
  proved require is_possible(logs)
  claim is_cut_before(logs, cut, result)

  var before = Counters.zero()
  for process, _ in cut.counts {
    invariant every id: EventId {
      if is_early(logs, cut, id) and not _rest.has(id.process) { holds_stamp(logs, before, id) }
    }

    invariant every name: Text {
      before.get(name) == 0 or any id: EventId {
        is_early(logs, cut, id) and logs.heard(id, name) == before.get(name)
      }
    }

    // Stamps only rise along a log, so the ones that are within the cut come first.
    log = logs.log(process)
    count = log.partition_point(line => line.stamp.is_within(cut))
    proof splits_log(logs, process, cut, count)
    if count > 0 { before.merge(log[count - 1].stamp) }
  }

  before
}

// Adds all that the lines inside the cut have heard of.
pub fn cut_after(logs: PartialLogs, cut: Counters) -> Counters fails NoSuchEvent {
  proved require is_possible(logs)
  claim succeeds == is_allowed(logs, cut)
  claim if fails NoSuchEvent { event } { stops_unheard(logs, cut, event) }
  claim if succeeds { is_cut_after(logs, cut, result) and at_most(cut, result) }

  // If none of them has heard of a stopping point, nothing says what that event had heard of.
  after = heard_inside(logs, cut)
  for process, count in cut.counts {
    invariant every done: Text { _rest.has(done) or cut.get(done) <= after.get(done) }

    if count > after.get(process) { fail NoSuchEvent { event: EventId(process, count) } }
  }

  after
}

// All that the lines inside the cut have heard of. The last one in each log has heard the most.
pub fn heard_inside(logs: PartialLogs, cut: Counters) -> Counters {
  proved require is_possible(logs)
  claim is_cut_after(logs, cut, result)

  var heard = Counters.zero()
  for process, count in cut.counts {
    invariant every id: EventId {
      if is_inside(logs, cut, id) and not _rest.has(id.process) { holds_stamp(logs, heard, id) }
    }

    invariant every name: Text {
      heard.get(name) == 0 or any id: EventId {
        is_inside(logs, cut, id) and logs.heard(id, name) == heard.get(name)
      }
    }

    line = logs.latest(process, count) else continue
    spec last = EventId(process, line.stamp.get(process))
    prove is_inside(logs, cut, last)
    prove every id: EventId {
      if is_inside(logs, cut, id) and id.process == process { holds_stamp(logs, line.stamp, id) }
    } by {
      stamps_rise_along_log(logs, id, last)
    }

    heard.merge(line.stamp)
  }

  heard
}

pub spec fn is_inside(logs: PartialLogs, cut: Counters, id: EventId) -> Bool {
  logs.has(id) and id.number <= cut.get(id.process)
}

// The cut holds all that the line has heard of.
pub spec fn holds_stamp(logs: PartialLogs, cut: Counters, id: EventId) -> Bool {
  every process: Text { logs.heard(id, process) <= cut.get(process) }
}

// The line has heard of nothing outside the cut.
pub spec fn is_early(logs: PartialLogs, cut: Counters, id: EventId) -> Bool {
  logs.has(id) and holds_stamp(logs, cut, id)
}

// The cut stops each process at 0, or at an event that a line inside it has heard of.
pub spec fn is_allowed(logs: PartialLogs, cut: Counters) -> Bool {
  every process: Text {
    cut.get(process) == 0 or any id: EventId {
      is_inside(logs, cut, id) and cut.get(process) <= logs.heard(id, process)
    }
  }
}

// The cut stops a process at this event, which no line inside it has heard of.
pub spec fn stops_unheard(logs: PartialLogs, cut: Counters, event: EventId) -> Bool {
  1 <= event.number == cut.get(event.process) and not logs.has(event) and every id: EventId {
    if is_inside(logs, cut, id) { not has_heard_of(logs, id, event) }
  }
}

// It holds just what the lines inside the cut have heard of.
pub spec fn is_cut_after(logs: PartialLogs, cut: Counters, after: Counters) -> Bool {
  (every id: EventId {
    if is_inside(logs, cut, id) { holds_stamp(logs, after, id) }
  })
    and every process: Text {
      after.get(process) == 0 or any id: EventId {
        is_inside(logs, cut, id) and logs.heard(id, process) == after.get(process)
      }
    }
}

// It holds just what's been heard of by the lines that have heard of nothing outside the cut.
pub spec fn is_cut_before(logs: PartialLogs, cut: Counters, before: Counters) -> Bool {
  (every id: EventId {
    if is_early(logs, cut, id) { holds_stamp(logs, before, id) }
  })
    and every process: Text {
      before.get(process) == 0 or any id: EventId {
        is_early(logs, cut, id) and logs.heard(id, process) == before.get(process)
      }
    }
}

// Even if they came from no real run, neither nearest cut includes a logged receipt without its
// send, and no cut that's called consistent is nearer.
pub proof fn nearest_cuts_are_safe(
  logs: PartialLogs,
  cut: Counters,
  before: Counters,
  after: Counters,
  other: Counters,
) {
  require is_possible(logs) and is_cut_before(logs, cut, before) and is_cut_after(logs, cut, after)
  claim has_each_send(logs, before) and has_each_send(logs, after)
  claim if is_cut_after(logs, other, other) and at_most(other, cut) { at_most(other, before) }
  claim if is_cut_after(logs, other, other) and at_most(cut, other) { at_most(after, other) }
}

spec fn has_each_send(logs: PartialLogs, cut: Counters) -> Bool {
  every id: EventId {
    if is_inside(logs, cut, id) and logs.send_of(id) is some(send) {
      send.number <= cut.get(send.process)
    }
  }
}

// If one stamp in a log is within a cut and the next isn't, the whole log divides there.
proof fn splits_log(logs: PartialLogs, process: Text, cut: Counters, count: Size) {
  log = logs.log(process)
  last = logs.id_at(process, count - 1)

  require is_possible(logs) and count <= log.size
  require count == 0 or at_most(log[count - 1].stamp, cut)
  require count == log.size or not at_most(log[count].stamp, cut)

  claim if count > 0 {
    is_early(logs, cut, last) and identical(logs.event(last), log[count - 1])
  }

  claim every id: EventId {
    if is_early(logs, cut, id) and id.process == process {
      count > 0 and holds_stamp(logs, log[count - 1].stamp, id)
    }
  }

  if count > 0 { is_found_at(logs, process, count - 1) }
  if count < log.size { is_found_at(logs, process, count) }
  prove every id: EventId {
    if is_early(logs, cut, id) and id.process == process {
      count > 0 and holds_stamp(logs, log[count - 1].stamp, id)
    }
  } by {
    // Stamps rise along a log, so each line is settled by the one on its side of the split.
    if (logs.place(id) else 0) < count {
      stamps_rise_along_log(logs, id, last)
    } else {
      stamps_rise_along_log(logs, logs.id_at(process, count), id)
    }
  }
}
