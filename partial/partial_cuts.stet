// Finds the consistent cuts on each side of a proposed one, in partial logs. A cut still counts
// each process's events from its true start.

import ../counters { Counters, at_most }
import ../definitions/cuts_of_partial_logs {
  holds_stamp, is_allowed, is_cut_after, is_cut_before, is_early, is_inside, stops_unheard,
}
import ../definitions/partial_rules { is_possible }
import ../events { EventId, NoSuchEvent }
import ../proofs/partial_log_lemmas { splits_log, stamps_rise_along_log }
import ./partial_logs { PartialLogs }

// All that's been heard of by the lines that have heard of nothing outside the cut.
pub fn cut_before(logs: PartialLogs, cut: Counters) -> Counters {
  proved require is_possible(logs)
  claim is_cut_before(logs, cut, result)

  var before = Counters.zero()
  for process, _ in cut.counts {
    invariant every id: EventId {
      if is_early(logs, cut, id) and not _rest.has(id.process) { holds_stamp(logs, before, id) }
    }

    invariant every name: Text {
      before.get(name) == 0 or any id: EventId {
        is_early(logs, cut, id) and logs.heard(id, name) == before.get(name)
      }
    }

    // Stamps only rise along a log, so the ones that are within the cut come first.
    log = logs.log(process)
    count = log.partition_point(line => line.stamp.is_within(cut))
    proof splits_log(logs, process, cut, count)
    if count > 0 { before.merge(log[count - 1].stamp) }
  }

  before
}

// Adds all that the lines inside the cut have heard of.
pub fn cut_after(logs: PartialLogs, cut: Counters) -> Counters fails NoSuchEvent {
  proved require is_possible(logs)
  claim succeeds == is_allowed(logs, cut)
  claim if fails NoSuchEvent { event } { stops_unheard(logs, cut, event) }
  claim if succeeds { is_cut_after(logs, cut, result) and at_most(cut, result) }

  // If none of them has heard of a stopping point, nothing says what that event had heard of.
  after = heard_inside(logs, cut)
  for process, count in cut.counts {
    invariant every done: Text { _rest.has(done) or cut.get(done) <= after.get(done) }

    if count > after.get(process) { fail NoSuchEvent { event: EventId(process, count) } }
  }

  after
}

// All that the lines inside the cut have heard of. The last one in each log has heard the most.
pub fn heard_inside(logs: PartialLogs, cut: Counters) -> Counters {
  proved require is_possible(logs)
  claim is_cut_after(logs, cut, result)

  var heard = Counters.zero()
  for process, count in cut.counts {
    invariant every id: EventId {
      if is_inside(logs, cut, id) and not _rest.has(id.process) { holds_stamp(logs, heard, id) }
    }

    invariant every name: Text {
      heard.get(name) == 0 or any id: EventId {
        is_inside(logs, cut, id) and logs.heard(id, name) == heard.get(name)
      }
    }

    line = logs.latest(process, count) else continue
    spec last = EventId(process, line.stamp.get(process))
    prove is_inside(logs, cut, last)
    prove every id: EventId {
      if is_inside(logs, cut, id) and id.process == process { holds_stamp(logs, line.stamp, id) }
    } by {
      stamps_rise_along_log(logs, id, last)
    }

    heard.merge(line.stamp)
  }

  heard
}
