// Finds the consistent cuts on each side of a proposed one. A cut counts the events that it
// includes from the start of each log.

import ../counters { Counters, at_most }
import ../definitions/clock_rule { is_possible }
import ../definitions/consistent_cuts {
  fits, includes, is_consistent, is_nearest_after, is_nearest_before, stops_past_end,
}
import ../events { EventId, NoSuchEvent }
import ../proofs/cut_lemmas { is_largest_inside, splits_log, stamp_is_least_cut }
import ./logs { Logs }

// Keeps the events that have heard of nothing outside the cut.
pub fn cut_before(logs: Logs, cut: Counters) -> Counters {
  proved require is_possible(logs) and fits(logs, cut)
  claim is_nearest_before(logs, cut, result)

  var before = Counters.zero()
  for process, _ in cut.counts {
    invariant every id: EventId {
      if logs.has(id) and cut.get(id.process) > 0 and not _rest.has(id.process) {
        includes(before, id) == at_most(logs.event(id).stamp, cut)
      }
    }

    before.set(process, count_within(logs, process, cut))
  }

  proof is_largest_inside(logs, cut, before)
  before
}

// Stamps only rise along a log, so the ones that are within the cut come first.
fn count_within(logs: Logs, process: Str, cut: Counters) -> Size {
  proved require is_possible(logs)
  claim result <= cut.get(process)
  claim every id: EventId {
    if logs.has(id) and id.process == process {
      (id.number <= result) == at_most(logs.event(id).stamp, cut)
    }
  }

  count = logs.log(process).partition_point(event => event.stamp.is_within(cut))
  proof splits_log(logs, process, cut, count)
  count
}

// Adds all that the cut's events have heard of. The last one in each log has heard the most.
pub fn cut_after(logs: Logs, cut: Counters) -> Counters fails NoSuchEvent {
  proved require is_possible(logs)
  claim succeeds == fits(logs, cut)
  claim if fails NoSuchEvent { event } { stops_past_end(logs, cut, event) }
  claim if succeeds { is_nearest_after(logs, cut, result) }

  var after = Counters.zero()
  for process, count in cut.counts {
    invariant is_consistent(logs, after)
    invariant every done: Text { _rest.has(done) or cut.get(done) <= after.get(done) }
    invariant every other: Counters {
      if is_consistent(logs, other) and at_most(cut, other) { at_most(after, other) }
    }

    // A cut that runs past a log's end has no cut after it, and probably has a misspelled name.
    last = EventId(process, count)
    if not logs.has(last) { fail NoSuchEvent { event: last } }
    proof stamp_is_least_cut(logs, last)
    after.merge(logs.event(last).stamp)
  }

  after
}
