// Finds the consistent cuts on each side of a proposed one, in partial logs. A cut still counts
// each process's events from its true start.

import ./counters { Counters }
import ./events { EventId, NoSuchEvent }
import ./partial_logs { PartialLogs }

// All that's been heard of by the lines that have heard of nothing outside the cut.
pub fn cut_before(logs: PartialLogs, cut: Counters) -> Counters {
  var before = Counters.zero()
  for process, _ in cut.counts {
    // Stamps only rise along a log, so the ones that are within the cut come first.
    log = logs.log(process)
    count = log.partition_point(line => line.stamp.is_within(cut))
    if count > 0 { before.merge(log[count - 1].stamp) }
  }

  before
}

// All that the lines inside the cut have heard of. The last one in each log has heard the most.
pub fn cut_after(logs: PartialLogs, cut: Counters) -> Counters fails NoSuchEvent {
  proved require logs.is_numbered()

  var after = Counters.zero()
  for process, count in cut.counts {
    if logs.latest(process, count) is some(line) { after.merge(line.stamp) }
  }

  // If none of them has heard of a stopping point, nothing says what that event had heard of.
  for process, count in cut.counts {
    if count > after.get(process) { fail NoSuchEvent { event: EventId(process, count) } }
  }

  after
}
