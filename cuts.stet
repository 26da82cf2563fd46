// Finds the consistent cuts on each side of a proposed one. A cut counts the events that it
// includes from the start of each log.

import ./counters { Counters }
import ./events { EventId }
import ./logs { Logs }

// Keeps the events that have heard of nothing outside the cut.
pub fn cut_before(logs: Logs, cut: Counters) -> Counters {
  var before = Counters.zero()
  for process, count in cut.counts {
    // Stamps only rise along a log, so those events come first.
    included = logs.log(process)[..count]
    before.set(process, included.partition_point(event => event.stamp.is_within(cut)))
  }

  before
}

// Adds all that the cut's events have heard of. The last one in each log has heard the most.
pub fn cut_after(logs: Logs, cut: Counters) -> Counters {
  var after = Counters.zero()
  for process, count in cut.counts { after.merge(logs.event(EventId(process, count)).stamp) }
  after
}
