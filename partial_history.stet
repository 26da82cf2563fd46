// The checked logs of one run, from which any lines may be missing, and the questions that they
// answer.

import ./counters { Counters, Order }
import ./definitions/cuts_of_partial_logs { is_allowed, is_cut_after, is_cut_before, stops_unheard }
import ./definitions/missing_events { are_sorted_and_apart, is_listed, is_missing }
import ./definitions/partial_rules {
  agrees, has_heard_of, is_at_fault, is_fifth_rule_fault, is_first_rule_fault, is_possible,
  obeys_first_four_rules,
}
import ./events { Event, EventId, Impossible, NoSuchEvent }
import ./history { NearestCuts }
import ./partial/gaps { EventRange, missing_ranges }
import ./partial/partial_check { find_impossible }
import ./partial/partial_cuts { cut_after, cut_before }
import ./partial/partial_logs { PartialLogs }
import ./partial/repeats { without_repeats }
import ./whole/logs { Logs }

pub type PartialHistory { internal readonly logs: PartialLogs, skipped_count: Size }
  claim is_possible(@logs) and @logs.lines.has_no_empty_log()

// Checks the lines that there are, and skips any that's a copy of an earlier one. Each process's
// new lines have to be in the order that it logged them, but the logs can be joined or interleaved
// in any way.
pub fn PartialHistory.of(take events: List<Event>) -> PartialHistory fails Impossible {
  spec kept = without_repeats(old events)
  spec given = PartialLogs.of(Logs.of(kept))

  claim never panics
  claim terminates
  claim succeeds == is_possible(given)
  claim if fails Impossible { event, fault } {
    if obeys_first_four_rules(given) {
      is_fifth_rule_fault(given, event, fault)
    } else if given.is_numbered() {
      is_at_fault(given, event, fault)
    } else {
      is_first_rule_fault(given, event, fault)
    }
  }

  claim if fails Impossible { fault, .. } { fault.has_wrong_counter() }
  claim if succeeds { identical(result.logs, given) }
  claim if succeeds { result.skipped() == (old events).size - kept.size }
  claim if succeeds {
    every process: Text {
      identical(result.log(process), kept.filter(event => event.process == process))
    }
  }

  given_count = events.size
  lines = without_repeats(events)
  skipped_count = given_count - lines.size
  logs = PartialLogs.of(Logs.of(lines))
  if find_impossible(logs) is some(impossible) { fail impossible }
  PartialHistory { logs, skipped_count }
}

// How many lines were skipped as repeats, in all of the logs.
pub fn PartialHistory.skipped(self) -> Size {
  claim never panics

  @skipped_count
}

// The processes that have lines, in the order of their first lines in the input.
pub fn PartialHistory.processes(self) -> List<Text> {
  claim never panics
  claim every process: Text {
    result.count(name => name == process) == if @log(process).is_empty() { 0 } else { 1 }
  }

  @logs.lines.by_process.keys()
}

// A process's lines in order. Each one's `id()` gives its number.
pub fn PartialHistory.log(self, process: Str) -> [Event] {
  from self
  claim never panics

  @logs.log(process)
}

// The line with this number, or none if it isn't logged.
pub fn PartialHistory.event(self, id: EventId) -> read Event? {
  from self
  claim never panics
  claim (result is not none) == @logs.has(id)
  claim (result is not none)
    == @log(id.process).any(line => line.stamp.get(id.process) == id.number)
  claim if result is some(found) {
    found.stamp.get(id.process) == id.number
      and any line in @log(id.process) { identical(line, found) }
  }

  @logs.line(id)
}

// The events that some line has heard of, but that aren't logged. They come as the longest possible
// ranges, sorted by name and then by number.
pub fn PartialHistory.missing(self) -> List<EventRange> {
  claim never panics
  claim every id: EventId { is_listed(result, id) == is_missing(@logs, id) }
  claim are_sorted_and_apart(result)

  missing_ranges(@logs)
}

// Whether the first line could have influenced the second, even through lines that are missing.
pub fn PartialHistory.precedes(self, first: EventId, second: EventId) -> Bool fails NoSuchEvent {
  claim never panics
  claim succeeds == (@logs.has(first) and @logs.has(second))
  claim if fails NoSuchEvent { event } {
    event == if @logs.has(first) { second } else { first }
  }

  claim if succeeds {
    result == (first != second and has_heard_of(@logs, second, first))
  }

  // A message could have taken the news out of the first line's process in time.
  claim if succeeds and result and first.process != second.process {
    any send: EventId {
      send.process == first.process
        and send.number >= first.number
        and has_heard_of(@logs, second, send)
        and @logs.could_be_send(send)
    }
  }

  if @logs.line(first) is none { fail NoSuchEvent { event: first } }
  line = @logs.line(second) else fail NoSuchEvent { event: second }
  first != second and first.number <= line.stamp.get(first.process)
}

// Places the first line relative to the second.
pub fn PartialHistory.compare(self, first: EventId, second: EventId) -> Order fails NoSuchEvent {
  claim never panics
  claim succeeds == (@logs.has(first) and @logs.has(second))
  claim if fails NoSuchEvent { event } {
    event == if @logs.has(first) { second } else { first }
  }

  claim if succeeds {
    result == @logs.event(first).stamp.compare(@logs.event(second).stamp)
  }

  prove if @logs.has(first) and @logs.has(second) { agrees(@logs, first) and agrees(@logs, second) }
  if @precedes(first, second) { return :before }
  if @precedes(second, first) { return :after }
  if first == second { :same } else { :concurrent }
}

// The cut that stops each log at its last line. It needn't be consistent.
pub fn PartialHistory.full_cut(self) -> Counters {
  claim never panics
  claim every process: Text {
    result.get(process) == (@log(process).last()?.stamp.get(process) else 0)
  }

  @logs.full_cut()
}

// Whether the cut holds just what the lines inside it have heard of. Each process has to stop at 0,
// or at an event that one of those lines has heard of.
pub fn PartialHistory.is_consistent(self, cut: Counters) -> Bool fails NoSuchEvent {
  claim never panics
  claim succeeds == is_allowed(@logs, cut)
  claim if fails NoSuchEvent { event } { stops_unheard(@logs, cut, event) }
  claim if succeeds { result == is_cut_after(@logs, cut, cut) }

  cut_after(@logs, cut).is_within(cut)
}

// Either answer may stop at missing events. The whole logs might allow more of those in `before`.
pub fn PartialHistory.nearest_cuts(self, cut: Counters) -> NearestCuts fails NoSuchEvent {
  claim never panics
  claim succeeds == is_allowed(@logs, cut)
  claim if fails NoSuchEvent { event } { stops_unheard(@logs, cut, event) }
  claim if succeeds {
    is_cut_before(@logs, cut, result.before) and is_cut_after(@logs, cut, result.after)
  }

  after = cut_after(@logs, cut)
  NearestCuts { before: cut_before(@logs, cut), after }
}
