// The checked logs of one run, from which any lines may be missing, and the questions that they
// answer.

import ./counters { Order }
import ./events { Event, EventId, Impossible, NoSuchEvent }
import ./gaps { EventRange, missing_ranges }
import ./logs { Logs }
import ./partial_check { find_impossible }
import ./partial_logs { PartialLogs }

pub type PartialHistory { logs: PartialLogs }

// Checks the lines that there are. Each process's lines have to be in the order that it logged
// them, but the logs can be joined or interleaved in any way.
pub fn PartialHistory.of(take events: List<Event>) -> PartialHistory fails Impossible {
  logs = PartialLogs.of(Logs.of(events))
  if find_impossible(logs) is some(impossible) { fail impossible }
  PartialHistory { logs }
}

// The processes that have lines, in the order of their first lines in the input.
pub fn PartialHistory.processes(self) -> List<Text> { @logs.lines.by_process.keys() }

// A process's lines in order. Each one's `id()` gives its number.
pub fn PartialHistory.log(self, process: Str) -> [Event] {
  from self

  @logs.log(process)
}

// The line with this number, or none if it isn't logged.
pub fn PartialHistory.event(self, id: EventId) -> read Event? {
  from self

  @logs.line(id)
}

// The events that some line has heard of, but that aren't logged. They come as the longest possible
// ranges, sorted by name and then by number.
pub fn PartialHistory.missing(self) -> List<EventRange> { missing_ranges(@logs) }

// Whether the first line could have influenced the second, even through lines that are missing.
pub fn PartialHistory.precedes(self, first: EventId, second: EventId) -> Bool fails NoSuchEvent {
  if @logs.line(first) is none { fail NoSuchEvent { event: first } }
  line = @logs.line(second) else fail NoSuchEvent { event: second }
  first != second and first.number <= line.stamp.get(first.process)
}

// Places the first line relative to the second.
pub fn PartialHistory.compare(self, first: EventId, second: EventId) -> Order fails NoSuchEvent {
  if @precedes(first, second) { return :before }
  if @precedes(second, first) { return :after }
  if first == second { :same } else { :concurrent }
}
