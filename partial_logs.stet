// Logs from which any lines may be missing. A line's number is its own counter, and not its place.

import ./events { Event, EventId, Impossible }
import ./logs { Logs }

pub type PartialLogs { pub readonly lines: Logs }

// Lines are looked up by binary search, so their numbers are checked before anything else is.
pub fn PartialLogs.of(take lines: Logs) -> PartialLogs fails Impossible {
  for process, _ in lines.by_process {
    if find_misnumbered(lines.log(process), process) is some(found) { fail found }
  }

  PartialLogs { lines }
}

// The first line whose number is 0, or isn't above that of the line before it.
fn find_misnumbered(log: [Event], process: Str) -> Impossible? {
  var previous = 0
  for index, line in log {
    number = line.stamp.get(process)
    if number <= previous {
      event = EventId(process, number)
      if index == 0 {
        return Impossible { event, fault: :unnumbered(line.kind.named_send()) }
      }

      return Impossible {
        event,
        fault: :out_of_order(EventId(process, previous), line.kind.named_send()),
      }
    }

    previous = number
  }

  none
}

pub fn PartialLogs.log(self, process: Str) -> [Event] {
  from self

  @lines.log(process)
}

// The line with this number, if it's logged.
pub fn PartialLogs.line(self, id: EventId) -> read Event? {
  from self

  @log(id.process)[try @index_of(id)]
}

pub fn PartialLogs.index_of(self, id: EventId) -> Int? {
  count = @count_up_to(id.process, id.number)
  if count > 0 and @log(id.process)[count - 1].stamp.get(id.process) == id.number {
    count - 1
  } else {
    none
  }
}

// The last line of a log whose number is this one or lower.
pub fn PartialLogs.latest(self, process: Str, number: Int) -> read Event? {
  from self

  count = @count_up_to(process, number)
  if count == 0 { none } else { @log(process)[count - 1] }
}

fn PartialLogs.count_up_to(self, process: Str, number: Int) -> Int {
  @log(process).partition_point(line => line.stamp.get(process) <= number)
}
