// The checked logs of one run, and the questions that they answer.

import ./events { Event, EventId, Impossible }
import ./logs { Logs }

pub type History { logs: Logs }
  claim @logs.is_possible()

// Checks the events of all the logs. Each process's events have to be in the order that it logged
// them, but the logs can be joined or interleaved in any way.
pub fn History.of(events: [Event]) -> History fails Impossible {
  spec given = Logs.of(events)

  claim succeeds == given.is_possible()
  claim if fails Impossible { event, .. } { given.has(event) and not given.is_well_stamped(event) }
  claim if succeeds {
    every process: Text {
      identical(result.log(process), events.filter(event => event.process == process))
    }
  }

  logs = Logs.of(events)
  if logs.find_impossible() is some(impossible) { fail impossible }
  History { logs }
}

// The processes that logged anything, in the order of their first events in the input.
pub fn History.processes(self) -> List<Text> { @logs.by_process.keys() }

// A process's events in order, so that event number n is at index n - 1.
pub fn History.log(self, process: Str) -> [Event] {
  from self

  @logs.log(process)
}

pub fn History.event(self, id: EventId) -> read Event? {
  from self

  if @logs.has(id) { @logs.event(id) } else { none }
}
