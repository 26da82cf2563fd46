// Plays out a run with real clocks. Beside the logs it keeps a model of what happened, which is
// made from the steps alone, and never looks at a stamp.

import json
import vclock { Cut, Event, EventId, VectorClock }

pub type Process = alice | bob | carol | dave

// A receipt's number picks any message so far, so messages are lost, repeated and reordered.
pub type Action = work | send | receive(u8)

pub data Step { process: Process, action: Action, restarts_first: Bool }

// The events are in the order that they happened, and `ids` and `links` use the same indexes.
pub data Run {
  events: List<Event> = [],
  ids: List<EventId> = [],

  // For each event, the one before it in its process and the send that it received.
  links: List<List<Int>> = [],
}

pub fn Run.of(steps: [Step]) -> Run {
  var run = Run {}, sends = List<Int>()
  var clocks = Process.all.map(process => VectorClock(process.name))
  for Step { process, action, restarts_first } in steps {
    edit clock = clocks[Int(process)]
    if restarts_first { clock = run.restarted(process) }
    match action {
      :work => run.record(process, clock.step(), [])
      :send => {
        sends.push(run.events.size)
        run.record(process, clock.send(), [])
      }
      :receive(pick) => if not sends.is_empty() {
        send = sends[sends.size - 1 - Int(pick) % sends.size]
        run.record(process, clock.receive(run.events[send]), [send])
      }
    }
  }

  run
}

// All that survives a restart is the last line of the process's log file.
fn Run.restarted(self, process: Process) -> VectorClock {
  last =
    @events.last_where(event => event.process == process.name) else return VectorClock(process.name)
  VectorClock.resume(json.decode<Event>(json.encode(last)))
}

fn Run.record(edit self, process: Process, event: Event, take links: List<Int>) {
  if @ids.find_last_where(id => id.process == process.name) is some(last) { links.push(last) }
  @ids.push(EventId(process.name, @ids.count(id => id.process == process.name) + 1))
  @events.push(event)
  @links.push(links)
}

// The separate logs, one after another, so that a receipt may come before its send.
pub fn Run.joined_logs(self) -> List<Event> { @events.sorted_by(event => event.process[..]) }

// The events from which a chain of local steps and messages leads to this one.
pub fn Run.causes_of(self, index: Int) -> Set<Int> {
  var causes = Set<Int>(), waiting = copy @links[index]
  while waiting.pop() is some(cause) {
    if not causes.has(cause) {
      causes.add(cause)
      waiting.extend(@links[cause])
    }
  }

  causes
}

pub fn includes(proposed: Cut, id: EventId) -> Bool { id.number <= proposed.get(id.process) }

pub fn Run.is_consistent(self, proposed: Cut) -> Bool {
  every index, id in @ids {
    not includes(proposed, id) or @links[index].all(link => includes(proposed, @ids[link]))
  }
}

pub fn Run.all_cuts(self) -> List<Cut> {
  var cuts: List<Cut> = [Cut.zero()]
  for process in Process.all {
    size = @ids.count(id => id.process == process.name)
    cuts = cuts.flat_map(shorter => List.filled_by(size + 1, count => {
      var longer = copy shorter
      longer.set(process.name, count)
      longer
    }))
  }

  cuts
}
