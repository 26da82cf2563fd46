// Plays out a run with real clocks. Beside the logs it keeps a model of what happened, which is
// made from the steps alone, and never looks at a stamp.

import json
import vclock { Cut, Event, EventId, VectorClock }

pub type Process = alice | bob | carol | dave

// A receipt's number picks any message so far, so messages are lost, repeated and reordered.
pub type Action = work | send | receive(u8)

pub data Step { process: Process, action: Action, restarts_first: Bool }

// The events are in the order that they happened, and `ids` and `links` use the same indexes.
pub data Run {
  clocks: List<VectorClock>,
  events: List<Event> = [],
  ids: List<EventId> = [],

  // For each event, the send that it received and then the one before it in its process.
  links: List<List<Int>> = [],
  sends: List<Int> = [],
}

pub fn Run.new() -> Run {
  Run { clocks: Process.all.map(process => VectorClock(process.name)) }
}

// A run in which nothing goes wrong, since each restart is from the last line of its log.
pub fn Run.of(steps: [Step]) -> Run {
  var run = Run()
  for Step { process, action, restarts_first } in steps {
    if restarts_first { run.restart(process, run.log(process).last()) }
    run.play(process, action)
  }

  run
}

// Has the process act, and logs its event. This fails if its clock refuses the message.
pub fn Run.play(edit self, process: Process, action: Action) {
  clock = Int(process)
  match action {
    :work => @record(process, @clocks[clock].step(), [])
    :send => {
      @sends.push(@events.size)
      @record(process, @clocks[clock].send(), [])
    }
    :receive(pick) => if @picked_send(pick) is some(send) {
      @record(process, @clocks[clock].receive(@events[send]), [send])
    }
  }
}

fn Run.picked_send(self, pick: u8) -> Int? {
  if @sends.is_empty() { return none }
  @sends[@sends.size - 1 - Int(pick) % @sends.size]
}

fn Run.record(edit self, process: Process, event: Event, take links: List<Int>) {
  if @ids.find_last_where(id => id.process == process.name) is some(last) { links.push(last) }
  @ids.push(EventId(process.name, @ids.count(id => id.process == process.name) + 1))
  @events.push(event)
  @links.push(links)
}

// All that survives a restart is one line of the process's log file, or none at all.
pub fn Run.restart(edit self, process: Process, from: Event?) {
  @clocks[Int(process)] = if from is some(line) {
    VectorClock.resume(json.decode<Event>(json.encode(line)))
  } else {
    VectorClock(process.name)
  }
}

// A clock that went back has to refuse a message that has heard of what it forgot.
pub fn Run.must_refuse(self, process: Process, action: Action) -> Bool {
  :receive(pick) = action else return false
  send = @picked_send(pick) else return false
  @events[send].stamp.get(process.name) > @clocks[Int(process)].stamp.get(process.name)
}

pub fn Run.log(self, process: Process) -> List<Event> {
  @events.filter(event => event.process == process.name)
}

// The send whose message this event really got.
pub fn Run.send_of(self, index: Int) -> Int? {
  if @events[index].kind is :receive(_) { @links[index][0] } else { none }
}

// The separate logs, one after another, so that a receipt may come before its send.
pub fn Run.joined_logs(self) -> List<Event> { @events.sorted_by(event => event.process[..]) }

// The events from which a chain of local steps and messages leads to this one.
pub fn Run.causes_of(self, index: Int) -> Set<Int> {
  var causes = Set<Int>(), waiting = copy @links[index]
  while waiting.pop() is some(cause) {
    if not causes.has(cause) {
      causes.add(cause)
      waiting.extend(@links[cause])
    }
  }

  causes
}

pub fn includes(proposed: Cut, id: EventId) -> Bool { id.number <= proposed.get(id.process) }

pub fn Run.is_consistent(self, proposed: Cut) -> Bool {
  every index, id in @ids {
    not includes(proposed, id) or @links[index].all(link => includes(proposed, @ids[link]))
  }
}

pub fn Run.all_cuts(self) -> List<Cut> {
  var cuts: List<Cut> = [Cut.zero()]
  for process in Process.all {
    size = @ids.count(id => id.process == process.name)
    cuts = cuts.flat_map(shorter => List.filled_by(size + 1, count => {
      var longer = copy shorter
      longer.set(process.name, count)
      longer
    }))
  }

  cuts
}
