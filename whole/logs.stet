// Logs as they were given, with each process's lines in order.

import ../events { Event, EventId }

pub data Logs { by_process: Map<Text, List<Event>> }

pub fn Logs.of(take events: List<Event>) -> Logs {
  claim every process: Text {
    identical(result.log(process), (old events).filter(event => event.process == process))
  }

  claim result.has_no_empty_log()

  // This moves the events, where group_by would copy every stamp and double the memory.
  var logs = Logs { by_process: Map() }
  for at, event in take events {
    invariant every process: Text {
      identical(logs.log(process), (old events)[..at].filter(done => done.process == process))
    }

    invariant logs.has_no_empty_log()

    logs.by_process.get_or_insert(event.process, []).push(event)
  }

  logs
}

pub fn Logs.log(self, process: Str) -> [Event] {
  from self

  if @by_process.get(process) is some(log) { log } else { [] }
}

pub fn Logs.has(self, id: EventId) -> Bool { 1 <= id.number <= @log(id.process).size }

pub fn Logs.event(self, id: EventId) -> read Event {
  from self
  require @has(id)

  @log(id.process)[id.number - 1]
}

pub spec fn Logs.has_no_empty_log(self) -> Bool {
  every _, log in @by_process { log.size > 0 }
}

// The send that a receipt names. Any other event has none.
pub spec fn Logs.send_of(self, id: EventId) -> EventId? {
  if @has(id) and @event(id).kind is :receive(send) { send } else { none }
}

// An event's counter for a process. Before a log starts, nothing has been heard.
pub spec fn Logs.heard(self, id: EventId, process: Text) -> Int {
  if @has(id) { @event(id).stamp.get(process) } else { 0 }
}
