// Logs that are written out by hand.

import vclock { Count, Event, EventId, History, Kind, Stamp }

pub fn stamp(a: Count, b: Count, c: Count) -> Stamp { Stamp.of([("a", a), ("b", b), ("c", c)]) }

pub fn event(process: Str, kind: Kind, a: Count, b: Count, c: Count) -> Event {
  Event { process, kind, stamp: stamp(a, b, c) }
}

pub fn receipt_of(process: Str, number: Int) -> Kind { :receive(EventId(process, number)) }

// A message goes from a to b, then from b to c, and then from c back to a.
pub fn relay() -> List<Event> {
  [
    event("a", :send, 1, 0, 0),
    event("a", :local, 2, 0, 0),
    event("a", receipt_of("c", 3), 3, 3, 3),
    event("b", :local, 0, 1, 0),
    event("b", receipt_of("a", 1), 1, 2, 0),
    event("b", :send, 1, 3, 0),
    event("c", :local, 0, 0, 1),
    event("c", receipt_of("b", 3), 1, 3, 2),
    event("c", :send, 1, 3, 3),
  ]
}

// What a user is told of the logs.
pub fn verdict(events: [Event]) -> Text {
  _ = History.of(events) catch e { return "{e}" }
  "accepted"
}
