// Logs that are written out by hand, and ways to leave lines out of a run.

import vclock { Count, Event, EventId, Kind, Stamp }

// A stamp or a cut.
pub fn counts(alice: Count, bob: Count, carol: Count) -> Stamp {
  Stamp.of([("alice", alice), ("bob", bob), ("carol", carol)])
}

pub fn line(process: Str, kind: Kind, alice: Count, bob: Count, carol: Count) -> Event {
  Event { process, kind, stamp: counts(alice, bob, carol) }
}

pub fn receipt_of(process: Str, number: Int) -> Kind { :receive(EventId(process, number)) }

// A message goes from alice to bob, then from bob to carol, and then from carol back to alice.
pub fn relay() -> List<Event> {
  [
    line("alice", :send, 1, 0, 0),
    line("alice", :local, 2, 0, 0),
    line("alice", receipt_of("carol", 3), 3, 3, 3),
    line("bob", :local, 0, 1, 0),
    line("bob", receipt_of("alice", 1), 1, 2, 0),
    line("bob", :send, 1, 3, 0),
    line("carol", :local, 0, 0, 1),
    line("carol", receipt_of("bob", 3), 1, 3, 2),
    line("carol", :send, 1, 3, 3),
  ]
}

// The same messages, but bob takes his step after his send.
pub fn nine_lines() -> List<Event> {
  [
    line("alice", :send, 1, 0, 0),
    line("alice", :local, 2, 0, 0),
    line("alice", receipt_of("carol", 3), 3, 2, 3),
    line("bob", receipt_of("alice", 1), 1, 1, 0),
    line("bob", :send, 1, 2, 0),
    line("bob", :local, 1, 3, 0),
    line("carol", :local, 0, 0, 1),
    line("carol", receipt_of("bob", 2), 1, 2, 2),
    line("carol", :send, 1, 2, 3),
  ]
}

// Some of the nine lines, in the order that they're named.
pub fn only(names: Str) -> List<Event> {
  names.words().list().flat_map(name => nine_lines().filter(event => "{event.id()}" == name))
}

pub fn without(names: Str) -> List<Event> {
  nine_lines().filter(event => not names.words().has("{event.id()}"))
}

// The lines of a generated run that are marked to stay.
pub fn remaining(events: [Event], stays: [Bool]) -> List<Event> {
  var lines = List<Event>()
  for index, event in events {
    if stays[index] { lines.push(event) }
  }

  lines
}
