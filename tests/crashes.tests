// A crash can lose the end of a log, with a send in it that was received. If a new send then takes
// its number, these are the very logs that a wrong stamp on the receipt would leave. So a rejection
// has to name both.

import vclock { Event, EventId, Stamp, VectorClock }
import ./samples { verdict }

test "a receipt of a send that a crash replaced is named with that send" {
  var alice = VectorClock("alice"), bob = VectorClock("bob"), carol = VectorClock("carol")
  news = carol.send()
  _ = bob.receive(news)
  received = alice.receive(bob.send())
  bob = VectorClock("bob")
  logs: List<List<Event>> = [[received], [bob.step(), bob.send()], [news]]
  order = each([0, 1, 2], [0, 2, 1], [1, 0, 2], [1, 2, 0], [2, 0, 1], [2, 1, 0])
  events = order.flat_map(index => logs[index])
  expect verdict(events)
    == "alice#1 receives from bob#2 and is stamped "
      + `{alice: 1, bob: 2, carol: 1}, but should be {alice: 1, bob: 2}`
}

test "a receipt whose own stamp is wrong is named with its send too" {
  var alice = VectorClock("alice"), bob = VectorClock("bob")
  receipt = Event {
    process: "bob",
    kind: :receive(EventId("alice", 1)),
    stamp: Stamp.of([("bob", 2)]),
  }

  events = [alice.send(), bob.step(), receipt]
  expect verdict(events)
    == `bob#2 receives from alice#1 and is stamped {bob: 2}, but should be {alice: 1, bob: 2}`
}

test "a step or a send with a wrong stamp is named alone" {
  events = [Event { process: "bob", kind: each(:local, :send), stamp: Stamp.of([("bob", 2)]) }]
  expect verdict(events) == `bob#1 is stamped {bob: 2}, but should be {bob: 1}`
}
