test "a clock counts its own events, and learns from messages" {
  var alice = VectorClock("alice"), bob = VectorClock("bob"), carol = VectorClock("carol")
  expect alice.step()
    == Event { process: "alice", kind: :local, stamp: Counters.of([("alice", 1)]) }

  request = alice.send()
  expect request.kind == :send and request.id() == EventId("alice", 2)

  receipt = bob.receive(request)
  expect receipt.kind == :receive(EventId("alice", 2))
  expect receipt.stamp == Counters.of([("alice", 2), ("bob", 1)])
  expect carol.receive(bob.send()).stamp == Counters.of([("alice", 2), ("bob", 2), ("carol", 1)])
}

test "a late or repeated message takes nothing away" {
  var alice = VectorClock("alice"), bob = VectorClock("bob")
  first = alice.send()
  second = alice.send()
  _ = bob.receive(second)
  expect bob.receive(first).stamp == Counters.of([("alice", 2), ("bob", 2)])
  expect bob.receive(first).stamp == Counters.of([("alice", 2), ("bob", 3)])
}

test "a process can send to itself" {
  var alice = VectorClock("alice")
  note = alice.send()
  expect alice.receive(note).stamp == Counters.of([("alice", 2)])
}

test "only a send can be received" {
  var alice = VectorClock("alice"), bob = VectorClock("bob")
  unstamped = Event { process: "alice", kind: :send, stamp: Counters.zero() }
  event = each(alice.step(), unstamped)
  expect bob.receive(event) fails Impossible {
    event: EventId("bob", 1),
    fault: :not_a_send(event.id()),
  }

  expect bob == VectorClock("bob")
}

test "a message that has heard of the receiver's future is refused" {
  var alice = VectorClock("alice"), bob = VectorClock("bob"), impostor = VectorClock("alice")
  _ = bob.receive(alice.send())
  reply = bob.send()
  message = "{impostor.receive(reply).id()}" catch e { "{e}" }
  expect message == "alice#1 receives from bob#2, which is stamped as after it"
  expect impostor == VectorClock("alice")
}

test "a clock that's resumed carries on where it stopped" {
  var alice = VectorClock("alice"), bob = VectorClock("bob")
  last = bob.receive(alice.send())
  var restarted = VectorClock.resume(last)
  expect restarted.step() == bob.step()
}

test "a clock can't be resumed from a number that no log has" {
  number = each(0, Size.largest() + 1, Int.max_value())
  last = Event { process: "bob", kind: :local, stamp: Counters.of([("bob", number)]) }
  expect VectorClock.resume(last) fails CannotResume { event: EventId("bob", number) }
}

expect "{CannotResume { event: EventId("bob", 0) }}"
  == "can't resume from bob#0, since no log has that number"

test "the largest counters in a forged message don't stop a clock" {
  last = Event { process: "bob", kind: :local, stamp: Counters.of([("bob", Size.largest())]) }
  var bob = VectorClock.resume(last)
  var forged = Event { process: "eve", kind: :send, stamp: Counters.of([("eve", Int.max_value())]) }
  expect bob.receive(forged).stamp
    == Counters.of([("bob", Size.largest() + 1), ("eve", Int.max_value())])
  forged.stamp.set("bob", Int.max_value())
  expect bob.receive(forged) fails Impossible { fault: :received_before_sent(_), .. }
  expect bob.step().id() == EventId("bob", Size.largest() + 2)
}
