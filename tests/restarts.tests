// A clock that goes back gives its sends numbers that earlier lines already have. The processes
// that receive those messages did nothing wrong, so these check that they aren't blamed.

import vclock { EventId, History, Impossible, Stamp, VectorClock }

test "a restart with a new clock is blamed, and not a receipt of its next message" {
  var alice = VectorClock("alice"), bob = VectorClock("bob"), restarted = VectorClock("bob")
  started = bob.step()
  sent = restarted.send()
  received = alice.receive(sent)
  expect History.of(each([received, started, sent], [started, sent, received])) fails Impossible {
    event: EventId("bob", 2),
    fault: :wrong_stamp(Stamp.of([("bob", 1)]), Stamp.of([("bob", 2)])),
  }
}

// Here bob#3 is a send too, so it's alice's stamp that looks wrong.
test "a restart from an earlier line is blamed, even if the logs are in the order they happened" {
  var alice = VectorClock("alice"), bob = VectorClock("bob"), carol = VectorClock("carol")
  news = carol.send()
  started = bob.step()
  before = [alice.step(), news, started, bob.receive(news), bob.send()]
  bob = VectorClock.resume(started)
  worked = bob.step()
  sent = bob.send()
  expect History.of(before + [worked, sent, alice.receive(sent)]) fails Impossible {
    event: EventId("bob", 4),
    ..,
  }
}

test "a restart is blamed, even if the log stops before the send that was received" {
  var alice = VectorClock("alice"), bob = VectorClock("bob"), restarted = VectorClock("bob")
  logged = [bob.step(), bob.step(), restarted.step()]
  expect History.of([alice.receive(restarted.send())] + logged) fails Impossible {
    event: EventId("bob", 3),
    ..,
  }
}
