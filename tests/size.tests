import vclock { Cut, Event, EventId, History, Impossible, NearestCuts, VectorClock }

test "a long exchange is checked and cut" {
  var ping = VectorClock("ping"), pong = VectorClock("pong")
  var pings = List<Event>(), pongs = List<Event>()
  for _ in 0..10_000 {
    request = ping.send()
    pongs.push(pong.receive(request))
    reply = pong.send()
    pings.extend([request, ping.receive(reply)])
    pongs.push(reply)
  }

  history = History.of(pings + pongs)
  expect history.precedes(EventId("ping", 1), EventId("pong", 20_000))
  expect history.nearest_cuts(Cut.of([("ping", 20_000), ("pong", 101)]))
    == NearestCuts { before: Cut.of([("ping", 101), ("pong", 101)]), after: history.full_cut() }
}

// Process 0 sends a message, and each of 299 others receives it and passes it on.
fn long_relay() -> List<Event> {
  var first = VectorClock("0")
  var events: List<Event> = [first.send()]
  for index in 1..300 {
    var clock = VectorClock("{index}")
    events.push(clock.receive(events[events.size - 1]))
    events.push(clock.send())
  }

  events
}

test "a message can pass through many processes, whose logs are given last first" {
  history = History.of(long_relay().sorted_by(event => -event.stamp.counts.size))
  expect history.nearest_cuts(Cut.of([("299", 2)]))
    == NearestCuts { before: Cut.zero(), after: history.full_cut() }
}

test "a lost line is found in a cycle through many processes" {
  var events = long_relay()
  var first = VectorClock.resume(events[0])
  events.push(first.receive(events[events.size - 1]))
  expect History.of(events[1..]) fails Impossible { event: EventId("0", 1), .. }
}
