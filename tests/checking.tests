import vclock { Event, EventId, History, Impossible, Stamp, VectorClock }
import ./runs { Run, Step }
import ./samples { event, receipt_of, relay, stamp, verdict }

test "possible logs are kept as they were given" {
  history = History.of(relay())
  expect history.processes() == ["a", "b", "c"]
  expect history.log("b") == relay()[3..6] and history.log("z").is_empty()
  expect history.event(EventId("c", 2)) == relay()[7]
  expect history.event(EventId("c", each(Int.min_value(), 0, 4, Int.max_value()))) is none
}

expect History.of([]).processes().is_empty()
expect History.of(relay()[6..] + relay()[..6]).processes() == ["c", "a", "b"]

test "an event has to count itself" {
  count = each(0, 1, 3, Int.max_value())
  expect History.of([
    event("a", :local, 1, 0, 0),
    event("a", :local, count, 0, 0),
  ]) fails Impossible {
    event: EventId("a", 2),
    fault: :wrong_stamp(stamp(count, 0, 0), stamp(2, 0, 0), none),
  }
}

test "nothing is learned without a message" {
  expect verdict([event("a", :send, 1, 0, 0), event("b", :local, 1, 1, 0)])
    == `b#1 is stamped {a: 1, b: 1}, but should be {b: 1}`
  expect verdict([Event { process: "a", kind: :local, stamp: Stamp.of([("a", 1), ("z", 1)]) }])
    == `a#1 is stamped {a: 1, z: 1}, but should be {a: 1}`
}

test "nothing is forgotten" {
  expect verdict(relay() + [event("b", :local, 0, 4, 0)])
    == `b#4 is stamped {b: 4}, but should be {a: 1, b: 4}`
}

test "a receipt learns all that its send knew" {
  var events = relay()
  events[2].stamp = stamp(3, 0, 3)
  expect verdict(events)
    == `a#3 receives from c#3 and is stamped {a: 3, c: 3}, but should be {a: 3, b: 3, c: 3}`
}

test "a receipt has to name a send that's in the logs" {
  number = each(Int.min_value(), 0, 4, Int.max_value())
  expect verdict(relay() + [event("b", receipt_of("a", number), 1, 4, 0)])
    == "b#4 receives from a#{number}, which isn't in any log"
  expect verdict(relay()[3..]) == "b#2 receives from a#1, which isn't in any log"
  expect verdict(relay() + [event("b", receipt_of("a", 2), 2, 4, 0)])
    == "b#4 receives from a#2, which isn't a send"
}

test "a process can't receive its own later message" {
  expect verdict([event("a", receipt_of("a", 2), 1, 0, 0), event("a", :send, 2, 0, 0)])
    == "a#1 receives from a#2, which is stamped as after it"
}

test "two messages can't each be the cause of the other" {
  events = [
    event("a", receipt_of("b", 2), 1, 2, 0),
    event("a", :send, 2, 2, 0),
    event("b", receipt_of("a", 2), 2, 1, 0),
    event("b", :send, 2, 2, 0),
  ]

  expect History.of(events) fails Impossible { fault: :received_before_sent(_), .. }
}

test "a log that's given twice is rejected" {
  expect verdict(relay() + relay()[3..6]) == `b#4 is stamped {b: 1}, but should be {a: 1, b: 4}`
}

test "a restart leaves no trace in the logs" (steps: List<Step>) {
  unbroken = steps.map(step => Step { ..step, restarts_first: false })
  expect Run.of(steps).events == Run.of(unbroken).events
}

test "a process that restarts with a new clock is caught" {
  var forgetful = VectorClock("b")
  expect verdict(relay() + [forgetful.step()])
    == `b#4 is stamped {b: 1}, but should be {a: 1, b: 4}`
}

test "a process that resumes from an earlier line than its last is caught" {
  var behind = VectorClock.resume(relay()[4])
  expect verdict(relay() + [behind.step()])
    == `b#4 is stamped {a: 1, b: 3}, but should be {a: 1, b: 4}`
}
