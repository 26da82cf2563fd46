import vclock { Event, EventId, History, Impossible, Stamp, VectorClock }
import ./loaders { verdict }
import ./runs { Run, Step }
import ./samples { counts, line, receipt_of, relay }

test "possible logs are kept as they were given" {
  history = History.of(relay())
  expect history.processes() == ["alice", "bob", "carol"]
  expect history.log("bob") == relay()[3..6] and history.log("z").is_empty()
  expect history.event(EventId("carol", 2)) == relay()[7]
  expect history.event(EventId("carol", each(Int.min_value(), 0, 4, Int.max_value()))) is none
}

expect History.of([]).processes().is_empty()
expect History.of(relay()[6..] + relay()[..6]).processes() == ["carol", "alice", "bob"]

test "an event has to count itself" {
  count = each(0, 1, 3, Int.max_value())
  expect History.of([
    line("alice", :local, 1, 0, 0),
    line("alice", :local, count, 0, 0),
  ]) fails Impossible {
    event: EventId("alice", 2),
    fault: :wrong_stamp(counts(count, 0, 0), counts(2, 0, 0), none),
  }
}

test "nothing is learned without a message" {
  expect verdict(:whole, [line("alice", :send, 1, 0, 0), line("bob", :local, 1, 1, 0)])
    == `bob#1 is stamped {alice: 1, bob: 1}, but should be {bob: 1}`
  expect verdict(:whole, [
    Event { process: "alice", kind: :local, stamp: Stamp.of([("alice", 1), ("z", 1)]) },
  ]) == `alice#1 is stamped {alice: 1, z: 1}, but should be {alice: 1}`
}

test "nothing is forgotten" {
  expect verdict(:whole, relay() + [line("bob", :local, 0, 4, 0)])
    == `bob#4 is stamped {bob: 4}, but should be {alice: 1, bob: 4}`
}

test "a receipt learns all that its send knew" {
  var events = relay()
  events[2].stamp = counts(3, 0, 3)
  expect verdict(:whole, events)
    == `alice#3 receives from carol#3 and is stamped {alice: 3, carol: 3}, `
      + `but should be {alice: 3, bob: 3, carol: 3}`
}

test "a receipt has to name a send that's in the logs" {
  number = each(Int.min_value(), 0, 4, Int.max_value())
  expect verdict(:whole, relay() + [line("bob", receipt_of("alice", number), 1, 4, 0)])
    == "bob#4 receives from alice#{number}, which isn't in any log"
  expect verdict(:whole, relay()[3..]) == "bob#2 receives from alice#1, which isn't in any log"
  expect verdict(:whole, relay() + [line("bob", receipt_of("alice", 2), 2, 4, 0)])
    == "bob#4 receives from alice#2, which isn't a send"
}

test "a process can't receive its own later message" {
  expect verdict(:whole, [
    line("alice", receipt_of("alice", 2), 1, 0, 0),
    line("alice", :send, 2, 0, 0),
  ]) == "alice#1 receives from alice#2, which is stamped as after it"
}

test "two messages can't each be the cause of the other" {
  events = [
    line("alice", receipt_of("bob", 2), 1, 2, 0),
    line("alice", :send, 2, 2, 0),
    line("bob", receipt_of("alice", 2), 2, 1, 0),
    line("bob", :send, 2, 2, 0),
  ]

  expect History.of(events) fails Impossible { fault: :received_before_sent(_), .. }
}

test "a log that's given twice is rejected" {
  expect verdict(:whole, relay() + relay()[3..6])
    == `bob#4 is stamped {bob: 1}, but should be {alice: 1, bob: 4}`
}

test "a restart leaves no trace in the logs" (steps: List<Step>) {
  unbroken = steps.map(step => Step { ..step, restarts_first: false })
  expect Run.of(steps).events == Run.of(unbroken).events
}

test "a process that restarts with a new clock is caught" {
  var forgetful = VectorClock("bob")
  expect verdict(:whole, relay() + [forgetful.step()])
    == `bob#4 is stamped {bob: 1}, but should be {alice: 1, bob: 4}`
}

test "a process that resumes from an earlier line than its last is caught" {
  var behind = VectorClock.resume(relay()[4])
  expect verdict(:whole, relay() + [behind.step()])
    == `bob#4 is stamped {alice: 1, bob: 3}, but should be {alice: 1, bob: 4}`
}
