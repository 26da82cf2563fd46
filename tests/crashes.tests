// A crash can lose the end of a log, with a send in it that was received. If a new send then takes
// its number, these are the very logs that a wrong stamp on the receipt would leave. So a rejection
// has to name both.

import vclock { Event, EventId, History, Impossible, Stamp, VectorClock }
import ./loaders { Loader, rejection, verdict }
import ./runs { Process, Run, Step }

test "a receipt of a send that a crash replaced is named with that send" {
  var alice = VectorClock("alice"), bob = VectorClock("bob"), carol = VectorClock("carol")
  news = carol.send()
  _ = bob.receive(news)
  received = alice.receive(bob.send())
  bob = VectorClock("bob")
  logs: List<List<Event>> = [[received], [bob.step(), bob.send()], [news]]
  order = each([0, 1, 2], [0, 2, 1], [1, 0, 2], [1, 2, 0], [2, 0, 1], [2, 1, 0])
  events = order.flat_map(index => logs[index])
  expect verdict(:whole, events)
    == "alice#1 receives from bob#2 and is stamped "
      + `{alice: 1, bob: 2, carol: 1}, but should be {alice: 1, bob: 2}`
  expect History.of(events) fails Impossible {
    event: EventId("alice", 1),
    fault: :wrong_stamp(_, _, EventId("bob", 2)),
  }
}

test "a receipt whose own stamp is wrong is named with its send too" {
  var alice = VectorClock("alice"), bob = VectorClock("bob")
  receipt = Event {
    process: "bob",
    kind: :receive(EventId("alice", 1)),
    stamp: Stamp.of([("bob", 2)]),
  }

  events = [alice.send(), bob.step(), receipt]
  expect verdict(:whole, events)
    == `bob#2 receives from alice#1 and is stamped {bob: 2}, but should be {alice: 1, bob: 2}`
}

test "a step or a send with a wrong stamp is named alone" {
  events = [Event { process: "bob", kind: each(:local, :send), stamp: Stamp.of([("bob", 2)]) }]
  expect verdict(:whole, events) == `bob#1 is stamped {bob: 2}, but should be {bob: 1}`
  expect History.of(events) fails Impossible { fault: :wrong_stamp(_, _, none), .. }
}

// Before one of the steps, its process loses up to ten lines, and resumes from what's left.
data Crash { step: u8, lines: u8 }

// Returns the run, and the indexes of the events that its logs still have.
fn run_with_crashes(steps: [Step], crashes: [Crash]) -> (Run, List<Int>) {
  var run = Run(), logged = List<Int>()
  for at, Step { process, action, .. } in steps {
    if crashes.first_where(crash => Int(crash.step) % steps.size == at) is some(crash) {
      log = logged.filter(index => run.ids[index].process == process.name)
      lost = log.last_items(Int(crash.lines) % 11)
      logged.retain(index => not lost.has(index))
      run.restart(process, log[..log.size - lost.size].last().map(index => run.events[index]))
    }

    if run.must_refuse(process, action) { continue }
    played = run.events.size
    run.play(process, action)
    if run.events.size > played { logged.push(played) }
  }

  (run, logged)
}

test "whichever logs lose their ends, either loader names a receipt and the lost send that it got" (
  steps: [Step; 48],
  crashes: [Crash; 4],
) {
  (run, logged) = run_with_crashes(steps, crashes)
  for loader in Loader.all {
    for first in Process.all {
      found = rejection(loader, logged.map(index => run.events[index]), first) else continue
      named = logged.first_where(index => run.events[index].id() == found.event)
      send = run.send_of(named else panic("{found.event} isn't logged"))
        else panic("{found.event} isn't a receipt")
      sent = run.events[send].id()
      expect not logged.has(send) and found.fault.send() == sent
      expect "{found}".starts_with("{found.event} receives from {sent}")
    }
  }
}
