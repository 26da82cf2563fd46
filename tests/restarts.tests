// A clock that goes back gives its sends numbers that earlier lines already have. The processes
// that receive those messages did nothing wrong, so these check that they aren't blamed.

import vclock { Event, EventId, History, Impossible, Stamp, VectorClock }
import ./loaders { rejection, verdict }
import ./runs { Process, Run, Step }
import ./samples { line, receipt_of }

test "a restart with a new clock is blamed, and not a receipt of its next message" {
  var alice = VectorClock("alice"), bob = VectorClock("bob"), restarted = VectorClock("bob")
  started = bob.step()
  sent = restarted.send()
  received = alice.receive(sent)
  expect History.of(each([received, started, sent], [started, sent, received])) fails Impossible {
    event: EventId("bob", 2),
    fault: :wrong_stamp(Stamp.of([("bob", 1)]), Stamp.of([("bob", 2)]), none),
  }
}

// Here bob#3 is a send too, so it's alice's stamp that looks wrong.
test "a restart from an earlier line is blamed, even if the logs are in the order they happened" {
  var alice = VectorClock("alice"), bob = VectorClock("bob"), carol = VectorClock("carol")
  news = carol.send()
  started = bob.step()
  before = [alice.step(), news, started, bob.receive(news), bob.send()]
  bob = VectorClock.resume(started)
  worked = bob.step()
  sent = bob.send()
  expect History.of(before + [worked, sent, alice.receive(sent)]) fails Impossible {
    event: EventId("bob", 4),
    ..,
  }
}

test "a restart is blamed, even if the log stops before the send that was received" {
  var alice = VectorClock("alice"), bob = VectorClock("bob"), restarted = VectorClock("bob")
  logged = [bob.step(), bob.step(), restarted.step()]
  expect History.of([alice.receive(restarted.send())] + logged) fails Impossible {
    event: EventId("bob", 3),
    ..,
  }
}

test "a clock that went back is blamed, even if the receipt of its message is damaged too" {
  receipt = line("alice", receipt_of("bob", 1), 1, 1, 5)
  sent = line("bob", :send, 0, 1, 0)
  step = line("bob", :local, 0, 1, 0)
  expect verdict(:whole, each([receipt, sent, step], [sent, step, receipt]))
    == `bob#2 is stamped {bob: 1}, but should be {bob: 2}`
  expect verdict(:whole, each([receipt, sent], [sent, receipt]))
    == "alice#1 receives from bob#1 and is stamped "
      + `{alice: 1, bob: 1, carol: 5}, but should be {alice: 1, bob: 1}`
}

// Before one of the steps, its process swaps its clock for a new one, or for one that's resumed
// from any of its lines.
data Restart { step: u8, line: u8 }

// Returns the events, and the first line that each process wrote after its clock went back.
fn run_with_restarts(steps: [Step], restarts: [Restart]) -> (List<Event>, List<EventId>) {
  var run = Run(), culprits = List<EventId>(), gone_back = Set<Process>()
  for at, Step { process, action, .. } in steps {
    log = run.log(process)
    if restarts.first_where(restart => Int(restart.step) % steps.size == at) is some(restart) {
      remembered = Int(restart.line) % (log.size + 1)
      run.restart(process, log[..remembered].last())
      if remembered < log.size {
        gone_back.add(process)
      } else {
        _ = gone_back.swap_remove(process)
      }
    }

    if run.must_refuse(process, action) { continue }
    run.play(process, action)
    next = EventId(process.name, log.size + 1)
    is_first = not culprits.any(id => id.process == process.name)
    if gone_back.has(process) and run.ids.has(next) and is_first { culprits.push(next) }
  }

  (run.events, culprits)
}

test "whichever clocks go back, the first line that one of them wrote is named" (
  steps: [Step; 32],
  restarts: [Restart; 3],
) {
  (events, culprits) = run_with_restarts(steps, restarts)
  for first in Process.all {
    if rejection(:whole, events, first) is some(found) {
      expect culprits.has(found.event)
    } else {
      expect culprits.is_empty()
    }
  }
}

// This is where blame stops. Bob's log is possible as it stands, so these are the very logs that a
// wrong stamp on alice's line would leave.
test "if a crash loses a send, and another takes its place, the receipt is named with it" {
  var alice = VectorClock("alice"), bob = VectorClock("bob"), carol = VectorClock("carol")
  news = carol.send()
  started = bob.step()
  _ = bob.receive(news)
  received = alice.receive(bob.send())
  bob = VectorClock.resume(started)
  expect History.of([news, started, bob.step(), bob.send(), received]) fails Impossible {
    event: EventId("alice", 1),
    fault: :wrong_stamp(received.stamp, Stamp.of([("alice", 1), ("bob", 3)]), EventId("bob", 3)),
  }
}
