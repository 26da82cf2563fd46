// A crash can lose the end of a log, with a send in it that was received. If a new send then takes
// its number, these are the very logs that a wrong stamp on the receipt would leave. So a rejection
// has to name both.

import vclock { Event, EventId, History, Impossible, Stamp, VectorClock }
import ./loaders { rejection, verdict }
import ./runs { Process, Step }

test "a receipt of a send that a crash replaced is named with that send" {
  var alice = VectorClock("alice"), bob = VectorClock("bob"), carol = VectorClock("carol")
  news = carol.send()
  _ = bob.receive(news)
  received = alice.receive(bob.send())
  bob = VectorClock("bob")
  logs: List<List<Event>> = [[received], [bob.step(), bob.send()], [news]]
  order = each([0, 1, 2], [0, 2, 1], [1, 0, 2], [1, 2, 0], [2, 0, 1], [2, 1, 0])
  events = order.flat_map(index => logs[index])
  expect verdict(:whole, events)
    == "alice#1 receives from bob#2 and is stamped "
      + `{alice: 1, bob: 2, carol: 1}, but should be {alice: 1, bob: 2}`
  expect History.of(events) fails Impossible {
    event: EventId("alice", 1),
    fault: :wrong_stamp(_, _, EventId("bob", 2)),
  }
}

test "a receipt whose own stamp is wrong is named with its send too" {
  var alice = VectorClock("alice"), bob = VectorClock("bob")
  receipt = Event {
    process: "bob",
    kind: :receive(EventId("alice", 1)),
    stamp: Stamp.of([("bob", 2)]),
  }

  events = [alice.send(), bob.step(), receipt]
  expect verdict(:whole, events)
    == `bob#2 receives from alice#1 and is stamped {bob: 2}, but should be {alice: 1, bob: 2}`
}

test "a step or a send with a wrong stamp is named alone" {
  events = [Event { process: "bob", kind: each(:local, :send), stamp: Stamp.of([("bob", 2)]) }]
  expect verdict(:whole, events) == `bob#1 is stamped {bob: 2}, but should be {bob: 1}`
  expect History.of(events) fails Impossible { fault: :wrong_stamp(_, _, none), .. }
}

// Before one of the steps, its process loses up to ten lines, and resumes from what's left.
data Crash { step: u8, lines: u8 }

// An event, whether its log still has it, and where the send that it received is in the same list.
data Line { event: Event, is_lost: Bool = false, send: Int? = none }

fn play(steps: [Step], crashes: [Crash]) -> List<Line> {
  var lines = List<Line>(), sends = List<Int>()
  var clocks = Process.all.map(process => VectorClock(process.name))
  for at, step in steps {
    name = step.process.name
    edit clock = clocks[Int(step.process)]
    if crashes.first_where(crash => Int(crash.step) % steps.size == at) is some(crash) {
      for _ in 0..crash.lines % 11 {
        if last_logged(lines, name) is some(last) { lines[last].is_lost = true }
      }

      clock = VectorClock(name)
      if last_logged(lines, name) is some(last) { clock = VectorClock.resume(lines[last].event) }
    }

    match step.action {
      :work => lines.push(Line { event: clock.step() })
      :send => {
        sends.push(lines.size)
        lines.push(Line { event: clock.send() })
      }
      :receive(pick) => {
        if sends.is_empty() { continue }

        // A clock refuses a message that has heard of more than its log has left.
        send = sends[sends.size - 1 - Int(pick) % sends.size]
        if lines[send].event.stamp.get(name) > clock.stamp.get(name) { continue }
        lines.push(Line { event: clock.receive(lines[send].event), send })
      }
    }
  }

  lines
}

fn last_logged(lines: [Line], process: Str) -> Int? {
  lines.find_last_where(line => line.event.process == process and not line.is_lost)
}

test "whichever logs lose their ends, a rejection names a receipt and the lost send that it got" (
  steps: [Step; 48],
  crashes: [Crash; 4],
) {
  lines = play(steps, crashes)
  logged = lines.filter(line => not line.is_lost)
  for first in Process.all {
    found = rejection(:whole, logged.map(line => line.event), first) else continue
    index = logged.first_where(line => line.event.id() == found.event)?.send
    send = lines[index else panic("{found.event} isn't a receipt")]
    expect send.is_lost and found.fault.send() == send.event.id()
    expect "{found}".starts_with("{found.event} receives from {send.event.id()}")
  }
}

test "as partial logs too, a rejection names a receipt and the lost send that it got" (
  steps: [Step; 48],
  crashes: [Crash; 4],
) {
  lines = play(steps, crashes)
  logged = lines.filter(line => not line.is_lost)
  for first in Process.all {
    found = rejection(:partial, logged.map(line => line.event), first) else continue
    index = logged.first_where(line => line.event.id() == found.event)?.send
    send = lines[index else panic("{found.event} isn't a receipt")]
    expect send.is_lost and found.fault.send() == send.event.id()
    expect "{found}".starts_with("{found.event} receives from {send.event.id()}")
  }
}
