// A line that's under another process's name leaves a gap in one log, and pushes back the later
// lines of another. Those did nothing wrong, so these check that they aren't blamed.

import vclock { Event, EventId, History, Impossible, Stamp }
import ./loaders { rejection, verdict }
import ./runs { Process, Run, Step }
import ./samples { line, receipt_of }

// Alice sends to bob, who sends to carol. Carol's receipt has alice's name, and is given first.
fn renamed_relay() -> List<Event> {
  [
    line("alice", receipt_of("bob", 2), 1, 2, 1),
    line("alice", :send, 1, 0, 0),
    line("bob", receipt_of("alice", 1), 1, 1, 0),
    line("bob", :send, 1, 2, 0),
  ]
}

test "a line under the wrong name is blamed, and not the send that it pushed out of place" {
  lines = renamed_relay()
  expect verdict(:whole, each(lines, lines[2..] + lines[..2]))
    == "alice#1 receives from bob#2, which is stamped as after it"
}

test "it's blamed too if it's a copy, and its own log still has the line" {
  lines = renamed_relay()
  expect verdict(:whole, lines + [Event { ..lines[0], process: "carol" }])
    == "alice#1 receives from bob#2, which is stamped as after it"
}

test "if its own log goes on, the line that took its place there is blamed" {
  expect verdict(:whole, renamed_relay() + [line("carol", :local, 1, 2, 2)])
    == `carol#1 is stamped {alice: 1, bob: 2, carol: 2}, but should be {carol: 1}`
}

test "two renamed lines don't get either of the sends after them blamed" {
  others = [
    Event {
      process: "a",
      kind: receipt_of("b", 2),
      stamp: Stamp.of([("a", 1), ("b", 2), ("c", 1)]),
    },
    Event { process: "a", kind: :send, stamp: Stamp.of([("a", 1)]) },
    Event { process: "b", kind: receipt_of("a", 1), stamp: Stamp.of([("a", 1), ("b", 1)]) },
    Event { process: "b", kind: :send, stamp: Stamp.of([("a", 1), ("b", 2)]) },
  ]

  expect History.of(renamed_relay() + others) fails Impossible { event: EventId("alice", 1), .. }
  expect History.of(others + renamed_relay()) fails Impossible { event: EventId("a", 1), .. }
}

// README.md gives this limit.
test "with other damage too, the send that was pushed out of place can still be named" {
  var hidden = renamed_relay()
  hidden[2].kind = receipt_of("alice", 2)
  expect History.of(hidden) fails Impossible { event: EventId("alice", 2), .. }

  var told = renamed_relay()
  told[3].stamp.set("carol", 1)
  expect History.of(told) fails Impossible { event: EventId("alice", 2), .. }
}

test "wherever a renamed line ends up, that place is named, or the one that it came from" (
  steps: [Step; 16],
  first: Process,
) {
  run = Run.of(steps)
  for index, from in run.ids {
    for name in ["alice", "bob", "carol", "dave", "z"] {
      if name == from.process { continue }
      var rest = copy run.events
      renamed = Event { ..rest.remove(index), process: name }
      log = rest.filter(event => event.process == name)
      rest.retain(event => event.process != name)
      for at in 0..=log.size {
        found =
          rejection(:whole, rest + log[..at] + [renamed] + log[at..], first) else panic("accepted")
        expect found.event == EventId(name, at + 1)
          or found.event == from
          or found.fault == :missing_send(from)
      }
    }
  }
}

test "a renamed send that ended its log is named as missing, unless its new log is given first" {
  others = [
    line("alice", :send, 1, 0, 0),
    line("bob", receipt_of("alice", 1), 1, 1, 0),
    line("carol", receipt_of("bob", 2), 1, 2, 1),
  ]

  renamed = line("dave", :send, 1, 2, 0)
  expect verdict(:whole, others + [renamed])
    == "carol#1 receives from bob#2, which isn't in any log"
  expect verdict(:whole, [renamed] + others)
    == `dave#1 is stamped {alice: 1, bob: 2}, but should be {dave: 1}`
}
