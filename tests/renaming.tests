// A line that's under another process's name leaves a gap in one log, and pushes back the later
// lines of another. Those did nothing wrong, so these check that they aren't blamed.

import vclock { Event, EventId }
import ./partial_samples { line }
import ./runs { Process, Run, Step, rejection }
import ./samples { receipt_of, verdict }

// Alice sends to bob, who sends to carol. Carol's receipt has alice's name, and is given first.
fn renamed_relay() -> List<Event> {
  [
    line("alice", receipt_of("bob", 2), 1, 2, 1),
    line("alice", :send, 1, 0, 0),
    line("bob", receipt_of("alice", 1), 1, 1, 0),
    line("bob", :send, 1, 2, 0),
  ]
}

test "a line under the wrong name is blamed, and not the send that it pushed out of place" {
  lines = renamed_relay()
  expect verdict(each(lines, lines[2..] + lines[..2]))
    == "alice#1 receives from bob#2, which is stamped as after it"
}

test "wherever a renamed line ends up, that place is named, or the one that it came from" (
  steps: [Step; 16],
  first: Process,
) {
  run = Run.of(steps)
  for index, from in run.ids {
    for name in ["a", "b", "c", "d", "z"] {
      if name == from.process { continue }
      var rest = copy run.events
      renamed = Event { ..rest.remove(index), process: name }
      log = rest.filter(event => event.process == name)
      rest.retain(event => event.process != name)
      for at in 0..=log.size {
        found = rejection(rest + log[..at] + [renamed] + log[at..], first) else panic("accepted")
        expect found.event == EventId(name, at + 1)
          or found.event == from
          or found.fault == :missing_send(from)
      }
    }
  }
}
