// A line that's under another process's name leaves a gap in one log, and pushes back the later
// lines of another. Those did nothing wrong, so these check that they aren't blamed.

import vclock { Event }
import ./partial_samples { line }
import ./samples { receipt_of, verdict }

// Alice sends to bob, who sends to carol. Carol's receipt has alice's name, and is given first.
fn renamed_relay() -> List<Event> {
  [
    line("alice", receipt_of("bob", 2), 1, 2, 1),
    line("alice", :send, 1, 0, 0),
    line("bob", receipt_of("alice", 1), 1, 1, 0),
    line("bob", :send, 1, 2, 0),
  ]
}

test "a line under the wrong name is blamed, and not the send that it pushed out of place" {
  lines = renamed_relay()
  expect verdict(each(lines, lines[2..] + lines[..2]))
    == "alice#1 receives from bob#2, which is stamped as after it"
}
