import vclock { Event, EventId, Impossible, PartialHistory }
import ./partial_samples { kept, line, nine_lines, only, verdict, without }
import ./runs { Process, Run, Step }
import ./samples { receipt_of }

test "a log that's lost isn't listed" {
  history = PartialHistory.of(without("bob#1 bob#2 bob#3"))
  expect history.processes() == ["alice", "carol"] and history.log("bob").is_empty()
}

test "a rotated log's lines are found by their own counters" {
  history = PartialHistory.of(without("alice#1 bob#1 carol#1 carol#2"))
  expect history.log("carol") == only("carol#3")
  expect history.event(EventId("carol", 3)) == nine_lines()[8]
  expect history.event(EventId("carol", each(Int.min_value(), 0, 1, 2, 4, Int.max_value()))) is none
}

expect PartialHistory.of([]).processes().is_empty()

test "whichever lines are removed, the rest are accepted and read back" (
  steps: [Step; 24],
  keeps: [Bool; 24],
) {
  run = Run.of(steps)
  lines = kept(run.events, keeps)
  history = PartialHistory.of(lines)
  for index, id in run.ids {
    expect history.event(id) == if keeps[index] { run.events[index] } else { none }
  }

  for process in Process.all {
    expect history.log(process.name) == lines.filter(event => event.process == process.name)
  }
}

test "a line whose number doesn't rise is named, with the one before it" {
  expect verdict(only("bob#3 bob#2")) == "bob#2 is logged after bob#3, but its number isn't higher"
  expect verdict(only("bob#2 bob#2")) == "bob#2 is logged after bob#2, but its number isn't higher"
  expect verdict(only("bob#3 bob#1"))
    == "bob#1 receives from alice#1 and is logged after bob#3, but its number isn't higher"
  expect PartialHistory.of(only("bob#3 bob#1")) fails Impossible {
    event: EventId("bob", 1),
    fault: :out_of_order(EventId("bob", 3), EventId("alice", 1)),
  }
}

test "a line has to count itself" {
  expect verdict([line("bob", :local, 1, 0, 0)]) == "bob#0 doesn't count itself in its stamp"
  expect verdict([line("bob", receipt_of("alice", 1), 1, 0, 0)])
    == "bob#0 receives from alice#1 and doesn't count itself in its stamp"
  expect verdict(only("bob#2") + [line("bob", :local, 1, 0, 0)])
    == "bob#0 is logged after bob#2, but its number isn't higher"
}
