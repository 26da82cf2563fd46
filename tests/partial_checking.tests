import vclock { Event, EventId, History, Impossible, Kind, PartialHistory }
import ./loaders { verdict }
import ./partial_model { new_lines, offenders }
import ./runs { Process, Run, Step }
import ./samples { line, nine_lines, only, receipt_of, remaining, without }

test "a log that's lost isn't listed" {
  history = PartialHistory.of(without("bob#1 bob#2 bob#3"))
  expect history.processes() == ["alice", "carol"] and history.log("bob").is_empty()
}

test "a rotated log's lines are found by their own counters" {
  history = PartialHistory.of(without("alice#1 bob#1 carol#1 carol#2"))
  expect history.log("carol") == only("carol#3")
  expect history.event(EventId("carol", 3)) == nine_lines()[8]
  expect history.event(EventId("carol", each(Int.min_value(), 0, 1, 2, 4, Int.max_value()))) is none
}

expect PartialHistory.of([]).processes().is_empty()

test "whichever lines are removed, the rest are accepted and read back" (
  steps: [Step; 24],
  stays: [Bool; 24],
) {
  run = Run.of(steps)
  lines = remaining(run.events, stays)
  history = PartialHistory.of(lines)
  for index, id in run.ids {
    expect history.event(id) == if stays[index] { run.events[index] } else { none }
  }

  for process in Process.all {
    expect history.log(process.name) == lines.filter(event => event.process == process.name)
  }
}

test "a line whose number doesn't rise is named, with the one before it" {
  expect verdict(:partial, only("bob#3 bob#2"))
    == "bob#2 is logged after bob#3, but its number isn't higher"
  expect verdict(:partial, only("bob#2") + [line("bob", :local, 1, 2, 0)])
    == "bob#2 is logged after bob#2, but its number isn't higher"
  expect verdict(:partial, only("bob#3 bob#1"))
    == "bob#1 receives from alice#1 and is logged after bob#3, but its number isn't higher"
  expect PartialHistory.of(only("bob#3 bob#1")) fails Impossible {
    event: EventId("bob", 1),
    fault: :out_of_order(EventId("bob", 3), EventId("alice", 1)),
  }
}

test "numbers are checked before stamps, even those of a log that's given earlier" {
  wrong = line("alice", :local, 1, 0, 1)
  second = line("bob", :local, 0, 2, 0)
  third = line("bob", :local, 0, 3, 0)
  expect verdict(:partial, [wrong, third, second])
    == "bob#2 is logged after bob#3, but its number isn't higher"
  expect verdict(:partial, [wrong, second, third])
    == `alice#1 is stamped {alice: 1, carol: 1}, but should be {alice: 1}`
}

test "a line has to count itself" {
  expect verdict(:partial, [line("bob", :local, 1, 0, 0)])
    == "bob#0 doesn't count itself in its stamp"
  expect verdict(:partial, [line("bob", receipt_of("alice", 1), 1, 0, 0)])
    == "bob#0 receives from alice#1 and doesn't count itself in its stamp"
  expect verdict(:partial, only("bob#2") + [line("bob", :local, 1, 0, 0)])
    == "bob#0 is logged after bob#2, but its number isn't higher"
}

test "History.of rejects logs with a lost send" {
  lines = without("bob#1 bob#2 bob#3")
  _ = History.of(lines) catch e {
    expect "{e}" == "carol#2 receives from bob#2, which isn't in any log"
  }

  expect History.of(lines) fails Impossible { .. }
}

test "a line that has heard of another has heard of all its causes" {
  lines = only("bob#1") + [line("carol", receipt_of("bob", 2), 0, 2, 2)]
  expect verdict(:partial, lines)
    == "carol#2 receives from bob#2 and has heard of bob#1, but not of its cause alice#1"
  expect PartialHistory.of(lines) fails Impossible {
    event: EventId("carol", 2),
    fault: :heard_in_part(EventId("bob", 1), EventId("alice", 1), EventId("bob", 2)),
  }
}

test "nothing is forgotten across a gap" {
  expect verdict(:partial, only("bob#1") + [line("bob", :local, 0, 3, 0)])
    == "bob#3 has heard of bob#1, but not of its cause alice#1"
}

test "two lines can't have heard of each other" {
  expect verdict(:partial, [line("alice", :local, 2, 3, 0), line("bob", :local, 2, 3, 0)])
    == "alice#2 has heard of bob#3, which has heard of it too"
}

test "a receipt has heard of its send, even if that's missing" {
  expect verdict(:partial, [line("carol", receipt_of("bob", 2), 0, 1, 2)])
    == "carol#2 receives from bob#2, which it hasn't heard of"
  expect verdict(:partial, [line("carol", receipt_of("carol", 3), 0, 0, 2)])
    == "carol#2 receives from carol#3, which it hasn't heard of"
}

test "a receipt has to name what could be a send" {
  expect verdict(:partial, [line("bob", :local, 1, 2, 0)] + only("carol#2"))
    == "carol#2 receives from bob#2, which isn't a send"
  expect verdict(:partial, [line("carol", receipt_of("carol", 2), 0, 0, 2)])
    == "carol#2 receives from carol#2, which isn't a send"

  number = each(0, -1, Int.min_value())
  expect verdict(:partial, [line("carol", receipt_of("bob", number), 0, 1, 2)])
    == "carol#2 receives from bob#{number}, which isn't in any log"
}

test "a line whose causes are logged has just the stamp that they give it" {
  expect verdict(:partial, only("carol#2") + [line("carol", :send, 2, 2, 3)])
    == `carol#3 is stamped {alice: 2, bob: 2, carol: 3}, but should be {alice: 1, bob: 2, carol: 3}`
  expect verdict(:partial, [line("bob", :local, 1, 1, 0)])
    == `bob#1 is stamped {alice: 1, bob: 1}, but should be {bob: 1}`
}

fn agrees_with_the_rules(given: [Event]) {
  allowed = offenders(new_lines(given))
    .map(event => (event.id(), if event.kind is :receive(send) { some(send) } else { none }))
  _ = PartialHistory.of(given) catch found {
    expect allowed.has((found.event, found.fault.send()))
    return
  }

  expect allowed.is_empty()
}

test "a changed counter is rejected exactly when it breaks a rule" (
  steps: [Step; 14],
  stays: [Bool; 14],
  process: Process,
) {
  lines = remaining(Run.of(steps).events, stays)
  for index in 0..lines.size {
    for count in 0..7 {
      var damaged = copy lines
      damaged[index].stamp.set(process.name, count)
      agrees_with_the_rules(damaged)
    }
  }
}

test "a changed kind is rejected exactly when it breaks a rule" (
  steps: [Step; 14],
  stays: [Bool; 14],
  sender: Process,
) {
  lines = remaining(Run.of(steps).events, stays)
  kinds: List<Kind> = [:local, :send]
  for kind in kinds + List.filled_by(6, number => receipt_of(sender.name, number)) {
    for index in 0..lines.size {
      var damaged = copy lines
      damaged[index].kind = kind
      agrees_with_the_rules(damaged)
    }
  }
}

type Small = Int where 0 <= it <= 4

data Forgery { process: Process, send: (Process, Small)?, counts: [Small; 4] }

// Each one that's accepted is kept, so the next meets logs that no run wrote.
test "made-up lines are rejected exactly when they break a rule" (forgeries: [Forgery; 40]) {
  var lines = List<Event>()
  for Forgery { process, send, counts } in forgeries {
    var forged = line(process.name, :send, 0, 0, 0)
    if send is some((sender, number)) { forged.kind = receipt_of(sender.name, number) }
    for other in Process.all { forged.stamp.set(other.name, counts[Int(other)]) }
    longer = (lines + [forged]).sorted_by(event => event.id().number)
    agrees_with_the_rules(longer)
    if verdict(:partial, longer) == "accepted" { lines = longer }
  }
}
