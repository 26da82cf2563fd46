// Copies of a log may overlap, so partial logs can give a line more than once.

import json
import vclock { Event, EventId, NearestCuts, PartialHistory, VectorClock }
import ./loaders { verdict }
import ./partial_model { new_lines }
import ./runs { Process, Run, Step }
import ./samples { counts, line, nine_lines, only, remaining }

fn bob_2_twice() -> List<Event> {
  only("alice#1 alice#2 alice#3 bob#1 bob#2 bob#2 bob#3 carol#1 carol#2 carol#3")
}

fn missing(history: PartialHistory) -> List<Text> { history.missing().map(range => "{range}") }

test "every answer is about the lines that are kept" {
  history = PartialHistory.of(bob_2_twice())
  expect history.skipped() == 1 and missing(history).is_empty()
  expect history.log("bob") == only("bob#1 bob#2 bob#3")
  expect history.compare(EventId("bob", 2), EventId("alice", 3)) == :before
  expect history.nearest_cuts(counts(3, 3, 0))
    == NearestCuts { before: counts(2, 3, 0), after: counts(3, 3, 3) }
}

test "a line may come any number of times" {
  history = PartialHistory.of(nine_lines() + nine_lines() + nine_lines())
  expect history.skipped() == 18 and history.full_cut() == counts(3, 3, 3)
}

expect PartialHistory.of(nine_lines()).skipped() == 0
expect PartialHistory.of([]).skipped() == 0

test "a line that's only given with its repeat is accepted" {
  history = PartialHistory.of(only("bob#2 bob#2"))
  expect history.skipped() == 1 and missing(history) == ["alice#1", "bob#1"]
}

test "a repeat needn't come straight after the first" {
  history = PartialHistory.of(only("bob#1 bob#3 carol#1 bob#1"))
  expect history.skipped() == 1 and history.full_cut() == counts(0, 3, 1)
  expect missing(history) == ["alice#1", "bob#2"]
}

test "processes are listed in the order of their first lines, whatever is repeated" {
  carol = line("carol", :local, 0, 0, 2)
  history =
    PartialHistory.of([carol, line("alice", :local, 1, 0, 0), carol, line("bob", :local, 0, 5, 0)])
  expect history.skipped() == 1 and history.processes() == ["carol", "alice", "bob"]
}

test "a new line's number has to be above that of the last line kept" {
  expect verdict(:partial, only("bob#1 bob#3 bob#1 bob#2"))
    == "bob#2 is logged after bob#3, but its number isn't higher"
}

test "the lines that are kept have their stamps checked" {
  expect verdict(:partial, only("carol#2 carol#2") + [line("carol", :send, 2, 2, 3)])
    == `carol#3 is stamped {alice: 2, bob: 2, carol: 3}, but should be {alice: 1, bob: 2, carol: 3}`
}

test "History.of rejects a repeat" {
  expect verdict(:whole, bob_2_twice())
    == `bob#3 is stamped {alice: 1, bob: 2}, but should be {alice: 1, bob: 3}`
}

test "a copy may list its counters in another order, or have other fields" {
  resent = json.decode<Event>(
    `{"process":"bob","kind":"send","stamp":{"carol":0,"bob":2,"alice":1},"attempt":2}`
  )
  expect PartialHistory.of(only("bob#2") + [resent]).log("bob") == only("bob#2")
}

test "a line with an earlier one's number, but another kind or stamp, is rejected" {
  other = each(line("bob", :local, 1, 2, 0), line("bob", :send, 1, 2, 1))
  expect verdict(:partial, only("bob#2 bob#2") + [other])
    == "bob#2 is logged after bob#2, but its number isn't higher"
  expect verdict(:partial, only("bob#2 bob#3") + [other])
    == "bob#2 is logged after bob#3, but its number isn't higher"
}

// If the receipt were skipped, {bob: 1} would be called consistent, though it lacks alice's send.
test "a receipt that's logged after a restart without resume isn't taken for a repeat" {
  var alice = VectorClock("alice"), bob = VectorClock("bob")
  sent = alice.send()
  idle = bob.step()
  bob = VectorClock("bob")
  expect verdict(:partial, [sent, idle, bob.receive(sent)])
    == "bob#1 receives from alice#1 and is logged after bob#1, but its number isn't higher"
}

// One number picks a line, and the other picks a later place for its copy.
data Repeat { line: u8, place: u8 }

fn repeating(lines: [Event], repeats: [Repeat]) -> List<Event> {
  var longer = copy lines
  if lines.is_empty() { return longer }
  for repeat in repeats {
    index = Int(repeat.line) % longer.size
    longer.insert(index + 1 + Int(repeat.place) % (longer.size - index), longer[index])
  }

  longer
}

test "whichever lines are given again, no answer changes but the count" (
  steps: [Step; 16],
  stays: [Bool; 16],
  repeats: [Repeat; 12],
) {
  run = Run.of(steps)
  lines = remaining(run.events, stays)
  once = PartialHistory.of(lines)
  longer = repeating(lines, repeats)
  again = PartialHistory.of(longer)
  expect once.skipped() == 0 and again.skipped() == longer.size - lines.size
  expect again.processes() == once.processes()
  expect again.missing() == once.missing() and again.full_cut() == once.full_cut()
  for process in Process.all { expect again.log(process.name) == once.log(process.name) }
  for first in lines {
    expect again.nearest_cuts(first.stamp) == once.nearest_cuts(first.stamp)
    for second in lines {
      expect again.compare(first.id(), second.id()) == once.compare(first.id(), second.id())
    }
  }
}

test "repeats don't change what's said of damaged logs" (
  steps: [Step; 14],
  stays: [Bool; 14],
  repeats: [Repeat; 8],
  process: Process,
) {
  lines = remaining(Run.of(steps).events, stays)
  for index in 0..lines.size {
    for count in 0..5 {
      var damaged = copy lines
      damaged[index].stamp.set(process.name, count)
      expect verdict(:partial, repeating(damaged, repeats)) == verdict(:partial, new_lines(damaged))
    }
  }
}
