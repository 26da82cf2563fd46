import vclock { Event, EventId, EventRange, PartialHistory, Stamp }
import ./loaders { verdict }
import ./partial_model { has_heard_of }
import ./runs { Process, Run, Step }
import ./samples { line, nine_lines, remaining, without }

fn missing(lines: [Event]) -> List<Text> {
  PartialHistory.of(lines).missing().map(range => "{range}")
}

expect missing(without("bob#1 bob#2 bob#3")) == ["bob#1 to bob#2"]

expect missing(without("alice#1 bob#1 carol#1 carol#2"))
  == ["alice#1", "bob#1", "carol#1 to carol#2"]

expect missing(without("alice#2 carol#2 carol#3")) == ["alice#2", "carol#2 to carol#3"]
expect missing(nine_lines()).is_empty()
expect missing([]).is_empty()

// README.md gives this limit.
test "a raised own counter is a fault in whole logs, but just a gap in partial ones" {
  lines = [line("bob", :local, 0, 1, 0), line("bob", :local, 0, 200, 0)]
  expect verdict(:whole, lines) == `bob#2 is stamped {bob: 200}, but should be {bob: 2}`
  expect missing(lines) == ["bob#2 to bob#199"]
}

test "a range may be as long as an Int can count" {
  most = Int.max_value()
  lines = [Event { process: "w 1", kind: :local, stamp: Stamp.of([("w 1", most)]) }]
  expect missing(lines) == [`"w 1"#1 to "w 1"#9223372036854775806`]

  heard = [Event { process: "a", kind: :local, stamp: Stamp.of([("a", 2), ("z", most)]) }]
  expect PartialHistory.of(heard).missing() == [
    EventRange { process: "a", first: 1, last: 1 },
    EventRange { process: "z", first: 1, last: most },
  ]
}

test "ranges are sorted by their names, and not by how those print or were given" {
  stamp = Stamp.of([("z", 2), ("b c", 1), ("a", 1), ("", 1)])
  expect missing([Event { process: "z", kind: :local, stamp }]) == [`""#1`, "a#1", `"b c"#1`, "z#1"]
}

test "what's missing is what was heard of and isn't logged, in the longest ranges" (
  steps: [Step; 32],
  stays: [Bool; 32],
) {
  lines = remaining(Run.of(steps).events, stays)
  var expected = List<EventRange>()
  for process in Process.all {
    for number in 1..=steps.size {
      id = EventId(process.name, number)
      if lines.any(line => line.id() == id) or not lines.any(line => has_heard_of(line, id)) {
        continue
      }

      if expected.last() is some(range)
          and range.process == id.process
          and range.last == number - 1 {
        expected[expected.size - 1].last = number
      } else {
        expected.push(EventRange { process: id.process, first: number, last: number })
      }
    }
  }

  expect PartialHistory.of(lines).missing() == expected
}
