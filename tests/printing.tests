// Names come from other machines' messages, so these check that none can garble what's printed.

import vclock { Cut, Event, EventId, History, Stamp, VectorClock }
import ./samples { verdict }

test "one name can't pass for two" {
  expect "{Stamp.of([("a: 1, b", 2)])}" == `{"a: 1, b": 2}`
  expect "{Stamp.of([("a", 1), ("b", 2)])}" == `{a: 1, b: 2}`
}

test "counters are sorted by their names, and not by how those print" {
  expect "{Cut.of([("b c", 2), ("a", 1)])}" == `{a: 1, "b c": 2}`
  expect "{Cut.of([("!", 2), ("\n", 1)])}" == `{"\u000a": 1, "!": 2}`
}

test "a name can't break a rejection's line, or clear the terminal" {
  process = "x\n\u{1b}[2J"
  expect verdict([Event { process, kind: :local, stamp: Stamp.of([(process, 2)]) }])
    == `"x\u000a\u001b[2J"#1 is stamped {"x\u000a\u001b[2J": 2}, `
      + `but should be {"x\u000a\u001b[2J": 1}`
}

test "an id's name is quoted unless it's plain" {
  expect "{EventId("", 3)}" == `""#3`
  expect "{EventId("10.0.0.1:80", 3)}" == `10.0.0.1:80#3`
  expect "{EventId("w#1", 3)}" == `"w#1"#3`
  expect "{EventId("zoë", 3)}" == `"zoë"#3`
  expect "{EventId(`a"\`, 3)}" == `"a\"\\"#3`
}

test "a space at the end of a name shows in a refusal" {
  var bob = VectorClock("bob")
  history = History.of([bob.step()])
  asked = "{history.precedes(EventId("bob", 1), EventId("bob ", 1))}" catch e { "{e}" }
  expect asked == `"bob "#1 isn't in any log`

  last = Event { process: "bob ", kind: :local, stamp: Stamp.zero() }
  resumed = VectorClock.resume(last).process catch e { "{e}" }
  expect resumed == `can't resume from "bob "#0, since no log has that number`
}
