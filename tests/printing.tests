// Names come from other machines' messages, so these check that none can garble what's printed.

import json
import vclock {
  CannotResume, Cut, Event, EventId, Fault, History, Impossible, NoSuchEvent, Stamp, VectorClock,
}
import ./loaders { verdict }

test "one name can't pass for two" {
  expect "{Stamp.of([("a: 1, b", 2)])}" == `{"a: 1, b": 2}`
  expect "{Stamp.of([("a", 1), ("b", 2)])}" == `{a: 1, b: 2}`
}

test "counters are sorted by their names, and not by how those print" {
  expect "{Cut.of([("b c", 2), ("a", 1)])}" == `{a: 1, "b c": 2}`
  expect "{Cut.of([("!", 2), ("\n", 1)])}" == `{"\u000a": 1, "!": 2}`
}

test "a name can't break a rejection's line, or clear the terminal" {
  process = "x\n\u{1b}[2J"
  expect verdict(:whole, [Event { process, kind: :local, stamp: Stamp.of([(process, 2)]) }])
    == `"x\u000a\u001b[2J"#1 is stamped {"x\u000a\u001b[2J": 2}, `
      + `but should be {"x\u000a\u001b[2J": 1}`
}

test "an id's name is quoted unless it's plain" {
  expect "{EventId("", 3)}" == `""#3`
  expect "{EventId("10.0.0.1:80", 3)}" == `10.0.0.1:80#3`
  expect "{EventId("w#1", 3)}" == `"w#1"#3`
  expect "{EventId("zoë", 3)}" == `"zoë"#3`
  expect "{EventId(`a"\`, 3)}" == `"a\"\\"#3`
}

test "a space at the end of a name shows in a refusal" {
  var bob = VectorClock("bob")
  history = History.of([bob.step()])
  asked = "{history.precedes(EventId("bob", 1), EventId("bob ", 1))}" catch e { "{e}" }
  expect asked == `"bob "#1 isn't in any log`

  last = Event { process: "bob ", kind: :local, stamp: Stamp.zero() }
  resumed = VectorClock.resume(last).process catch e { "{e}" }
  expect resumed == `can't resume from "bob "#0, since no log has that number`
}

fn printed(name: Str) -> Text { "{EventId(name, 1)}".trim_suffix("#1") }

fn is_control(code: Int) -> Bool {
  code < 0x20 or 0x7f <= code <= 0x9f or code == 0x2028 or code == 0x2029
}

test "each character is bare, escaped or only quoted" {
  bare = "ABCDEFGHIJKLMNOPQRSTUVWXYZabcdefghijklmnopqrstuvwxyz0123456789_-.:/@"
  for code in 0..0x11_0000 {
    char = Char.of(u32(code)) else continue
    expected = if bare.contains("{char}") {
      "{char}"
    } else if char is '"' | '\\' {
      "\"\\{char}\""
    } else if is_control(code) {
      "\"\\u{code.to_radix(16, width: 4)}\""
    } else {
      "\"{char}\""
    }

    expect printed("{char}") == expected
  }
}

// Names that are made of these look like the text around them, or like each other's escapes.
table Piece | text: Str {
  letter    | "a"
  digit     | "1"
  colon     | ":"
  space     | " "
  entry     | ": 1, "
  hash      | "#"
  brace     | "}"
  quote     | `"`
  backslash | `\`
  escape    | "u000a"
  line_feed | "\n"
  next_line | "\u{85}"
  separator | "\u{2028}"
  accented  | "ë"
}

fn name_of(pieces: [Piece]) -> Text { pieces.map(piece => piece.text).join("") }

test "a name is printed as it is, or as a JSON string that reads back" (pieces: List<Piece>) {
  name = name_of(pieces)
  if not pieces.is_empty() and pieces.all(piece => piece is :letter | :digit | :colon | :escape) {
    expect printed(name) == name
  } else {
    expect json.decode<Text>(printed(name)) == name
  }

  expect "{Stamp.of([(name, 2)])}" == "\{{printed(name)}: 2}"
}

test "whatever the names are, a failure has no control character" (
  receiver: List<Piece>,
  sender: List<Piece>,
) {
  event = EventId(name_of(receiver), 2)
  send = EventId(name_of(sender), 1)
  stamp = Stamp.of([(event.process, 2), (send.process, 1)])
  faults: List<Fault> = [
    :wrong_stamp(stamp, stamp, none),
    :wrong_stamp(stamp, stamp, send),
    :missing_send(send),
    :not_a_send(send),
    :received_before_sent(send),
    :unnumbered(send),
    :out_of_order(event, send),
    :unheard_send(send),
    :heard_in_part(event, send, none),
    :heard_of_each_other(event, send),
    :heard_up_to_non_send(event, send),
  ]

  var lines = faults.map(fault => "{Impossible { event, fault }}")
  lines.extend(["{NoSuchEvent { event }}", "{CannotResume { event }}"])
  for line in lines {
    expect not line.char_list().any(char => is_control(Int(char)))
  }
}
