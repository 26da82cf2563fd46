import json
import vclock { Event, History, PartialHistory, Stamp }
import ./runs { Run, Step }
import ./samples { line, receipt_of }

test "an event is one line of JSON" {
  expect json.encode(line("alice", :send, 1, 0, 0))
    == `{"process":"alice","kind":"send","stamp":{"alice":1}}`
  expect json.encode(line("bob", receipt_of("alice", 1), 1, 2, 0))
    == `{"process":"bob","kind":{"receive":{"process":"alice","number":1}},`
      + `"stamp":{"alice":1,"bob":2}}`
}

test "a line may have zeros, and fields of the program's own" {
  text = `{"text":"started","process":"bob","kind":"local","stamp":{"alice":0,"bob":1}}`
  expect json.decode<Event>(text) == line("bob", :local, 0, 1, 0)
}

test "a counter has to be one whole number that isn't negative" {
  text = each(`{"a":-1}`, `{"a":1.5}`, `{"a":"1"}`, `{"a":9223372036854775808}`, `{"a":1,"a":2}`)
  expect json.decode<Stamp>(text) fails json.Error { .. }
}

test "a whole number may be written as 1.0, and is written back as 1" {
  decoded = json.decode<Event>(`{"process":"bob","kind":"local","stamp":{"bob":1.0}}`)
  expect json.encode(decoded) == `{"process":"bob","kind":"local","stamp":{"bob":1}}`
}

// README.md gives this limit.
test "half a surrogate pair reads as U+FFFD, so two names can become one" {
  lines = [
    `{"process":"x\ud800","kind":"local","stamp":{"x\ud800":1}}`,
    `{"process":"x\ud801","kind":"local","stamp":{"x\ud801":1}}`,
  ]

  history = PartialHistory.of(lines.map(text => json.decode<Event>(text)))
  expect history.skipped() == 1 and history.processes() == ["x\u{fffd}"]
  expect lines.all(text => json.has_lone_surrogate(text))
}

test "any name and any count reads back" (process: Text, count: Int) {
  stamp = Stamp.of([(process, max(count, 0))])
  written = Event { process, kind: receipt_of(process, count), stamp }
  expect json.decode<Event>(json.encode(written)) == written
}

test "any event reads back" (written: Event) {
  expect json.decode<Event>(json.encode(written)) == written
}

test "logs that were written out and read back are accepted" (steps: List<Step>) {
  events = Run.of(steps).joined_logs()
  read_back = events.map(logged => json.decode<Event>(json.encode(logged)))
  expect read_back == events
  _ = History.of(read_back)
}
