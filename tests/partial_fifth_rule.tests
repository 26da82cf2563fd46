// News only leaves a process in a send, which is the fifth rule of partial logs.

import vclock { Event, EventId, PartialHistory }
import ./loaders { rejection, verdict }
import ./partial_model { fifth_rule_breaches, offenders }
import ./runs { Process, Run, Step }
import ./samples { line, receipt_of, remaining }

test "a receipt can't have heard of a step that came after its sender's last send" {
  step = line("bob", :local, 0, 2, 0)
  lines = [step, line("alice", receipt_of("bob", 1), 1, 2, 0)]
  expect verdict(:partial, lines)
    == "alice#1 receives from bob#1 and has heard of events up to bob#2, which isn't a send"
  _ = PartialHistory.of(lines) catch found { expect found.fault.send() == EventId("bob", 1) }

  history = PartialHistory.of([step, line("alice", receipt_of("bob", 1), 1, 1, 0)])
  expect history.compare(EventId("bob", 2), EventId("alice", 1)) == :concurrent
}

test "the line that first heard of a step is named, and not one that it told" {
  order = each([0, 1, 2], [0, 2, 1], [1, 0, 2], [1, 2, 0], [2, 0, 1], [2, 1, 0])
  var lines: List<Event> = [
    line("carol", :local, 4, 2, 3),
    line("alice", :send, 4, 2, 0),
    line("bob", :local, 0, 2, 0),
  ]

  expect verdict(:partial, order.map(index => lines[index]))
    == "alice#4 has heard of events up to bob#2, which isn't a send"

  lines[2].kind = :send
  expect verdict(:partial, order.map(index => lines[index])) == "accepted"
  expect verdict(:partial, order.filter(index => index != 2).map(index => lines[index]))
    == "accepted"
}

// With their receipts gone too, only the fifth rule can tell that these were sends.
test "whichever sends become steps, a line that was the first to hear of one is named" (
  steps: [Step; 48],
  stays: [Bool; 48],
  changes: [Bool; 48],
  first: Process,
) {
  var events = Run.of(steps).events
  for index, edit event in events {
    if changes[index] and event.kind == :send { event.kind = :local }
  }

  became_steps = events.filter(event => event.kind == :local).map(event => event.id())
  lines =
    remaining(events, stays).filter(event => not became_steps.any(id => event.kind == :receive(id)))
  allowed = offenders(lines)
  if rejection(:partial, lines, first) is some(found) {
    named = allowed.first_where(event => event.id() == found.event) else panic("named {found}")
    news = fifth_rule_breaches(lines, named).sorted_by(id => id.process[..])
    expect "{found}".ends_with(" has heard of events up to {news[0]}, which isn't a send")
  } else {
    expect allowed.is_empty()
  }
}
