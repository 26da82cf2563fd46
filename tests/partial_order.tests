import vclock { EventId, History, NoSuchEvent, PartialHistory }
import ./runs { Run, Step }
import ./samples { nine_lines, remaining, without }

test "lines compare even if the log between them is lost" {
  history = PartialHistory.of(without("bob#1 bob#2 bob#3"))
  expect history.compare(EventId("alice", 1), EventId("carol", 2)) == :before
  expect history.compare(EventId("alice", 2), EventId("carol", 3)) == :concurrent
}

test "lines compare even if the send between them is gone" {
  history = PartialHistory.of(without("alice#2 carol#2 carol#3"))
  expect history.compare(each(EventId("bob", 2), EventId("carol", 1)), EventId("alice", 3))
    == :before
  expect history.compare(EventId("bob", 3), EventId("alice", 3)) == :concurrent
}

test "a question about an event that isn't logged is refused, even if it's been heard of" {
  history = PartialHistory.of(without("bob#1 bob#2 bob#3"))
  asked = "{history.compare(EventId("bob", 1), EventId("alice", 1))}" catch e { "{e}" }
  expect asked == "bob#1 isn't in any log"

  event = each(EventId("bob", 1), EventId("alice", 0), EventId("alice", 4), EventId("z", 1))
  expect history.precedes(event, EventId("alice", 3)) fails NoSuchEvent { event }
  expect history.compare(EventId("alice", 1), event) fails NoSuchEvent { event }
  expect history.compare(event, event) fails NoSuchEvent { event }
  expect history.compare(event, EventId("bob", 2)) fails NoSuchEvent { event }
}

test "with every line, each comparison is that of the whole logs" {
  whole = History.of(nine_lines())
  partial = PartialHistory.of(nine_lines())
  for first in nine_lines() {
    for second in nine_lines() {
      expect partial.compare(first.id(), second.id()) == whole.compare(first.id(), second.id())
    }
  }
}

test "whichever lines are removed, one precedes another exactly when a chain linked them" (
  steps: [Step; 24],
  stays: [Bool; 24],
) {
  run = Run.of(steps)
  whole = History.of(run.events)
  partial = PartialHistory.of(remaining(run.events, stays))
  for j, second in run.ids {
    causes = run.causes_of(j)
    for i, first in run.ids {
      if stays[i] and stays[j] {
        expect partial.precedes(first, second) == causes.has(i)
        expect partial.compare(first, second) == whole.compare(first, second)
      } else {
        event = if stays[i] { second } else { first }
        expect partial.compare(first, second) fails NoSuchEvent { event }
      }
    }
  }
}
