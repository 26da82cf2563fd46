import vclock { EventId, History, NoSuchEvent, Order }
import ./runs { Run, Step }
import ./samples { relay }

test "influence follows messages, and nothing else" {
  history = History.of(relay())
  expect history.compare(EventId("alice", 1), EventId("carol", 2)) == :before
  expect history.compare(EventId("alice", 3), EventId("bob", 1)) == :after
  expect history.compare(EventId("alice", 2), EventId("carol", 3)) == :concurrent
  expect history.compare(EventId("alice", 1), EventId("bob", 1)) == :concurrent
  expect history.compare(EventId("bob", 2), EventId("bob", 2)) == :same
}

test "a question about an event that isn't there is refused" {
  history = History.of(relay())
  event = each(
    EventId("alice", 0),
    EventId("alice", 4),
    EventId("alice", Int.min_value()),
    EventId("z", 1),
  )
  expect history.precedes(event, EventId("alice", 1)) fails NoSuchEvent { event }
  expect history.compare(EventId("alice", 1), event) fails NoSuchEvent { event }
  expect history.compare(event, event) fails NoSuchEvent { event }
  expect history.compare(event, EventId("y", 1)) fails NoSuchEvent { event }
}

expect "{NoSuchEvent { event: EventId("alice", 4) }}" == "alice#4 isn't in any log"

test "one event precedes another exactly when a chain links them" (steps: List<Step>) {
  run = Run.of(steps)
  history = History.of(run.joined_logs())
  causes = List.filled_by(run.ids.size, index => run.causes_of(index))
  for i, first in run.ids {
    for j, second in run.ids {
      expected: Order = match (causes[j].has(i), causes[i].has(j)) {
        (true, _) => :before
        (_, true) => :after
        else => if i == j { :same } else { :concurrent }
      }

      expect history.precedes(first, second) == causes[j].has(i)
      expect history.compare(first, second) == expected
      expect run.events[i].stamp.compare(run.events[j].stamp) == expected
    }
  }
}

test "it doesn't matter how the logs are interleaved" (steps: List<Step>) {
  run = Run.of(steps)
  live = History.of(run.events)
  joined = History.of(run.joined_logs())
  for index, id in run.ids {
    expect live.event(id) == run.events[index] and joined.event(id) == run.events[index]
  }
}
