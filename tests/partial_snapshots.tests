import vclock { Cut, EventId, History, NearestCuts, NoSuchEvent, PartialHistory }
import ./partial_model { nearest_cuts }
import ./runs { Run, Step, includes }
import ./samples { counts, nine_lines, remaining, without }

fn between(before: Cut, after: Cut) -> NearestCuts { NearestCuts { before, after } }

test "the full cut isn't consistent if a log is lost, and the cut after it stops in that log" {
  history = PartialHistory.of(without("bob#1 bob#2 bob#3"))
  expect history.full_cut() == counts(3, 0, 3) and not history.is_consistent(counts(3, 0, 3))

  after = counts(3, 2, 3)
  expect history.nearest_cuts(history.full_cut()) == between(counts(2, 0, 1), after)
  expect history.is_consistent(after) and history.nearest_cuts(after) == between(after, after)
}

test "a cut can't stop at an event that no line inside it has heard of" {
  history = PartialHistory.of(without("bob#1 bob#2 bob#3"))
  asked = "{history.nearest_cuts(counts(1, 2, 0)).after}" catch e { "{e}" }
  expect asked == "bob#2 isn't in any log"

  event = each(EventId("bob", 3), EventId("bob", Int.max_value()), EventId("z", 1))
  proposed = Cut.of([("alice", 3), (event.process, event.number)])
  expect history.nearest_cuts(proposed) fails NoSuchEvent { event }
  expect history.is_consistent(proposed) fails NoSuchEvent { event }
}

test "cuts of rotated logs count from the true start" {
  history = PartialHistory.of(without("alice#1 bob#1 carol#1 carol#2"))
  expect history.nearest_cuts(counts(3, 3, 0)) == between(counts(2, 3, 0), counts(3, 3, 3))
  expect history.nearest_cuts(counts(2, 0, 3)) == between(counts(2, 0, 0), counts(2, 2, 3))
  expect history.nearest_cuts(counts(0, 2, 0)) == between(Cut.zero(), counts(1, 2, 0))
}

test "the cut after may run past the end of a log that was copied early" {
  history = PartialHistory.of(without("alice#2 carol#2 carol#3"))
  expect history.full_cut() == counts(3, 3, 1)
  expect history.nearest_cuts(history.full_cut()) == between(counts(1, 3, 1), counts(3, 3, 3))
}

// README.md gives this limit.
test "the cut before doesn't guess at a missing event" {
  proposed = counts(3, 0, 0)
  expect History.of(nine_lines()).nearest_cuts(proposed).before == counts(2, 0, 0)
  expect PartialHistory.of(without("alice#2")).nearest_cuts(proposed).before == counts(1, 0, 0)
}

test "with no lines, only the empty cut is allowed" {
  history = PartialHistory.of([])
  expect history.full_cut() == Cut.zero() and history.is_consistent(Cut.zero())
  expect history.nearest_cuts(counts(1, 0, 0)) fails NoSuchEvent { event: EventId("alice", 1) }
}

test "with every line, each cut gets the answer of the whole logs" {
  whole = History.of(nine_lines())
  partial = PartialHistory.of(nine_lines())
  proposed = counts(each(0..5), each(0..5), each(0..5))
  expect partial.full_cut() == whole.full_cut()
  nearest = whole.nearest_cuts(proposed) catch e {
    expect partial.nearest_cuts(proposed) fails NoSuchEvent { event: e.event }
    expect partial.is_consistent(proposed) fails NoSuchEvent { event: e.event }
    return
  }

  expect partial.nearest_cuts(proposed) == nearest
  expect partial.is_consistent(proposed) == whole.is_consistent(proposed)
}

// The run is short, since this tries every cut of it.
test "whichever lines are removed, the cuts follow the rules and are true of the whole logs" (
  steps: [Step; 12],
  stays: [Bool; 12],
) {
  run = Run.of(steps)
  lines = remaining(run.events, stays)
  whole = History.of(run.events)
  partial = PartialHistory.of(lines)
  for proposed in run.all_cuts() {
    expected = nearest_cuts(lines, proposed) else {
      expect partial.nearest_cuts(proposed) fails NoSuchEvent { .. }
      continue
    }

    NearestCuts { before, after } = partial.nearest_cuts(proposed)
    expect between(before, after) == expected
    expect partial.is_consistent(proposed) == (proposed == after)
    expect run.is_consistent(before) and run.is_consistent(after)

    theirs = whole.nearest_cuts(proposed)
    expect after == theirs.after and before.is_within(theirs.before)
    expect lines.all(line => includes(before, line.id()) == includes(theirs.before, line.id()))
  }
}
