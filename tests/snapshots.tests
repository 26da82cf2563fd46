import vclock { Cut, EventId, History, NearestCuts, NoSuchEvent }
import ./runs { Process, Run, Step }
import ./samples { counts, relay }

test "a receipt without its send is dropped before, and gets its send after" {
  history = History.of(relay())
  expect not history.is_consistent(counts(2, 2, 2))
  expect history.nearest_cuts(counts(2, 2, 2))
    == NearestCuts { before: counts(2, 2, 1), after: counts(2, 3, 2) }
}

test "moving one stopping point can move the others" {
  history = History.of(relay())
  expect history.nearest_cuts(counts(0, 3, 3)).before == counts(0, 1, 1)
  expect history.nearest_cuts(counts(3, 0, 0)).after == counts(3, 3, 3)
}

test "a consistent cut stays where it is, even with a message on its way" {
  history = History.of(relay())
  proposed = each(Cut.zero(), counts(2, 1, 1), history.full_cut())
  expect history.is_consistent(proposed)
  expect history.nearest_cuts(proposed) == NearestCuts { before: proposed, after: proposed }
}

expect History.of(relay()).full_cut() == counts(3, 3, 3)
expect History.of([]).is_consistent(Cut.zero())

test "a cut past the end of a log is refused" {
  history = History.of(relay())
  event = each(EventId("bob", 4), EventId("bob", Int.max_value()), EventId("z", 1))
  proposed = Cut.of([("alice", 1), (event.process, event.number)])
  expect history.nearest_cuts(proposed) fails NoSuchEvent { event }
  expect history.is_consistent(proposed) fails NoSuchEvent { event }
}

fn is_inside(small: Cut, large: Cut) -> Bool {
  Process.all.all(process => small.get(process.name) <= large.get(process.name))
}

// The run is short, since this compares every cut of it with every consistent one.
test "the answers are the nearest of all the consistent cuts" (steps: [Step; 10]) {
  run = Run.of(steps)
  history = History.of(run.joined_logs())
  cuts = run.all_cuts()
  consistent = cuts.filter(each_cut => run.is_consistent(each_cut))
  for proposed in cuts {
    NearestCuts { before, after } = history.nearest_cuts(proposed)
    expect history.is_consistent(proposed) == consistent.has(proposed)
    expect consistent.has(before) and consistent.has(after)
    for other in consistent {
      expect is_inside(other, before) == is_inside(other, proposed)
      expect is_inside(after, other) == is_inside(proposed, other)
    }
  }
}
