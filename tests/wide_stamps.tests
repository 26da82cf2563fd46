// A wrong stamp with many counters is too long to print, so its message shows just one of them.

import vclock { Event, Stamp, VectorClock }
import ./partial_samples
import ./samples

// Each node sends once. The hub receives those in order, and then takes a step.
fn hub_run(nodes: Int) -> List<Event> {
  var hub = VectorClock("hub"), events = List<Event>()
  for index in 0..nodes {
    var node = VectorClock("node{index}")
    events.push(node.send())
  }

  for index in 0..nodes { events.push(hub.receive(events[index])) }
  events + [hub.step()]
}

fn verdict(events: [Event]) -> Text {
  whole = samples.verdict(events)
  expect partial_samples.verdict(events) == whole
  whole
}

test "the one counter that's wrong is shown" {
  var events = hub_run(100)
  events[200].stamp.set("node50", 0)
  expect verdict(events) == "hub#101 has 0 for node50, but should have 1"
}

test "of several wrong counters, the first by name is shown, and the others are counted" {
  var events = hub_run(100)
  for name in ["node7", "node50"] { events[199].stamp.set(name, 0) }
  expect verdict(events)
    == "hub#100 receives from node99#1 and has 0 for node50, but should have 1; "
      + "other counters that differ: 1"
}

// As a partial log, this line would be numbered 1, and be out of order.
test "a line's own counter is shown ahead of the others" {
  var events = hub_run(100)
  events[200].stamp = Stamp.of([("hub", 1)])
  expect samples.verdict(events)
    == "hub#101 has 1 for hub, but should have 101; other counters that differ: 100"
}

test "stamps are printed whole if neither has more than eight counters" {
  var nine = hub_run(8), eight = hub_run(7)
  nine[16].stamp.set("node5", 0)
  expect verdict(nine) == "hub#9 has 0 for node5, but should have 1"

  eight[14].stamp.set("node5", 0)
  expect verdict(eight)
    == `hub#8 is stamped {hub: 8, node0: 1, node1: 1, node2: 1, node3: 1, node4: 1, node6: 1}, `
      + `but should be `
      + `{hub: 8, node0: 1, node1: 1, node2: 1, node3: 1, node4: 1, node5: 1, node6: 1}`
}
