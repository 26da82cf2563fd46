// A wrong stamp with many counters is too long to print, so its message shows just one of them.

import vclock { Event, EventId, History, Impossible, Stamp, VectorClock }
import ./loaders { verdict }

// Each node sends once. The hub receives those in order, and then takes a step.
fn hub_run(nodes: Int) -> List<Event> {
  var hub = VectorClock("hub"), events = List<Event>()
  for index in 0..nodes {
    var node = VectorClock("node{index}")
    events.push(node.send())
  }

  for index in 0..nodes { events.push(hub.receive(events[index])) }
  events + [hub.step()]
}

// What both loaders say, which has to be the same.
fn shared_verdict(events: [Event]) -> Text {
  whole = verdict(:whole, events)
  expect verdict(:partial, events) == whole
  whole
}

test "the one counter that's wrong is shown" {
  var events = hub_run(100)
  events[200].stamp.set("node50", 0)
  expect shared_verdict(events) == "hub#101 has 0 for node50, but should have 1"
}

test "of several wrong counters, the first by name is shown, and the others are counted" {
  var events = hub_run(100)
  for name in ["node7", "node50"] { events[199].stamp.set(name, 0) }
  expect shared_verdict(events)
    == "hub#100 receives from node99#1 and has 0 for node50, but should have 1; "
      + "other counters that differ: 1"
}

// As a partial log, this line would be numbered 1, and be out of order.
test "a line's own counter is shown ahead of the others" {
  var events = hub_run(100)
  events[200].stamp = Stamp.of([("hub", 1)])
  expect verdict(:whole, events)
    == "hub#101 has 1 for hub, but should have 101; other counters that differ: 100"
}

test "stamps are printed whole if neither has more than eight counters" {
  var nine = hub_run(8), eight = hub_run(7)
  nine[16].stamp.set("node5", 0)
  expect shared_verdict(nine) == "hub#9 has 0 for node5, but should have 1"

  eight[14].stamp.set("node5", 0)
  expect shared_verdict(eight)
    == `hub#8 is stamped {hub: 8, node0: 1, node1: 1, node2: 1, node3: 1, node4: 1, node6: 1}, `
      + `but should be `
      + `{hub: 8, node0: 1, node1: 1, node2: 1, node3: 1, node4: 1, node5: 1, node6: 1}`
}

// These come before and after the hub's own name, and two of them are quoted.
const names: List<Text> = [
  "node9", "node10", "node2", "node1", "node0", "hub", "a b", "Z", "!", "zoe",
]

test "whichever counters are wrong, the message shows one, with what it is and should be" (
  nodes: u8,
  changes: List<(u8, u8)>,
) {
  var events = hub_run(Int(nodes) % 16)
  step = events.size - 1
  expected = copy events[step].stamp
  for (pick, count) in changes {
    events[step].stamp.set(names[Int(pick) % names.size], count % 3)
  }

  found = events[step].stamp
  if found == expected { return }

  event = EventId("hub", expected.get("hub"))
  expect History.of(events) fails Impossible { event, fault: :wrong_stamp(found, expected, none) }

  wrong = names.filter(name => found.get(name) != expected.get(name))
  shown = if wrong.has("hub") { "hub" } else { wrong.sorted()[0] }
  message = if shown == "hub" { verdict(:whole, events) } else { shared_verdict(events) }
  if found.counts.size <= 8 and expected.counts.size <= 8 {
    expect message == "{event} is stamped {found}, but should be {expected}"
  } else {
    name = "{EventId(shown, 1)}".trim_suffix("#1")
    others = if wrong.size > 1 { "; other counters that differ: {wrong.size - 1}" } else { "" }
    expect message
      == "{event} has {found.get(shown)} for {name}, but should have {expected.get(shown)}{others}"
  }
}
