// One wrong record makes later ones look wrong too, so these check which event gets the blame.

import vclock { Event, EventId, Fault, History, Impossible, Kind }
import ./loaders { rejection }
import ./runs { Process, Run, Step }
import ./samples { counts, line, receipt_of, relay }

test "a wrong send is blamed, and not a receipt in a log that's given earlier" {
  var events = relay()
  events[8].stamp = counts(1, 2, 3)
  expect History.of(events) fails Impossible { event: EventId("carol", 3), .. }
}

test "a gap in a log is blamed, and not a receipt that names an event past it" {
  var events = relay()
  _ = events.remove(6)
  expect History.of(events) fails Impossible { event: EventId("carol", 1), .. }
}

// Without alice's first line, bob's receipt seems to name the receipt of his own reply.
test "a lost line that makes a cycle is blamed, and not the receipt that names it" {
  events = [
    line("bob", receipt_of("alice", 1), 1, 1, 0),
    line("bob", :send, 1, 2, 0),
    line("alice", receipt_of("bob", 2), 2, 2, 0),
  ]

  expect rejection(:whole, events, each(Process.alice, :bob))?.event == EventId("alice", 1)
}

test "two lines that were swapped into a cycle are blamed, and not the receipt between them" {
  var events = relay()
  events.swap(0, 2)
  expect rejection(:whole, events, each(Process.alice, :bob, :carol))?.event == EventId("alice", 1)
}

test "a send that was changed to a receipt of its own reply is blamed" {
  var events = relay()
  events[0].kind = receipt_of("carol", 3)
  expect rejection(:whole, events, each(Process.alice, :bob, :carol))
    == Impossible { event: EventId("alice", 1), fault: :received_before_sent(EventId("carol", 3)) }
}

test "a cycle doesn't get the receipt of a wrongly stamped send blamed" {
  var events = relay()
  events[3].kind = receipt_of("carol", 3)
  events[5].stamp = counts(2, 3, 0)
  expect rejection(:whole, events, each(Process.alice, :bob, :carol))?.event == EventId("bob", 1)
}

test "if no line of a cycle contradicts itself, one of them is still named, and not one after it" {
  events = [
    line("alice", receipt_of("bob", 2), 1, 2, 0),
    line("alice", :send, 2, 2, 0),
    line("bob", receipt_of("alice", 2), 2, 1, 0),
    line("bob", :send, 2, 2, 0),
    line("carol", receipt_of("alice", 2), 2, 0, 1),
  ]

  named = rejection(:whole, events, each(Process.alice, :bob, :carol))?.event
  expect named == EventId("alice", 1) or named == EventId("bob", 1)
}

// Another tool's clock might merge such a stamp, where this package's would refuse the message.
test "a wrong number that came in a message is blamed on the send" {
  events = [line("alice", receipt_of("bob", 1), 8, 1, 0), line("bob", :send, 7, 1, 0)]
  expect rejection(:whole, events, each(Process.alice, :bob))?.event == EventId("bob", 1)
}

// Nothing tells this line from a real step.
test "a line whose kind and stamp were both forged gets the next one blamed" {
  var events = relay()
  events[4] = line("bob", :local, 0, 2, 0)
  expect rejection(:whole, events, each(Process.alice, :bob, :carol)) == Impossible {
    event: EventId("bob", 3),
    fault: :wrong_stamp(counts(1, 3, 0), counts(0, 3, 0), none),
  }
}

test "the event whose stamp was changed is the one that's named" (
  steps: [Step; 16],
  process: Process,
  count: u8,
) {
  run = Run.of(steps)
  for index, id in run.ids {
    var damaged = copy run
    edit changed = damaged.events[index].stamp
    if changed.get(process.name) == count { continue }
    changed.set(process.name, count)
    send: EventId? = if run.events[index].kind is :receive(named) { named } else { none }
    fault: Fault = :wrong_stamp(changed, run.events[index].stamp, send)
    expect History.of(damaged.joined_logs()) fails Impossible { event: id, fault }
  }
}

test "a receipt that names a send from its own future is the one that's named" (steps: [Step; 16]) {
  run = Run.of(steps)
  for later, send in run.ids {
    if run.events[later].kind != :send { continue }
    for index in run.causes_of(later) {
      if run.events[index].kind is not :receive(_) { continue }
      receipt = run.ids[index]
      var damaged = copy run
      damaged.events[index].kind = :receive(send)
      expect History.of(damaged.joined_logs()) fails Impossible {
        event: receipt,
        fault: :received_before_sent(send),
      }
    }
  }
}

fn Run.next_in_log(self, index: Int) -> Int? {
  @ids.find(EventId(@ids[index].process, @ids[index].number + 1))
}

test "the place where a line was lost is named" (steps: [Step; 16], first: Process) {
  run = Run.of(steps)
  for index, id in run.ids {
    var events = copy run.events
    _ = events.remove(index)
    found = rejection(:whole, events, first)
    if run.next_in_log(index) is not none {
      expect found?.event == id
    } else if events.any(line => line.kind == :receive(id)) {
      expect found?.fault == :missing_send(id)
    } else {
      expect found is none
    }
  }
}

test "a line that's repeated is named the second time" (steps: [Step; 16], first: Process) {
  run = Run.of(steps)
  for index, id in run.ids {
    for at in index + 1..=run.events.size {
      var events = copy run.events
      events.insert(at, run.events[index])
      number = events[..=at].count(line => line.process == id.process)
      expect rejection(:whole, events, first)?.event == EventId(id.process, number)
    }
  }
}

test "the first of two lines that were swapped is named" (steps: [Step; 16], first: Process) {
  run = Run.of(steps)
  for index, id in run.ids {
    for later in index + 1..run.ids.size {
      if run.ids[later].process != id.process { continue }
      var events = copy run.events
      events.swap(index, later)
      expect rejection(:whole, events, first)?.event == id
    }
  }
}

test "a line whose kind was changed is named, or else a receipt's fault names it" (
  steps: [Step; 12],
  first: Process,
) {
  run = Run.of(steps)
  var kinds: List<Kind> = [:local, :send, :receive(EventId("alice", 99)), :receive(EventId("z", 1))]
  for id in run.ids { kinds.push(:receive(id)) }
  for index, id in run.ids {
    was_received = run.events.any(line => line.kind == :receive(id))
    for kind in kinds {
      if kind == run.events[index].kind { continue }
      var events = copy run.events
      events[index].kind = kind
      found = rejection(:whole, events, first)
      if not run.could_be(index, kind) {
        expect found?.event == id
      } else if was_received {
        expect found?.fault == :not_a_send(id)
      } else {
        expect found is none
      }
    }
  }
}

// Whether the event would have had just the same causes, if it had been of this kind.
fn Run.could_be(self, index: Int, kind: Kind) -> Bool {
  var other = copy self
  other.links[index] = []
  if @ids.find(EventId(@ids[index].process, @ids[index].number - 1)) is some(previous) {
    other.links[index].push(previous)
  }

  if kind is :receive(id) {
    send = @ids.find(id) else return false
    if @events[send].kind != :send { return false }
    other.links[index].push(send)
  }

  other.causes_of(index) == @causes_of(index)
}

test "a wrong stamp and a send from the future don't get a third event blamed" (
  steps: [Step; 10],
  first: Process,
) {
  run = Run.of(steps)
  for later, send in run.ids {
    if run.events[later].kind != :send { continue }
    for receipt in run.causes_of(later) {
      for other, id in run.ids {
        if other == receipt { continue }
        var events = copy run.events
        events[receipt].kind = :receive(send)
        events[other].stamp.set("z", 1)
        named = rejection(:whole, events, first)?.event
        expect named == run.ids[receipt] or named == id
      }
    }
  }
}

test "of two lines whose stamps were changed, one that doesn't follow from the other is named" (
  steps: [Step; 12],
  first: Process,
  process: Process,
) {
  run = Run.of(steps)
  for later, second in run.ids {
    causes = run.causes_of(later)
    for earlier, id in run.ids[..later] {
      var events = copy run.events
      for index in [earlier, later] {
        edit changed = events[index].stamp
        changed.set(process.name, changed.get(process.name) + 1)
      }

      named = rejection(:whole, events, first)?.event
      expect named == id or (named == second and not causes.has(earlier))
    }
  }
}

test "if two logs each lost a line, one of those places is named" (
  steps: [Step; 16],
  first: Process,
) {
  run = Run.of(steps)
  for later, second in run.ids {
    for earlier, id in run.ids[..later] {
      if id.process == second.process { continue }
      if run.next_in_log(earlier) is none or run.next_in_log(later) is none { continue }
      var events = copy run.events
      _ = events.remove(later)
      _ = events.remove(earlier)
      named = rejection(:whole, events, first)?.event
      expect named == id or named == second
    }
  }
}
