// One wrong line makes later ones look wrong too, so these check which one is blamed in partial
// logs.

import vclock { Event, EventId, Impossible, Kind, PartialHistory }
import ./loaders { rejection }
import ./partial_model { breaks_one_of_first_four }
import ./runs { Process, Run, Step }
import ./samples { line, only, receipt_of, remaining, without }

test "a wrong send is blamed, and not its receipt in a log that's given earlier" {
  lines = without("bob#1 bob#2 bob#3 carol#3") + [line("carol", :send, 1, 1, 3)]
  expect PartialHistory.of(lines) fails Impossible { event: EventId("carol", 3), .. }
}

test "a wrong line is blamed, and not one that heard of it through missing lines" {
  lines = only("alice#3") + [line("bob", :local, 0, 1, 9)]
  expect PartialHistory.of(lines) fails Impossible { event: EventId("bob", 1), .. }
}

test "a send that has heard of its own receipt is blamed, even after a gap" {
  lines = [line("alice", :send, 2, 1, 0), line("bob", receipt_of("alice", 2), 2, 1, 0)]
  expect rejection(:partial, lines, each(Process.alice, :bob))?.event == EventId("alice", 2)
}

// With its 9, alice#2 seems to have heard of carol#1, which waits for bob#2, and so for bob#1.
test "a send is blamed, and not its receipt, however long a cycle it makes" {
  lines = [
    line("alice", :send, 2, 0, 9),
    line("bob", receipt_of("alice", 2), 2, 1, 0),
    line("bob", :send, 2, 2, 0),
    line("carol", receipt_of("bob", 2), 2, 2, 1),
  ]

  expect rejection(:partial, lines, each(Process.alice, :bob, :carol))?.event == EventId("alice", 2)
}

// README.md gives these limits.
test "a wrong stamp after a gap can go unnoticed, or get the next line named" {
  wrong = line("carol", receipt_of("bob", 2), 7, 2, 2)
  expect PartialHistory.of([wrong]) succeeds
  expect PartialHistory.of([wrong] + only("carol#3")) fails Impossible {
    event: EventId("carol", 3),
    ..,
  }
}

// Whether the lines lack the event just before this one, or its send.
fn is_beside_gap(lines: [Event], checked: Event) -> Bool {
  ids = lines.map(other => other.id())
  number = checked.id().number
  (number != 1 and not ids.has(EventId(checked.process, number - 1)))
    or (checked.kind is :receive(send) and not ids.has(send))
}

test "a line whose stamp was changed is the one that's named, unless it's beside missing lines" (
  steps: [Step; 24],
  drops: [u8; 4],
  process: Process,
  first: Process,
) {
  lines = dropping(Run.of(steps).events, drops)
  for index, original in lines {
    if original.process == process.name or is_beside_gap(lines, original) { continue }
    for count in [0, 1, 2, 4, 99] {
      if original.stamp.get(process.name) == count { continue }
      var damaged = copy lines
      damaged[index].stamp.set(process.name, count)
      send: EventId? = if original.kind is :receive(named) { named } else { none }
      expect rejection(:partial, damaged, first) == Impossible {
        event: original.id(),
        fault: :wrong_stamp(damaged[index].stamp, original.stamp, send),
      }
    }
  }
}

fn dropping(events: [Event], drops: [u8]) -> List<Event> {
  remaining(
    events,
    List.filled_by(events.size, at => not drops.any(drop => Int(drop) % events.size == at)),
  )
}

// The line is the offender, or the one before it in its log, or its fault names the line.
fn points_to(found: Impossible, id: EventId) -> Bool {
  found.event == id
    or found.fault.send() == id
    or found.event == EventId(id.process, id.number + 1)
    or match found.fault {
      :out_of_order(other, _) | :heard_in_part(other, _, _) | :heard_of_each_other(other, _) =>
        other == id
      else => false
    }
}

test "wherever a stamp was changed, a rejection names that line or the next in its log" (
  steps: [Step; 24],
  drops: [u8; 8],
  process: Process,
  first: Process,
) {
  lines = dropping(Run.of(steps).events, drops)
  for index, original in lines {
    if original.process == process.name { continue }
    for count in [0, 1, 2, 4, 99] {
      var damaged = copy lines
      damaged[index].stamp.set(process.name, count)
      found = rejection(:partial, damaged, first) else continue
      expect points_to(found, original.id())

      // If it breaks a rule itself, it's only passed over for another line beside a gap.
      expect found.event == original.id()
        or not breaks_one_of_first_four(damaged, index)
        or (count > original.stamp.get(process.name)
          and damaged.any(other => other.id() == found.event and is_beside_gap(damaged, other)))
    }
  }
}

test "a line whose kind was changed is named, unless only those that heard of it look wrong" (
  steps: [Step; 16],
  drops: [u8; 3],
  first: Process,
) {
  run = Run.of(steps)
  lines = dropping(run.events, drops)
  kinds: List<Kind> = [:local, :send]
  for kind in kinds + run.ids.map(id => Kind.receive(id)) {
    for index, original in lines {
      var damaged = copy lines
      damaged[index].kind = kind
      found = rejection(:partial, damaged, first) else continue
      if breaks_one_of_first_four(damaged, index) {
        expect found.event == original.id()
      } else if damaged.any(other => other.kind == :receive(original.id())) {
        expect found.fault == :not_a_send(original.id())
      } else {
        expect found.fault == :heard_up_to_non_send(original.id(), found.fault.send())
      }
    }
  }
}

test "with no line missing, two changed stamps get the rejection that History.of gives" (
  steps: [Step; 12],
  first: Process,
  process: Process,
) {
  run = Run.of(steps)
  for later in 0..run.events.size {
    for earlier in 0..later {
      var events = copy run.events
      for index in [earlier, later] {
        if events[index].process == process.name { continue }
        edit changed = events[index].stamp
        changed.set(process.name, changed.get(process.name) + 1)
      }

      expect rejection(:partial, events, first) == rejection(:whole, events, first)
    }
  }
}
