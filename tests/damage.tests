// One wrong record makes later ones look wrong too, so these check which event gets the blame.

import vclock { EventId, Fault, History, Impossible }
import ./runs { Process, Run, Step }
import ./samples { relay, stamp }

test "a wrong send is blamed, and not a receipt in a log that's given earlier" {
  var events = relay()
  events[8].stamp = stamp(1, 2, 3)
  expect History.of(events) fails Impossible { event: EventId("c", 3), .. }
}

test "a gap in a log is blamed, and not a receipt that names an event past it" {
  var events = relay()
  _ = events.remove(6)
  expect History.of(events) fails Impossible { event: EventId("c", 1), .. }
}

test "the event whose stamp was changed is the one that's named" (
  steps: [Step; 16],
  process: Process,
  count: u8,
) {
  run = Run.of(steps)
  for index, id in run.ids {
    var damaged = copy run
    edit changed = damaged.events[index].stamp
    if changed.get(process.name) == count { continue }
    changed.set(process.name, count)
    fault: Fault = :wrong_stamp(changed, run.events[index].stamp)
    expect History.of(damaged.joined_logs()) fails Impossible { event: id, fault }
  }
}

test "a receipt that names a send from its own future is the one that's named" (steps: [Step; 16]) {
  run = Run.of(steps)
  for later, send in run.ids {
    if run.events[later].kind != :send { continue }
    for index in run.causes_of(later) {
      if run.events[index].kind is not :receive(_) { continue }
      receipt = run.ids[index]
      var damaged = copy run
      damaged.events[index].kind = :receive(send)
      expect History.of(damaged.joined_logs()) fails Impossible {
        event: receipt,
        fault: :received_before_sent(send),
      }
    }
  }
}
