// What it means for the right event and fault to be named. Nothing here is compiled.

import ./events { EventId, Fault }
import ./logs { Logs }

// What the fault says of the event is true, and a stamp is only faulted if its send is in order.
pub spec fn is_true_of(logs: Logs, fault: Fault, id: EventId) -> Bool {
  logs.has(id) and match fault {
    :missing_send(send) => logs.send_of(id) == send and not logs.has(send)
    :not_a_send(send) =>
      logs.send_of(id) == send and logs.has(send) and logs.event(send).kind != :send
    :received_before_sent(send) => logs.send_of(id) == send
      and logs.has(send)
      and logs.event(send).kind == :send
      and logs.heard(send, id.process) >= id.number
    :wrong_stamp(found, expected) => logs.has_real_send(id) and every process: Text {
      found.get(process) == logs.heard(id, process)
        and expected.get(process) == logs.should_have_heard(id, process)
    }
  }
}
