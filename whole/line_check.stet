// The check of one line of whole logs.

import ../counters { Counters }
import ../definitions/clock_rule { is_well_stamped }
import ../definitions/fair_blame { is_true_of }
import ../events { EventId, Fault }
import ./logs { Logs }

// Checks one event, taking the one before it and the send that it names on trust.
pub fn fault_of(logs: Logs, id: EventId) -> Fault? {
  require logs.has(id)
  claim (result is none) == is_well_stamped(logs, id)
  claim if result is some(fault) { is_true_of(logs, fault, id) }

  log = logs.log(id.process)
  event = log[id.number - 1]
  var expected = if id.number == 1 { Counters.zero() } else { log[id.number - 2].stamp }
  if event.kind is :receive(send) {
    if not logs.has(send) { return :missing_send(send) }
    sent = logs.event(send)
    if sent.kind != :send { return :not_a_send(send) }
    if sent.stamp.get(id.process) >= id.number { return :received_before_sent(send) }
    expected.merge(sent.stamp)
  }

  expected.set(id.process, id.number)
  if event.stamp.compare(expected) == :same { return none }
  :wrong_stamp(event.stamp, expected, event.kind.named_send())
}

// The event's stamp gives it another place in its log, or hasn't heard of the send that it names.
pub fn contradicts_itself(logs: Logs, id: EventId) -> Bool {
  require logs.has(id)
  claim result == fair_blame.contradicts_itself(logs, id)

  event = logs.event(id)
  if event.stamp.get(id.process) != id.number { return true }
  event.kind is :receive(send) and (send == id or event.stamp.get(send.process) < send.number)
}
