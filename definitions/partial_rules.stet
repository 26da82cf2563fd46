// The rules that partial logs have to obey, and what each fault says. The first rule, that numbers
// rise along a log, is `PartialLogs.is_numbered`, since looking a line up depends on it.

import ../events { EventId, Fault }
import ../partial/partial_logs { PartialLogs }

// All five rules hold.
pub spec fn is_possible(logs: PartialLogs) -> Bool {
  obeys_first_four_rules(logs) and every id: EventId {
    if logs.has(id) { obeys_fifth_rule(logs, id) }
  }
}

// The first four rules hold, so the stamps put the lines in a causal order.
pub spec fn obeys_first_four_rules(logs: PartialLogs) -> Bool {
  logs.is_numbered() and every id: EventId {
    if logs.has(id) { obeys_rules_two_to_four(logs, id) }
  }
}

pub spec fn obeys_rules_two_to_four(logs: PartialLogs, id: EventId) -> Bool {
  agrees(logs, id) and names_possible_send(logs, id) and follows_causes(logs, id)
}

// The second rule. A line has heard of all that the lines which it has heard of had, and none of
// those has heard of it.
pub spec fn agrees(logs: PartialLogs, id: EventId) -> Bool {
  every other: EventId {
    if logs.has(other) and other != id and has_heard_of(logs, id, other) {
      is_stamped_before(logs, other, id)
    }
  }
}

// The third rule.
pub spec fn names_possible_send(logs: PartialLogs, id: EventId) -> Bool {
  send = logs.send_of(id) else return true
  send != id
    and has_heard_of(logs, id, send)
    and if logs.has(send) { logs.event(send).kind == :send }
}

// The fourth rule.
pub spec fn follows_causes(logs: PartialLogs, id: EventId) -> Bool {
  if not is_beside_gap(logs, id) {
    every process: Text {
      logs.heard(id, process) == should_have_heard(logs, id, process)
    }
  }
}

// The fifth rule. News only leaves a process in a send.
pub spec fn obeys_fifth_rule(logs: PartialLogs, id: EventId) -> Bool {
  every process: Text {
    process == id.process
      or logs.could_be_send(EventId { process, number: logs.heard(id, process) })
  }
}

pub spec fn has_heard_of(logs: PartialLogs, id: EventId, news: EventId) -> Bool {
  1 <= news.number <= logs.heard(id, news.process)
}

pub spec fn is_stamped_before(logs: PartialLogs, first: EventId, second: EventId) -> Bool {
  logs.heard(first, second.process) < second.number
    and every process: Text { logs.heard(first, process) <= logs.heard(second, process) }
}

// The event just before the line is missing, or its send is.
pub spec fn is_beside_gap(logs: PartialLogs, id: EventId) -> Bool {
  (id.number != 1 and not logs.has(just_before(id)))
    or (logs.send_of(id) is some(send) and not logs.has(send))
}

spec fn just_before(id: EventId) -> EventId { EventId { ..id, number: max(id.number - 1, 0) } }

pub spec fn should_have_heard(logs: PartialLogs, id: EventId, process: Text) -> Int {
  send = logs.send_of(id) else just_before(id)
  if process == id.process {
    id.number
  } else {
    max(logs.heard(just_before(id), process), logs.heard(send, process))
  }
}

// The line is just what a working clock would stamp, given its causes. If it breaks the second rule
// even so, it only inherited that.
pub spec fn is_faithful(logs: PartialLogs, id: EventId) -> Bool {
  not is_beside_gap(logs, id)
    and follows_causes(logs, id)
    and if logs.send_of(id) is some(send) {
      logs.event(send).kind == :send and logs.heard(send, id.process) < id.number
    }
}

// The line that's named is the first of its log to break the first rule, and its fault gives the
// one before it and its send.
pub spec fn is_first_rule_fault(logs: PartialLogs, id: EventId, fault: Fault) -> Bool {
  any index in 0..logs.log(id.process).size { is_first_rule_fault_at(logs, id, fault, index) }
}

spec fn is_first_rule_fault_at(logs: PartialLogs, id: EventId, fault: Fault, index: Int) -> Bool {
  EventId { process, number } = id
  line = logs.log(process).get(index) else return false
  number == logs.number_at(process, index)
    and number <= logs.number_at(process, index - 1)
    and logs.rises_up_to(process, index)
    and fault.send() == (if line.kind is :receive(send) { some(send) } else { none })
    and match fault {
      :unnumbered(_) => index == 0
      :out_of_order(previous, _) => index > 0
        and previous.process == process
        and previous.number == logs.number_at(process, index - 1)
      else => false
    }
}

// The line that's named breaks the second, third or fourth rule and isn't faithful, and its fault
// is true and gives its send.
pub spec fn is_at_fault(logs: PartialLogs, id: EventId, fault: Fault) -> Bool {
  logs.has(id)
    and not obeys_rules_two_to_four(logs, id)
    and not is_faithful(logs, id)
    and fault.send() == logs.send_of(id)
    and is_true_of(logs, fault, id)
    and fault.has_wrong_counter()
}

spec fn is_true_of(logs: PartialLogs, fault: Fault, id: EventId) -> Bool {
  match fault {
    :missing_send(send) => send.number < 1
    :not_a_send(send) => logs.has(send) and logs.event(send).kind != :send
    :received_before_sent(send) => logs.has(send) and has_heard_of(logs, send, id)
    :unheard_send(send) => not has_heard_of(logs, id, send)
    :wrong_stamp(found, expected, _) => not is_beside_gap(logs, id) and every process: Text {
      found.get(process) == logs.heard(id, process)
        and expected.get(process) == should_have_heard(logs, id, process)
    }
    :heard_in_part(other, unheard, _) => has_heard_of(logs, id, other)
      and has_heard_of(logs, other, unheard)
      and not has_heard_of(logs, id, unheard)
    :heard_of_each_other(other, _) =>
      other != id and has_heard_of(logs, id, other) and has_heard_of(logs, other, id)
    :unnumbered(_) | :out_of_order(_, _) | :heard_up_to_non_send(_, _) => false
  }
}

// The line that's named breaks the fifth rule, and has heard of no other that does.
pub spec fn is_fifth_rule_fault(logs: PartialLogs, id: EventId, fault: Fault) -> Bool {
  shows_fifth_rule_broken(logs, id, fault) and not is_faithful(logs, id) and every other: EventId {
    if logs.has(other) and other != id and has_heard_of(logs, id, other) {
      obeys_fifth_rule(logs, other)
    }
  }
}

// The fault gives the line's send, and a line of another process that shows the rule to be broken.
pub spec fn shows_fifth_rule_broken(logs: PartialLogs, id: EventId, fault: Fault) -> Bool {
  :heard_up_to_non_send(news, send) = fault else return false
  logs.has(id)
    and send == logs.send_of(id)
    and news.process != id.process
    and news.number == logs.heard(id, news.process)
    and not logs.could_be_send(news)
}
