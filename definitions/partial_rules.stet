// The rules that partial logs have to obey, and what each fault says. The first rule, that numbers
// rise along a log, is `is_numbered` in partial_logs.stet. Nothing here is compiled.

import ../counters { at_most }
import ../events { EventId, Fault }
import ../partial/partial_logs { PartialLogs }

pub spec fn is_possible(logs: PartialLogs) -> Bool {
  is_coherent(logs) and every id: EventId {
    if logs.has(id) { hears_from_sends(logs, id) }
  }
}

// The first four rules hold, so the stamps put the lines in a causal order.
pub spec fn is_coherent(logs: PartialLogs) -> Bool {
  logs.is_numbered() and every id: EventId {
    if logs.has(id) { obeys_rules(logs, id) }
  }
}

pub spec fn obeys_rules(logs: PartialLogs, id: EventId) -> Bool {
  agrees(logs, id) and names_possible_send(logs, id) and follows_causes(logs, id)
}

// The second rule. A line has heard of all that the lines which it has heard of had, and none of
// those has heard of it.
pub spec fn agrees(logs: PartialLogs, id: EventId) -> Bool {
  every other: EventId {
    if logs.has(other) and other != id and has_heard_of(logs, id, other) {
      is_stamped_before(logs, other, id)
    }
  }
}

// The third rule.
pub spec fn names_possible_send(logs: PartialLogs, id: EventId) -> Bool {
  send = logs.send_of(id) else return true
  send != id
    and has_heard_of(logs, id, send)
    and if logs.has(send) { logs.event(send).kind == :send }
}

// The fourth rule.
pub spec fn follows_causes(logs: PartialLogs, id: EventId) -> Bool {
  if are_causes_logged(logs, id) {
    every process: Text {
      logs.heard(id, process) == should_have_heard(logs, id, process)
    }
  }
}

// The fifth rule. News only leaves a process in a send.
pub spec fn hears_from_sends(logs: PartialLogs, id: EventId) -> Bool {
  every process: Text {
    process == id.process
      or logs.could_be_send(EventId { process, number: logs.heard(id, process) })
  }
}

pub spec fn has_heard_of(logs: PartialLogs, id: EventId, news: EventId) -> Bool {
  1 <= news.number <= logs.heard(id, news.process)
}

pub spec fn is_stamped_before(logs: PartialLogs, first: EventId, second: EventId) -> Bool {
  logs.heard(first, second.process) < second.number
    and every process: Text { logs.heard(first, process) <= logs.heard(second, process) }
}

pub spec fn are_causes_logged(logs: PartialLogs, id: EventId) -> Bool {
  (id.number == 1 or logs.has(just_before(id)))
    and if logs.send_of(id) is some(send) { logs.has(send) }
}

pub spec fn just_before(id: EventId) -> EventId { EventId { ..id, number: max(id.number - 1, 0) } }

pub spec fn should_have_heard(logs: PartialLogs, id: EventId, process: Text) -> Int {
  send = logs.send_of(id) else just_before(id)
  if process == id.process {
    id.number
  } else {
    max(logs.heard(just_before(id), process), logs.heard(send, process))
  }
}

// The line is just what a working clock would stamp, given its causes. If it breaks the second rule
// even so, it only inherited that.
pub spec fn is_faithful(logs: PartialLogs, id: EventId) -> Bool {
  are_causes_logged(logs, id)
    and follows_causes(logs, id)
    and if logs.send_of(id) is some(send) {
      logs.event(send).kind == :send and logs.heard(send, id.process) < id.number
    }
}

// The line that's named breaks a rule and isn't faithful, and its fault is true and gives its send.
pub spec fn is_at_fault(logs: PartialLogs, id: EventId, fault: Fault) -> Bool {
  logs.has(id)
    and not obeys_rules(logs, id)
    and not is_faithful(logs, id)
    and fault.send() == logs.send_of(id)
    and is_true_of(logs, fault, id)
    and fault.has_wrong_counter()
}

spec fn is_true_of(logs: PartialLogs, fault: Fault, id: EventId) -> Bool {
  match fault {
    :missing_send(send) => send.number < 1
    :not_a_send(send) => logs.has(send) and logs.event(send).kind != :send
    :received_before_sent(send) => logs.has(send) and has_heard_of(logs, send, id)
    :unheard_send(send) => not has_heard_of(logs, id, send)
    :wrong_stamp(found, expected, _) => are_causes_logged(logs, id) and every process: Text {
      found.get(process) == logs.heard(id, process)
        and expected.get(process) == should_have_heard(logs, id, process)
    }
    :heard_in_part(other, unheard, _) => has_heard_of(logs, id, other)
      and has_heard_of(logs, other, unheard)
      and not has_heard_of(logs, id, unheard)
    :heard_of_each_other(other, _) =>
      other != id and has_heard_of(logs, id, other) and has_heard_of(logs, other, id)
    :unnumbered(_) | :out_of_order(_, _) | :heard_up_to_non_send(_, _) => false
  }
}

// The line that's named breaks the fifth rule, and has heard of no other that does.
pub spec fn is_first_misinformed(logs: PartialLogs, id: EventId, fault: Fault) -> Bool {
  shows_unsent_news(logs, id, fault) and not is_faithful(logs, id) and every other: EventId {
    if logs.has(other) and other != id and has_heard_of(logs, id, other) {
      hears_from_sends(logs, other)
    }
  }
}

// The fault gives the line's send, and a line of another process that shows the rule to be broken.
pub spec fn shows_unsent_news(logs: PartialLogs, id: EventId, fault: Fault) -> Bool {
  :heard_up_to_non_send(news, send) = fault else return false
  logs.has(id)
    and send == logs.send_of(id)
    and news.process != id.process
    and news.number == logs.heard(id, news.process)
    and not logs.could_be_send(news)
}

// The line breaks the fifth rule, and the event just before it or its send is missing.
pub spec fn brings_unsent_news(logs: PartialLogs, id: EventId) -> Bool {
  logs.has(id) and not are_causes_logged(logs, id) and not hears_from_sends(logs, id)
}

// Any other line can only break the fifth rule if it has heard of one of those.
pub proof fn unsent_news_is_brought(logs: PartialLogs, id: EventId) {
  require is_coherent(logs) and logs.has(id)
  require every other: EventId {
    if has_heard_of(logs, id, other) { not brings_unsent_news(logs, other) }
  }

  claim hears_from_sends(logs, id)
  decreases total_heard(logs, id, logs.lines.by_process.keys())

  prove obeys_rules(logs, id) and has_heard_of(logs, id, id)
  prove every other: EventId {
    if logs.has(other) and other != id and has_heard_of(logs, id, other) {
      hears_from_sends(logs, other)
    }
  } by {
    total_rises(logs, other, id, logs.lines.by_process.keys())
    unsent_news_is_brought(logs, other)
  }
}

// What the check of one line shows. It takes the lines that are stamped before that one on trust.
pub spec fn passes(logs: PartialLogs, id: EventId) -> Bool {
  opaque

  names_possible_send(logs, id)
    and follows_causes(logs, id)
    and if causes_agree(logs, id) { agrees(logs, id) }
}

pub spec fn causes_agree(logs: PartialLogs, id: EventId) -> Bool {
  every other: EventId {
    if logs.has(other) and is_stamped_before(logs, other, id) { agrees(logs, other) }
  }
}

// That trust is safe, since no line is stamped before itself, however indirectly.
pub proof fn passing_is_enough(logs: PartialLogs, id: EventId) {
  require logs.has(id) and every other: EventId {
    if logs.has(other) { passes(logs, other) }
  }

  claim obeys_rules(logs, id)
  decreases total_heard(logs, id, logs.lines.by_process.keys())

  prove every other: EventId {
    if logs.has(other) and is_stamped_before(logs, other, id) { agrees(logs, other) }
  } by {
    total_rises(logs, other, id, logs.lines.by_process.keys())
    passing_is_enough(logs, other)
  }
}

spec fn total_heard(logs: PartialLogs, id: EventId, processes: [Text]) -> Int {
  claim result >= 0

  process = processes.first() else return 0
  logs.heard(id, process) + total_heard(logs, id, processes[1..])
}

proof fn total_rises(logs: PartialLogs, first: EventId, second: EventId, processes: [Text]) {
  require logs.has(second) and is_stamped_before(logs, first, second)
  claim total_heard(logs, first, processes) <= total_heard(logs, second, processes)
  claim if processes.has(second.process) {
    total_heard(logs, first, processes) < total_heard(logs, second, processes)
  }

  if not processes.is_empty() { total_rises(logs, first, second, processes[1..]) }
}

pub proof fn stamps_rise_along_log(logs: PartialLogs, first: EventId, last: EventId) {
  require is_possible(logs) and logs.has(first) and logs.has(last)
  require first.process == last.process and first.number <= last.number
  claim at_most(logs.event(first).stamp, logs.event(last).stamp)
}
