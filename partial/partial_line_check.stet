// The check of one line of partial logs, by their second, third and fourth rules.

import ../counters { Counters, at_most }
import ../definitions/partial_rules {
  has_heard_of, is_at_fault, is_stamped_before, names_possible_send, should_have_heard,
}
import ../events { Event, EventId, Fault }
import ../proofs/partial_check_lemmas {
  answers_for_causes, answers_for_past, covers_log, faithful_passes, has_passed, is_covered,
  is_line_beside_gap, passes,
}
import ../proofs/partial_log_lemmas { is_found_at, precedes_in_log }
import ./partial_logs { PartialLogs, Place }

// Checks one line, taking the lines that it has heard of on trust. A similar line that has passed
// can save most of the work.
pub fn fault_of(logs: PartialLogs, place: Place, similar: Place? = none) -> Fault? {
  proved require logs.is_numbered() and logs.has_place(place)
  proved require has_passed(logs, similar)
  claim if result is some(fault) {
    is_at_fault(logs, logs.id_of(place), fault)
  } else {
    passes(logs, logs.id_of(place))
  }

  Place { process, index } = place
  proof is_found_at(logs, process, index)
  proof precedes_in_log(logs, process, index)
  log = logs.log(process)
  line = log[index]
  id = EventId(process, line.stamp.get(process))
  var expected = if index == 0 { Counters.zero() } else { log[index - 1].stamp }
  if line.kind is :receive(send) {
    if send.number < 1 { return :missing_send(send) }
    if logs.line(send) is some(sent) {
      if sent.kind != :send { return :not_a_send(send) }
      if sent.stamp.get(process) >= id.number { return :received_before_sent(send) }
      expected.merge(sent.stamp)
    }
  }

  if is_beside_gap(logs, place) { return fault_beside_gap(logs, id, line, similar) }

  // A line with the right stamp has heard of just what its causes have, so they answer for it.
  expected.set(process, id.number)
  prove every other: Text { expected.get(other) == should_have_heard(logs, id, other) }
  if line.stamp.compare(expected) == :same {
    proof faithful_passes(logs, id)
    return none
  }

  :wrong_stamp(line.stamp, expected, line.kind.named_send())
}

// Nothing says what this line's stamp should be, but it has to agree with the lines that it has
// heard of.
fn fault_beside_gap(logs: PartialLogs, id: EventId, line: Event, similar: Place?) -> Fault? {
  proved require is_line_beside_gap(logs, id, line) and has_passed(logs, similar)
  proved require if logs.send_of(id) is some(send) {
    send.number >= 1 and if logs.has(send) { logs.event(send).kind == :send }
  }

  claim if result is some(fault) { is_at_fault(logs, id, fault) } else { passes(logs, id) }

  send = line.kind.named_send()
  if send is some(named) and line.stamp.get(named.process) < named.number {
    return :unheard_send(named)
  }

  // A line that agrees with this one answers for all that it has heard of. The logs of the process
  // and its sender go first, since they usually leave few others to compare.
  var covered = shared_past(logs, id, line, similar) else Counters.zero()
  if find_clash(logs, id, line, id.process, edit covered) is some(fault) { return fault }
  if send is some(named)
      and find_clash(logs, id, line, named.process, edit covered) is some(fault) {
    return fault
  }

  for process, _ in line.stamp.counts {
    invariant every done: Text { _rest.has(done) or covers_log(logs, id, covered, done) }

    if find_clash(logs, id, line, process, edit covered) is some(fault) { return fault }
  }

  prove names_possible_send(logs, id)
  none
}

// The events before a line that has passed, if they're all before this line too. Those needn't be
// compared again, even if neither line has heard of the other, as with two receipts of one send.
fn shared_past(logs: PartialLogs, id: EventId, line: Event, similar: Place?) -> Counters? {
  proved require is_line_beside_gap(logs, id, line) and has_passed(logs, similar)
  claim if result is some(past) { is_covered(logs, id, past) }

  other = try similar
  var past = logs.log(other.process)[other.index].stamp
  past.set(other.process, past.get(other.process) - 1)
  if past.get(id.process) >= id.number or not past.is_within(line.stamp) { return none }
  proof is_found_at(logs, other.process, other.index)
  proof answers_for_past(logs, id, logs.id_of(other), past)
  past
}

// Compares a line with the last other one that it has heard of in a process's log.
fn find_clash(
  logs: PartialLogs,
  id: EventId,
  line: Event,
  process: Str,
  edit covered: Counters,
) -> Fault? {
  proved require is_line_beside_gap(logs, id, line) and is_covered(logs, id, covered)
  claim at_most(old covered, covered) and is_covered(logs, id, covered)
  claim if result is some(fault) {
    is_at_fault(logs, id, fault)
  } else {
    covers_log(logs, id, covered, process)
  }

  heard = if process == id.process { id.number - 1 } else { line.stamp.get(process) }
  if heard <= covered.get(process) { return none }
  earlier = try logs.latest(process, heard)
  other = EventId(process, earlier.stamp.get(process))
  if other.number <= covered.get(process) { return none }

  prove logs.has(other) and other != id and has_heard_of(logs, id, other)
  send = line.kind.named_send()
  if earlier.stamp.get(id.process) >= id.number { return :heard_of_each_other(other, send) }
  for name, count in earlier.stamp.counts {
    if count > line.stamp.get(name) { return :heard_in_part(other, EventId(name, count), send) }
  }

  prove is_stamped_before(logs, other, id)

  // That line answers for all that it has heard of.
  proof answers_for_causes(logs, id, other)
  covered.merge(earlier.stamp)
  none
}

// Whether the event just before a line is missing, or its send is.
pub fn is_beside_gap(logs: PartialLogs, place: Place) -> Bool {
  proved require logs.is_numbered() and logs.has_place(place)
  claim result == partial_rules.is_beside_gap(logs, logs.id_of(place))

  Place { process, index } = place
  numbers = logs.numbers(process)
  previous = if index == 0 { 0 } else { numbers[index - 1] }
  if previous != numbers[index] - 1 { return true }
  logs.log(process)[index].kind is :receive(send) and logs.line(send) is none
}

// The lines of other logs that a line's check takes on trust.
pub fn causes_of(logs: PartialLogs, place: Place) -> List<EventId> {
  proved require logs.is_numbered() and logs.has_place(place)

  Place { process, index } = place
  line = logs.log(process)[index]
  if not is_beside_gap(logs, place) {
    return if trusted_send(line) is some(send) { [send] } else { [] }
  }

  line.stamp.counts.filter_map((other, count) => if other == process {
    none
  } else {
    EventId(other, count)
  })
}

// A receipt that hasn't heard of its send is wrong whatever that says.
pub fn trusted_send(line: Event) -> EventId? {
  send = try line.kind.named_send()
  if send.number <= line.stamp.get(send.process) { send } else { none }
}

// Whether the lines that have been checked include all of a log's lines up to this event.
pub fn reaches(logs: PartialLogs, checked: Counters, id: EventId) -> Bool {
  next = logs.numbers(id.process).get(checked.get(id.process)) else return true
  next > id.number
}
