// The check of the stamps in partial logs.

import ./counters { Counters }
import ./events { Event, EventId, Fault, Impossible }
import ./partial_logs { PartialLogs }

// Finds a line that its process's clock couldn't have stamped as it is. One wrong stamp makes the
// lines that follow from it look wrong too, so each line is checked after its causes.
pub fn find_impossible(logs: PartialLogs) -> Impossible? {
  proved require logs.is_numbered()

  // How many lines of each log have been checked, and how many have had their causes made goals.
  var checked = Counters.zero(), followed = Counters.zero()

  for process, _ in logs.lines.by_process {
    // A log has to be checked as far as each of these numbers, starting with the last.
    var goals: List<EventId> = [EventId(process, Int.max_value())]
    while goals.last() is some(goal) {
      log = logs.log(goal.process)
      index = checked.get(goal.process)
      if index >= log.size or log[index].stamp.get(goal.process) > goal.number {
        _ = goals.pop()
        continue
      }

      next = EventId(goal.process, log[index].stamp.get(goal.process))
      if followed.get(next.process) <= index {
        // A line is only put off once, so lines that form a cycle can't keep this going.
        followed.set(next.process, index + 1)
        add_causes(edit goals, logs, next.process, index)
      } else {
        if fault_of(logs, next.process, index) is some(fault) {
          return find_fault_of_send(logs, log[index]) else Impossible { event: next, fault }
        }

        checked.set(next.process, index + 1)
      }
    }
  }

  none
}

// Adds the lines of other logs that a line's check takes on trust.
fn add_causes(edit goals: List<EventId>, logs: PartialLogs, process: Str, index: Int) {
  proved require logs.is_numbered()
  proved require 0 <= index < logs.log(process).size

  line = logs.log(process)[index]
  if has_causes(logs, process, index) {
    if trusted_send(line) is some(send) { goals.push(send) }
  } else {
    for other, count in line.stamp.counts {
      if other != process { goals.push(EventId(other, count)) }
    }
  }
}

// A receipt that hasn't heard of its send is wrong whatever that says.
fn trusted_send(line: Event) -> EventId? {
  send = try line.kind.named_send()
  if send.number <= line.stamp.get(send.process) { send } else { none }
}

// A stamp that's too high after a gap can make a cycle, in which a receipt is checked before its
// send. If both look wrong, the damage began with the send.
fn find_fault_of_send(logs: PartialLogs, receipt: Event) -> Impossible? {
  proved require logs.is_numbered()

  send = try trusted_send(receipt)
  fault = try fault_of(logs, send.process, try logs.index_of(send))
  Impossible { event: send, fault }
}

// Whether the event just before a line and its send are logged, where it has them.
fn has_causes(logs: PartialLogs, process: Str, index: Int) -> Bool {
  proved require logs.is_numbered()
  proved require 0 <= index < logs.log(process).size

  log = logs.log(process)
  previous = if index == 0 { 0 } else { log[index - 1].stamp.get(process) }
  if previous != log[index].stamp.get(process) - 1 { return false }
  if log[index].kind is :receive(send) { logs.line(send) is not none } else { true }
}

// Checks one line, taking the lines that it has heard of on trust.
fn fault_of(logs: PartialLogs, process: Str, index: Int) -> Fault? {
  proved require logs.is_numbered()
  proved require 0 <= index < logs.log(process).size

  log = logs.log(process)
  line = log[index]
  id = EventId(process, line.stamp.get(process))
  var expected = if index == 0 { Counters.zero() } else { log[index - 1].stamp }
  if line.kind is :receive(send) {
    if send.number < 1 { return :missing_send(send) }
    if logs.line(send) is some(sent) {
      if sent.kind != :send { return :not_a_send(send) }
      if sent.stamp.get(process) >= id.number { return :received_before_sent(send) }
      expected.merge(sent.stamp)
    }
  }

  if not has_causes(logs, process, index) { return fault_beside_gap(logs, id, line) }

  // A line with the right stamp has heard of just what its causes have, so they answer for it.
  expected.set(process, id.number)
  if line.stamp.compare(expected) == :same { return none }
  :wrong_stamp(line.stamp, expected, line.kind.named_send())
}

// Nothing says what this line's stamp should be, but it has to agree with the lines that it has
// heard of.
fn fault_beside_gap(logs: PartialLogs, id: EventId, line: Event) -> Fault? {
  proved require logs.is_numbered()

  send = line.kind.named_send()
  if send is some(named) and line.stamp.get(named.process) < named.number {
    return :unheard_send(named)
  }

  // A line that agrees with this one answers for all that it has heard of. The logs of the process
  // and its sender go first, since they usually leave few others to compare.
  var covered = Counters.zero()
  if find_clash(logs, id, line, id.process, edit covered) is some(fault) { return fault }
  if send is some(named)
      and find_clash(logs, id, line, named.process, edit covered) is some(fault) {
    return fault
  }

  for process, _ in line.stamp.counts {
    if find_clash(logs, id, line, process, edit covered) is some(fault) { return fault }
  }

  none
}

// Compares a line with the last other one that it has heard of in a process's log.
fn find_clash(
  logs: PartialLogs,
  id: EventId,
  line: Event,
  process: Str,
  edit covered: Counters,
) -> Fault? {
  proved require logs.is_numbered()

  heard = if process == id.process { id.number - 1 } else { line.stamp.get(process) }
  if heard <= covered.get(process) { return none }
  earlier = try logs.latest(process, heard)
  other = EventId(process, earlier.stamp.get(process))
  if other.number <= covered.get(process) { return none }

  send = line.kind.named_send()
  if earlier.stamp.get(id.process) >= id.number { return :heard_of_each_other(other, send) }
  for name, count in earlier.stamp.counts {
    if count > line.stamp.get(name) { return :heard_in_part(other, EventId(name, count), send) }
  }

  covered.merge(earlier.stamp)
  none
}
