// The check of the stamps in partial logs.

import ./counters { Counters }
import ./events { Event, EventId, Fault, Impossible }
import ./partial_logs { PartialLogs }

// Finds a line that its process's clock couldn't have stamped as it is.
pub fn find_impossible(logs: PartialLogs) -> Impossible? {
  for process, log in logs.lines.by_process {
    for index, line in log {
      if fault_of(logs, process, index) is some(fault) {
        return Impossible { event: EventId(process, line.stamp.get(process)), fault }
      }
    }
  }

  none
}

// Checks one line, taking the lines that it has heard of on trust.
fn fault_of(logs: PartialLogs, process: Str, index: Int) -> Fault? {
  log = logs.log(process)
  line = log[index]
  id = EventId(process, line.stamp.get(process))
  var expected = if index == 0 { Counters.zero() } else { log[index - 1].stamp }
  var has_causes = expected.get(process) == id.number - 1
  if line.kind is :receive(send) {
    if send.number < 1 { return :missing_send(send) }
    if logs.line(send) is some(sent) {
      if sent.kind != :send { return :not_a_send(send) }
      if sent.stamp.get(process) >= id.number { return :received_before_sent(send) }
      expected.merge(sent.stamp)
    } else {
      has_causes = false
    }
  }

  if not has_causes { return fault_beside_gap(logs, id, line) }

  // A line with the right stamp has heard of just what its causes have, so they answer for it.
  expected.set(process, id.number)
  if line.stamp.compare(expected) == :same { return none }
  :wrong_stamp(line.stamp, expected, line.kind.named_send())
}

// Nothing says what this line's stamp should be, but it has to agree with the lines that it has
// heard of.
fn fault_beside_gap(logs: PartialLogs, id: EventId, line: Event) -> Fault? {
  send = line.kind.named_send()
  if send is some(named) and line.stamp.get(named.process) < named.number {
    return :unheard_send(named)
  }

  // A line that agrees with this one answers for all that it has heard of. The logs of the process
  // and its sender go first, since they usually leave few others to compare.
  var covered = Counters.zero()
  if find_clash(logs, id, line, id.process, edit covered) is some(fault) { return fault }
  if send is some(named)
      and find_clash(logs, id, line, named.process, edit covered) is some(fault) {
    return fault
  }

  for process, _ in line.stamp.counts {
    if find_clash(logs, id, line, process, edit covered) is some(fault) { return fault }
  }

  none
}

// Compares a line with the last other one that it has heard of in a process's log.
fn find_clash(
  logs: PartialLogs,
  id: EventId,
  line: Event,
  process: Str,
  edit covered: Counters,
) -> Fault? {
  heard = if process == id.process { id.number - 1 } else { line.stamp.get(process) }
  if heard <= covered.get(process) { return none }
  earlier = try logs.latest(process, heard)
  other = EventId(process, earlier.stamp.get(process))
  if other.number <= covered.get(process) { return none }

  send = line.kind.named_send()
  if earlier.stamp.get(id.process) >= id.number { return :heard_of_each_other(other, send) }
  for name, count in earlier.stamp.counts {
    if count > line.stamp.get(name) { return :heard_in_part(other, EventId(name, count), send) }
  }

  covered.merge(earlier.stamp)
  none
}
