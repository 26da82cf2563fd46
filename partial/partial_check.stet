// The check of the stamps in partial logs, by their second, third and fourth rules.

import ../counters { Counters, at_most }
import ../definitions/partial_rules {
  are_causes_logged, has_heard_of, is_at_fault, is_coherent, is_stamped_before, names_possible_send,
  should_have_heard,
}
import ../events { Event, EventId, Fault, Impossible }
import ../proofs/partial_check_lemmas {
  all_pass, answers_for_causes, answers_for_past, covers_log, faithful_passes, has_passed,
  is_after_gap, is_covered, passes, passes_up_to,
}
import ../proofs/partial_log_lemmas { precedes_in_log }
import ../proofs/walk_lemmas { events_past, leaves_fewer }
import ./partial_logs { PartialLogs }

// Finds a line that its process's clock couldn't have stamped as it is. One wrong stamp makes the
// lines that follow from it look wrong too, so each line is checked after its causes.
pub fn find_impossible(logs: PartialLogs) -> Impossible? {
  proved require logs.is_numbered()
  claim terminates
  claim (result is none) == is_coherent(logs)
  claim if result is some(found) { is_at_fault(logs, found.event, found.fault) }

  // How many lines of each log have been checked, and how many have had their causes made goals.
  var checked = count_sound_lines(logs), followed = Counters.zero()

  for process, _ in logs.lines.by_process {
    invariant every done: Text { _rest.has(done) or checked.get(done) >= logs.log(done).size }

    // A log has to be checked as far as each of these numbers, starting with the last.
    var goals: List<EventId> = [EventId(process, Int.max_value())]
    spec at_start = checked
    while goals.last() is some(goal) {
      invariant passes_up_to(logs, checked) and at_most(at_start, checked)
      invariant checked.get(process) >= logs.log(process).size
        or goals.first() == EventId(process, Int.max_value())
      decreases (events_past(logs.lines, checked), events_past(logs.lines, followed), goals.size)

      if reaches(logs, checked, goal) {
        _ = goals.pop()
        continue
      }

      log = logs.log(goal.process)
      index = checked.get(goal.process)
      next = EventId(goal.process, log[index].stamp.get(goal.process))
      if followed.get(next.process) <= index {
        // A line is only put off once, so lines that form a cycle can't keep this going.
        spec was_followed = followed
        followed.set(next.process, index + 1)
        proof leaves_fewer(logs.lines, was_followed, followed, next.process)
        goals.extend(causes_of(logs, next.process, index))
      } else {
        if fault_of(logs, next.process, index) is some(fault) {
          return find_fault_of_send(logs, log[index]) else Impossible { event: next, fault }
        }

        spec was_checked = checked
        checked.set(next.process, index + 1)
        proof leaves_fewer(logs.lines, was_checked, checked, next.process)
      }
    }
  }

  proof all_pass(logs, checked)
  none
}

// How many lines at the start of each log pass their check, as do all of their causes. Lines that
// have heard of nearly the same events are checked one after another, so that each can build on the
// last. A line that fails is left for `find_impossible`, whose order decides which one is named.
fn count_sound_lines(logs: PartialLogs) -> Counters {
  proved require logs.is_numbered()
  claim passes_up_to(logs, result)

  var checked = Counters.zero(), last_beside_gap: EventId? = none
  for Place { process, index, .. } in least_informed_first(logs) {
    // The order only affects the speed. A line is counted because it passed, whenever that was.
    invariant passes_up_to(logs, checked) and has_passed(logs, last_beside_gap)

    if index != checked.get(process) { continue }
    if not causes_of(logs, process, index).all(cause => reaches(logs, checked, cause)) { continue }
    if fault_of(logs, process, index, last_beside_gap) is not none { continue }

    checked.set(process, index + 1)
    if not has_causes(logs, process, index) {
      last_beside_gap = EventId(process, logs.numbers(process)[index])
    }
  }

  checked
}

// Where a line is, and how many events it has heard of.
data Place { process: Str, index: Size, heard: i128 }

// A sound line has heard of more events than any of its causes, so this puts it after them.
fn least_informed_first(logs: PartialLogs) -> List<Place> {
  from logs
  claim every place in result { place.index < logs.log(place.process).size }

  var places = List<Place>()
  for process, log in logs.lines.by_process {
    for index, line in log {
      places.push(Place { process, index, heard: line.stamp.counts.values().sum(n => i128(n)) })
    }
  }

  places.sort_by(place => place.heard)
  places
}

// Whether the lines that have been checked include all of a log's lines up to this event.
fn reaches(logs: PartialLogs, checked: Counters, id: EventId) -> Bool {
  next = logs.numbers(id.process).get(checked.get(id.process)) else return true
  next > id.number
}

// The lines of other logs that a line's check takes on trust.
fn causes_of(logs: PartialLogs, process: Str, index: Int) -> List<EventId> {
  proved require logs.is_numbered() and 0 <= index < logs.log(process).size

  line = logs.log(process)[index]
  if has_causes(logs, process, index) {
    if trusted_send(line) is some(send) { [send] } else { [] }
  } else {
    line.stamp.counts.filter_map((other, count) => if other == process {
      none
    } else {
      EventId(other, count)
    })
  }
}

// A receipt that hasn't heard of its send is wrong whatever that says.
fn trusted_send(line: Event) -> EventId? {
  send = try line.kind.named_send()
  if send.number <= line.stamp.get(send.process) { send } else { none }
}

// A stamp that's too high after a gap can make a cycle, in which a receipt is checked before its
// send. If both look wrong, the damage began with the send.
fn find_fault_of_send(logs: PartialLogs, receipt: Event) -> Impossible? {
  proved require logs.is_numbered()
  claim if result is some(found) { is_at_fault(logs, found.event, found.fault) }

  send = try trusted_send(receipt)
  fault = try fault_of(logs, send.process, try logs.index_of(send))
  Impossible { event: send, fault }
}

// Whether the event just before a line and its send are logged, where it has them.
pub fn has_causes(logs: PartialLogs, process: Str, index: Int) -> Bool {
  proved require logs.is_numbered() and 0 <= index < logs.log(process).size
  claim result == are_causes_logged(logs, logs.id_at(process, index))

  numbers = logs.numbers(process)
  previous = if index == 0 { 0 } else { numbers[index - 1] }
  if previous != numbers[index] - 1 { return false }
  if logs.log(process)[index].kind is :receive(send) { logs.line(send) is not none } else { true }
}

// Checks one line, taking the lines that it has heard of on trust. A similar line that has passed
// can save most of the work.
fn fault_of(logs: PartialLogs, process: Str, index: Int, similar: EventId? = none) -> Fault? {
  proved require logs.is_numbered() and 0 <= index < logs.log(process).size
  proved require has_passed(logs, similar)
  claim if result is some(fault) {
    is_at_fault(logs, logs.id_at(process, index), fault)
  } else {
    passes(logs, logs.id_at(process, index))
  }

  proof precedes_in_log(logs, process, index)
  log = logs.log(process)
  line = log[index]
  id = EventId(process, line.stamp.get(process))
  var expected = if index == 0 { Counters.zero() } else { log[index - 1].stamp }
  if line.kind is :receive(send) {
    if send.number < 1 { return :missing_send(send) }
    if logs.line(send) is some(sent) {
      if sent.kind != :send { return :not_a_send(send) }
      if sent.stamp.get(process) >= id.number { return :received_before_sent(send) }
      expected.merge(sent.stamp)
    }
  }

  if not has_causes(logs, process, index) { return fault_beside_gap(logs, id, line, similar) }

  // A line with the right stamp has heard of just what its causes have, so they answer for it.
  expected.set(process, id.number)
  prove every other: Text { expected.get(other) == should_have_heard(logs, id, other) }
  if line.stamp.compare(expected) == :same {
    proof faithful_passes(logs, id)
    return none
  }

  :wrong_stamp(line.stamp, expected, line.kind.named_send())
}

// Nothing says what this line's stamp should be, but it has to agree with the lines that it has
// heard of.
fn fault_beside_gap(logs: PartialLogs, id: EventId, line: Event, similar: EventId?) -> Fault? {
  proved require is_after_gap(logs, id, line) and has_passed(logs, similar)
  proved require if logs.send_of(id) is some(send) {
    send.number >= 1 and if logs.has(send) { logs.event(send).kind == :send }
  }

  claim if result is some(fault) { is_at_fault(logs, id, fault) } else { passes(logs, id) }

  send = line.kind.named_send()
  if send is some(named) and line.stamp.get(named.process) < named.number {
    return :unheard_send(named)
  }

  // A line that agrees with this one answers for all that it has heard of. The logs of the process
  // and its sender go first, since they usually leave few others to compare.
  var covered = shared_past(logs, id, line, similar) else Counters.zero()
  if find_clash(logs, id, line, id.process, edit covered) is some(fault) { return fault }
  if send is some(named)
      and find_clash(logs, id, line, named.process, edit covered) is some(fault) {
    return fault
  }

  for process, _ in line.stamp.counts {
    invariant every done: Text { _rest.has(done) or covers_log(logs, id, covered, done) }

    if find_clash(logs, id, line, process, edit covered) is some(fault) { return fault }
  }

  prove names_possible_send(logs, id)
  none
}

// The events before a line that has passed, if they're all before this line too. Those needn't be
// compared again, even if neither line has heard of the other, as with two receipts of one send.
fn shared_past(logs: PartialLogs, id: EventId, line: Event, similar: EventId?) -> Counters? {
  proved require is_after_gap(logs, id, line) and has_passed(logs, similar)
  claim if result is some(past) { is_covered(logs, id, past) }

  other = try similar
  var past = (try logs.line(other)).stamp
  past.set(other.process, other.number - 1)
  if past.get(id.process) >= id.number or not past.is_within(line.stamp) { return none }
  proof answers_for_past(logs, id, other, past)
  past
}

// Compares a line with the last other one that it has heard of in a process's log.
fn find_clash(
  logs: PartialLogs,
  id: EventId,
  line: Event,
  process: Str,
  edit covered: Counters,
) -> Fault? {
  proved require is_after_gap(logs, id, line) and is_covered(logs, id, covered)
  claim at_most(old covered, covered) and is_covered(logs, id, covered)
  claim if result is some(fault) {
    is_at_fault(logs, id, fault)
  } else {
    covers_log(logs, id, covered, process)
  }

  heard = if process == id.process { id.number - 1 } else { line.stamp.get(process) }
  if heard <= covered.get(process) { return none }
  earlier = try logs.latest(process, heard)
  other = EventId(process, earlier.stamp.get(process))
  if other.number <= covered.get(process) { return none }

  prove logs.has(other) and other != id and has_heard_of(logs, id, other)
  send = line.kind.named_send()
  if earlier.stamp.get(id.process) >= id.number { return :heard_of_each_other(other, send) }
  for name, count in earlier.stamp.counts {
    if count > line.stamp.get(name) { return :heard_in_part(other, EventId(name, count), send) }
  }

  prove is_stamped_before(logs, other, id)
  proof answers_for_causes(logs, id, other)
  covered.merge(earlier.stamp)
  none
}
