// Logs as they were given, and the check of each event in them.

part strays

import ../counters { Counters, at_most }
import ../definitions/fair_blame {
  could_come_from, could_tell, follows_stray, has_cycle, has_hidden_contradiction,
  has_no_contradiction, is_blamed_in_cycle, is_contradiction, is_faithful_receipt,
  is_first_contradiction, is_first_in_its_log, is_origin, is_reused, is_sound, is_stray, is_true_of,
  is_well_stamped_before,
}
import ../events { Event, EventId, Fault, Impossible }
import ../proofs/blame_lemmas { faithful_is_misled, shows_reuse, shows_sound_causes }
import ../proofs/walk_lemmas {
  are_followed, are_waiting, closes_cycle, events_past, is_well_stamped_up_to, leaves_fewer,
}

pub data Logs { by_process: Map<Text, List<Event>> }

pub fn Logs.of(take events: List<Event>) -> Logs {
  claim every process: Text {
    identical(result.log(process), (old events).filter(event => event.process == process))
  }

  claim result.has_no_empty_log()

  // This moves the events, where group_by would copy every stamp and double the memory.
  var logs = Logs { by_process: Map() }
  for at, event in take events {
    invariant every process: Text {
      identical(logs.log(process), (old events)[..at].filter(done => done.process == process))
    }

    invariant logs.has_no_empty_log()

    logs.by_process.get_or_insert(event.process, []).push(event)
  }

  logs
}

pub fn Logs.log(self, process: Str) -> [Event] {
  from self

  if @by_process.get(process) is some(log) { log } else { [] }
}

pub fn Logs.has(self, id: EventId) -> Bool { 1 <= id.number <= @log(id.process).size }

pub fn Logs.event(self, id: EventId) -> read Event {
  from self
  require @has(id)

  @log(id.process)[id.number - 1]
}

// Finds an event that its process's clock couldn't have stamped as it is. One wrong stamp makes the
// events that follow from it look wrong too, so each event is checked after its causes.
pub fn Logs.find_impossible(self) -> Impossible? {
  claim terminates
  claim (result is none) == @is_possible()
  claim if result is some(found) { @has(found.event) and not @is_well_stamped(found.event) }
  claim if result is some(found) { is_true_of(self, found.fault, found.event) }
  claim if result is some(found) { is_origin(self, found.event) }
  claim if result is some(found) { is_first_in_its_log(self, found.event) }
  claim if result is some(found) { not is_faithful_receipt(self, found.event) }

  // How far each log has been checked, and the last receipt in it whose send has been made a goal.
  var checked = Counters.zero(), followed = Counters.zero()
  var has_met_cycle = false

  for process, log in @by_process {
    invariant is_well_stamped_up_to(self, checked)
    invariant every done: Text { _rest.has(done) or checked.get(done) >= @log(done).size }
    invariant if has_met_cycle {
      has_cycle(self)
    } else {
      is_sound(self, checked) and are_followed(self, checked, followed, [])
    }

    // A log has to be checked as far as each of these, starting with the last.
    var goals: List<EventId> = [EventId(process, log.size)]
    spec at_start = checked
    while goals.last() is some(goal) {
      invariant is_well_stamped_up_to(self, checked) and at_most(at_start, checked)
      invariant checked.get(process) >= log.size or goals.first() == EventId(process, log.size)
      invariant if has_met_cycle { has_cycle(self) }
      invariant has_met_cycle or is_sound(self, checked)
      invariant has_met_cycle or are_followed(self, checked, followed, goals)
      invariant has_met_cycle or are_waiting(self, checked, goals)
      decreases (events_past(self, checked), events_past(self, followed), goals.size)

      if @reaches(checked, goal) {
        _ = goals.pop()
        continue
      }

      next = EventId(goal.process, checked.get(goal.process) + 1)
      if @event(next).kind is :receive(send) and followed.get(next.process) < next.number {
        // A receipt is only put off once, so messages that form a cycle can't keep this going.
        spec was_followed = followed
        followed.set(next.process, next.number)
        proof leaves_fewer(self, was_followed, followed, next)
        goals.push(send)
      } else {
        // A receipt only comes up again before its send if that send is waiting for it.
        if @event(next).kind is :receive(send) and not @reaches(checked, send) {
          proof if not has_met_cycle { closes_cycle(self, checked, goals, next) }
          has_met_cycle = true
        }

        proof if not has_met_cycle { shows_sound_causes(self, checked, next) }

        if @fault_of(next) is some(fault) {
          if has_met_cycle and @find_fault_in_cycle() is some(found) { return found }
          if @find_fault_of_sender(next) is some(found) { return found }
          proof faithful_is_misled(self, checked, next)
          return Impossible { event: next, fault }
        }

        spec was_checked = checked
        checked.set(next.process, next.number)
        proof leaves_fewer(self, was_checked, checked, next)
      }
    }
  }

  none
}

// Whether the cut gets as far as the event, or to the end of a log that stops short of it.
fn Logs.reaches(self, cut: Counters, id: EventId) -> Bool {
  cut.get(id.process) >= min(id.number, @log(id.process).size)
}

// In a cycle no event can be checked after its causes, so an intact one may look wrong first. It
// only takes a lost line to make a cycle, since receipts then name later events than they should.
// So this looks for a line that's wrong whatever the others say. It passes over one that a stray
// line pushed out of place, and names the stray if there's no other.
fn Logs.find_fault_in_cycle(self) -> Impossible? {
  claim if result is some(found) { @has(found.event) and not @is_well_stamped(found.event) }
  claim if result is some(found) { is_true_of(self, found.fault, found.event) }
  claim if result is some(found) { not is_faithful_receipt(self, found.event) }
  claim if result is some(found) {
    is_blamed_in_cycle(self, found.event)
  } else {
    has_no_contradiction(self)
  }

  // A hidden contradiction may be what made the cycle, so then a line that looks stray may be
  // intact.
  can_tell_strays = not @hides_contradiction()
  var stray: Impossible? = none
  for process, _ in @by_process {
    invariant if stray is some(found) {
      can_tell_strays
        and is_stray(self, found.event)
        and is_true_of(self, found.fault, found.event)
        and not is_faithful_receipt(self, found.event)
    }

    invariant every id: EventId {
      if not _rest.has(id.process) and is_contradiction(self, id) and not @is_well_stamped(id) {
        stray is not none and not is_well_stamped_before(self, id)
      }
    }

    found = @find_contradiction_in(process) else continue
    if not can_tell_strays { return found }
    before = @find_stray_before(found.event) else return found
    if stray is none { stray = before }
  }

  stray
}

// The first line of one log that contradicts itself, and breaks the rule.
fn Logs.find_contradiction_in(self, process: Str) -> Impossible? {
  claim if result is some(found) { @has(found.event) and not @is_well_stamped(found.event) }
  claim if result is some(found) { is_true_of(self, found.fault, found.event) }
  claim if result is some(found) { not is_faithful_receipt(self, found.event) }
  claim if result is some(found) {
    found.event.process == process and is_first_contradiction(self, found.event)
  }

  claim every id: EventId {
    if id.process == process and is_contradiction(self, id) and not @is_well_stamped(id) {
      result is some(found) and found.event.number <= id.number
    }
  }

  for index in 0..@log(process).size {
    invariant every id: EventId {
      if id.process == process and id.number <= index {
        not is_contradiction(self, id) or @is_well_stamped(id)
      }
    }

    id = EventId(process, index + 1)
    if @contradicts_itself(id) and @fault_of(id) is some(fault) {
      return Impossible { event: id, fault }
    }
  }

  none
}

// The event's stamp gives it another place in its log, or hasn't heard of the send that it names.
fn Logs.contradicts_itself(self, id: EventId) -> Bool {
  require @has(id)
  claim result == is_contradiction(self, id)

  event = @event(id)
  if event.stamp.get(id.process) != id.number { return true }
  event.kind is :receive(send) and (send == id or event.stamp.get(send.process) < send.number)
}

// A clock that goes back, as after a bad restart, gives out its numbers again. A receipt of one of
// those sends looks wrong, since it names an earlier line. So the fault is in the sender's log.
fn Logs.find_fault_of_sender(self, receipt: EventId) -> Impossible? {
  require @has(receipt)
  claim if result is some(found) { @has(found.event) and not @is_well_stamped(found.event) }
  claim if result is some(found) { is_true_of(self, found.fault, found.event) }
  claim if result is some(found) { is_first_contradiction(self, found.event) }
  claim if result is some(found) { not is_faithful_receipt(self, found.event) }
  claim (result is not none) == (@send_of(receipt) is some(send) and is_reused(self, send))
  claim if result is some(found) { @send_of(receipt)?.process == found.event.process }

  :receive(send) = @event(receipt).kind else return none
  if @goes_back_to(send) { @find_contradiction_in(send.process) } else { none }
}

fn Logs.goes_back_to(self, id: EventId) -> Bool {
  claim result == is_reused(self, id)

  for index, event in @log(id.process) {
    // Line n is at index n - 1, so the lines after this event start at its number.
    if index >= id.number and event.stamp.get(id.process) <= id.number {
      proof shows_reuse(self, id, EventId { ..id, number: index + 1 })
      return true
    }
  }

  false
}

// Checks one event, taking the one before it and the send that it names on trust.
fn Logs.fault_of(self, id: EventId) -> Fault? {
  require @has(id)
  claim (result is none) == @is_well_stamped(id)
  claim if result is some(fault) { is_true_of(self, fault, id) }

  log = @log(id.process)
  event = log[id.number - 1]
  var expected = if id.number == 1 { Counters.zero() } else { log[id.number - 2].stamp }
  if event.kind is :receive(send) {
    if not @has(send) { return :missing_send(send) }
    sent = @event(send)
    if sent.kind != :send { return :not_a_send(send) }
    if sent.stamp.get(id.process) >= id.number { return :received_before_sent(send) }
    expected.merge(sent.stamp)
  }

  expected.set(id.process, id.number)
  if event.stamp.compare(expected) == :same { return none }
  :wrong_stamp(event.stamp, expected, if event.kind is :receive(send) { send } else { none })
}

pub spec fn Logs.has_no_empty_log(self) -> Bool {
  every _, log in @by_process { log.size > 0 }
}

pub spec fn Logs.is_possible(self) -> Bool {
  every id: EventId {
    if @has(id) { @is_well_stamped(id) }
  }
}

// The rule of vector clocks. An event counts itself, and knows just what its process knew before
// and what its message told it. That message comes from a send that hadn't heard of the receipt.
pub spec fn Logs.is_well_stamped(self, id: EventId) -> Bool {
  @has(id)
    and @has_real_send(id)
    and every process: Text { @heard(id, process) == @should_have_heard(id, process) }
}

pub spec fn Logs.has_real_send(self, id: EventId) -> Bool {
  send = @send_of(id) else return true
  @has(send) and @event(send).kind == :send and @heard(send, id.process) < id.number
}

pub spec fn Logs.should_have_heard(self, id: EventId, process: Text) -> Int {
  require @has(id)

  previous = EventId { ..id, number: id.number - 1 }
  send = @send_of(id) else previous
  if process == id.process {
    id.number
  } else {
    max(@heard(previous, process), @heard(send, process))
  }
}

// The send that a receipt names. Any other event has none.
pub spec fn Logs.send_of(self, id: EventId) -> EventId? {
  if @has(id) and @event(id).kind is :receive(send) { send } else { none }
}

// An event's counter for a process. Before a log starts, nothing has been heard.
pub spec fn Logs.heard(self, id: EventId, process: Text) -> Int {
  if @has(id) { @event(id).stamp.get(process) } else { 0 }
}
