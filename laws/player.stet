// Plays any run with real clocks, for the laws about clocks and crashes. It states no law itself.

import ../definitions/clock_rule { is_well_stamped }
import ../events { Event, EventId }
import ../history { History }
import ../proofs/chain_lemmas { heard_is_logged }
import ../stamping { CannotResume, VectorClock }
import ../whole/logs { Logs }

// A receipt may name any send so far, so a message can be lost, delayed, repeated or broadcast. A
// crash that loses several lines is that many steps of `lose_line`. A message may arrive whether
// its send is still in the log or not, so `receive_lost` picks any of the lost lines.
pub type Action = work | send | receive(EventId) | restart | lose_line | receive_lost(Size)

pub data Step { process: Text, action: Action }

pub data Run { logs: Logs, lost: List<Event>, has_refused_message: Bool }

// Takes each step with real clocks, and logs each event that they return.
pub fn play(steps: [Step]) -> Run fails CannotResume {
  claim succeeds and result.is_explained()
  claim if succeeds and has_no_crash(steps) { result.is_untroubled() }

  var run = Run { logs: Logs { by_process: Map() }, lost: [], has_refused_message: false }
  var clocks = Map<Text, VectorClock>()
  for Step { process, action } in steps {
    // Only a receipt of a lost send ever breaks the rule, so that's all that can be rejected.
    invariant run.is_explained()
    invariant if has_no_crash(steps) { run.is_untroubled() }
    invariant every name: Text {
      if clocks.get(name) is some(clock) {
        clock.process == name and is_up_to_date(clock, run.logs)
      } else {
        run.logs.log(name).size == 0
      }
    }

    run.take_step(edit clocks.get_or_insert(process, VectorClock(process)), action)
  }

  run
}

fn Run.take_step(edit self, edit clock: VectorClock, action: Action) fails CannotResume {
  proved require @is_explained() and is_up_to_date(clock, @logs)
  claim succeeds and @is_explained() and is_up_to_date(clock, @logs)
  claim clock.process == old clock.process
  claim every other: Text {
    other == clock.process or identical(@logs.log(other), (old @logs).log(other))
  }

  // Until a crash, no step is skipped, apart from the receipt of a message that was never sent.
  claim if (old self).is_untroubled() and action != :lose_line {
    @is_untroubled()
      and @logs.log(clock.process).size
        == (old @logs).log(clock.process).size + match action {
          :work | :send => 1
          :receive(send) => if is_send(old @logs, send) { 1 } else { 0 }
          :restart | :lose_line | :receive_lost(_) => 0
        }
  }

  // A clock refuses a message that has heard of more than its log has left, and logs nothing.
  match action {
    :work => @append(clock.step())
    :send => @append(clock.send())
    :receive(send) => if is_send(@logs, send) {
      proof if @is_untroubled() { heard_is_logged(@logs, send, clock.process) }
      prove @logs.event(send).id() == send
      @append(clock.receive(@logs.event(send))) catch _ { @has_refused_message = true }
    }
    :receive_lost(index) => if index < @lost.size {
      @append(clock.receive(@lost[index])) catch _ { @has_refused_message = true }
    }
    :restart => clock = resumed(@logs, clock.process)
    :lose_line => {
      @lose_line(clock.process)
      clock = resumed(@logs, clock.process)
    }
  }
}

fn Run.append(edit self, event: Event) {
  proved require @is_explained()
  proved require event.stamp.get(event.process) == @logs.log(event.process).size + 1
  proved require comes_next(@logs, event) or (event.kind is :receive(send) and @has_lost(send))
  claim @is_explained() and @is_untroubled() == (old self).is_untroubled()
  claim every other: Text {
    other == event.process or identical(@logs.log(other), (old @logs).log(other))
  }

  claim identical(@logs.log(event.process), (old @logs).log(event.process) + [event])

  spec before = self
  @logs.by_process.get_or_insert(event.process, []).push(event)
  prove every id: EventId {
    if before.logs.has(id) {
      @logs.has(id) and identical(@logs.event(id), before.logs.event(id))
    }
  }

  prove every id: EventId {
    if @logs.has(id) { @explains(id) }
  } by {
    cases before.logs.has(id)
  }
}

fn Run.lose_line(edit self, process: Str) {
  proved require @is_explained()
  claim @is_explained()
  claim every other: Text {
    other == process or identical(@logs.log(other), (old @logs).log(other))
  }

  spec before = self
  edit log = @logs.by_process.get(process) else return
  line = log.pop() else return
  @lost.push(line)
  prove every id: EventId {
    if @logs.has(id) {
      before.logs.has(id) and identical(@logs.event(id), before.logs.event(id))
    }
  }

  prove every id: EventId {
    if before.has_lost(id) or (is_send(before.logs, id) and not @logs.has(id)) { @has_lost(id) }
  }

  prove every id: EventId {
    if @logs.has(id) { @explains(id) }
  } by {
    prove if @logs.has(id) { before.explains(id) }
  }
}

// The clock that a process carries on with after a restart.
fn resumed(logs: Logs, process: Str) -> VectorClock fails CannotResume {
  last = EventId(process, logs.log(process).size)
  if logs.has(last) { VectorClock.resume(logs.event(last)) } else { VectorClock(process) }
}

fn is_send(logs: Logs, id: EventId) -> Bool { logs.has(id) and logs.event(id).kind == :send }

pub spec fn has_no_crash(steps: [Step]) -> Bool {
  every step in steps { step.action != :lose_line }
}

// No line has been lost, and no clock has refused a message.
pub spec fn Run.is_untroubled(self) -> Bool { @lost.is_empty() and not @has_refused_message }

pub spec fn Run.has_lost(self, send: EventId) -> Bool {
  any line in @lost {
    line.kind == :send
      and line.process == send.process
      and line.stamp.get(line.process) == send.number
  }
}

pub spec fn Run.is_explained(self) -> Bool {
  every id: EventId {
    if @logs.has(id) { @explains(id) }
  }
}

// The line is in its place, and obeys the rule unless it's the receipt of a send that was lost.
pub spec fn Run.explains(self, id: EventId) -> Bool {
  @logs.has(id)
    and @logs.event(id).process == id.process
    and @logs.heard(id, id.process) == id.number
    and (is_well_stamped(@logs, id) or (@logs.send_of(id) is some(send) and @has_lost(send)))
}

// The event follows the rule of vector clocks, if it goes at the end of its log.
spec fn comes_next(logs: Logs, event: Event) -> Bool {
  last = EventId { process: event.process, number: logs.log(event.process).size }
  source = if event.kind is :receive(send) { send } else { last }
  has_real_send = event.kind is not :receive(_)
    or (is_send(logs, source) and logs.heard(source, event.process) <= last.number)
  has_real_send and every other: Text {
    known = max(logs.heard(last, other), logs.heard(source, other))
    event.stamp.get(other) == if other == event.process { last.number + 1 } else { known }
  }
}

// The clock reads just what the last event in its log does.
spec fn is_up_to_date(clock: VectorClock, logs: Logs) -> Bool {
  last = EventId { process: clock.process, number: logs.log(clock.process).size }
  every other: Text { clock.stamp.get(other) == logs.heard(last, other) }
}

pub spec fn is_interleaving(events: [Event], logs: Logs) -> Bool {
  every process: Text {
    identical(logs.log(process), events.filter(event => event.process == process))
  }
}

pub fn is_accepted(events: [Event]) -> Bool {
  _ = History.of(events) catch _ { return false }
  true
}
