// Runs in which crashes lose the ends of logs, for the law `blames_only_lost_sends`.

part of proved

// A message may arrive whether its send is still in the log or not, so `receive_lost` picks any of
// the lost lines. A crash that loses several lines is that many turns of `lose_line`.
pub type Move = work | send | receive(EventId) | receive_lost(Size) | restart | lose_line

pub data Turn { process: Text, move: Move }

data CrashedRun { logs: Logs, lost: List<Event> }

// Takes each turn with real clocks, and logs each event that they return.
fn play_with_crashes(turns: [Turn]) -> CrashedRun fails CannotResume {
  claim succeeds and result.is_explained()

  var run = CrashedRun { logs: Logs { by_process: Map() }, lost: [] }
  var clocks = Map<Text, VectorClock>()
  for Turn { process, move } in turns {
    // Only a receipt of a lost send ever breaks the rule, so that's all that can be rejected.
    invariant run.is_explained()
    invariant every name: Text {
      if clocks.get(name) is some(clock) {
        clock.process == name and is_up_to_date(clock, run.logs)
      } else {
        run.logs.log(name).size == 0
      }
    }

    run.take_turn(edit clocks.get_or_insert(process, VectorClock(process)), move)
  }

  run
}

fn CrashedRun.take_turn(edit self, edit clock: VectorClock, move: Move) fails CannotResume {
  proved require @is_explained() and is_up_to_date(clock, @logs)
  claim succeeds and @is_explained() and is_up_to_date(clock, @logs)
  claim clock.process == old clock.process
  claim every other: Text {
    other == clock.process or identical(@logs.log(other), (old @logs).log(other))
  }

  // A clock refuses a message that has heard of more than its log has left, and logs nothing.
  match move {
    :work => @append(clock.step())
    :send => @append(clock.send())
    :receive(send) => if is_send(@logs, send) {
      prove @logs.event(send).id() == send
      receipt = clock.receive(@logs.event(send)) catch _ { return }
      @append(receipt)
    }
    :receive_lost(index) => if index < @lost.size {
      receipt = clock.receive(@lost[index]) catch _ { return }
      @append(receipt)
    }
    :restart => clock = resumed(@logs, clock.process)
    :lose_line => {
      @lose_line(clock.process)
      clock = resumed(@logs, clock.process)
    }
  }
}

fn CrashedRun.append(edit self, event: Event) {
  proved require @is_explained()
  proved require event.stamp.get(event.process) == @logs.log(event.process).size + 1
  proved require comes_next(@logs, event) or (event.kind is :receive(send) and @has_lost(send))
  claim @is_explained()
  claim every other: Text {
    other == event.process or identical(@logs.log(other), (old @logs).log(other))
  }

  claim identical(@logs.log(event.process), (old @logs).log(event.process) + [event])

  spec before = self
  @logs.by_process.get_or_insert(event.process, []).push(event)
  prove every id: EventId {
    if before.logs.has(id) {
      @logs.has(id) and identical(@logs.event(id), before.logs.event(id))
    }
  }

  prove every id: EventId {
    if @logs.has(id) { @explains(id) }
  } by {
    cases before.logs.has(id)
  }
}

fn CrashedRun.lose_line(edit self, process: Str) {
  proved require @is_explained()
  claim @is_explained()
  claim every other: Text {
    other == process or identical(@logs.log(other), (old @logs).log(other))
  }

  spec before = self
  edit log = @logs.by_process.get(process) else return
  line = log.pop() else return
  @lost.push(line)
  prove every id: EventId {
    if @logs.has(id) {
      before.logs.has(id) and identical(@logs.event(id), before.logs.event(id))
    }
  }

  prove every id: EventId {
    if before.has_lost(id) or (is_send(before.logs, id) and not @logs.has(id)) { @has_lost(id) }
  }

  prove every id: EventId {
    if @logs.has(id) { @explains(id) }
  } by {
    prove if @logs.has(id) { before.explains(id) }
  }
}

spec fn CrashedRun.has_lost(self, send: EventId) -> Bool {
  any line in @lost {
    line.kind == :send
      and line.process == send.process
      and line.stamp.get(line.process) == send.number
  }
}

spec fn CrashedRun.is_explained(self) -> Bool {
  every id: EventId {
    if @logs.has(id) { @explains(id) }
  }
}

// The line is in its place, and obeys the rule unless it's the receipt of a send that was lost.
spec fn CrashedRun.explains(self, id: EventId) -> Bool {
  @logs.has(id)
    and @logs.event(id).process == id.process
    and @logs.heard(id, id.process) == id.number
    and (@logs.is_well_stamped(id) or (@logs.send_of(id) is some(send) and @has_lost(send)))
}

// Such logs have no gaps, so each line's number is its place, as it is in whole logs.
proof fn only_lost_sends_mislead(run: CrashedRun, given: PartialLogs, id: EventId) {
  require run.is_explained()
  require every process: Text { identical(given.log(process), run.logs.log(process)) }
  claim given.is_numbered()
  claim if given.has(id) {
    is_faithful(given, id) or (given.send_of(id) is some(send) and run.has_lost(send))
  }

  prove every process: Text {
    every index in 0..given.log(process).size { given.number_at(process, index) == index + 1 }
  } by {
    prove run.explains(EventId { process, number: index + 1 })
  }

  prove given.is_numbered()
  prove every line: EventId {
    given.has(line) == run.logs.has(line)
      and if given.has(line) { identical(given.event(line), run.logs.event(line)) }
  } by {
    if run.logs.has(line) { is_found_at(given, line.process, line.number - 1) }
  }

  if given.has(id) { prove run.explains(id) }
}
