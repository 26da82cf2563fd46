// A line under the wrong name can land just where its stamp's counter for that name puts it. Then
// it doesn't contradict itself, but the send that it pushed out of that place does.

part of logs

// The line before this one, if it strayed in from another log and took this one's place.
fn Logs.find_stray_before(self, pushed: EventId) -> Impossible? {
  require @has(pushed)
  claim (result is not none) == follows_stray(self, pushed)
  claim if result is some(found) {
    found.event == EventId { ..pushed, number: pushed.number - 1 }
      and is_true_of(self, found.fault, found.event)
      and not is_faithful_receipt(self, found.event)
  }

  id = EventId { ..pushed, number: pushed.number - 1 }
  if not @has(id) or @event(pushed).kind != :send { return none }
  if @event(pushed).stamp.get(id.process) != id.number or not @has_untold_news(id) { return none }
  for number in 1..id.number {
    invariant is_well_stamped_before(self, EventId { ..id, number })

    if @fault_of(EventId { ..id, number }) is not none { return none }
  }

  Impossible { event: id, fault: try @fault_of(id) }
}

// Whether the stamp counts an event of another process that nothing could have told this line of.
// If the line strayed, that event is the line itself.
fn Logs.has_untold_news(self, id: EventId) -> Bool {
  require @has(id)
  claim result == any home: Text { could_come_from(self, id, home) }

  told = @told_to(id)
  stamp = @event(id).stamp
  for home, number in stamp.counts {
    invariant every done: Text { _rest.has(done) or not could_come_from(self, id, done) }

    if home != id.process and number > told.get(home) { return true }
  }

  false
}

// All that the line before this one had heard of, and any send with the number that it names.
fn Logs.told_to(self, id: EventId) -> Counters {
  require @has(id)
  claim every source: EventId {
    if could_tell(self, source, id) { at_most(@event(source).stamp, result) }
  }

  claim every process: Text {
    result.get(process) == 0 or any source: EventId {
      could_tell(self, source, id) and @heard(source, process) == result.get(process)
    }
  }

  var told = if id.number == 1 { Counters.zero() } else { @log(id.process)[id.number - 2].stamp }
  prove id.number == 1 or could_tell(self, EventId { ..id, number: id.number - 1 }, id)
  :receive(send) = @event(id).kind else return told
  for index, line in @log(send.process) {
    invariant every source: EventId {
      if could_tell(self, source, id)
          and (source.number <= index or source == EventId { ..id, number: id.number - 1 }) {
        at_most(@event(source).stamp, told)
      }
    }

    invariant every process: Text {
      told.get(process) == 0 or any source: EventId {
        could_tell(self, source, id) and @heard(source, process) == told.get(process)
      }
    }

    if line.kind == :send and line.stamp.get(send.process) == send.number {
      prove could_tell(self, EventId { ..send, number: index + 1 }, id)
      told.merge(line.stamp)
    }
  }

  told
}

// A receipt of a line that's out of place can contradict itself, and still obey the rule.
fn Logs.hides_contradiction(self) -> Bool {
  claim result == has_hidden_contradiction(self)

  for process, log in @by_process {
    invariant every id: EventId {
      _rest.has(id.process) or not (is_contradiction(self, id) and @is_well_stamped(id))
    }

    for index in 0..log.size {
      invariant every id: EventId {
        if id.process == process and id.number <= index {
          not (is_contradiction(self, id) and @is_well_stamped(id))
        }
      }

      id = EventId(process, index + 1)
      if @contradicts_itself(id) and @fault_of(id) is none { return true }
    }
  }

  false
}
