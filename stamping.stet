// The clock that a running process stamps its events with.

import ./counters { Count, Counters }
import ./events { Event, EventId, Impossible, Kind }

// Each process needs one clock, under a name that no other process has. Log every event that it
// returns, in order.
pub type VectorClock { pub readonly process: Text, pub readonly stamp: Counters }

// An event's stamp gives it a number that no log could have.
pub data CannotResume { event: EventId }

pub CannotResume is Shown {
  fn text(self) -> Text { "can't resume from {@event}, since no log has that number" }
}

pub fn VectorClock.new(process: Str) -> VectorClock {
  claim never panics
  claim result.process == process and every other: Text { result.stamp.get(other) == 0 }

  VectorClock { process, stamp: Counters.zero() }
}

// Carries on after a restart, from the last event that the process logged.
pub fn VectorClock.resume(last: Event) -> VectorClock fails CannotResume {
  claim never panics
  claim succeeds == (1 <= last.stamp.get(last.process) <= 1 << 56)
  claim if succeeds {
    result.process == last.process and identical(result.stamp, last.stamp)
  }

  claim if fails CannotResume { event } { event == last.id() }

  // The upper limit keeps a damaged log from making the next event's number overflow.
  event = last.id()
  if event.number < 1 or event.number > Size.largest() { fail CannotResume { event } }
  VectorClock { process: last.process, stamp: last.stamp }
}

// Stamps an event that involves no message.
pub fn VectorClock.step(edit self) -> Event {
  claim never panics except [out_of_numbers]
  claim @has_stamped(result, :local) and @has_ticked(old self, Counters.zero())

  @tick(:local)
}

// Stamps a send. Attach the event to the message, which may go to any number of processes.
pub fn VectorClock.send(edit self) -> Event {
  claim never panics except [out_of_numbers]
  claim @has_stamped(result, :send) and @has_ticked(old self, Counters.zero())

  @tick(:send)
}

// Stamps the receipt of a message, given the event that was attached to it.
pub fn VectorClock.receive(edit self, sent: Event) -> Event fails Impossible {
  claim never panics except [out_of_numbers]
  claim succeeds
    == (sent.kind == :send
      and sent.stamp.get(sent.process) > 0
      and sent.stamp.get(@process) <= old @stamp.get(@process))
  claim if succeeds {
    @has_stamped(result, :receive(sent.id())) and @has_ticked(old self, sent.stamp)
  } else {
    identical(self, old self)
  }

  // A refusal names the receipt that would have been next, and the send that the message gave.
  claim if fails Impossible { event, fault } {
    event.process == @process
      and event.number == @stamp.get(@process) + 1
      and if sent.kind == :send and sent.stamp.get(sent.process) > 0 {
        fault == :received_before_sent(sent.id())
      } else {
        fault == :not_a_send(sent.id())
      }
  }

  send = sent.id()
  event = EventId(@process, @next_number())
  if sent.kind != :send or send.number == 0 { fail Impossible { event, fault: :not_a_send(send) } }

  // Merging such a stamp would make this process's own counter skip. It usually means that two
  // clocks have had the same name.
  if sent.stamp.get(@process) >= event.number {
    fail Impossible { event, fault: :received_before_sent(send) }
  }

  @stamp.merge(sent.stamp)
  @tick(:receive(send))
}

fn VectorClock.tick(edit self, kind: Kind) -> Event {
  @stamp.set(@process, @next_number())
  Event { process: @process, kind, stamp: @stamp }
}

fn VectorClock.next_number(self) -> Count {
  @stamp.get(@process).checked_add(1) else out_of_numbers()
}

// This takes over 2^62 calls, since no message and no log can raise a clock's own counter that far.
fn out_of_numbers() -> never {
  panic("the clock has stamped more events than an Int can count")
}

pub spec fn VectorClock.has_stamped(self, event: Event, kind: Kind) -> Bool {
  event.process == @process and event.kind == kind and identical(event.stamp, @stamp)
}

// The clock has counted one more event of its own, learned all that it heard, and lost nothing.
pub spec fn VectorClock.has_ticked(self, before: VectorClock, heard: Counters) -> Bool {
  @process == before.process and every other: Text {
    known = before.stamp.get(other)
    @stamp.get(other) == if other == @process { known + 1 } else { max(known, heard.get(other)) }
  }
}
