// What a log records, and the ways in which a record can be impossible.

import json { Json }
import ./counters { Counters }
import ./definitions/printed_text { is_one_line, read_id }
import ./names { printed }
import ./proofs/printing_lemmas { name_reads_back }

// An event's place in its process's log. The first is number 1.
pub data EventId is Json { process: Text, number: Int }

// A receipt names the send whose message it got, so messages need no ids of their own.
pub type Kind = local | send | receive(EventId)

pub data Event is Json { process: Text, kind: Kind, stamp: Counters }

// What's wrong with an event. An EventId with no label is the send that a receipt names.
// A receipt's stamp also looks wrong if a crash put another send in the place of the one that it
// got, and the logs can't tell which happened. A step or a send has no send to give.
pub type Fault =
  | wrong_stamp(found: Counters, expected: Counters, send: EventId?)
  | missing_send(EventId)
  | not_a_send(EventId)
  | received_before_sent(EventId)
  // Only partial logs have the rest.
  | unnumbered(send: EventId?)
  | out_of_order(previous: EventId, send: EventId?)
  | unheard_send(EventId)
  | heard_in_part(other: EventId, unheard: EventId, send: EventId?)
  | heard_of_each_other(other: EventId, send: EventId?)
  | heard_up_to_non_send(other: EventId, send: EventId?)

// An event that no run could have had.
pub data Impossible { event: EventId, fault: Fault }

// A question named an event that isn't in the logs.
pub data NoSuchEvent { event: EventId }

pub fn EventId.new(process: Str, number: Int) -> EventId { EventId { process, number } }

// The place that this event's stamp gives it.
pub fn Event.id(self) -> EventId {
  claim result.process == @process and result.number == @stamp.get(@process)

  EventId(@process, @stamp.get(@process))
}

// The send that a receipt names. A step or a send has none.
internal fn Kind.named_send(self) -> EventId? {
  if self is :receive(send) { send } else { none }
}

// The send that the event at fault receives from, if it's a receipt.
pub fn Fault.send(self) -> EventId? {
  match self {
    :wrong_stamp(_, _, send) | :unnumbered(send) | :out_of_order(_, send) => send
    :missing_send(send) | :not_a_send(send) | :received_before_sent(send) => send
    :unheard_send(send) => send
    :heard_in_part(_, _, send) | :heard_of_each_other(_, send) => send
    :heard_up_to_non_send(_, send) => send
  }
}

// If it's a wrong stamp, its message has a counter to show.
internal spec fn Fault.has_wrong_counter(self) -> Bool {
  if self is :wrong_stamp(found, expected, _) { found.compare(expected) != :same }
}

pub EventId is Shown {
  fn text(self) -> Text {
    claim is_one_line(result)
    claim read_id(result) is some((process, number)) and process == @process and number == @number

    name = printed(@process)
    proof name_reads_back(name, @process, "#", signed_decimal(@number))
    "{name}#{@number}"
  }
}

pub Impossible is Shown {
  fn text(self) -> Text {
    match @fault {
      :wrong_stamp(found, expected, send) =>
        "{subject(@event, send)} {mismatch(@event.process, found, expected)}"
      :missing_send(send) => "{@event} receives from {send}, which isn't in any log"
      :not_a_send(send) => "{@event} receives from {send}, which isn't a send"
      :received_before_sent(send) => "{@event} receives from {send}, which is stamped as after it"
      :unnumbered(send) => "{subject(@event, send)} doesn't count itself in its stamp"
      :out_of_order(previous, send) =>
        "{subject(@event, send)} is logged after {previous}, but its number isn't higher"
      :unheard_send(send) => "{@event} receives from {send}, which it hasn't heard of"
      :heard_in_part(other, unheard, send) =>
        "{subject(@event, send)} has heard of {other}, but not of its cause {unheard}"
      :heard_of_each_other(other, send) =>
        "{subject(@event, send)} has heard of {other}, which has heard of it too"
      :heard_up_to_non_send(other, send) =>
        "{subject(@event, send)} has heard of events up to {other}, which isn't a send"
    }
  }
}

// How a rejection begins, so that a receipt is never named without its send.
fn subject(event: EventId, send: EventId?) -> Text {
  if send is some(named) { "{event} receives from {named} and" } else { "{event}" }
}

// Any more counters than this would bury the one that's wrong.
const max_printed_counters = 8

// What's wrong with the stamp of one of a process's events.
fn mismatch(process: Str, found: Counters, expected: Counters) -> Text {
  claim is_one_line(result)

  wrong = found.differences(expected)
  if wrong.is_empty() or max(found.counts.size, expected.counts.size) <= max_printed_counters {
    return "is stamped {found}, but should be {expected}"
  }

  name = if wrong.has(process) { process } else { wrong[0] }

  // The counter that's shown is really wrong.
  prove found.get(name) != expected.get(name)
  shown = "has {found.get(name)} for {printed(name)}, but should have {expected.get(name)}"
  if wrong.size == 1 { shown } else { "{shown}; other counters that differ: {wrong.size - 1}" }
}

pub NoSuchEvent is Shown {
  fn text(self) -> Text { "{@event} isn't in any log" }
}
