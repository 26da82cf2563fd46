// Laws about several calls. This file is only here for its proofs, and users can't import it.

part laws/crash_laws, laws/removal_laws, laws/repeat_laws

import json
import ./counters { Counters, at_most }
import ./definitions/consistent_cuts { fits, is_consistent }
import ./definitions/cuts_of_partial_logs {
  holds_stamp, is_allowed, is_cut_after, is_cut_before, is_inside,
}
import ./definitions/damage { is_beside_damage, is_unforged, points_to_damage }
import ./definitions/kept_lines { kept_lines }
import ./definitions/partial_rules {
  follows_causes, has_heard_of, hears_from_sends, is_faithful, is_stamped_before,
  names_possible_send, obeys_rules,
}
import ./definitions/printed_text { is_one_line }
import ./definitions/renaming { Renaming, is_renamed, names_either_place }
import ./events { Event, EventId, Impossible, NoSuchEvent }
import ./history { History }
import ./partial/partial_logs { PartialLogs }
import ./partial_history { PartialHistory }
import ./proofs/chain_lemmas { heard_is_logged, heard_is_sent, stamps_match_chains }
import ./proofs/cut_lemmas { stamp_is_least_cut }
import ./proofs/damage_lemmas { fault_is_beside_damage, origin_is_damaged }
import ./proofs/partial_log_lemmas { is_found_at }
import ./proofs/renaming_lemmas { origin_is_either_place, renamed_breaks_rule }
import ./proofs/repeat_lemmas {
  copy_is_skipped, given_line_is_kept, kept_line_is_found, numbered_lines_are_kept,
}
import ./stamping { CannotResume, VectorClock }
import ./whole/logs { Logs }

// A receipt may name any send so far, so a message can be lost, delayed, repeated or broadcast.
pub type Action = work | send | receive(EventId) | restart

pub data Step { process: Text, action: Action }

// Whatever the processes do, their clocks refuse nothing, and their logs are accepted, however
// they're joined or interleaved.
pub fn accepts_what_clocks_write(steps: [Step], joined: [Event]) -> ProofOnly<Bool>
    fails Impossible | CannotResume {
  claim succeeds and result

  logs = play(steps)
  was_accepted = is_accepted(joined)
  proof_only(was_accepted or not is_interleaving(joined, logs))
}

// If crashes only lose the ends of logs, and each process carries on from its last logged line, a
// rejection names a send that was lost.
pub fn blames_only_lost_sends(turns: [Turn], joined: [Event]) -> ProofOnly<Bool>
    fails CannotResume {
  claim succeeds and result

  run = play_with_crashes(turns)
  _ = History.of(joined) catch found {
    return proof_only(
      not is_interleaving(joined, run.logs)
        or (found.fault.send() is some(send) and run.has_lost(send)),
    )
  }

  proof_only(true)
}

// That holds too if what's left is loaded as partial logs.
pub fn partial_blames_only_lost_sends(turns: [Turn], joined: [Event]) -> ProofOnly<Bool>
    fails CannotResume {
  claim succeeds and result

  run = play_with_crashes(turns)
  given = PartialLogs.of(Logs.of(joined))
  _ = PartialHistory.of(joined) catch found {
    proof if is_interleaving(joined, run.logs) {
      only_lost_sends_mislead(run, given, found.event)
      numbered_lines_are_kept(given, joined)
    }

    return proof_only(
      not is_interleaving(joined, run.logs)
        or (found.fault.send() is some(send) and run.has_lost(send)),
    )
  }

  proof_only(true)
}

// No bytes in a message or a log file can make its reader panic or hang.
pub fn reads_any_line(line: [u8]) -> Event fails json.Error {
  claim never panics
  claim terminates

  json.decode<Event>(line)
}

// Nor can writing the event out again.
pub fn writes_any_event(event: Event) -> Text {
  claim never panics
  claim terminates

  json.encode(event)
}

// Nor can printing any of the failures.
pub fn prints_any_failure(
  impossible: Impossible,
  missing: NoSuchEvent,
  refusal: CannotResume,
) -> Text {
  claim never panics
  claim terminates

  "{impossible} {missing} {refusal}"
}

// Whatever the names are, each failure prints as one line with no control character.
pub proof fn failures_print_on_one_line(
  impossible: Impossible,
  missing: NoSuchEvent,
  refusal: CannotResume,
) {
  claim is_one_line("{impossible}")
  claim is_one_line("{missing}")
  claim is_one_line("{refusal}")
}

pub proof fn different_ids_print_differently(first: EventId, second: EventId) {
  claim if "{first}" == "{second}" { first == second }
}

pub proof fn different_stamps_print_differently(first: Counters, second: Counters) {
  claim if "{first}" == "{second}" { first.compare(second) == :same }
}

pub type Call = step | send | receive(Event)

// No line that a clock resumes from, and no run of forged messages, can make it panic.
pub fn survives_any_message(process: Str, last: Event?, calls: [Call]) {
  claim never panics

  var clock = VectorClock(process)
  if last is some(line) {
    clock = VectorClock.resume(line) catch _ { return }
  }

  for done, call in calls {
    invariant clock.stamp.get(clock.process) <= (1 << 56) + done

    match call {
      :step => _ = clock.step()
      :send => _ = clock.send()
      :receive(sent) => _ = clock.receive(sent) catch _ { continue }
    }
  }
}

// Whatever was done to possible logs, short of forging a line, a rejection points to the damage.
pub fn blames_only_damage(original: Logs, events: [Event]) -> Impossible? {
  spec damaged = Logs.of(events)

  proved require original.is_possible() and is_unforged(original, damaged)
  claim (result is none) == damaged.is_possible()
  claim if result is some(found) { points_to_damage(original, damaged, found) }

  _ = History.of(events) catch found {
    proof origin_is_damaged(original, damaged, found)
    return found
  }

  none
}

// Even if lines were forged, the damage is at most one step from the event that's named.
pub fn blames_beside_damage(original: Logs, events: [Event]) -> Impossible? {
  spec damaged = Logs.of(events)

  proved require original.is_possible()
  claim (result is none) == damaged.is_possible()
  claim if result is some(found) { is_beside_damage(original, damaged, found) }

  _ = History.of(events) catch found {
    proof fault_is_beside_damage(original, damaged, found)
    return found
  }

  none
}

// If the only damage is one line under another process's name, the logs are rejected, and the place
// where that line now is, or the one that it came from, is named.
pub fn blames_renamed_line(original: Logs, events: [Event], renaming: Renaming) -> Impossible? {
  spec damaged = Logs.of(events)

  proved require original.is_possible() and is_renamed(original, damaged, renaming)
  claim result is some(found) and names_either_place(found, renaming)

  proof renamed_breaks_rule(original, damaged, renaming)
  _ = History.of(events) catch found {
    proof origin_is_either_place(original, damaged, renaming, found)
    return found
  }

  none
}

spec fn is_interleaving(events: [Event], logs: Logs) -> Bool {
  every process: Text {
    identical(logs.log(process), events.filter(event => event.process == process))
  }
}

fn is_accepted(events: [Event]) -> Bool {
  _ = History.of(events) catch _ { return false }
  true
}

// Takes each step with real clocks, and logs each event that they return.
fn play(steps: [Step]) -> Logs fails Impossible | CannotResume {
  claim succeeds and is_well_kept(result)

  var logs = Logs { by_process: Map() }, clocks = Map<Text, VectorClock>()
  for Step { process, action } in steps {
    invariant every name: Text {
      if clocks.get(name) is some(clock) {
        clock.process == name and is_up_to_date(clock, logs)
      } else {
        logs.log(name).size == 0
      }
    }

    take_step(edit clocks.get_or_insert(process, VectorClock(process)), edit logs, action)
  }

  logs
}

fn take_step(edit clock: VectorClock, edit logs: Logs, action: Action)
    fails Impossible | CannotResume {
  proved require is_well_kept(logs) and is_up_to_date(clock, logs)
  claim succeeds and is_well_kept(logs) and is_up_to_date(clock, logs)
  claim clock.process == old clock.process
  claim every other: Text {
    other == clock.process or identical(logs.log(other), (old logs).log(other))
  }

  // No step is skipped, apart from the receipt of a message that was never sent.
  claim logs.log(clock.process).size
    == (old logs).log(clock.process).size + match action {
      :work | :send => 1
      :receive(send) => if is_send(old logs, send) { 1 } else { 0 }
      :restart => 0
    }

  match action {
    :work => append(edit logs, clock.step())
    :send => append(edit logs, clock.send())
    :receive(send) => if is_send(logs, send) {
      proof heard_is_logged(logs, send, clock.process)
      prove logs.event(send).id() == send
      append(edit logs, clock.receive(logs.event(send)))
    }
    :restart => clock = resumed(logs, clock.process)
  }
}

// The clock that a process carries on with after a restart.
fn resumed(logs: Logs, process: Str) -> VectorClock fails CannotResume {
  last = EventId(process, logs.log(process).size)
  if logs.has(last) { VectorClock.resume(logs.event(last)) } else { VectorClock(process) }
}

fn is_send(logs: Logs, id: EventId) -> Bool { logs.has(id) and logs.event(id).kind == :send }

fn append(edit logs: Logs, event: Event) {
  proved require is_well_kept(logs) and comes_next(logs, event)
  claim is_well_kept(logs)
  claim every other: Text {
    other == event.process or identical(logs.log(other), (old logs).log(other))
  }

  claim identical(logs.log(event.process), (old logs).log(event.process) + [event])

  spec before = logs
  logs.by_process.get_or_insert(event.process, []).push(event)
  prove every id: EventId {
    if before.has(id) { logs.has(id) and identical(logs.event(id), before.event(id)) }
  }

  prove every id: EventId {
    if logs.has(id) { logs.is_well_stamped(id) }
  } by {
    cases before.has(id)
  }
}

// The event follows the rule of vector clocks, if it goes at the end of its log.
spec fn comes_next(logs: Logs, event: Event) -> Bool {
  last = EventId { process: event.process, number: logs.log(event.process).size }
  source = if event.kind is :receive(send) { send } else { last }
  has_real_send = event.kind is not :receive(_)
    or (is_send(logs, source) and logs.heard(source, event.process) <= last.number)
  has_real_send and every other: Text {
    known = max(logs.heard(last, other), logs.heard(source, other))
    event.stamp.get(other) == if other == event.process { last.number + 1 } else { known }
  }
}

// The logs are possible, and each event is in its own process's log.
spec fn is_well_kept(logs: Logs) -> Bool {
  logs.is_possible() and every id: EventId {
    if logs.has(id) { logs.event(id).process == id.process }
  }
}

// The clock reads just what the last event in its log does.
spec fn is_up_to_date(clock: VectorClock, logs: Logs) -> Bool {
  last = EventId { process: clock.process, number: logs.log(clock.process).size }
  every other: Text { clock.stamp.get(other) == logs.heard(last, other) }
}
