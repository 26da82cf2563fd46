// Laws about several calls. This file is only here for its proofs, and users can't import it.

part laws/crash_laws, laws/removal_laws, laws/repeat_laws

import json
import ./counters { Counters, at_most }
import ./definitions/consistent_cuts { fits, is_consistent }
import ./definitions/cuts_of_partial_logs {
  holds_stamp, is_allowed, is_cut_after, is_cut_before, is_inside,
}
import ./definitions/damage { is_beside_damage, is_unforged, points_to_damage }
import ./definitions/kept_lines { kept_lines }
import ./definitions/partial_rules {
  follows_causes, has_heard_of, hears_from_sends, is_faithful, is_stamped_before,
  names_possible_send, obeys_rules,
}
import ./definitions/printed_text { is_one_line }
import ./definitions/renaming { Renaming, is_renamed, names_either_place }
import ./events { Event, EventId, Impossible, NoSuchEvent }
import ./history { History }
import ./laws/player { Run, Step, has_no_crash, is_interleaving, play }
import ./partial/partial_logs { PartialLogs }
import ./partial_history { PartialHistory }
import ./proofs/chain_lemmas { heard_is_sent, stamps_match_chains }
import ./proofs/cut_lemmas { stamp_is_least_cut }
import ./proofs/damage_lemmas { fault_is_beside_damage, origin_is_damaged }
import ./proofs/partial_log_lemmas { is_found_at }
import ./proofs/renaming_lemmas { origin_is_either_place, renamed_breaks_rule }
import ./proofs/repeat_lemmas {
  copy_is_skipped, given_line_is_kept, kept_line_is_found, numbered_lines_are_kept,
}
import ./stamping { CannotResume, VectorClock }
import ./whole/logs { Logs }

// Whatever the processes do, short of losing a line, their clocks refuse nothing, and their logs
// are accepted, however they're joined or interleaved.
pub fn accepts_what_clocks_write(steps: [Step], joined: [Event]) -> ProofOnly<Bool>
    fails CannotResume {
  proved require has_no_crash(steps)
  claim succeeds and result

  run = play(steps)
  was_accepted = is_accepted(joined)
  proof_only(
    not run.has_refused_message and (was_accepted or not is_interleaving(joined, run.logs)),
  )
}

// No bytes in a message or a log file can make its reader panic or hang.
pub fn reads_any_line(line: [u8]) -> Event fails json.Error {
  claim never panics
  claim terminates

  json.decode<Event>(line)
}

// Nor can writing the event out again.
pub fn writes_any_event(event: Event) -> Text {
  claim never panics
  claim terminates

  json.encode(event)
}

// Nor can printing any of the failures.
pub fn prints_any_failure(
  impossible: Impossible,
  missing: NoSuchEvent,
  refusal: CannotResume,
) -> Text {
  claim never panics
  claim terminates

  "{impossible} {missing} {refusal}"
}

// Whatever the names are, each failure prints as one line with no control character.
pub proof fn failures_print_on_one_line(
  impossible: Impossible,
  missing: NoSuchEvent,
  refusal: CannotResume,
) {
  claim is_one_line("{impossible}")
  claim is_one_line("{missing}")
  claim is_one_line("{refusal}")
}

pub proof fn different_ids_print_differently(first: EventId, second: EventId) {
  claim if "{first}" == "{second}" { first == second }
}

pub proof fn different_stamps_print_differently(first: Counters, second: Counters) {
  claim if "{first}" == "{second}" { first.compare(second) == :same }
}

pub type Call = step | send | receive(Event)

// No line that a clock resumes from, and no run of forged messages, can make it panic.
pub fn survives_any_message(process: Str, last: Event?, calls: [Call]) {
  claim never panics

  var clock = VectorClock(process)
  if last is some(line) {
    clock = VectorClock.resume(line) catch _ { return }
  }

  for done, call in calls {
    invariant clock.stamp.get(clock.process) <= (1 << 56) + done

    match call {
      :step => _ = clock.step()
      :send => _ = clock.send()
      :receive(sent) => _ = clock.receive(sent) catch _ { continue }
    }
  }
}

// Whatever was done to possible logs, short of forging a line, a rejection points to the damage.
pub fn blames_only_damage(original: Logs, events: [Event]) -> Impossible? {
  spec damaged = Logs.of(events)

  proved require original.is_possible() and is_unforged(original, damaged)
  claim (result is none) == damaged.is_possible()
  claim if result is some(found) { points_to_damage(original, damaged, found) }

  _ = History.of(events) catch found {
    proof origin_is_damaged(original, damaged, found)
    return found
  }

  none
}

// Even if lines were forged, the damage is at most one step from the event that's named.
pub fn blames_beside_damage(original: Logs, events: [Event]) -> Impossible? {
  spec damaged = Logs.of(events)

  proved require original.is_possible()
  claim (result is none) == damaged.is_possible()
  claim if result is some(found) { is_beside_damage(original, damaged, found) }

  _ = History.of(events) catch found {
    proof fault_is_beside_damage(original, damaged, found)
    return found
  }

  none
}

// If the only damage is one line under another process's name, the logs are rejected, and the place
// where that line now is, or the one that it came from, is named.
pub fn blames_renamed_line(original: Logs, events: [Event], renaming: Renaming) -> Impossible? {
  spec damaged = Logs.of(events)

  proved require original.is_possible() and is_renamed(original, damaged, renaming)
  claim result is some(found) and names_either_place(found, renaming)

  proof renamed_breaks_rule(original, damaged, renaming)
  _ = History.of(events) catch found {
    proof origin_is_either_place(original, damaged, renaming, found)
    return found
  }

  none
}

fn is_accepted(events: [Event]) -> Bool {
  _ = History.of(events) catch _ { return false }
  true
}
