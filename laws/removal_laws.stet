// Laws about what's left of accepted logs when any of their lines are removed.

import ../counters { Counters }
import ../definitions/clock_rule { is_possible }
import ../events { Event, EventId, Impossible, NoSuchEvent }
import ../history { History }
import ../partial/partial_logs { PartialLogs }
import ../partial_history { PartialHistory }
import ../proofs/removal_lemmas {
  cuts_are_consistent, cuts_match, part_is_possible, rest_is_filtered, rest_is_part,
}
import ../proofs/repeat_lemmas { numbered_lines_are_kept }
import ../whole/logs { Logs }

data Loaded { whole: History, partial: PartialHistory }

// Remove any lines from logs that are accepted, and the rest are accepted as partial logs. What
// this returns meets the requirement of each law below.
pub fn accepts_the_rest(events: [Event], removed: Set<EventId>) -> Loaded? fails Impossible {
  claim succeeds and (result is not none) == is_possible(Logs.of(events))
  claim if succeeds and result is some(loaded) {
    is_part_of(loaded.partial.logs, loaded.whole.logs)
  }

  whole = History.of(events) catch _ { return none }
  lines = without(events, removed)
  rest = PartialLogs.of(Logs.of(lines))
  proof rest_is_filtered(events, removed, lines, whole.logs, rest)
  proof rest_is_part(whole.logs, rest, removed)
  proof part_is_possible(whole.logs, rest)
  proof numbered_lines_are_kept(rest, lines)
  Loaded { whole, partial: PartialHistory.of(lines) }
}

// Any two of the lines compare as they did.
pub fn keeps_order(whole: History, partial: PartialHistory, first: EventId, second: EventId) -> Bool
    fails NoSuchEvent {
  proved require is_part_of(partial.logs, whole.logs)
  claim succeeds and result

  if partial.event(first) is none or partial.event(second) is none { return true }
  partial.compare(first, second) == whole.compare(first, second)
    and partial.precedes(first, second) == whole.precedes(first, second)
}

// A cut that's given as nearest, or called consistent, is consistent in the whole logs.
pub fn keeps_cuts_consistent(whole: History, partial: PartialHistory, cut: Counters) -> Bool
    fails NoSuchEvent {
  proved require is_part_of(partial.logs, whole.logs)
  claim succeeds and result

  ours = partial.nearest_cuts(cut) catch _ { return true }
  proof cuts_are_consistent(whole.logs, partial.logs, cut, ours.before, ours.after)
  whole.is_consistent(ours.before)
    and whole.is_consistent(ours.after)
    and (not partial.is_consistent(cut) or whole.is_consistent(cut))
}

// The cut after is that of the whole logs. The cut before is inside theirs, and any event that it
// drops from theirs is missing.
pub fn keeps_cuts_near(whole: History, partial: PartialHistory, cut: Counters, id: EventId) -> Bool
    fails NoSuchEvent {
  proved require is_part_of(partial.logs, whole.logs)
  claim succeeds and result

  ours = partial.nearest_cuts(cut) catch _ { return true }
  proof cuts_are_consistent(whole.logs, partial.logs, cut, ours.before, ours.after)
  theirs = whole.nearest_cuts(cut)
  proof cuts_match(
    whole.logs, partial.logs, cut, ours.before, ours.after, theirs.before, theirs.after,
  )
  is_dropped = ours.before.get(id.process) < id.number <= theirs.before.get(id.process)
  ours.after.compare(theirs.after) == :same
    and ours.before.is_within(theirs.before)
    and (not is_dropped or partial.event(id) is none)
}

// In accepted logs no two lines share an id, so this can remove any of them.
fn without(events: [Event], removed: Set<EventId>) -> List<Event> {
  events.filter(event => not removed.has(event.id()))
}

// Each line is in order, and is the one that has its number in the whole logs.
pub spec fn is_part_of(rest: PartialLogs, logs: Logs) -> Bool {
  rest.is_numbered() and every id: EventId {
    if rest.has(id) { logs.has(id) and identical(rest.event(id), logs.event(id)) }
  }
}
