// Laws about what's left of accepted logs when any of their lines are removed.

part of proved

data Loaded { whole: History, partial: PartialHistory }

// Remove any lines from logs that are accepted, and the rest are accepted as partial logs. What
// this returns meets the requirement of each law below.
pub fn accepts_the_rest(events: [Event], removed: Set<EventId>) -> Loaded? fails Impossible {
  claim succeeds and (result is not none) == Logs.of(events).is_possible()
  claim if succeeds and result is some(loaded) {
    is_part_of(loaded.partial.logs, loaded.whole.logs)
  }

  whole = History.of(events) catch _ { return none }
  lines = without(events, removed)
  rest = PartialLogs.of(Logs.of(lines))
  prove every process: Text {
    identical(
      rest.log(process),
      whole.logs.log(process).filter(event => not removed.has(event.id())),
    )
  } by {
    filters_commute(events, process, removed)
    prove identical(rest.log(process), lines.filter(event => event.process == process))
    prove identical(whole.log(process), events.filter(event => event.process == process))
  }

  proof rest_is_part(whole.logs, rest, removed)
  proof part_is_possible(whole.logs, rest)
  proof numbered_lines_are_kept(rest, lines)
  Loaded { whole, partial: PartialHistory.of(lines) }
}

// Any two of the lines compare as they did.
pub fn keeps_order(whole: History, partial: PartialHistory, first: EventId, second: EventId) -> Bool
    fails NoSuchEvent {
  proved require is_part_of(partial.logs, whole.logs)
  claim succeeds and result

  if partial.event(first) is none or partial.event(second) is none { return true }
  partial.compare(first, second) == whole.compare(first, second)
    and partial.precedes(first, second) == whole.precedes(first, second)
}

// A cut that's given as nearest, or called consistent, is consistent in the whole logs.
pub fn keeps_cuts_consistent(whole: History, partial: PartialHistory, cut: Counters) -> Bool
    fails NoSuchEvent {
  proved require is_part_of(partial.logs, whole.logs)
  claim succeeds and result

  ours = partial.nearest_cuts(cut) catch _ { return true }
  proof cuts_are_consistent(whole.logs, partial.logs, cut, ours.before, ours.after)
  whole.is_consistent(ours.before)
    and whole.is_consistent(ours.after)
    and (not partial.is_consistent(cut) or whole.is_consistent(cut))
}

// The cut after is that of the whole logs. The cut before is inside theirs, and any event that it
// drops from theirs is missing.
pub fn keeps_cuts_near(whole: History, partial: PartialHistory, cut: Counters, id: EventId) -> Bool
    fails NoSuchEvent {
  proved require is_part_of(partial.logs, whole.logs)
  claim succeeds and result

  ours = partial.nearest_cuts(cut) catch _ { return true }
  proof cuts_are_consistent(whole.logs, partial.logs, cut, ours.before, ours.after)
  theirs = whole.nearest_cuts(cut)
  proof cuts_match(
    whole.logs, partial.logs, cut, ours.before, ours.after, theirs.before, theirs.after,
  )
  is_dropped = ours.before.get(id.process) < id.number <= theirs.before.get(id.process)
  ours.after.compare(theirs.after) == :same
    and ours.before.is_within(theirs.before)
    and (not is_dropped or partial.event(id) is none)
}

// In accepted logs no two lines share an id, so this can remove any of them.
fn without(events: [Event], removed: Set<EventId>) -> List<Event> {
  events.filter(event => not removed.has(event.id()))
}

// Each line is in order, and is the one that has its number in the whole logs.
spec fn is_part_of(rest: PartialLogs, logs: Logs) -> Bool {
  rest.is_numbered() and every id: EventId {
    if rest.has(id) { logs.has(id) and identical(rest.event(id), logs.event(id)) }
  }
}

proof fn filters_commute(events: [Event], process: Text, removed: Set<EventId>) {
  claim identical(
    events.filter(event => not removed.has(event.id())).filter(event => event.process == process),
    events.filter(event => event.process == process).filter(event => not removed.has(event.id())),
  )
  decreases events.size

  if events.size > 0 { filters_commute(events[..events.size - 1], process, removed) }
}

proof fn rest_is_part(logs: Logs, rest: PartialLogs, removed: Set<EventId>) {
  require logs.is_possible()
  require every process: Text {
    identical(rest.log(process), logs.log(process).filter(event => not removed.has(event.id())))
  }

  claim is_part_of(rest, logs)

  prove every process: Text { is_in_order(rest.log(process), logs.log(process), process) } by {
    prove every index, line in logs.log(process) { line.stamp.get(process) == index + 1 } by {
      prove logs.is_well_stamped(EventId { process, number: index + 1 })
    }
  }
}

spec fn is_in_order(lines: [Event], log: [Event], process: Text) -> Bool {
  every index, line in lines {
    number = line.stamp.get(process)
    1 <= number <= log.size
      and identical(line, log[number - 1])
      and every earlier in 0..index { lines[earlier].stamp.get(process) < number }
  }
}

proof fn part_is_possible(logs: Logs, rest: PartialLogs) {
  require logs.is_possible() and is_part_of(rest, logs)
  claim partial_rules.is_possible(rest)

  prove every id: EventId {
    if rest.has(id) { obeys_rules(rest, id) }
  } by {
    stays_faithful(logs, rest, id)
    prove every other: EventId {
      if rest.has(other) and other != id and has_heard_of(rest, id, other) {
        is_stamped_before(rest, other, id)
      }
    } by {
      stamps_match_chains(logs, other, id)
    }
  }

  prove every id: EventId {
    if rest.has(id) { hears_from_sends(rest, id) }
  } by {
    prove every news: EventId {
      if rest.has(news)
          and news.process != id.process
          and news.number == rest.heard(id, news.process) {
        rest.could_be_send(news)
      }
    } by {
      heard_is_sent(logs, id, news)
    }
  }
}

// A line that obeys the rule of whole logs obeys it among any of their lines.
proof fn stays_faithful(logs: Logs, rest: PartialLogs, id: EventId) {
  require logs.is_possible() and is_part_of(rest, logs) and rest.has(id)
  claim names_possible_send(rest, id) and follows_causes(rest, id)

  prove logs.is_well_stamped(id)

  if logs.send_of(id) is some(send) { prove logs.is_well_stamped(send) }
}

proof fn cuts_are_consistent(
  logs: Logs,
  rest: PartialLogs,
  cut: Counters,
  before: Counters,
  after: Counters,
) {
  require logs.is_possible() and is_part_of(rest, logs)
  require is_allowed(rest, cut)
    and is_cut_before(rest, cut, before)
    and is_cut_after(rest, cut, after)
  claim fits(logs, cut) and is_consistent(logs, before) and is_consistent(logs, after)
  claim at_most(before, cut) and at_most(cut, after)
  claim if is_cut_after(rest, cut, cut) { is_consistent(logs, cut) }

  stamps_make_consistent_cut(logs, before)
  stamps_make_consistent_cut(logs, after)
}

// A cut is consistent if each stopping point was heard of by an event whose stamp is within it.
proof fn stamps_make_consistent_cut(logs: Logs, cut: Counters) {
  require logs.is_possible() and every process: Text {
    cut.get(process) == 0 or any id: EventId { vouches_for(logs, cut, id, process) }
  }

  claim is_consistent(logs, cut)

  prove every id: EventId {
    if logs.has(id) { is_consistent(logs, logs.event(id).stamp) }
  } by {
    stamp_is_least_cut(logs, id)
  }
}

spec fn vouches_for(logs: Logs, cut: Counters, id: EventId, process: Text) -> Bool {
  logs.has(id)
    and at_most(logs.event(id).stamp, cut)
    and logs.heard(id, process) == cut.get(process)
}

proof fn cuts_match(
  logs: Logs,
  rest: PartialLogs,
  cut: Counters,
  before: Counters,
  after: Counters,
  whole_before: Counters,
  whole_after: Counters,
) {
  require logs.is_possible() and is_part_of(rest, logs)
  require is_cut_before(rest, cut, before) and is_cut_after(rest, cut, after)
  require is_consistent(logs, whole_before) and at_most(whole_before, cut)
  require is_consistent(logs, whole_after) and at_most(cut, whole_after)
  claim at_most(after, whole_after)
  claim every id: EventId {
    if is_inside(rest, whole_before, id) { id.number <= before.get(id.process) }
  }

  prove every id: EventId {
    if is_inside(rest, cut, id) { holds_stamp(rest, whole_after, id) }
  } by {
    stamp_is_least_cut(logs, id)
  }
}
