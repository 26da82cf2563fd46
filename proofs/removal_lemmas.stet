// Why what's left of accepted logs is possible, and has the same order and cuts.

import ../counters { Counters, at_most }
import ../definitions/clock_rule { is_possible, is_well_stamped }
import ../definitions/consistent_cuts { fits, is_consistent }
import ../definitions/cuts_of_partial_logs {
  holds_stamp, is_allowed, is_cut_after, is_cut_before, is_inside,
}
import ../definitions/partial_rules {
  follows_causes, has_heard_of, is_stamped_before, names_possible_send, obeys_fifth_rule,
  obeys_rules_two_to_four,
}
import ../events { Event, EventId }
import ../laws/removal_laws { is_part_of }
import ../partial/partial_logs { PartialLogs }
import ../whole/logs { Logs }
import ./chain_lemmas { heard_is_sent, stamps_match_chains }
import ./cut_lemmas { stamp_is_least_cut }

// Removing lines from the joined logs removes just those lines from each log.
pub proof fn rest_is_filtered(
  events: [Event],
  removed: Set<EventId>,
  lines: [Event],
  logs: Logs,
  rest: PartialLogs,
) {
  require identical(lines, events.filter(event => not removed.has(event.id())))
  require every process: Text {
    identical(logs.log(process), events.filter(event => event.process == process))
      and identical(rest.log(process), lines.filter(event => event.process == process))
  }

  claim every process: Text {
    identical(rest.log(process), logs.log(process).filter(event => not removed.has(event.id())))
  } by {
    filters_commute(events, process, removed)
  }
}

proof fn filters_commute(events: [Event], process: Text, removed: Set<EventId>) {
  claim identical(
    events.filter(event => not removed.has(event.id())).filter(event => event.process == process),
    events.filter(event => event.process == process).filter(event => not removed.has(event.id())),
  )
  decreases events.size

  if events.size > 0 { filters_commute(events[..events.size - 1], process, removed) }
}

pub proof fn rest_is_part(logs: Logs, rest: PartialLogs, removed: Set<EventId>) {
  require is_possible(logs)
  require every process: Text {
    identical(rest.log(process), logs.log(process).filter(event => not removed.has(event.id())))
  }

  claim is_part_of(rest, logs)

  prove every process: Text { is_in_order(rest.log(process), logs.log(process), process) } by {
    prove every index, line in logs.log(process) { line.stamp.get(process) == index + 1 } by {
      prove is_well_stamped(logs, EventId { process, number: index + 1 })
    }
  }
}

spec fn is_in_order(lines: [Event], log: [Event], process: Text) -> Bool {
  every index, line in lines {
    number = line.stamp.get(process)
    1 <= number <= log.size
      and identical(line, log[number - 1])
      and every earlier in 0..index { lines[earlier].stamp.get(process) < number }
  }
}

pub proof fn part_is_possible(logs: Logs, rest: PartialLogs) {
  require is_possible(logs) and is_part_of(rest, logs)
  claim partial_rules.is_possible(rest)

  prove every id: EventId {
    if rest.has(id) { obeys_rules_two_to_four(rest, id) }
  } by {
    stays_faithful(logs, rest, id)
    prove every other: EventId {
      if rest.has(other) and other != id and has_heard_of(rest, id, other) {
        is_stamped_before(rest, other, id)
      }
    } by {
      stamps_match_chains(logs, other, id)
    }
  }

  prove every id: EventId {
    if rest.has(id) { obeys_fifth_rule(rest, id) }
  } by {
    prove every news: EventId {
      if rest.has(news)
          and news.process != id.process
          and news.number == rest.heard(id, news.process) {
        rest.could_be_send(news)
      }
    } by {
      heard_is_sent(logs, id, news)
    }
  }
}

// A line that obeys the rule of whole logs obeys it among any of their lines.
proof fn stays_faithful(logs: Logs, rest: PartialLogs, id: EventId) {
  require is_possible(logs) and is_part_of(rest, logs) and rest.has(id)
  claim names_possible_send(rest, id) and follows_causes(rest, id)

  prove is_well_stamped(logs, id)

  if logs.send_of(id) is some(send) { prove is_well_stamped(logs, send) }
}

pub proof fn cuts_are_consistent(
  logs: Logs,
  rest: PartialLogs,
  cut: Counters,
  before: Counters,
  after: Counters,
) {
  require is_possible(logs) and is_part_of(rest, logs)
  require is_allowed(rest, cut)
    and is_cut_before(rest, cut, before)
    and is_cut_after(rest, cut, after)
  claim fits(logs, cut) and is_consistent(logs, before) and is_consistent(logs, after)
  claim at_most(before, cut) and at_most(cut, after)
  claim if is_cut_after(rest, cut, cut) { is_consistent(logs, cut) }

  stamps_make_consistent_cut(logs, before)
  stamps_make_consistent_cut(logs, after)
}

// A cut is consistent if each stopping point was heard of by an event whose stamp is within it.
proof fn stamps_make_consistent_cut(logs: Logs, cut: Counters) {
  require is_possible(logs) and every process: Text {
    cut.get(process) == 0 or any id: EventId { vouches_for(logs, cut, id, process) }
  }

  claim is_consistent(logs, cut)

  prove every id: EventId {
    if logs.has(id) { is_consistent(logs, logs.event(id).stamp) }
  } by {
    stamp_is_least_cut(logs, id)
  }
}

spec fn vouches_for(logs: Logs, cut: Counters, id: EventId, process: Text) -> Bool {
  logs.has(id)
    and at_most(logs.event(id).stamp, cut)
    and logs.heard(id, process) == cut.get(process)
}

pub proof fn cuts_match(
  logs: Logs,
  rest: PartialLogs,
  cut: Counters,
  before: Counters,
  after: Counters,
  whole_before: Counters,
  whole_after: Counters,
) {
  require is_possible(logs) and is_part_of(rest, logs)
  require is_cut_before(rest, cut, before) and is_cut_after(rest, cut, after)
  require is_consistent(logs, whole_before) and at_most(whole_before, cut)
  require is_consistent(logs, whole_after) and at_most(cut, whole_after)
  claim at_most(after, whole_after)
  claim every id: EventId {
    if is_inside(rest, whole_before, id) { id.number <= before.get(id.process) }
  }

  prove every id: EventId {
    if is_inside(rest, cut, id) { holds_stamp(rest, whole_after, id) }
  } by {
    stamp_is_least_cut(logs, id)
  }
}
