// The checked logs of one run, and the questions that they answer.

import ./counters { Counters, Order }
import ./definitions/chains { is_linked }
import ./definitions/clock_rule { is_possible, is_well_stamped }
import ./definitions/consistent_cuts {
  fits, is_consistent, is_nearest_after, is_nearest_before, stops_past_end,
}
import ./definitions/fair_blame { is_faithful_receipt, is_first_in_its_log, is_origin, is_true_of }
import ./events { Event, EventId, Impossible, NoSuchEvent }
import ./proofs/chain_lemmas { stamps_match_chains }
import ./whole/blame { find_impossible }
import ./whole/cuts { cut_after, cut_before }
import ./whole/logs { Logs }

pub type History { internal readonly logs: Logs }
  claim is_possible(@logs) and @logs.has_no_empty_log()

// The largest consistent cut inside a proposed one, and the smallest that contains it.
pub data NearestCuts { before: Counters, after: Counters }

// Checks the events of all the logs. Each process's events have to be in the order that it logged
// them, but the logs can be joined or interleaved in any way.
pub fn History.of(take events: List<Event>) -> History fails Impossible {
  spec given = Logs.of(old events)

  claim never panics
  claim terminates
  claim succeeds == is_possible(given)
  claim if fails Impossible { event, .. } { given.has(event) and not is_well_stamped(given, event) }
  claim if fails Impossible { event, fault } { is_true_of(given, fault, event) }
  claim if fails Impossible { event, fault } { fault.send() == given.send_of(event) }
  claim if fails Impossible { fault, .. } { fault.has_wrong_counter() }
  claim if fails Impossible { event, .. } { is_origin(given, event) }
  claim if fails Impossible { event, .. } { is_first_in_its_log(given, event) }
  claim if fails Impossible { event, .. } { not is_faithful_receipt(given, event) }
  claim if succeeds { identical(result.logs, given) }
  claim if succeeds {
    every process: Text {
      identical(result.log(process), (old events).filter(event => event.process == process))
    }
  }

  logs = Logs.of(events)
  if find_impossible(logs) is some(impossible) { fail impossible }
  History { logs }
}

// The processes that logged anything, in the order of their first events in the input.
pub fn History.processes(self) -> List<Text> {
  claim never panics
  claim every process: Text {
    result.count(name => name == process) == if @log(process).is_empty() { 0 } else { 1 }
  }

  @logs.by_process.keys()
}

// A process's events in order, so that event number n is at index n - 1.
pub fn History.log(self, process: Str) -> [Event] {
  from self
  claim never panics

  @logs.log(process)
}

pub fn History.event(self, id: EventId) -> read Event? {
  from self
  claim never panics
  claim if 1 <= id.number <= @log(id.process).size {
    result is some(event) and identical(event, @log(id.process)[id.number - 1])
  } else {
    result is none
  }

  if @logs.has(id) { @logs.event(id) } else { none }
}

// Whether the first event could have influenced the second. No event precedes itself.
pub fn History.precedes(self, first: EventId, second: EventId) -> Bool fails NoSuchEvent {
  claim never panics
  claim succeeds == (@logs.has(first) and @logs.has(second))
  claim if fails NoSuchEvent { event } {
    event == if @logs.has(first) { second } else { first }
  }

  claim if succeeds { result == is_linked(@logs, first, second) }

  if not @logs.has(first) { fail NoSuchEvent { event: first } }
  if not @logs.has(second) { fail NoSuchEvent { event: second } }

  // The stamps have been checked, so this one counter decides it.
  proof stamps_match_chains(@logs, first, second)
  first != second and first.number <= @logs.event(second).stamp.get(first.process)
}

// Places the first event relative to the second.
pub fn History.compare(self, first: EventId, second: EventId) -> Order fails NoSuchEvent {
  claim never panics
  claim succeeds == (@logs.has(first) and @logs.has(second))
  claim if fails NoSuchEvent { event } {
    event == if @logs.has(first) { second } else { first }
  }

  claim if succeeds {
    (result == :before) == is_linked(@logs, first, second)
      and (result == :after) == is_linked(@logs, second, first)
      and (result == :same) == (first == second)
  }

  // Comparing the two stamps alone gives the same answer.
  claim if succeeds {
    result == @logs.event(first).stamp.compare(@logs.event(second).stamp)
  }

  is_before = @precedes(first, second)
  proof stamps_match_chains(@logs, first, second)
  proof stamps_match_chains(@logs, second, first)
  if is_before { return :before }
  if @precedes(second, first) { return :after }
  if first == second { :same } else { :concurrent }
}

// The cut that includes every event. Lower some of its counts to stop just those logs early.
pub fn History.full_cut(self) -> Counters {
  claim never panics
  claim every process: Text { result.get(process) == @log(process).size }

  var cut = Counters.zero()
  for process, log in @logs.by_process { cut.set(process, log.size) }
  cut
}

// Whether the cut includes the send of every receipt that it includes.
pub fn History.is_consistent(self, cut: Counters) -> Bool fails NoSuchEvent {
  claim never panics
  claim succeeds == fits(@logs, cut)
  claim if fails NoSuchEvent { event } { stops_past_end(@logs, cut, event) }
  claim if succeeds { result == is_consistent(@logs, cut) }

  cut_after(@logs, cut).is_within(cut)
}

// If the cut is already consistent, both answers are that cut.
pub fn History.nearest_cuts(self, cut: Counters) -> NearestCuts fails NoSuchEvent {
  claim never panics
  claim succeeds == fits(@logs, cut)
  claim if fails NoSuchEvent { event } { stops_past_end(@logs, cut, event) }
  claim if succeeds {
    is_nearest_before(@logs, cut, result.before) and is_nearest_after(@logs, cut, result.after)
  }

  after = cut_after(@logs, cut)
  NearestCuts { before: cut_before(@logs, cut), after }
}
