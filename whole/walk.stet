// Checks every line of whole logs. One wrong stamp makes the lines that follow from it look wrong
// too, so each line is checked after its causes.

import ../counters { Counters, at_most }
import ../definitions/clock_rule { is_possible }
import ../definitions/fair_blame
import ../events { EventId, Fault, Impossible, Kind }
import ../proofs/blame_lemmas { shows_sound_causes }
import ../proofs/walk_lemmas {
  closes_cycle, events_past, is_due, is_fair_suspect, is_on_course, leaves_fewer, needs_putting_off,
}
import ./line_check { fault_of }
import ./logs { Logs }

// The first line that looked wrong, and whether messages had formed a cycle by then.
pub data Suspect { found: Impossible, has_met_cycle: Bool }

pub data Walk {
  // How far each log has been checked, and the last receipt in it that was put off for its send.
  checked: Counters,
  followed: Counters,

  // A log has to be checked as far as each of these, starting with the last.
  goals: List<EventId> = [],
  has_met_cycle: Bool = false,
}

pub fn find_suspect(logs: Logs) -> Suspect? {
  claim (result is none) == is_possible(logs)
  claim if result is some(suspect) { is_fair_suspect(logs, suspect.found, suspect.has_met_cycle) }

  var walk = Walk { checked: Counters.zero(), followed: Counters.zero() }
  for process, log in logs.by_process {
    // Each log starts from where the walk through the last one stopped.
    invariant is_on_course(logs, walk) and walk.goals.is_empty()
    invariant every done: Text {
      _rest.has(done) or walk.checked.get(done) >= logs.log(done).size
    }

    if walk.check_up_to(logs, EventId(process, log.size)) is some(found) {
      return Suspect { found, has_met_cycle: walk.has_met_cycle }
    }
  }

  none
}

// Checks a log as far as this line, and the other logs as far as its causes.
fn Walk.check_up_to(edit self, logs: Logs, take last: EventId) -> Impossible? {
  proved require is_on_course(logs, self) and @goals.is_empty()
  claim terminates
  claim if result is some(found) {
    is_fair_suspect(logs, found, @has_met_cycle)
  } else {
    is_on_course(logs, self)
      and @goals.is_empty()
      and at_most(old @checked, @checked)
      and fair_blame.reaches(logs, @checked, old last)
  }

  @goals.push(last)
  while @goals.last() is some(goal) {
    invariant is_on_course(logs, self) and at_most(old @checked, @checked)
    invariant fair_blame.reaches(logs, @checked, old last) or @goals.first() == old last
    decreases (events_past(logs, @checked), events_past(logs, @followed), @goals.size)

    if reaches(logs, @checked, goal) {
      _ = @goals.pop()
      continue
    }

    // Looking the line up once, for both steps, saves a twentieth of the work.
    next = EventId(goal.process, @checked.get(goal.process) + 1)
    kind = logs.event(next).kind
    if @put_off(logs, next, kind) { continue }
    if @check_line(logs, next, kind) is some(fault) { return Impossible { event: next, fault } }
  }

  none
}

// If the line is a receipt, this makes its send the next goal, and returns true. A receipt is only
// put off once, so messages that form a cycle can't keep the walk going.
fn Walk.put_off(edit self, logs: Logs, next: EventId, kind: Kind) -> Bool {
  proved require is_on_course(logs, self) and is_due(logs, self, next, kind)
  claim if result {
    is_on_course(logs, self)
      and identical(@checked, old @checked)
      and @goals.first() == (old @goals).first()
      and events_past(logs, @followed) < events_past(logs, old @followed)
  } else {
    identical(self, old self) and not needs_putting_off(logs, self, next)
  }

  :receive(send) = kind else return false
  if @followed.get(next.process) >= next.number { return false }
  @followed.set(next.process, next.number)
  @goals.push(send)

  // This is why the walk ends.
  proof leaves_fewer(logs, old @followed, @followed, next.process)
  true
}

// Moves on past the line, unless it has a fault.
fn Walk.check_line(edit self, logs: Logs, next: EventId, kind: Kind) -> Fault? {
  proved require is_on_course(logs, self) and is_due(logs, self, next, kind)
  proved require not needs_putting_off(logs, self, next)
  claim if result is some(fault) {
    is_fair_suspect(logs, Impossible { event: next, fault }, @has_met_cycle)
  } else {
    is_on_course(logs, self)
      and identical(@goals, old @goals)
      and at_most(old @checked, @checked)
      and events_past(logs, @checked) < events_past(logs, old @checked)
  }

  // A receipt only comes up again before its send if that send is waiting for it.
  if kind is :receive(send) and not reaches(logs, @checked, send) {
    proof if not @has_met_cycle { closes_cycle(logs, @checked, @goals, next) }
    @has_met_cycle = true
  }

  proof if not @has_met_cycle { shows_sound_causes(logs, @checked, next) }
  if fault_of(logs, next) is some(fault) { return fault }
  @checked.set(next.process, next.number)
  proof leaves_fewer(logs, old @checked, @checked, next.process)
  none
}

// Whether the cut gets as far as the event, or to the end of a log that stops short of it.
fn reaches(logs: Logs, cut: Counters, id: EventId) -> Bool {
  cut.get(id.process) >= min(id.number, logs.log(id.process).size)
}
