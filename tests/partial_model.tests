// The rules of partial logs, written out slowly and from the owner's words alone.

import vclock { Cut, Event, EventId, NearestCuts }

pub fn has_heard_of(line: Event, id: EventId) -> Bool {
  1 <= id.number <= line.stamp.get(id.process)
}

fn logged(lines: [Event], id: EventId) -> Event? { lines.first_where(line => line.id() == id) }

// The lines that weren't already given earlier in the input.
pub fn new_lines(given: [Event]) -> List<Event> {
  var lines = List<Event>()
  for index, line in given {
    if not given[..index].has(line) { lines.push(line) }
  }

  lines
}

// Whether the line at this index breaks one of the first four rules.
pub fn breaks_one_of_first_four(lines: [Event], index: Int) -> Bool {
  line = lines[index]
  before = lines[..index].last_where(other => other.process == line.process)
  line.id().number <= (before?.stamp.get(line.process) else 0)
    or lines.any(other => other.id() != line.id() and clashes(line, other))
    or names_bad_send(lines, line)
    or has_wrong_stamp(lines, line)
}

fn clashes(line: Event, other: Event) -> Bool {
  has_heard_of(line, other.id())
    and (has_heard_of(other, line.id())
      or other.stamp.counts.any((process, count) => count > line.stamp.get(process)))
}

fn names_bad_send(lines: [Event], line: Event) -> Bool {
  :receive(send) = line.kind else return false
  send == line.id()
    or not has_heard_of(line, send)
    or (logged(lines, send) is some(sent) and sent.kind != :send)
}

fn has_wrong_stamp(lines: [Event], line: Event) -> Bool {
  var ids = List<EventId>()
  if line.id().number > 1 { ids.push(EventId(line.process, line.id().number - 1)) }
  if line.kind is :receive(send) { ids.push(send) }
  causes = ids.filter_map(id => logged(lines, id))
  if causes.size < ids.size { return false }

  (causes + [line]).flat_map(each_line => each_line.stamp.counts.keys()).any(process => {
    known = causes.map(cause => cause.stamp.get(process)).max() else 0
    process != line.process and line.stamp.get(process) != known
  })
}

// The logged lines of other processes that aren't sends, and that this line's counters stop at. By
// the fifth rule there are none.
pub fn fifth_rule_breaches(lines: [Event], line: Event) -> List<EventId> {
  lines
    .filter(other => other.process != line.process and other.kind != :send)
    .map(other => other.id())
    .filter(id => line.stamp.get(id.process) == id.number)
}

// The lines that a rejection may name. There are none if the logs should be accepted.
pub fn offenders(lines: [Event]) -> List<Event> {
  indexes = List
    .filled_by(lines.size, index => index)
    .filter(index => breaks_one_of_first_four(lines, index))
  if not indexes.is_empty() { return indexes.map(index => lines[index]) }

  breakers = lines.filter(line => not fifth_rule_breaches(lines, line).is_empty())
  breakers.filter(
    line => not breakers.any(other => other != line and has_heard_of(line, other.id()))
  )
}

// The cuts on each side of one, or none if it stops where it may not.
pub fn nearest_cuts(lines: [Event], cut: Cut) -> NearestCuts? {
  inside = lines.filter(line => line.id().number <= cut.get(line.process))
  for process, number in cut.counts {
    if not inside.any(line => has_heard_of(line, EventId(process, number))) { return none }
  }

  early = lines.filter(line => line.stamp.counts.all((process, count) => count <= cut.get(process)))
  NearestCuts { before: heard_by(early), after: heard_by(inside) }
}

fn heard_by(lines: [Event]) -> Cut {
  var cut = Cut.zero()
  for line in lines {
    for process, count in line.stamp.counts { cut.set(process, max(count, cut.get(process))) }
  }

  cut
}
