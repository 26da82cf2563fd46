// Logs from which any lines may be missing. A line's number is its own counter, and not its place.

import ../counters { Counters }
import ../events { Event, EventId }
import ../whole/logs { Logs }

// Each log's numbers are also kept in a list, which is much quicker to search than its stamps.
pub type PartialLogs { pub readonly lines: Logs, numbers_by_process: Map<Text, List<Int>> }
  claim every process: Text { has_numbers_of(@numbers_by_process, @lines, process) }

// Where a line is. The checks go through lines by their places, which need no search. An EventId is
// what a stamp, a receipt or a fault names, and that event may be missing.
pub data Place { process: Str, index: Size }

pub fn PartialLogs.of(take lines: Logs) -> PartialLogs {
  claim identical(result.lines, old lines)

  var numbers = Map<Text, List<Int>>()
  for process, log in lines.by_process {
    invariant every done: Text {
      if _rest.has(done) { not numbers.has(done) } else { has_numbers_of(numbers, lines, done) }
    }

    numbers[process] = log.map(line => line.stamp.get(process))
  }

  PartialLogs { lines, numbers_by_process: numbers }
}

spec fn has_numbers_of(numbers: Map<Text, List<Int>>, lines: Logs, process: Text) -> Bool {
  log = lines.log(process)
  listed = numbers.get(process) else return log.size == 0
  listed.size == log.size and every index, line in log { listed[index] == line.stamp.get(process) }
}

pub fn PartialLogs.log(self, process: Str) -> [Event] {
  from self

  @lines.log(process)
}

// The number of each line in a process's log.
pub fn PartialLogs.numbers(self, process: Str) -> [Int] {
  from self
  claim result.size == @log(process).size
  claim every index, number in result { number == @number_at(process, index) }

  if @numbers_by_process.get(process) is some(numbers) { numbers } else { [] }
}

// The line with this number, if it's logged.
pub fn PartialLogs.line(self, id: EventId) -> read Event? {
  from self
  proved require @is_numbered()
  claim (result is not none) == @has(id)
  claim if result is some(line) { identical(line, @event(id)) }

  @log(id.process)[(try @place_of(id)).index]
}

pub fn PartialLogs.place_of(self, id: EventId) -> Place? {
  from id
  proved require @is_numbered()
  claim (result is not none) == @has(id)
  claim if result is some(place) { place.process == id.process and place.index == @index_of(id) }

  numbers = @numbers(id.process)
  index = numbers.partition_point(number => number < id.number)
  if numbers.get(index) == id.number { Place { process: id.process, index } } else { none }
}

// The last line of a log whose number is this one or lower.
pub fn PartialLogs.latest(self, process: Str, number: Int) -> read Event? {
  from self
  proved require @is_numbered()
  claim if result is some(line) {
    id = EventId { process, number: line.stamp.get(process) }
    @has(id) and id.number <= number and identical(line, @event(id))
  }

  claim every id: EventId {
    if @has(id) and id.process == process and id.number <= number {
      result is some(line) and id.number <= line.stamp.get(process)
    }
  }

  count = @count_up_to(process, number)
  if count == 0 { return none }
  @log(process)[count - 1]
}

fn PartialLogs.count_up_to(self, process: Str, number: Int) -> Size {
  proved require @is_numbered()
  claim result <= @log(process).size
  claim every index in 0..@log(process).size {
    (index < result) == (@number_at(process, index) <= number)
  }

  @numbers(process).partition_point(logged => logged <= number)
}

// The cut that stops each log at its last line.
pub fn PartialLogs.full_cut(self) -> Counters {
  claim every process: Text {
    result.get(process) == @number_at(process, @log(process).size - 1)
  }

  var cut = Counters.zero()
  for process, log in @lines.by_process {
    if log.last() is some(line) { cut.set(process, line.stamp.get(process)) }
  }

  cut
}

// Each line's number is at least 1, and above those of all the lines before it.
pub spec fn PartialLogs.is_numbered(self) -> Bool {
  every process: Text { @rises_up_to(process, @log(process).size) }
}

pub spec fn PartialLogs.rises_up_to(self, process: Text, size: Int) -> Bool {
  every index in 0..size {
    @number_at(process, index) >= 1
      and every earlier in 0..index { @number_at(process, earlier) < @number_at(process, index) }
  }
}

// Before a log starts, that's 0.
pub spec fn PartialLogs.number_at(self, process: Text, index: Int) -> Int {
  if 0 <= index < @log(process).size { @log(process)[index].stamp.get(process) } else { 0 }
}

// Where in its log the line with this number is.
pub spec fn PartialLogs.index_of(self, id: EventId) -> Int? {
  opaque

  claim if result is some(index) {
    0 <= index < @log(id.process).size and @number_at(id.process, index) == id.number
  } else {
    every index in 0..@log(id.process).size { @number_at(id.process, index) != id.number }
  }

  @log(id.process).find_where(line => line.stamp.get(id.process) == id.number)
}

pub spec fn PartialLogs.has(self, id: EventId) -> Bool { @index_of(id) is not none }

pub spec fn PartialLogs.event(self, id: EventId) -> Event {
  require @has(id)

  @log(id.process)[@index_of(id) else 0]
}

// A line's counter for a process. Nothing is known of an event that isn't logged.
pub spec fn PartialLogs.heard(self, id: EventId, process: Text) -> Int {
  if @has(id) { @event(id).stamp.get(process) } else { 0 }
}

// The send that a receipt names. Any other event has none.
pub spec fn PartialLogs.send_of(self, id: EventId) -> EventId? {
  if @has(id) and @event(id).kind is :receive(send) { send } else { none }
}

// The event is a logged send, or else nothing says what it was.
pub spec fn PartialLogs.could_be_send(self, id: EventId) -> Bool {
  not @has(id) or @event(id).kind == :send
}

pub spec fn PartialLogs.id_at(self, process: Text, index: Int) -> EventId {
  EventId { process, number: @number_at(process, index) }
}

pub spec fn PartialLogs.has_place(self, place: Place) -> Bool {
  place.index < @log(place.process).size
}

pub spec fn PartialLogs.id_of(self, place: Place) -> EventId { @id_at(place.process, place.index) }
