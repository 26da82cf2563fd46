// Facts about partial logs that several proofs use.

import ../counters { Counters, at_most }
import ../definitions/cuts_of_partial_logs { holds_stamp, is_early }
import ../definitions/partial_rules { is_possible, is_stamped_before }
import ../events { EventId }
import ../partial/partial_logs { PartialLogs }

// No two lines share a number, so looking one up finds that very line.
pub proof fn is_found_at(logs: PartialLogs, process: Text, index: Int) {
  require logs.is_numbered() and 0 <= index < logs.log(process).size
  claim logs.index_of(logs.id_at(process, index)) == index
}

// If the event just before a line is logged, it's the line before it in its log.
pub proof fn precedes_in_log(logs: PartialLogs, process: Text, index: Int) {
  require logs.is_numbered() and 0 <= index < logs.log(process).size

  number = logs.number_at(process, index)
  previous = EventId { process, number: number - 1 }
  claim logs.has(previous) == (index > 0 and logs.number_at(process, index - 1) == number - 1)
  claim if logs.has(previous) { logs.index_of(previous) == index - 1 }
  claim (number == 1) == (index == 0 and logs.number_at(process, index - 1) == number - 1)
}

pub proof fn stamps_rise_along_log(logs: PartialLogs, first: EventId, last: EventId) {
  require is_possible(logs) and logs.has(first) and logs.has(last)
  require first.process == last.process and first.number <= last.number
  claim at_most(logs.event(first).stamp, logs.event(last).stamp)
}

pub spec fn total_heard(logs: PartialLogs, id: EventId, processes: [Text]) -> Int {
  claim result >= 0

  process = processes.first() else return 0
  logs.heard(id, process) + total_heard(logs, id, processes[1..])
}

pub proof fn total_rises(logs: PartialLogs, first: EventId, second: EventId, processes: [Text]) {
  require logs.has(second) and is_stamped_before(logs, first, second)
  claim total_heard(logs, first, processes) <= total_heard(logs, second, processes)
  claim if processes.has(second.process) {
    total_heard(logs, first, processes) < total_heard(logs, second, processes)
  }

  if not processes.is_empty() { total_rises(logs, first, second, processes[1..]) }
}

// If one stamp in a log is within a cut and the next isn't, the whole log divides there.
pub proof fn splits_log(logs: PartialLogs, process: Text, cut: Counters, count: Size) {
  log = logs.log(process)
  last = logs.id_at(process, count - 1)

  require is_possible(logs) and count <= log.size
  require count == 0 or at_most(log[count - 1].stamp, cut)
  require count == log.size or not at_most(log[count].stamp, cut)

  claim if count > 0 {
    is_early(logs, cut, last) and identical(logs.event(last), log[count - 1])
  }

  claim every id: EventId {
    if is_early(logs, cut, id) and id.process == process {
      count > 0 and holds_stamp(logs, log[count - 1].stamp, id)
    }
  }

  if count > 0 { is_found_at(logs, process, count - 1) }
  prove every id: EventId {
    if is_early(logs, cut, id) and id.process == process {
      count > 0 and holds_stamp(logs, log[count - 1].stamp, id)
    }
  } by {
    // Stamps rise along a log, so each line is settled by the one on its side of the split.
    if (logs.index_of(id) else 0) < count {
      stamps_rise_along_log(logs, id, last)
    } else {
      stamps_rise_along_log(logs, logs.id_at(process, count), id)
    }
  }
}
