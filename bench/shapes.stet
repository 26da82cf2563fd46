// Runs of many processes in which half of the logged lines, or all of them, are beside a gap.

import random
import vclock { Event, Stamp, VectorClock }

fn clocks_of(processes: Int) -> List<VectorClock> {
  List.filled_by(processes, index => VectorClock("n{index}"))
}

// In each round every worker sends to n0, which receives them all and sends once, and every worker
// receives that. The log of n0 is lost.
pub fn without_coordinator(processes: Int, rounds: Int) -> List<Event> {
  var clocks = clocks_of(processes), lines = List<Event>()
  for _ in 0..rounds {
    for worker in 1..processes {
      report = clocks[worker].send()
      _ = clocks[0].receive(report)
      lines.push(report)
    }

    order = clocks[0].send()
    for worker in 1..processes { lines.push(clocks[worker].receive(order)) }
  }

  lines
}

// The clients take turns to send n0 a request and receive its reply. The log of n0 is lost.
pub fn without_server(processes: Int, requests: Int) -> List<Event> {
  var clocks = clocks_of(processes), lines = List<Event>()
  for turn in 0..requests {
    client = 1 + turn % (processes - 1)
    request = clocks[client].send()
    _ = clocks[0].receive(request)
    lines.push(request)
    reply = clocks[0].send()
    lines.push(clocks[client].receive(reply))
  }

  lines
}

// A token goes round a ring, and only the sends are logged.
pub fn sends_of_ring(processes: Int, laps: Int) -> List<Event> {
  var clocks = clocks_of(processes), lines = List<Event>()
  for turn in 0..laps * processes {
    edit clock = clocks[turn % processes]
    if lines.last() is some(token) { _ = clock.receive(token) }
    lines.push(clock.send())
  }

  lines
}

// The order in which the logs are joined, and in which each stamp lists its counters.
pub type Arrangement = as_written | sorted | reversed | shuffled

pub fn arranged(take lines: List<Event>, order: Arrangement) -> List<Event> {
  if order == :as_written { return lines }

  var rng = random.new(1), processes = Set.of(lines.map(line => line.process)).keys()
  arrange(edit processes, order, edit rng)
  places = Set.of(processes)
  lines.sort_by_int(line => places.position(line.process) else panic("each process has a place"))
  for edit line in lines {
    var names = line.stamp.counts.keys(), stamp = Stamp.zero()
    arrange(edit names, order, edit rng)
    for name in names { stamp.set(name, line.stamp.get(name)) }
    line.stamp = stamp
  }

  lines
}

fn arrange(edit names: [Text], order: Arrangement, edit rng: random.Rng) {
  match order {
    :as_written => {}
    :sorted => names.sort()
    :reversed => names.reverse()
    :shuffled => rng.shuffle(edit names)
  }
}
