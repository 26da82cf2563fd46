// The random run that the benchmarks time.

import random
import vclock { Event, VectorClock }

pub fn random_run(processes: Int, size: Int) -> List<Event> {
  var rng = random.new(1), events = List<Event>(), unread = Deque<Int>()
  var clocks = List.filled_by(processes, index => VectorClock("node{index}"))
  for index in 0..size {
    edit clock = clocks[rng.below(processes)]
    choice = rng.below(3)
    if choice == 0 {
      events.push(clock.send())
      unread.push_back(index)
    } else if choice == 1 and unread.pop_front() is some(send) {
      events.push(clock.receive(events[send]))
    } else {
      events.push(clock.step())
    }
  }

  events
}

// The numbers of processes and of events, from the command line.
pub fn read_sizes() -> (Int, Int)? {
  if Env.args() is [first, second]
      and first.to_int() is some(processes)
      and second.to_int() is some(size) {
    if processes >= 1 and size >= 1 { return (processes, size) }
  }

  Log.line("usage: bench PROCESSES EVENTS")
  none
}
