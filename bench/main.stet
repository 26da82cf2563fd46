// Times a random run of a given number of processes and events, and checks its answers.

import random
import vclock { Cut, Event, EventId, History, VectorClock }

fn random_run(processes: Int, size: Int) -> List<Event> {
  var rng = random.new(1), events = List<Event>(), unread = Deque<Int>()
  var clocks = List.filled_by(processes, index => VectorClock("node{index}"))
  for index in 0..size {
    edit clock = clocks[rng.below(processes)]
    choice = rng.below(3)
    if choice == 0 {
      events.push(clock.send())
      unread.push_back(index)
    } else if choice == 1 and unread.pop_front() is some(send) {
      events.push(clock.receive(events[send]))
    } else {
      events.push(clock.step())
    }
  }

  events
}

fn main() -> u8 {
  [first, second] = Env.args() else return usage()
  processes = first.to_int() else return usage()
  size = second.to_int() else return usage()
  if processes < 1 or size < 1 { return usage() }

  start = Clock.monotonic()
  var events = random_run(processes, size)
  stamped = Clock.monotonic()
  Console.print("stamping: {stamped - start}")

  history = History.of(events)
  checked = Clock.monotonic()
  Console.print("checking: {checked - stamped}")

  var rng = random.new(2), proposed = Cut.zero()
  for process in history.processes() {
    proposed.set(process, rng.below(history.log(process).size + 1))
  }

  nearest = history.nearest_cuts(proposed)
  Console.print("nearest cuts: {Clock.monotonic() - checked}")
  is_right = history.is_consistent(nearest.before)
    and nearest.before.is_within(proposed)
    and history.is_consistent(nearest.after)
    and proposed.is_within(nearest.after)
  if not is_right { panic("the nearest cuts are wrong") }
  0
}

fn usage() -> u8 {
  Log.line("usage: bench PROCESSES EVENTS")
  2
}
