// Times a random run of a given number of processes and events, and checks its answers.

import random
import vclock { Cut, History }
import ./runs { random_run, read_sizes }

fn main() -> u8 {
  (processes, size) = read_sizes() else return 2

  start = Clock.monotonic()
  var events = random_run(processes, size)
  stamped = Clock.monotonic()
  Console.print("stamping: {stamped - start}")

  history = History.of(events)
  checked = Clock.monotonic()
  Console.print("checking: {checked - stamped}")

  var rng = random.new(2), proposed = Cut.zero()
  for process in history.processes() {
    proposed.set(process, rng.below(history.log(process).size + 1))
  }

  nearest = history.nearest_cuts(proposed)
  Console.print("nearest cuts: {Clock.monotonic() - checked}")
  is_right = history.is_consistent(nearest.before)
    and nearest.before.is_within(proposed)
    and history.is_consistent(nearest.after)
    and proposed.is_within(nearest.after)
  if not is_right { panic("the nearest cuts are wrong") }
  0
}
