// Times a random run whose lines are all given twice over, and checks its answers. It fails if
// loading them takes ten seconds.

import vclock { PartialHistory }
import ./runs { random_run, read_sizes }

fn main() -> u8 {
  (processes, size) = read_sizes() else return 2
  events = random_run(processes, size) + random_run(processes, size)

  start = Clock.monotonic()
  history = PartialHistory.of(events)
  end = Clock.monotonic()
  Console.print("checking, with {history.skipped()} lines skipped: {end - start}")

  is_right = history.skipped() == size
    and history.missing().is_empty()
    and history.full_cut().counts.values().sum() == size
  if not is_right { panic("the answers are wrong") }
  if end - start < 10s { 0 } else { 1 }
}
