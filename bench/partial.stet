// Times a random run that has lost every tenth line of each log, and checks its answers. It fails
// if loading the rest, listing what's missing and finding the nearest cuts take ten seconds.

import vclock { Event, PartialHistory }
import ./runs { random_run, read_sizes }

fn main() -> u8 {
  (processes, size) = read_sizes() else return 2
  var events = random_run(processes, size)
  events.retain(event => event.id().number % 10 != 0)

  start = Clock.monotonic()
  history = PartialHistory.of(events)
  checked = Clock.monotonic()
  Console.print("checking: {checked - start}")

  missing = history.missing()
  listed = Clock.monotonic()
  Console.print("listing {missing.size} missing ranges: {listed - checked}")

  proposed = history.full_cut()
  nearest = history.nearest_cuts(proposed)
  end = Clock.monotonic()
  Console.print("nearest cuts: {end - listed}")

  is_right = missing.all(range => range.first == range.last and range.first % 10 == 0)
    and missing.size == nearest.after.counts.values().sum(count => count / 10)
    and history.is_consistent(nearest.before)
    and nearest.before.is_within(proposed)
    and history.is_consistent(nearest.after)
    and proposed.is_within(nearest.after)
  if not is_right { panic("the answers are wrong") }
  if end - start < 10s { 0 } else { 1 }
}
