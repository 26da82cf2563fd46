// Times partial logs of a thousand processes, and checks the answers. It fails if one of them takes
// ten seconds to load, however its logs are joined and its counters listed.

import vclock { Event, EventId, PartialHistory }
import ./shapes { Arrangement, arranged, sends_of_ring, without_coordinator, without_server }

fn main() -> u8 {
  match Env.args() {
    ["coordinator"] => {
      check(without_coordinator(1000, 5), "missing ranges: 1, from n0#1 to n0#5000")
      check(
        with_count_of_n7(5),
        "n500#10 receives from n0#5000 and has heard of n500#9, but not of its cause n7#7",
      )
      check(
        with_count_of_n7(10),
        "n500#10 receives from n0#5000 and has heard of events up to n7#10, which isn't a send",
      )
    }
    ["server"] => check(without_server(1000, 5000), "missing ranges: 1, from n0#1 to n0#10000")
    ["ring"] => check(sends_of_ring(1000, 10), "missing ranges: 9999, from n0#2")
    else => {
      Log.line("usage: wide coordinator|server|ring")
      return 2
    }
  }

  0
}

// The coordinator's run, with another count in place of the 9 that n500#10 has for n7.
fn with_count_of_n7(count: Int) -> List<Event> {
  var lines = without_coordinator(1000, 5)
  for edit line in lines {
    if line.id() == EventId("n500", 10) { line.stamp.set("n7", count) }
  }

  lines
}

fn check(written: [Event], expected: Str) {
  for order in Arrangement.all {
    lines = arranged(written, order)
    start = Clock.monotonic()
    found = verdict(lines)
    time = Clock.monotonic() - start
    Console.print("{order}, in {time}: {found}")
    if found != expected { panic("the answer should be: {expected}") }
    if time >= 10s { panic("that's too slow") }
  }
}

fn verdict(take lines: List<Event>) -> Text {
  history = PartialHistory.of(lines) catch found { return "{found}" }
  missing = history.missing()
  "missing ranges: {missing.size}, from {missing[0]}"
}
