// What either loader says of some logs.

import vclock { Event, History, Impossible, PartialHistory }
import ./runs { Process }

// `History.of` or `PartialHistory.of`.
pub type Loader = whole | partial

fn load(loader: Loader, events: [Event]) {
  match loader {
    :whole => _ = History.of(events)
    :partial => _ = PartialHistory.of(events)
  }
}

// What a user is told of the logs.
pub fn verdict(loader: Loader, events: [Event]) -> Text {
  load(loader, events) catch e { return "{e}" }
  "accepted"
}

// What's wrong with the logs, if they're given with this process's log first.
pub fn rejection(loader: Loader, events: [Event], first: Process) -> Impossible? {
  joined = events.sorted_by(line => (line.process != first.name, line.process[..]))
  load(loader, joined) catch impossible { return impossible }
  none
}
