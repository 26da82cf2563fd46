// Stamps events with vector clocks, compares them causally, and finds consistent cuts in the logs
// that they leave. README.md has an example.

pub module

// Every guard is proved. The one panic that's left is `out_of_numbers`, in stamping.stet.
must only panic explicitly
must terminate

import ./counters
import ./events
import ./history
import ./partial/gaps
import ./partial_history
import ./stamping

pub type Count = counters.Count
pub type Order = counters.Order

// How many events of each process an event has heard of, counting itself.
pub type Stamp = counters.Counters

// How many events are included from the start of each log. A log that's left out has none. An
// event's stamp is also a cut: the one that holds it and all that could have influenced it.
pub type Cut = counters.Counters

pub type VectorClock = stamping.VectorClock
pub type CannotResume = stamping.CannotResume

pub type Event = events.Event
pub type EventId = events.EventId
pub type Kind = events.Kind
pub type Impossible = events.Impossible
pub type Fault = events.Fault
pub type NoSuchEvent = events.NoSuchEvent

pub type History = history.History
pub type NearestCuts = history.NearestCuts

pub type PartialHistory = partial_history.PartialHistory
pub type EventRange = gaps.EventRange
