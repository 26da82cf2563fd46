// Stamps events with vector clocks, compares them causally, and finds consistent cuts in the logs
// that they leave. README.md has an example.

pub module

import ./counters
import ./events
import ./history
import ./stamping

pub type Count = counters.Count
pub type Order = counters.Order

// How many events of each process an event has heard of, counting itself.
pub type Stamp = counters.Counters

pub type VectorClock = stamping.VectorClock
pub type Event = events.Event
pub type EventId = events.EventId
pub type Kind = events.Kind
pub type Impossible = events.Impossible
pub type Fault = events.Fault

pub type History = history.History
pub type NoSuchEvent = history.NoSuchEvent
