// A shop asks a bank to charge a card, and then tells a depot to ship. Each keeps its own log, and
// afterward we ask the logs what happened.

import json
import vclock { Cut, Event, EventId, History, Stamp, VectorClock }

// In a real system these are three programs, which send `json.encode(event)` with each message.
fn run_the_system() -> List<Event> {
  var shop = VectorClock("shop"), bank = VectorClock("bank"), depot = VectorClock("depot")
  charge = shop.send()
  counted_stock = depot.step()
  got_charge = bank.receive(charge)
  approval = bank.send()
  got_approval = shop.receive(approval)
  order = shop.send()
  got_order = depot.receive(order)
  [charge, got_approval, order, got_charge, approval, counted_stock, got_order]
}

fn main() {
  lines = run_the_system().map(event => json.encode(event))
  for line in lines { Console.print(line) }

  events = lines.map(line => json.decode<Event>(line))
  history = History.of(events)
  approval = EventId("bank", 2)
  for other in [EventId("shop", 1), EventId("depot", 1), EventId("depot", 2)] {
    Console.print("{approval} and {other}: {history.compare(approval, other)}")
  }

  // Here the shop has received an approval that the bank hasn't sent.
  proposed = Cut.of([("shop", 2), ("bank", 1), ("depot", 1)])
  nearest = history.nearest_cuts(proposed)
  Console.print("proposed cut:      {proposed}")
  Console.print("consistent before: {nearest.before}")
  Console.print("consistent after:  {nearest.after}")

  // Suppose that the bank's clock had a bug, and forgot the shop.
  var damaged = copy events
  damaged[4].stamp = Stamp.of([("bank", 2)])
  _ = History.of(damaged) catch e { Console.print("rejected: {e}") }
}
