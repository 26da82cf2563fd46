# vclock
Vector clocks for debugging a distributed program that has separate logs and no shared time. Each
process stamps its events. From the logs, you can then tell which events could have influenced
which, and find consistent snapshots of the whole system.

Add it to your project with `stet add PATH/TO/THIS/FOLDER me/vclock`.

```stet
import me/vclock { Cut, EventId, History, VectorClock }

fn main() {
  // Each process has its own clock, and logs every event that the clock returns.
  var alice = VectorClock("alice"), bob = VectorClock("bob")
  sent = alice.send()  // Attach this event to the message too.
  idle = bob.step()
  received = bob.receive(sent)

  // Later, join the logs. This fails if a stamp is impossible, and names the event.
  history = History.of([sent] + [idle, received])
  Console.print("{history.compare(EventId("alice", 1), EventId("bob", 2))}")  // before
  Console.print("{history.compare(sent.id(), idle.id())}")  // concurrent

  // This cut has bob's receipt, but not alice's send.
  nearest = history.nearest_cuts(Cut.of([("alice", 0), ("bob", 2)]))
  Console.print("{nearest.before}")  // {bob: 1}
  Console.print("{nearest.after}")  // {alice: 1, bob: 2}
}
```

demo/main.stet is a longer example, which writes its logs as JSON. Build it with
`stet build demo/main.stet -o tmp/demo`, and run `tmp/demo`.

## Stamping
A process is known by its name, and new ones can appear at any time. A message may be lost, delayed,
delivered twice, or sent to several processes, including its sender.

| Call | What it does |
|-|-|
| `VectorClock(name)` | Starts a clock. No two processes may have the same name. |
| `clock.step()` | Stamps a local event. |
| `clock.send()` | Stamps a send. The event that it returns goes with the message. |
| `clock.receive(sent)` | Stamps a receipt. It fails with `Impossible` if `sent` isn't a send, or has heard of events that this clock hasn't had. |
| `VectorClock.resume(last)` | Carries on after a restart, from the last event in the log. Log a send before its message leaves, or a crash could lose it. |
| `stamp.compare(other)` | Returns `:before`, `:after`, `:same` or `:concurrent`, with no need for the logs. |

For a message or a log file, use `json.encode(event)` and `json.decode<Event>(line)`. A line may
have other fields of your own, which are skipped.

    {"process":"alice","kind":"send","stamp":{"alice":1}}
    {"process":"bob","kind":"local","stamp":{"bob":1}}
    {"process":"bob","kind":{"receive":{"process":"alice","number":1}},"stamp":{"bob":2,"alice":1}}

## Asking the logs
An `EventId` is a process and a place in its log, counted from 1, and prints as `bob#2`. A `Cut` says
how many events it includes from the start of each log, and **a log that it leaves out has none**.
Stamps and cuts are one type, with `of`, `zero`, `get`, `set`, `merge`, `is_within` and `compare`.
An event's stamp is the cut that holds it and all that could have influenced it.

| Call | What it does |
|-|-|
| `History.of(events)` | Checks the logs. Keep each process's events in order, and join or interleave the logs in any way. |
| `history.precedes(a, b)` | Says whether a chain of local steps and messages leads from `a` to `b`. |
| `history.compare(a, b)` | Returns `:before`, `:after`, `:same` or `:concurrent`. |
| `history.is_consistent(cut)` | Says whether the cut includes the send of each of its receipts. |
| `history.nearest_cuts(cut)` | Returns `before`, the largest consistent cut inside it, and `after`, the smallest that contains it. |
| `history.full_cut()` | Returns the cut with every event. Use `set` on it to stop only some logs early. |
| `history.processes()`, `log(name)`, `event(id)` | Read the logs back. |

A question about an event that isn't there, or a cut past the end of a log, fails with `NoSuchEvent`.
`History.of` fails with `Impossible { event, fault }`, which prints like this:

| Fault | Message |
|-|-|
| `:wrong_stamp(found, expected, none)` | `bob#1 is stamped {bob: 2}, but should be {bob: 1}` |
| `:wrong_stamp(found, expected, send)` | `bob#2 receives from alice#1 and is stamped {bob: 2}, but should be {alice: 1, bob: 2}` |
| `:missing_send(send)` | `bob#2 receives from alice#1, which isn't in any log` |
| `:not_a_send(send)` | `bob#2 receives from alice#1, which isn't a send` |
| `:received_before_sent(send)` | `bob#2 receives from alice#3, which is stamped as after it` |

If either stamp has more than eight counters that aren't 0, the message shows just one that differs,
as in `hub#101 has 0 for node50, but should have 1`. That's the line's own if it differs, and
otherwise the first by name. Any others are counted, as in `; other counters that differ: 3`. The
fault still has both whole stamps.

One wrong stamp makes later events look wrong too, so each event is checked after its causes, and the
one that's named is where the damage began. For a lost line, that's the line which took its place.
If a clock went back, as after a restart without `resume`, it's the first line that it then wrote.

For a line under another process's name, it's that line, or the one that took its place in its own
log. If it was a send and the last line there, it may be named as the `:missing_send` of a receipt.
Such a *stray* can push a send out of place, which then looks as if its clock went back. The stray
shows by a counter that neither the line before it nor its own send explains. **With other damage
too, the untouched send may still be named,** since the logs can't always settle which is at fault.
That can happen if the counter seems to be explained, if an earlier line of that log looks wrong, if
its clock really did go back later, or if a receipt hasn't heard of the send that it names.

**If a receipt is named, look at its send too.** `fault.send()` gives it, whatever the fault, and is
none for a step or a send. The receipt may be intact, and the send lost or changed. If a crash loses
a send and a new one takes its number, the logs are just those that a wrong stamp on the receipt
would leave. They can't tell which of the two is at fault, so both are named. If the new send leads
to the same stamp, nothing shows that the old one was lost.

Checking takes time in proportion to the number of counters in the stamps, and each takes about 80
bytes. In bench/main.stet, a million events from 8 processes take under a second and 700 MB. After
that, comparing two events takes constant time, and a cut needs a binary search of each log.

## Partial logs
Real logs get rotated, copied early, filtered or lost. `PartialHistory.of` takes logs from which any
lines, or whole logs, may be missing. A line's *number* is then its own counter. It has *heard of*
each event up to its stamp's counter for that event's process, and so of itself too.

```stet
import me/vclock { PartialHistory, VectorClock }

fn main() {
  var alice = VectorClock("alice"), bob = VectorClock("bob"), carol = VectorClock("carol")
  request = alice.send()
  _ = bob.receive(request)
  reply = carol.receive(bob.send())

  // Bob's log was lost with his machine.
  history = PartialHistory.of([request, reply])
  for range in history.missing() { Console.print("{range}") }  // bob#1 to bob#2
  Console.print("{history.compare(request.id(), reply.id())}")  // before

  nearest = history.nearest_cuts(history.full_cut())
  Console.print("{nearest.before}")  // {alice: 1}
  Console.print("{nearest.after}")  // {alice: 1, bob: 2, carol: 1}
}
```

| Call | What it does |
|-|-|
| `PartialHistory.of(events)` | Checks the lines, and skips repeats. Keep each process's new lines in order, and join or interleave the logs in any way. |
| `history.skipped()` | Says how many lines were skipped as repeats, in all. |
| `history.missing()` | Lists the events that some line has heard of but that aren't logged, as the longest possible ranges, sorted by name and then number. An `EventRange { process, first, last }` includes both ends, and prints as `bob#3 to bob#5`, or `bob#3`. |
| `history.precedes(a, b)`, `compare(a, b)` | Order two logged lines, even if the chain between them is missing. They fail with `NoSuchEvent` for an event that isn't logged. |
| `history.nearest_cuts(cut)` | Returns `after`, which holds just what the lines inside the cut have heard of, and `before`, which holds just what's been heard of by the lines that have heard of nothing outside it. Either may stop at missing events. |
| `history.is_consistent(cut)` | Says whether the cut equals the cut after it. |
| `history.full_cut()` | Stops each log at its last line. **It needn't be consistent.** |
| `history.processes()`, `log(name)`, `event(id)` | Read back the processes that have lines, a log's lines, and a line by its number. |

**Copies may overlap, but each log's new lines must still come in order.** A line that was already
given is a repeat, and is skipped wherever and however often it comes again. All of the checks and
answers are about the lines that are kept. So bob#1, bob#3, bob#1 is accepted, but a bob#2 after
those is out of order. `History.of` skips nothing.

A repeat has to have the same kind and stamp as the first line with its process and number. One that
differs isn't a copy, and may be another event, as after a restart without `resume`. It's kept, so
it's rejected by the first rule below.

A cut still counts from each process's true start. It may stop a process at 0, or at any event that
a line inside the cut has heard of. Any other stopping point fails with `NoSuchEvent`.

Partial logs are rejected, with `Impossible`, exactly when, among the lines that are kept:
1. A line's number is 0, or isn't above that of the line before it in its log.
2. A line has heard of another logged line, but not of all that this one had heard of. Or two lines
   have heard of each other.
3. A receipt names itself, a number below 1, an event that it hasn't heard of, or a logged line that
   isn't a send.
4. A stamp isn't what the rule of vector clocks gives, though the event just before it (if any) and
   its send (if any) are both logged.
5. A line's counter for another process is the number of a logged line of that process that isn't a
   send. News only leaves a process in a send.

The fault is one of those above where that fits, though `:missing_send` is only for a number below
1. Otherwise it's one of these. For a receipt, each gives the send too, and prints it.

| Fault | Message |
|-|-|
| `:unnumbered(send)` | `bob#0 doesn't count itself in its stamp` |
| `:out_of_order(previous, send)` | `bob#2 is logged after bob#3, but its number isn't higher` |
| `:unheard_send(send)` | `carol#2 receives from bob#2, which it hasn't heard of` |
| `:heard_in_part(other, unheard, send)` | `carol#2 receives from bob#2 and has heard of bob#1, but not of its cause alice#1` |
| `:heard_of_each_other(other, send)` | `alice#2 has heard of bob#3, which has heard of it too` |
| `:heard_up_to_non_send(other, send)` | `alice#4 has heard of events up to bob#2, which isn't a send` |

The numbers are checked first. Then each line is checked after its causes, so that the one that's
named is where the damage began. The fifth rule only applies to logs that pass the other four, and
names a line that has heard of no other that breaks it.

**Missing lines set two limits.**
- Beside them, damage can go unnoticed or get a neighbour named. If the event before a line or its
  send is missing, nothing says what its stamp should be. A wrong one may be accepted, or may make
  the next line look wrong, or a line that has heard of it. A line whose own counter was raised just
  seems to follow a gap.
- The cut before doesn't guess. The whole logs might allow more of the missing events in it.

In bench/partial.stet, a million events from 8 processes with every tenth line removed are checked
in about a second. In bench/repeats.stet, so are 500,000 events that are all given twice. Finding or
comparing lines needs a binary search, and a range costs the same however long it is.

**With many processes, some logs are slow to load.** Lines are checked in order of how much they've
heard of, and one beside a gap builds on the check of the last such line, if it has heard of all
that came before that one. So in bench/wide.stet, 10,000 lines from 1,000 processes take under two
seconds, in any order, without a coordinator's log, without a server's, or as the sends of a ring.
Otherwise a line beside a gap may be compared with a line of each other log, which costs the square
of the number of processes. At that size, these are slow:
- The clients of two servers whose logs are both lost, which take half a minute.
- The clients of a lost server that log a step while they wait for its reply, which take a minute.

A rejection can take as long as a load.

## How names are printed
Any text is a name. In an id, a stamp, a cut or a failure, a name is bare if it isn't empty and has
only ASCII letters, ASCII digits and `_ - . : / @`. Any other is put in double quotes, as in
`"bob "#1` or `{a: 1, "b c": 2}`. Inside them, `"` and `\` get a backslash before them, and U+0000
to U+001F, U+007F to U+009F, U+2028 and U+2029 are written like `\u000a`. Every other character is
as it is, even one that's invisible or looks like another.

Counters are sorted by the names themselves. JSON, and the names that your code gets back, are never
quoted in this way.

## What's proved
These hold on any input, unless memory runs out. They're about the lines that you give. If damage,
a crash or a bad restart leaves logs that are still accepted, the answers fit those lines, and may
not fit what really happened.

**Order and cuts in whole logs (`History`)**
- One event precedes another exactly when a chain of local steps and messages links them. Comparing
  their stamps alone gives the same order, and in accepted logs no event is its own cause.
- A cut is called consistent exactly when it includes no receipt without its send.
- Both nearest cuts are consistent. Every consistent cut inside the proposed one is inside `before`,
  and every one that contains it contains `after`.
- A question is refused exactly when its events, or its cut, aren't in the logs. The refusal names
  the first of the two events that's missing, or a stopping point that's past the end of its log.

**Clocks**
- Each event raises a clock's own counter by one, and raises the others just as far as its message
  says.
- A message is refused exactly when it isn't a stamped send, or has heard of events that the
  receiver hasn't had. The refusal says which, names the send and the receipt, and changes nothing.
- The clocks never refuse each other's messages, and the logs that they write are accepted. That's
  for any processes, any lost, late or repeated messages, any restarts, and any interleaving of the
  logs. It supposes that each process has its own name, logs every event, and resumes from its last
  one.

**Checking whole logs (`History.of`)**
- Logs are accepted exactly when every receipt names a logged send that hadn't heard of it, and
  every stamp is the one that the rule of vector clocks gives. No event is lost or moved within its
  log, and `history.processes` lists each process that has an event just once, and no other.
- If they're rejected, the event that's named breaks one of those, and what its fault says is true.
  If it's a receipt, the fault gives the send that it names, and otherwise it gives none.
- That event didn't inherit its damage: every event that could have influenced it obeys the rule.
  There are two exceptions:
  - Logs whose messages form a cycle have no first event. A line that contradicts itself may then be
    named, or if there's none, any event that breaks the rule. A line that looks like a stray may be
    named instead, if each line that contradicts itself comes after a wrong one in its log. In a
    cycle, a receipt of a send that's past the end of its log counts as after all of that log.
  - A receipt may look wrong because its sender's clock later went back to the send's number or
    below. A line of the sender's log that contradicts itself may then be named.

  A line contradicts itself if its own counter isn't its place in its log, or if it's a receipt of
  itself or of a send that it hasn't heard of.
- A receipt is never named if it's right for the line before it and for a logged send, wherever that
  send is in its log. So a bad restart doesn't get the receiver of a logged message blamed.
- Lose, repeat, move or change any lines of accepted logs, without forging one. If they're then
  rejected, the rejection points to the damage, cycle or not. It names one of these:
  - A line that's changed or out of place, with none out of place before it in its log.
  - An intact receipt, along with a send whose kind was changed or that was lost from the end of its
    log.
- A forged line has the right own counter, but is made up or has both a new kind and a new stamp. It
  can pass for real. Even then, an intact line is only named if its fault gives a send that was lost
  or changed, or if the line just before it has a new stamp that still obeys the rule.
- If the only damage is that one line is under another process's name, anywhere in that log, the
  logs are rejected. The event that's named is in the place where that line now is, or the place
  that it came from, or else it's a receipt whose missing send is the place that it came from.
- If crashes only lost the ends of logs, and each process carried on from its last logged line, the
  fault of any rejection by `History.of` or `PartialHistory.of` gives the id of a lost send. That's
  for any number of crashes, whether the messages arrived before them or after.

**Partial logs (`PartialHistory`)**
- A line is skipped exactly when it's a later copy of the first line with its process and number,
  with the same kind and stamp. `skipped` counts just those. No other line is lost or moved within
  its log, and a line is found by its number exactly when it's logged.
- In accepted logs, each line that was given reads back with its own kind and stamp. But two events
  that left the same line are taken for one, as can happen after a restart without `resume`.
- They're accepted exactly when the lines that are kept break none of the five rules above. Beside
  missing lines, those rules let through some stamps that no run could have.
- Give any lines of accepted logs again, anywhere after the first time and as often as you like.
  They're still accepted, and no answer changes but `skipped`, which rises by the number added.
- If they're rejected, the line that's named breaks a rule, and what its fault says is true. If it's
  a receipt, the fault gives its send. If the numbers are in order, a line is never named when the
  event just before it and its send are logged, and it's what a working clock would write next.
- The fifth rule is only reported if the other four hold, and of a line that has heard of no other
  that breaks it.
- If a line is said to precede one of another process, that has heard of a send or a missing event
  of the first one's process, at or after the first line.
- `missing` lists just the events that were heard of and aren't logged. Its ranges are sorted, none
  is empty, and no two could be joined.
- Two lines compare as their stamps do. The full cut, both nearest cuts, whether a cut is
  consistent, and which questions are refused are just as [Partial logs](#partial-logs) describes.
- Neither nearest cut includes a logged receipt without its send, and no cut that's called
  consistent is nearer.
- Remove any lines from logs that `History.of` accepts, and the rest are accepted. Any two of them
  compare as they did. A cut that's given as nearest, or called consistent, is consistent in the
  whole logs. The cut after is the same as theirs, and the cut before lacks only missing events.

**Printing**
- Whatever the names are, an id, a range, a stamp, a cut and each of the package's three failures
  print as one line, with no control character.
- Two different ids, or two different stamps or cuts, never print as the same text. They may still
  look alike, since a name can have characters that are invisible or that reorder the line.
- When either loader reports a wrong stamp, the two stamps that it gives differ in some counter.

**Panics and endless loops**
- No log, message or question can cause a panic, and nor can reading an event from any bytes,
  writing one, or printing a failure. Every call ends, even if the messages form a cycle. A negative
  count that your own code puts in a cut or a stamp does panic.
- `stet add` still reports 1 call of `panic` and 2 loops that may not terminate, since it doesn't
  use the proofs. The loops are the two checks of logs, which are proved to end. The panic is for a
  clock whose own counter would pass the largest Int. A clock starts at 2^56 at most and only counts
  by one, so no input can bring that about.

The laws that span several calls are in proved.stet, removal.stet and repetition.stet, and
crashes.stet plays the runs that lose lines. blame.stet, damage.stet and renaming.stet define the
right event to name, partial_rules.stet the rules of partial logs, and repeats.stet the lines that
are kept. reading.stet defines how printed text reads back.

## What's only tested
- That an event reads back from JSON as it was written, and the form of that JSON. What's proved is
  that a stamp gives the writer all of its counts, and takes all of the reader's. The proofs about
  clocks and logs are about the events themselves.
- The wording of what's printed, including that a receipt's send is in it. Just which names are
  quoted and how, which is tried for every character. The order of printed counters, and of
  `history.processes`.
- That a message about a wide stamp shows the right counter, with what it is and what it should be.
- Generated runs, with restarts, also check the order and the cuts against a model that never looks
  at a stamp, and check which event is named after one or two faults.
- That after bad restarts, the line that's named is the first that a clock wrote once it went back.
- That after crashes, the receipt that's named really got the lost message. What's proved is that a
  lost send had the id that the fault gives.
- That in partial logs the line that's named is where the damage began. Generated runs change one
  stamp or kind among missing lines, or two stamps with none missing.
- That repeats don't change which fault is given for logs that are rejected.
- That a million events with lines missing take under ten seconds, in test/million.sh, and so do
  500,000 that are given twice, in test/repeats.sh.
- That the three shapes of bench/wide.stet take under ten seconds, each in four orders.

## What's checked at run time
- That a clock's own counter doesn't overflow.
- That a count which your code passes isn't negative, unless your own build proves it.
