# vclock
This package helps you debug a distributed program that has separate logs and no shared time. Each
process stamps its events with a vector clock. From the logs, you can then tell which events could
have influenced which, and find consistent snapshots of the whole system, which are called *cuts*.

There are two loaders. `History.of` takes *whole logs*, which have every line from the start.
`PartialHistory.of` takes *partial logs*, in which lines may be missing or repeated. Both check the
stamps, and both answer the same questions. Read [Limits](#limits) before you trust damaged logs.

## An example
Add the package to your project with `stet add PATH/TO/THIS/FOLDER me/vclock`.

```stet
import json
import me/vclock { Cut, Event, EventId, History, PartialHistory, VectorClock }

fn main() {
  // Each process has its own clock, and logs every event that the clock returns.
  var alice = VectorClock("alice"), bob = VectorClock("bob")
  sent = json.encode(alice.send())  // This line goes with the message too.
  idle = json.encode(bob.step())
  received = json.encode(bob.receive(json.decode<Event>(sent)))
  lines = [sent, idle, received]
  for line in lines { Console.print(line) }

  // Later, join the logs and load them. This fails if a stamp is impossible, and names the event.
  events = lines.map(line => json.decode<Event>(line))
  history = History.of(events)
  for id in [EventId("bob", 1), EventId("bob", 2)] {
    Console.print("alice#1 and {id}: {history.compare(EventId("alice", 1), id)}")
  }

  // This cut has bob's receipt, but not alice's send.
  nearest = history.nearest_cuts(Cut.of([("alice", 0), ("bob", 2)]))
  Console.print("cut before: {nearest.before}, cut after: {nearest.after}")

  // If alice's log is lost, load what's left as partial logs.
  for range in PartialHistory.of(events[1..]).missing() { Console.print("missing: {range}") }
}
```

It prints this:

```text
{"process":"alice","kind":"send","stamp":{"alice":1}}
{"process":"bob","kind":"local","stamp":{"bob":1}}
{"process":"bob","kind":{"receive":{"process":"alice","number":1}},"stamp":{"bob":2,"alice":1}}
alice#1 and bob#1: concurrent
alice#1 and bob#2: before
cut before: {bob: 1}, cut after: {alice: 1, bob: 2}
missing: alice#1
```

demo/main.stet is a longer example, which `stet run demo/main.stet` runs.

## Stamping
Any text can name a process, and new ones can appear at any time. A message may be lost, delayed,
delivered twice, or sent to several processes, including its sender. By the *rule of vector clocks*,
an event counts itself, and knows just what its process knew before and what its message told it.

| Call | What it does |
|-|-|
| `VectorClock(name)` | Starts a clock. No two processes may have the same name. |
| `clock.step()`, `clock.send()` | Stamp a local event or a send. Log a send before its message leaves. |
| `clock.receive(sent)` | Stamps a receipt. It fails with `Impossible` if `sent` isn't a send, or has heard of events that this clock hasn't had. |
| `VectorClock.resume(last)` | Carries on after a restart, from the last event in the log. |
| `stamp.compare(other)` | Returns `:before`, `:after`, `:same` or `:concurrent`, with no need for the logs. |

A line of JSON may have other fields of your own, which are skipped.

## Asking the logs
Keep each process's lines in order, and join or interleave the logs in any way. An `EventId` is a
process and a number, counted from 1, and prints as `bob#2`. A `Cut` says how many events it
includes from each process's start, and **a process that it leaves out has none**. Stamps and cuts
are one type, with `of`, `zero`, `get`, `set`, `merge`, `is_within` and `compare`. An event's stamp
is the cut that holds it and all that could have influenced it.

| Call | What it does |
|-|-|
| `history.precedes(a, b)` | Says whether a chain of local steps and messages leads from `a` to `b`. |
| `history.compare(a, b)` | Returns `:before`, `:after`, `:same` or `:concurrent`. |
| `history.is_consistent(cut)` | Says whether the cut includes the send of each of its receipts. |
| `history.nearest_cuts(cut)` | Returns `before`, the largest consistent cut inside it, and `after`, the smallest that contains it. |
| `history.full_cut()` | Stops each log at its last line. Use `set` on it to stop some logs earlier. |
| `history.processes()`, `log(name)`, `event(id)` | Read the logs back. |

Comparing an event that isn't logged, or asking about a cut past the end of a whole log, fails with
`NoSuchEvent`.

## Partial logs
Real logs get rotated, copied early, filtered or lost. In partial logs, a line's number is its own
counter. It has *heard of* each event up to its stamp's counter for that event's process, and so of
itself too. It's *beside a gap* if the event just before it is missing, or its send is.

- Two lines compare even if the chain between them is missing. `history.missing()` lists the events
  that were heard of but aren't logged, as ranges such as `bob#3 to bob#5`.
- Copies of a log may overlap, so long as its new lines come in order. A *repeat* has the same kind
  and stamp as the first line with its process and number. It's skipped, and `history.skipped()`
  counts it. Every check and answer is about the lines that are kept. `History.of` skips nothing.
- A cut may stop a process at 0, or at any event that a line inside the cut has heard of. Any other
  stopping point fails with `NoSuchEvent`.
- The cut after holds just what the lines inside the cut have heard of, and a cut is consistent if
  it equals that. The cut before holds just what's been heard of by the lines that have heard of
  nothing outside the cut. Either may stop at missing events, and **the full cut needn't be
  consistent**.

Partial logs are rejected exactly when a kept line breaks one of five rules:
1. Its number is at least 1, and above that of the line before it in its log.
2. If it has heard of another logged line, it has heard of all that this one had, and this one
   hasn't heard of it.
3. If it's a receipt, it has heard of the event that it names, which isn't itself, a number below 1,
   or a logged line that isn't a send.
4. Unless it's beside a gap, its stamp is what the rule of vector clocks gives.
5. Its counter for another process isn't the number of a logged line of that process that isn't a
   send. News only leaves a process in a send.

## Rejections
Either loader fails with `Impossible { event, fault }`, which prints as one line, such as
`bob#1 is stamped {bob: 2}, but should be {bob: 1}`. One wrong stamp makes later events look wrong
too, so the loaders look for where the damage began. For a line that's lost from whole logs, that's
the line which took its place. If a clock went back, as after a restart without `resume`, it's the
first line that it then wrote. NOTES.md lists each fault, and the finer rules of which line is
named.

**If a receipt is named, look at its send too,** which `fault.send()` gives. The receipt may be
intact, and the send lost or changed. The logs can't always tell which, so both are named.

## Limits
**Logs that are accepted can still mislead you.** The answers fit the lines that you give, and those
may not fit what really happened.
- If a crash loses a send that was received, the order can be wrong. Neither loader notices a new
  send with the lost one's stamp, and partial logs may take the lost send for a missing line.
- After a restart without `resume`, two events can leave the same line. Partial logs take them for
  one, and can then call linked events concurrent. The only sign is the count of skipped lines.
- In JSON, half a surrogate pair reads as U+FFFD, so two names can become one. To refuse such a
  line, call `json.has_lone_surrogate(line)` before you decode it.
- A clock believes what a message says of other processes. So one forged counter for alice, once bob
  has accepted it, makes alice refuse his messages until she has had that many events. Her refusals
  name his sends, and not the forger's.

**Missing lines hide things.**
- Beside a gap, nothing says what a stamp should be. A wrong one may be accepted, even if no run
  could have it. Or it may get the next line named, or one that has heard of it, and go unmentioned.
- A line whose own counter was raised just seems to follow a gap, so it invents missing events.
- If a crash lost a send and its receipt is missing too, an intact line may be named with no send.
- The cut before doesn't guess. The whole logs might allow more of the missing events in it.

**A rejection can name an intact line of whole logs too.** That can happen after a *forged* line,
which has the right own counter, but is made up or has both a new kind and a new stamp. It can also
happen if a line is under another process's name and there's other damage. NOTES.md says just when.

**Some partial logs of many processes are slow to load.** Whole logs take time in proportion to the
number of counters in their stamps, and each counter takes about 80 bytes. So a million events from
8 processes take about a second and 700 MB, and partial logs of that size take one or two seconds.
After that, comparing two events or finding a cut needs at most a binary search of each log. But a
line beside a gap can cost the square of the number of processes, and a rejection can take as long
as a load. With 1,000 processes and 10,000 lines:
- It takes about two seconds without a coordinator's log, without a server's, or as a ring's sends.
- It takes half a minute for the clients of two servers whose logs are both lost.
- It takes a minute for the clients of a lost server that log a step while they wait for its reply.

## What's proved
These hold on any input, unless memory runs out. They're about the lines that you give.

**Clocks**
- Each event follows the rule of vector clocks. A message is refused exactly when it isn't a stamped
  send, or has heard of events that the receiver hasn't had. The refusal says which, names the send
  and the receipt, and changes nothing.
- Clocks never refuse each other's messages, and their logs are accepted, however they're
  interleaved. That supposes that each process has its own name, logs every event, and resumes from
  its last one.

**Whole logs**
- They're accepted exactly when every receipt names a logged send that hadn't heard of it, and every
  stamp follows the rule. No event is lost or moved within its log, and each process is listed once.
- One event precedes another exactly when a chain of local steps and messages links them. Their
  stamps alone give the same order, and no event is its own cause.
- A cut is called consistent exactly when it includes no receipt without its send. Both nearest cuts
  are consistent, and no consistent cut is nearer.
- A question is refused exactly when its events or its cut aren't in the logs, and the refusal names
  an event that's missing.

**Partial logs**
- Just the repeats are skipped and counted, and no other line is lost or moved within its log. If
  the logs are accepted, each line that was given reads back, and adding repeats changes only the
  count.
- They're accepted exactly when the kept lines obey the five rules.
- Two lines compare as their stamps do. If one precedes a line of another process, that has heard of
  a send or a missing event of the first one's process, at or after it.
- The cuts, what's missing, and which questions are refused are as [Partial logs](#partial-logs)
  says. The ranges are sorted, and as long as they can be. Neither nearest cut includes a logged
  receipt without its send, and no cut that's called consistent is nearer.
- Remove any lines from whole logs that are accepted, and the rest are accepted, and compare as they
  did. A cut that's given as nearest, or called consistent, is consistent in the whole logs. The cut
  after is the same as theirs, and the cut before lacks only missing events.

**Rejections**
- The line that's named breaks a rule, and what its fault says is true. The fault gives a receipt's
  send, and the two stamps of a wrong-stamp fault really differ.
- In whole logs, every event that could have influenced that line obeys the rule, apart from the
  cases of a cycle and of a clock that went back, which NOTES.md gives. A receipt is never named if
  it's right for the line before it and for a logged send.
- If whole logs were accepted before they were damaged, a rejection names a line that's changed or
  out of place, or a receipt whose send was changed or lost. If lines were forged, it may also name
  the line after one whose new stamp still obeys the rule.
- If the only damage to whole logs is one line under another process's name, they're rejected, and
  the place where it now is or the place that it came from is named, perhaps as a missing send.
- If crashes only lost the ends of logs, and each process carried on from its last logged line, any
  rejection by either loader gives the id of a lost send.
- In partial logs whose numbers are in order, a line that isn't beside a gap is never named if it's
  what a working clock would write. The fifth rule is only reported if the other four hold, and of a
  line that has heard of no other that breaks it.

**Printing, panics and endless loops**
- Whatever the names are, an id, a range, a stamp, a cut or a failure prints as one line with no
  control character. Two different ids, stamps or cuts never print as the same text, though a name
  with invisible characters can make them look alike.
- No log, message or question can cause a panic, and nor can reading an event from any bytes,
  writing one, or printing a failure. Every call ends, even if the messages form a cycle.

`stet add` doesn't use the proofs, so it still reports 1 call of `panic` and 2 loops that may not
terminate. The loops are proved to end, and no input can reach the panic.

## What's only tested
- It's only tested that an event reads back from JSON as it was written, and what that JSON looks
  like. The proofs about clocks and logs are about the events themselves.
- The wording of messages is only tested. That includes which names are quoted, which counter of a
  wide stamp is shown, and that a receipt's send is printed. So is the order of printed counters and
  of `history.processes()`.
- Generated runs test just which line of whole logs is named after one or two faults, and after a
  bad restart. They also test that after a crash, the receipt that's named really got the lost
  message.
- For partial logs, they also test that the line that's named is where the damage began, and that
  repeats don't change which fault is given.
- Generated runs check the order and the cuts again, against a model that never looks at a stamp.
- Scripts in test/ run the example above. They also allow ten seconds for a million events with
  lines missing, for 500,000 that are given twice, and for each quick shape of 1,000 processes.

## What's checked at run time
The package panics if your own code puts a negative count in a stamp or a cut, or if a clock's own
counter would pass the largest Int. A clock starts at 2^56 at most, and only counts by one.

To change the package, start with AGENTS.md, which says where everything is.
