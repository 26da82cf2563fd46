# Reviews

## 2027-01-06, at 3e6d8b8
I found one bug, which is about speed. I found no panic, and no wrong answer outside the gaps below.

### Bug: 10,000 lines of filtered logs take two minutes to load
- **Input.** 1,000 clocks, n0 to n999, pass a token round a ring ten times. Each in turn receives
  the last send and then sends, and n0 begins with just a send. Keep only the 10,000 sends, as a log
  of outgoing messages would, and give them to `PartialHistory.of`.
- **Right answer.** They're accepted in a few seconds. All 19,999 lines of the run take 1.1 s. The
  same 10,000 sends, equal by `==`, take 1.9 s if each stamp lists the ring's previous process first.
- **What it did.** It accepted them after 122 s. Three laps take 0.5 s with 250 processes, 4.6 s with
  500 and 33 s with 1,000.

README.md does warn that a line beside a gap can cost the square of the number of processes. I count
it even so, since these are undamaged lines from the package's own clocks, and seconds would do.

### Known gaps, for the owner to decide
README.md or NOTES.md allows each of these, but each could mislead someone. I ran them all.

1. **A restart without `resume` can pass for a repeat.** bob sends, receives alice#1, restarts with a
   new clock, and sends to carol. Both of his sends are stamped {bob: 1}. `PartialHistory.of` skips
   the second, and calls alice#1 and carol#1 concurrent, though a chain through bob links them. The
   only sign is that `skipped` is 1. `History.of` rejects the same lines.
2. **Partial logs that no run could leave may be accepted.** bob#2 is a step stamped {bob: 2}, and
   alice#1 receives bob#1 but is stamped {alice: 1, bob: 2}. No missing line could explain that, yet
   they're accepted, and bob#2 is called before alice#1. SPEC.md says that impossible stamps are
   rejected.
3. **After a crash that loses a send, the order can be wrong.** alice steps and sends, bob receives
   that, and alice loses both lines and takes a new step. `PartialHistory.of` lists alice#2 as
   missing, and calls the new alice#1 before bob#1. `History.of` rejects that, but both give the
   wrong order if a new send has the lost one's stamp.
4. **Beside a gap, a rejection may not mention the damaged line.** The sends bob#2 and bob#3 had both
   heard of carol#1, bob#1 is missing, and bob#2 loses its counter for carol. The message is
   `bob#3 is stamped {bob: 3, carol: 1}, but should be {bob: 3}`.
5. **One forged message can cut two sound processes off.** bob accepts a send stamped
   {alice: 1000000, carol: 1}. From then on alice refuses his messages, until she has had that many
   events, and the refusals name his sends and not carol's.

The open question in NOTES.md still stands. Two different lines with one number are rejected, where
TICKET.md's words would skip the second.

### What I tried
All of it went through a separate project that added the package with `stet add`.
- 10,000 random runs, each given whole and then with lines removed and repeated, in random
  interleavings. The order, the cuts, the refusals, `missing` and `skipped` all matched a model that
  follows the messages. The repeats had their counters shuffled, and a zero added.
- About 600,000 runs with one to four changed counters or kinds, with and without gaps. I grouped the
  rejections that named an intact line, and read the smallest of each group. All were exceptions
  that NOTES.md gives.
- 50 odd JSON lines: huge, fractional and negative counts, repeated keys, extra fields that are deep
  or 20 MB long or look like an event, bad UTF-8, lines cut short or run together, and odd names.
- Numbers at both ends of Int, a chain of a million events, one line given a million times, 300,000
  processes, and a repeated stamp with 200,000 counters. None took much over a second.

## 2027-01-06, second review, at 0c282f1
The code hasn't changed since the review above, so its bug and gaps still stand. I found two more
bugs: another slow load, and a rejection that blames the wrong line. I found no panic.

### Bug 1: if a coordinator's log is lost, 10,000 lines take two minutes to load
- **Input.** n0 coordinates 999 workers for five rounds. In each, every worker sends to n0, n0
  receives them all and sends once, and every worker receives that. Leave out n0's log, and give
  the workers' 9,990 lines to `PartialHistory.of`.
- **Right answer.** They're accepted in seconds. They're undamaged, a lost log is README.md's own
  example of partial logs, and all 14,990 lines of the run take 1.0 s.
- **What it did.** It accepted them after 129 s. It takes 1.6 s with 250 processes, and 13 s with 500.
- **A plain server does it too.** 999 clients take turns to send n0 a request and receive its reply,
  5,000 times in all. The 20,000 lines take 1.2 s, and the clients' 10,000 alone take 98 s.

This falls under the same warning in README.md as the ring above, but needs its own test. No log is
filtered here, and listing the counters in another order didn't help: with 500 processes, sorted,
reversed and shuffled stamps took 13 s, 13 s and 20 s.

### Bug 2: a line under the wrong process's name gets an untouched line blamed
- **Input.** alice sends to bob, who then sends to carol. Carol's one line is given first, with
  `alice` as its process by mistake. Nothing else is changed. Give these to `History.of`:

      {"process":"alice","kind":{"receive":{"process":"bob","number":2}},"stamp":{"alice":1,"bob":2,"carol":1}}
      {"process":"alice","kind":"send","stamp":{"alice":1}}
      {"process":"bob","kind":{"receive":{"process":"alice","number":1}},"stamp":{"alice":1,"bob":1}}
      {"process":"bob","kind":"send","stamp":{"alice":1,"bob":2}}

- **Right answer.** The first line is named, as in
  `alice#1 receives from bob#2, which is stamped as after it`. Rule 4 in NOTES.md forbids naming a
  line that only inherited the damage, and neither of its exceptions fits. The second line isn't a
  receipt, and the line before it doesn't obey the rule.
- **What it did.** `alice#2 is stamped {alice: 1}, but should be {alice: 2, bob: 2, carol: 1}`. That
  names alice's true send, asks it to have heard of its own effects, and doesn't mention the bad line.

It's rare, and the logs are still rejected. Of 20,000 small runs with one line put under another
process's name, 23 got a rejection that didn't mention it. What README.md and NOTES.md say about
cycles allows this answer, so that and rule 4 disagree.

### More gaps, for the owner to decide
I ran each of these.

6. **A crash and a rotated log together can hide the lost send.** bob receives alice#1 and steps.
   alice loses that send in a crash, and her new alice#1 receives carol#1. bob#1 is rotated away.
   `PartialHistory.of` says `bob#2 has heard of alice#1, but not of its cause carol#1`, which blames
   a sound step and gives no send. Rule 9 only covers crashes with no other loss. In 275 of 60,000
   runs with crashes and a fifth of the lines removed, the line named hadn't received a lost send.
7. **In partial logs, a raised own counter invents missing events.** Change bob#2's counter to 200.
   If it's his last line, the logs are accepted, and `missing` gives `bob#2 to bob#199`. If bob#3
   follows, that intact line is the offender, though the message names both.
8. **Two names can become one in JSON.** Python writes names with undecodable bytes like
   `"caf\udce9"` and `"caf\udce8"`, and both read as `caf` and U+FFFD. Given one step from each,
   `PartialHistory.of` accepts them and skips the second as a repeat. `History.of` rejects them.
9. **With 100 processes, an uncaught rejection loses its reason.** A hub hears from node0 to node99,
   and its next step loses the counter for node50. The message has both whole stamps, in 2,224 bytes,
   and doesn't say where they differ. If it leaves `main`, as in README.md's examples, Stet cuts it
   at about 1,000 bytes, before `but should be`. The event is still named.

### What I tried
All but the demo and the benchmarks went through a separate project that added the package.
- 60,000 runs in which clocks may go back to any earlier line, and 60,000 with crashes that lose the
  ends of logs. `History.of` always named the first line after a clock went back. After crashes,
  each rejection by either loader named a receipt that really got a lost message.
- 160,000 runs with one damaged line, through both loaders: another process's name, an unknown name,
  a raised or lowered own counter, another send, a renamed counter, an empty stamp, or another
  line's stamp. Every rejection mentioned that line, apart from the 23 under bug 2.
- Gossip, a server with random clients and with clients in turn, a coordinator, and all-to-all, with
  100 to 1,000 processes. Each was loaded whole, without every tenth line, without its first half,
  and without n0's log. Only a lost server or coordinator was slow.
- 500,000 rounds of `log`, `event`, `compare` and `nearest_cuts` on a million events took 1.4 s.
  Repeats whose numbers are multiples of 2^16, 2^32 or 2^43 took under a second, and a clock that
  resumed from a stamp with 200,000 zeros wasn't slowed.
- 12 malformed kinds in JSON, which were all refused.
- README.md's two examples print what it says, the demo runs, and the benchmarks take about the time
  and memory that it gives.
