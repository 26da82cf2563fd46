# Reviews

## 2027-01-06, at 3e6d8b8
I found one bug, which is about speed. I found no panic, and no wrong answer outside the gaps below.

### Bug: 10,000 lines of filtered logs take two minutes to load
- **Input.** 1,000 clocks, n0 to n999, pass a token round a ring ten times. Each in turn receives
  the last send and then sends, and n0 begins with just a send. Keep only the 10,000 sends, as a log
  of outgoing messages would, and give them to `PartialHistory.of`.
- **Right answer.** They're accepted in a few seconds. All 19,999 lines of the run take 1.1 s. The
  same 10,000 sends, equal by `==`, take 1.9 s if each stamp lists the ring's previous process first.
- **What it did.** It accepted them after 122 s. Three laps take 0.5 s with 250 processes, 4.6 s with
  500 and 33 s with 1,000.

README.md does warn that a line beside a gap can cost the square of the number of processes. I count
it even so, since these are undamaged lines from the package's own clocks, and seconds would do.

### Known gaps, for the owner to decide
README.md or NOTES.md allows each of these, but each could mislead someone. I ran them all.

1. **A restart without `resume` can pass for a repeat.** bob sends, receives alice#1, restarts with a
   new clock, and sends to carol. Both of his sends are stamped {bob: 1}. `PartialHistory.of` skips
   the second, and calls alice#1 and carol#1 concurrent, though a chain through bob links them. The
   only sign is that `skipped` is 1. `History.of` rejects the same lines.
2. **Partial logs that no run could leave may be accepted.** bob#2 is a step stamped {bob: 2}, and
   alice#1 receives bob#1 but is stamped {alice: 1, bob: 2}. No missing line could explain that, yet
   they're accepted, and bob#2 is called before alice#1. SPEC.md says that impossible stamps are
   rejected.
3. **After a crash that loses a send, the order can be wrong.** alice steps and sends, bob receives
   that, and alice loses both lines and takes a new step. `PartialHistory.of` lists alice#2 as
   missing, and calls the new alice#1 before bob#1. `History.of` rejects that, but both give the
   wrong order if a new send has the lost one's stamp.
4. **Beside a gap, a rejection may not mention the damaged line.** The sends bob#2 and bob#3 had both
   heard of carol#1, bob#1 is missing, and bob#2 loses its counter for carol. The message is
   `bob#3 is stamped {bob: 3, carol: 1}, but should be {bob: 3}`.
5. **One forged message can cut two sound processes off.** bob accepts a send stamped
   {alice: 1000000, carol: 1}. From then on alice refuses his messages, until she has had that many
   events, and the refusals name his sends and not carol's.

The open question in NOTES.md still stands. Two different lines with one number are rejected, where
TICKET.md's words would skip the second.

### What I tried
All of it went through a separate project that added the package with `stet add`.
- 10,000 random runs, each given whole and then with lines removed and repeated, in random
  interleavings. The order, the cuts, the refusals, `missing` and `skipped` all matched a model that
  follows the messages. The repeats had their counters shuffled, and a zero added.
- About 600,000 runs with one to four changed counters or kinds, with and without gaps. I grouped the
  rejections that named an intact line, and read the smallest of each group. All were exceptions
  that NOTES.md gives.
- 50 odd JSON lines: huge, fractional and negative counts, repeated keys, extra fields that are deep
  or 20 MB long or look like an event, bad UTF-8, lines cut short or run together, and odd names.
- Numbers at both ends of Int, a chain of a million events, one line given a million times, 300,000
  processes, and a repeated stamp with 200,000 counters. None took much over a second.
