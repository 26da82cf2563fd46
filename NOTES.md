# Notes

## Rules that must always hold
1. I'm told that one event precedes another exactly when a chain of local steps and messages links
   them. In partial logs, that chain may be missing.
2. A cut that I'm given, or told is consistent, never includes a receipt without its send. The one
   exception is the full cut of partial logs.
3. No consistent cut is nearer to the one that I proposed than the two that I'm given. In partial
   logs, the whole logs might allow more missing events in the cut before, and it doesn't guess.
4. Logs whose stamps are impossible are rejected, and the rejection points to the damage, not to a
   line that only inherited it.
   - A rejection that names a receipt also names its send, and doesn't guess which is at fault. The
     receipt may be intact if that send was lost, changed or replaced.
   - If the only damage is that crashes lost the ends of logs, and each process carried on from its
     last logged line, any rejection names a send that was lost.
   - If the only damage to whole logs is one line under another process's name, a rejection names
     the place where that line now is, or the place that it came from. A receipt's missing send
     counts as naming that place. With other damage too, the send that the line pushed out of place
     may be named, where the logs can't settle which is at fault.
   - An intact line may be named if the line just before it has a new stamp that still obeys the
     rule. That can't happen unless some line was forged, with a new kind, a new stamp and the
     right own counter.
   - In partial logs, damage beside missing lines can also go unnoticed, or get a neighbour named.
5. Partial logs are rejected exactly when a kept line breaks one of the five rules in README.md.
6. Logs that this package's clocks wrote are accepted, however their messages were delayed or lost,
   and however often their processes were resumed.
7. Remove any lines from logs that `History.of` accepts, and the rest are accepted as partial logs.
   Any two of them compare as they did. A cut that I'm given as nearest, or told is consistent, is
   consistent in the whole logs too. The cut after is the same as theirs, and the cut before differs
   from theirs only in missing events.
8. Take partial logs that are accepted, and give any of their lines again, anywhere after the first
   time and as often as you like. They're still accepted, and no answer changes but the count of
   skipped lines, which rises by just the number of lines added.
9. A clock never forgets what it has heard, and a message that it refuses changes nothing.
10. No damaged log, forged message or question makes the package panic or hang.
11. What's printed doesn't mislead me. Whatever the names are, a failure is one line with no control
    character, and two different ids, or two different stamps, never print alike. A message about a
    wrong stamp always shows a counter that's really wrong, with what it is and what it should be.

## Other rules
- `History.of` rejects a log with a missing start or a gap, and a receipt whose send isn't logged.
  A log may stop early if nothing that it leaves out was received.
- Process names are compared byte for byte. The empty text is a name too.
- A process with no events needs no log, and a cut may give it 0.
- An event is one step, one send or one receipt. To forward a message, receive it and then send.
- If the logs have several unrelated faults, only one is reported, and which may depend on the order
  of the logs.
- If messages form a cycle, `History.of` names a line that contradicts itself ahead of any other in
  or after the cycle. That's a line whose own counter isn't its place in its log, or a receipt that
  names itself or a send that its stamp hasn't heard of. But it passes over a send that a line under
  the wrong name pushed out of place, and names that line if no other log contradicts itself.
- A repeat may list its counters in any order.
- Of two kept lines that are out of order, the later in the log is the offender, and both are named.
- In partial logs, a receipt of a number below 1 is told that its send isn't in any log, and a
  receipt of itself that it isn't a send.
- If a receipt looks wrong, but its sender's clock later went back to the send's number or below,
  the sender's log is blamed. That's so even if the receipt is damaged too. A send that a line under
  the wrong name pushed out of place isn't a clock going back.
- If a send was changed to a step, a receipt of it is named. `History.of` also names one if the send
  was lost from the end of its log. In partial logs that hold none of its receipts, a line that has
  heard of events up to it is named.
- If several of a line's counters break the fifth rule, the fault gives the first by name.
- If a cut of partial logs has several stopping points that aren't allowed, only one is named.
- After a crash, a clock refuses a message that has heard of more of its events than its log has
  left. That refusal names the message's own send, which needn't be one that was lost.
- Damage that leaves the logs possible isn't noticed, such as a step that was changed to a send.
- If a name is listed twice in `Cut.of` or `Stamp.of`, its last count is used. In JSON that's
  refused.
- In JSON, a count may be written as `1.0`, and half a surrogate pair in a name reads as U+FFFD.
- A negative count is refused in JSON. In code it's the caller's mistake, and panics.
- `resume` fails with `CannotResume` unless the event's own counter is from 1 to 2^56.
