# Notes

## Rules that must always hold
1. I'm told that one event precedes another exactly when a chain of local steps and messages links
   them. In partial logs, that chain may be missing.
2. A cut that I'm given, or told is consistent, never includes a receipt without its send. The one
   exception is the full cut of partial logs.
3. No consistent cut is nearer to the one that I proposed than the two that I'm given. In partial
   logs, the whole logs might allow more missing events in the cut before, and it doesn't guess.
4. Logs whose stamps are impossible are rejected, and the rejection points to the damage, not to a
   line that only inherited it.
   - A rejection that names a receipt also names its send, and doesn't guess which is at fault. The
     receipt may be intact if that send was lost, changed or replaced.
   - If the only damage is that crashes lost the ends of logs, and each process carried on from its
     last logged line, any rejection names a send that was lost.
   - If the only damage to whole logs is one line under another process's name, a rejection names
     the place where that line now is, or the place that it came from. A receipt's missing send
     counts as naming that place. With other damage too, the send that the line pushed out of place
     may be named, where the logs can't settle which is at fault.
   - An intact line may be named if the line just before it has a new stamp that still obeys the
     rule. That can't happen unless some line was forged, with a new kind, a new stamp and the right
     own counter.
   - In partial logs, damage beside missing lines can also go unnoticed, or get a neighbour named.
5. Partial logs are rejected exactly when a kept line breaks one of the five rules in README.md.
6. Logs that this package's clocks wrote are accepted, however their messages were delayed or lost,
   and however often their processes were resumed.
7. Remove any lines from logs that `History.of` accepts, and the rest are accepted as partial logs.
   Any two of them compare as they did. A cut that I'm given as nearest, or told is consistent, is
   consistent in the whole logs too. The cut after is the same as theirs, and the cut before differs
   from theirs only in missing events.
8. Take partial logs that are accepted, and give any of their lines again, anywhere after the first
   time and as often as you like. They're still accepted, and no answer changes but the count of
   skipped lines, which rises by just the number of lines added.
9. A clock never forgets what it has heard, and a message that it refuses changes nothing.
10. No damaged log, forged message or question makes the package panic or hang.
11. What's printed doesn't mislead me. Whatever the names are, a failure is one line with no control
    character, and two different ids, or two different stamps, never print alike. A message about a
    wrong stamp always shows a counter that's really wrong, with what it is and what it should be.

## Other rules
### Logs and questions
- An event is one step, one send or one receipt. To forward a message, receive it and then send.
- Process names are compared byte for byte. The empty text is a name too.
- A process with no events needs no log, and a cut may give it 0.
- `History.of` rejects a log with a missing start or a gap, and a receipt whose send isn't logged. A
  log may stop early if nothing that it leaves out was received.
- Damage that leaves the logs possible isn't noticed, such as a step that was changed to a send.
- `history.processes()` lists those that have lines, in the order of their first lines in the input.
- If neither of two events is logged, the refusal names the first. If a cut has several stopping
  points that aren't allowed, it names just one.
- `missing` gives the longest possible ranges, sorted by name and then number. An
  `EventRange { process, first, last }` includes both ends, prints as `bob#3` if they're the same,
  and costs the same however long it is.
- A repeat may come anywhere after the first time, and list its counters in any order. A line with
  an earlier one's process and number, but another kind or stamp, is kept, and so breaks the first
  rule.

### Clocks and JSON
- `resume` fails with `CannotResume` unless the event's own counter is from 1 to 2^56.
- After a crash, a clock refuses a message that has heard of more of its events than its log has
  left. That refusal names the message's own send, which needn't be one that was lost.
- If a name is listed twice in `Cut.of` or `Stamp.of`, its last count is used. In JSON that's
  refused.
- In JSON, a count may be written as `1.0`, and a negative one is refused.

### Which line is named
- If the logs have several unrelated faults, only one is reported, and which may depend on the order
  of the logs.
- If a send was changed to a step, a receipt of it is named. `History.of` also names one if the send
  was lost from the end of its log. In partial logs that hold none of its receipts, a line that has
  heard of events up to it is named.
- Unless a line was forged, a damaged line of whole logs is only named if none before it in its log
  is out of place. A line is *out of place* if its own counter isn't its place in its log.
- A line of whole logs *contradicts itself* if it's out of place, or if it's a receipt that names
  itself or a send that its stamp hasn't heard of.
- If messages form a cycle, `History.of` names a line that contradicts itself ahead of any other in
  or after the cycle. If there's none, it may name any line that breaks the rule. In a cycle, a
  receipt of a send that's past the end of its log counts as after all of that log.
- A line under another process's name can push a send out of place. Such a *stray* shows by a
  counter that neither the line before it nor its own send explains. In a cycle, `History.of` passes
  over that send, and names the stray if no other log contradicts itself.
- With other damage too, that send may still be named. That can happen if the stray's counter seems
  to be explained, if an earlier line of that log looks wrong, if its clock really did go back
  later, or if a receipt hasn't heard of the send that it names.
- If a receipt in whole logs looks wrong, but its sender's clock later went back to the send's
  number or below, a line of the sender's log that contradicts itself is named. That's so even if
  the receipt is damaged too. A send that a stray pushed out of place isn't a clock going back.
- In partial logs, a line that breaks the first rule is named ahead of any other fault. Of two lines
  that are out of order, the later in the log is the offender, and both are named.
- In partial logs, a receipt of a number below 1 is told that its send isn't in any log, and no
  other receipt is. A receipt of itself is told that it isn't a send.
- If several of a line's counters break the fifth rule, the fault gives the first by name.

### What's printed
Either loader can give the faults in the first five rows, and only partial logs have the rest. For a
receipt, each gives its send and prints it. For a step or a send, `fault.send()` is none.

| Fault | Message |
|-|-|
| `:wrong_stamp(found, expected, none)` | `bob#1 is stamped {bob: 2}, but should be {bob: 1}` |
| `:wrong_stamp(found, expected, send)` | `bob#2 receives from alice#1 and is stamped {bob: 2}, but should be {alice: 1, bob: 2}` |
| `:missing_send(send)` | `bob#2 receives from alice#1, which isn't in any log` |
| `:not_a_send(send)` | `bob#2 receives from alice#1, which isn't a send` |
| `:received_before_sent(send)` | `bob#2 receives from alice#3, which is stamped as after it` |
| `:unnumbered(send)` | `bob#0 doesn't count itself in its stamp` |
| `:out_of_order(previous, send)` | `bob#2 is logged after bob#3, but its number isn't higher` |
| `:unheard_send(send)` | `carol#2 receives from bob#2, which it hasn't heard of` |
| `:heard_in_part(other, unheard, send)` | `carol#2 receives from bob#2 and has heard of bob#1, but not of its cause alice#1` |
| `:heard_of_each_other(other, send)` | `alice#2 has heard of bob#3, which has heard of it too` |
| `:heard_up_to_non_send(other, send)` | `alice#4 has heard of events up to bob#2, which isn't a send` |

- If either stamp of a wrong-stamp fault has more than eight counters that aren't 0, the message
  shows just one that differs, as in `hub#101 has 0 for node50, but should have 1`. That's the
  line's own if it differs, and otherwise the first by name. Any others are counted, as in
  `; other counters that differ: 3`. The fault still has both whole stamps.
- A name is printed bare if it isn't empty and has only ASCII letters, ASCII digits and
  `_ - . : / @`. Any other is put in double quotes, as in `"bob "#1` or `{a: 1, "b c": 2}`. JSON,
  and the names that your code gets back, are never quoted in this way.
- Inside the quotes, `"` and `\` get a backslash before them, and U+0000 to U+001F, U+007F to
  U+009F, U+2028 and U+2029 are written like `\u000a`. Every other character is as it is, even one
  that's invisible, looks like another or reorders the line.
- Counters are printed in the order of the names themselves, and not of their quoted forms.
