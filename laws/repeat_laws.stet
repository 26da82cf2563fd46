// Laws about partial logs that give some of their lines more than once.

import ../definitions/kept_lines { kept_lines }
import ../events { Event, Impossible }
import ../partial_history { PartialHistory }
import ../proofs/repeat_lemmas {
  copy_is_skipped, given_line_is_kept, kept_line_is_found, numbered_lines_are_kept,
}

// A copy of a line, and the place in the input where it's added.
pub data Repeat { line: Event, place: Size }

// Give any lines of accepted partial logs again, anywhere after the first time. They're still
// accepted, and all that the answers are worked out from is the same, apart from the count.
pub fn ignores_repeats(events: [Event], repeats: [Repeat]) -> ProofOnly<Bool> fails Impossible {
  claim succeeds and result

  once = PartialHistory.of(events) catch _ { return proof_only(true) }
  proof numbered_lines_are_kept(once.logs, kept_lines(events))

  var longer = copy events
  for Repeat { line, place } in repeats {
    invariant identical(kept_lines(longer), kept_lines(events))

    if place <= longer.size and longer[..place].has(line) {
      proof copy_is_skipped(longer, line, place)
      longer.insert(place, line)
    }
  }

  added = longer.size - events.size
  again = PartialHistory.of(longer)
  proof_only(identical(again.logs, once.logs) and again.skipped() == once.skipped() + added)
}

// Skipping hides nothing. If the logs are accepted, each line that was given reads back, with its
// own kind and stamp. So two different lines with one number are never accepted.
pub fn keeps_every_line(events: [Event], line: Event) -> Bool {
  claim result

  history = PartialHistory.of(events) catch _ { return true }
  if not events.has(line) { return true }
  proof given_line_is_kept(events, line)
  proof kept_line_is_found(history.logs, kept_lines(events), line)
  history.event(line.id()) is some(found) and found == line
}
