// Laws about runs in which crashes lose the ends of logs.

import ../events { Event }
import ../history { History }
import ../partial/partial_logs { PartialLogs }
import ../partial_history { PartialHistory }
import ../proofs/crash_lemmas { only_lost_sends_break_rule, only_lost_sends_mislead }
import ../proofs/repeat_lemmas { numbered_lines_are_kept }
import ../stamping { CannotResume }
import ../whole/logs { Logs }
import ./player { Step, is_interleaving, play }

// If crashes only lose the ends of logs, and each process carries on from its last logged line, a
// rejection names a send that was lost.
pub fn blames_only_lost_sends(steps: [Step], joined: [Event]) -> ProofOnly<Bool>
    fails CannotResume {
  claim succeeds and result

  run = play(steps)
  given = Logs.of(joined)
  _ = History.of(joined) catch found {
    // This keeps the proof quick.
    proof if is_interleaving(joined, run.logs) {
      only_lost_sends_break_rule(run, given, found.event)
    }

    return proof_only(
      not is_interleaving(joined, run.logs)
        or (found.fault.send() is some(send) and run.has_lost(send)),
    )
  }

  proof_only(true)
}

// That holds too if what's left is loaded as partial logs.
pub fn partial_blames_only_lost_sends(steps: [Step], joined: [Event]) -> ProofOnly<Bool>
    fails CannotResume {
  claim succeeds and result

  run = play(steps)
  given = PartialLogs.of(Logs.of(joined))
  _ = PartialHistory.of(joined) catch found {
    proof if is_interleaving(joined, run.logs) {
      only_lost_sends_mislead(run, given, found.event)
      numbered_lines_are_kept(given, joined)
    }

    return proof_only(
      not is_interleaving(joined, run.logs)
        or (found.fault.send() is some(send) and run.has_lost(send)),
    )
  }

  proof_only(true)
}
