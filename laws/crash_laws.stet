// Laws about runs in which crashes lose the ends of logs.

part of proved

// If crashes only lose the ends of logs, and each process carries on from its last logged line, a
// rejection names a send that was lost.
pub fn blames_only_lost_sends(steps: [Step], joined: [Event]) -> ProofOnly<Bool>
    fails CannotResume {
  claim succeeds and result

  run = play(steps)
  _ = History.of(joined) catch found {
    return proof_only(
      not is_interleaving(joined, run.logs)
        or (found.fault.send() is some(send) and run.has_lost(send)),
    )
  }

  proof_only(true)
}

// That holds too if what's left is loaded as partial logs.
pub fn partial_blames_only_lost_sends(steps: [Step], joined: [Event]) -> ProofOnly<Bool>
    fails CannotResume {
  claim succeeds and result

  run = play(steps)
  given = PartialLogs.of(Logs.of(joined))
  _ = PartialHistory.of(joined) catch found {
    proof if is_interleaving(joined, run.logs) {
      only_lost_sends_mislead(run, given, found.event)
      numbered_lines_are_kept(given, joined)
    }

    return proof_only(
      not is_interleaving(joined, run.logs)
        or (found.fault.send() is some(send) and run.has_lost(send)),
    )
  }

  proof_only(true)
}

// Such logs have no gaps, so each line's number is its place, as it is in whole logs.
proof fn only_lost_sends_mislead(run: Run, given: PartialLogs, id: EventId) {
  require run.is_explained()
  require every process: Text { identical(given.log(process), run.logs.log(process)) }
  claim given.is_numbered()
  claim if given.has(id) {
    is_faithful(given, id) or (given.send_of(id) is some(send) and run.has_lost(send))
  }

  prove every process: Text {
    every index in 0..given.log(process).size { given.number_at(process, index) == index + 1 }
  } by {
    prove run.explains(EventId { process, number: index + 1 })
  }

  prove given.is_numbered()
  prove every line: EventId {
    given.has(line) == run.logs.has(line)
      and if given.has(line) { identical(given.event(line), run.logs.event(line)) }
  } by {
    if run.logs.has(line) { is_found_at(given, line.process, line.number - 1) }
  }

  if given.has(id) { prove run.explains(id) }
}
