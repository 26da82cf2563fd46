// Laws about whatever may be asked of the clocks.

import ../events { Event }
import ../stamping { CannotResume, VectorClock }
import ./player { Step, has_no_crash, is_accepted, is_interleaving, play }

// Whatever the processes do, short of losing a line, their clocks refuse nothing, and their logs
// are accepted, however they're joined or interleaved.
pub fn accepts_what_clocks_write(steps: [Step], joined: [Event]) -> ProofOnly<Bool>
    fails CannotResume {
  proved require has_no_crash(steps)
  claim succeeds and result

  run = play(steps)
  was_accepted = is_accepted(joined)
  proof_only(
    not run.has_refused_message and (was_accepted or not is_interleaving(joined, run.logs)),
  )
}

pub type Call = step | send | receive(Event)

// No line that a clock resumes from, and no run of forged messages, can make it panic.
pub fn survives_any_message(process: Str, last: Event?, calls: [Call]) {
  claim never panics

  var clock = VectorClock(process)
  if last is some(line) {
    clock = VectorClock.resume(line) catch _ { return }
  }

  for done, call in calls {
    invariant clock.stamp.get(clock.process) <= (1 << 56) + done

    match call {
      :step => _ = clock.step()
      :send => _ = clock.send()
      :receive(sent) => _ = clock.receive(sent) catch _ { continue }
    }
  }
}
