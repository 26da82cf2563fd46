// Why only a lost send can get logs rejected after a crash.

import ../definitions/clock_rule { is_well_stamped }
import ../definitions/partial_rules { is_faithful }
import ../events { EventId }
import ../laws/player { Run }
import ../partial/partial_logs { PartialLogs }
import ../whole/logs { Logs }
import ./partial_log_lemmas { is_found_at }

pub proof fn only_lost_sends_break_rule(run: Run, given: Logs, id: EventId) {
  require run.is_explained() and given.has(id)
  require every process: Text { identical(given.log(process), run.logs.log(process)) }
  claim is_well_stamped(given, id) or (given.send_of(id) is some(send) and run.has_lost(send))
}

// Such logs have no gaps, so each line's number is its place, as it is in whole logs.
pub proof fn only_lost_sends_mislead(run: Run, given: PartialLogs, id: EventId) {
  require run.is_explained()
  require every process: Text { identical(given.log(process), run.logs.log(process)) }
  claim given.is_numbered()
  claim if given.has(id) {
    is_faithful(given, id) or (given.send_of(id) is some(send) and run.has_lost(send))
  }

  prove every process: Text {
    every index in 0..given.log(process).size { given.number_at(process, index) == index + 1 }
  } by {
    prove run.explains(EventId { process, number: index + 1 })
  }

  prove given.is_numbered()
  prove every line: EventId {
    given.has(line) == run.logs.has(line)
      and if given.has(line) { identical(given.event(line), run.logs.event(line)) }
  } by {
    if run.logs.has(line) { is_found_at(given, line.process, line.number - 1) }
  }

  if given.has(id) { prove run.explains(id) }
}
