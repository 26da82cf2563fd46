// Laws that follow from the claims on a history's answers.

import ../counters { Counters, at_most }
import ../definitions/chains { is_linked }
import ../definitions/cuts_of_partial_logs { has_each_send, is_cut_after, is_cut_before }
import ../definitions/partial_rules { is_possible }
import ../events { EventId }
import ../history { History }
import ../partial/partial_logs { PartialLogs }
import ../proofs/chain_lemmas { stamps_match_chains }

// Logs in which an event is its own cause are never accepted.
pub proof fn no_event_causes_itself(history: History, event: EventId) {
  require history.logs.has(event)
  claim not is_linked(history.logs, event, event)

  stamps_match_chains(history.logs, event, event)
}

// Even if they came from no real run, neither nearest cut includes a logged receipt without its
// send, and no cut that's called consistent is nearer.
pub proof fn nearest_cuts_are_safe(
  logs: PartialLogs,
  cut: Counters,
  before: Counters,
  after: Counters,
  other: Counters,
) {
  require is_possible(logs) and is_cut_before(logs, cut, before) and is_cut_after(logs, cut, after)
  claim has_each_send(logs, before) and has_each_send(logs, after)
  claim if is_cut_after(logs, other, other) and at_most(other, cut) { at_most(other, before) }
  claim if is_cut_after(logs, other, other) and at_most(cut, other) { at_most(after, other) }
}
