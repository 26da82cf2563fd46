// Why the check of the fifth rule names a line that didn't inherit its news. Nothing here is
// compiled.

import ../definitions/partial_rules {
  are_causes_logged, has_heard_of, hears_from_sends, is_coherent, is_first_misinformed, is_possible,
  obeys_rules, shows_unsent_news,
}
import ../events { EventId, Impossible }
import ../partial/partial_logs { PartialLogs }
import ./partial_log_lemmas { total_heard, total_rises }

// The fault is true, and no earlier line of its log brings such news.
pub spec fn is_first_of_log(logs: PartialLogs, found: Impossible) -> Bool {
  id = found.event
  brings_unsent_news(logs, id)
    and shows_unsent_news(logs, id, found.fault)
    and every earlier: EventId {
      if earlier.process == id.process and earlier.number < id.number {
        not brings_unsent_news(logs, earlier)
      }
    }
}

pub proof fn is_origin(logs: PartialLogs, found: Impossible) {
  require is_coherent(logs) and is_first_of_log(logs, found)
  require every id: EventId {
    if brings_unsent_news(logs, id) { id == found.event or not has_heard_of(logs, found.event, id) }
  }

  claim is_first_misinformed(logs, found.event, found.fault)

  prove every other: EventId {
    if logs.has(other) and other != found.event and has_heard_of(logs, found.event, other) {
      hears_from_sends(logs, other)
    }
  } by {
    unsent_news_is_brought(logs, other)
  }
}

pub proof fn has_no_origin(logs: PartialLogs) {
  require is_coherent(logs) and every id: EventId { not brings_unsent_news(logs, id) }
  claim is_possible(logs)

  prove every id: EventId {
    if logs.has(id) { hears_from_sends(logs, id) }
  } by {
    unsent_news_is_brought(logs, id)
  }
}

// The line breaks the fifth rule, and the event just before it or its send is missing.
pub spec fn brings_unsent_news(logs: PartialLogs, id: EventId) -> Bool {
  logs.has(id) and not are_causes_logged(logs, id) and not hears_from_sends(logs, id)
}

// Any other line can only break the fifth rule if it has heard of one of those.
pub proof fn unsent_news_is_brought(logs: PartialLogs, id: EventId) {
  require is_coherent(logs) and logs.has(id)
  require every other: EventId {
    if has_heard_of(logs, id, other) { not brings_unsent_news(logs, other) }
  }

  claim hears_from_sends(logs, id)
  decreases total_heard(logs, id, logs.lines.by_process.keys())

  prove obeys_rules(logs, id) and has_heard_of(logs, id, id)
  prove every other: EventId {
    if logs.has(other) and other != id and has_heard_of(logs, id, other) {
      hears_from_sends(logs, other)
    }
  } by {
    total_rises(logs, other, id, logs.lines.by_process.keys())
    unsent_news_is_brought(logs, other)
  }
}
