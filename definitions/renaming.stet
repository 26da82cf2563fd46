// Logs in which one line has another process's name, for the law `blames_renamed_line`.

import ../events { EventId, Impossible }
import ../whole/logs { Logs }

// The place that the line came from, and the one that it now has in another log.
pub data Renaming { from: EventId, to: EventId }

// That's the only damage. The other log may have had no lines.
pub spec fn is_renamed(original: Logs, damaged: Logs, renaming: Renaming) -> Bool {
  Renaming { from, to } = renaming
  original.has(from)
    and to.process != from.process
    and 1 <= to.number <= original.log(to.process).size + 1
    and every id: EventId { is_same_line(original, old_place(renaming, id), damaged, id) }
}

// The later lines of one log have moved up, and those of the other have moved down.
pub spec fn old_place(renaming: Renaming, id: EventId) -> EventId {
  Renaming { from, to } = renaming
  if id == to {
    from
  } else if id.process == to.process and id.number > to.number {
    EventId { ..id, number: id.number - 1 }
  } else if id.process == from.process and from.number <= id.number < Int.max_value() {
    EventId { ..id, number: id.number + 1 }
  } else {
    id
  }
}

pub spec fn is_same_line(original: Logs, place: EventId, damaged: Logs, id: EventId) -> Bool {
  damaged.has(id) == original.has(place)
    and if damaged.has(id) {
      damaged.event(id).kind == original.event(place).kind
        and identical(damaged.event(id).stamp, original.event(place).stamp)
    }
}

// If the line was the last of its log, the place that it left is empty, and is named as a send.
pub spec fn names_either_place(found: Impossible, renaming: Renaming) -> Bool {
  found.event == renaming.to
    or found.event == renaming.from
    or found.fault == :missing_send(renaming.from)
}
