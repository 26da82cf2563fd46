// Laws about which line is named when whole logs are damaged.

import ../counters { Counters }
import ../definitions/chains { Chain, is_chain, is_linked }
import ../definitions/clock_rule { is_possible, is_well_stamped }
import ../definitions/damage { is_beside_damage, is_unforged, points_to_damage }
import ../definitions/fair_blame { has_sound_causes, holds_causes, is_sound }
import ../definitions/renaming { Renaming, is_renamed, names_either_place }
import ../events { Event, EventId, Impossible }
import ../history { History }
import ../proofs/blame_lemmas { chain_is_sound }
import ../proofs/damage_lemmas { fault_is_beside_damage, origin_is_damaged }
import ../proofs/renaming_lemmas { origin_is_either_place, renamed_breaks_rule }
import ../whole/logs { Logs }

// Whatever was done to possible logs, short of forging a line, a rejection points to the damage.
pub fn blames_only_damage(original: Logs, events: [Event]) -> Impossible? {
  spec damaged = Logs.of(events)

  proved require is_possible(original) and is_unforged(original, damaged)
  claim (result is none) == is_possible(damaged)
  claim if result is some(found) { points_to_damage(original, damaged, found) }

  _ = History.of(events) catch found {
    proof origin_is_damaged(original, damaged, found)
    return found
  }

  none
}

// Even if lines were forged, the damage is at most one step from the event that's named.
pub fn blames_beside_damage(original: Logs, events: [Event]) -> Impossible? {
  spec damaged = Logs.of(events)

  proved require is_possible(original)
  claim (result is none) == is_possible(damaged)
  claim if result is some(found) { is_beside_damage(original, damaged, found) }

  _ = History.of(events) catch found {
    proof fault_is_beside_damage(original, damaged, found)
    return found
  }

  none
}

// If the only damage is one line under another process's name, the logs are rejected, and the place
// where that line now is, or the one that it came from, is named.
pub fn blames_renamed_line(original: Logs, events: [Event], renaming: Renaming) -> Impossible? {
  spec damaged = Logs.of(events)

  proved require is_possible(original) and is_renamed(original, damaged, renaming)
  claim result is some(found) and names_either_place(found, renaming)

  proof renamed_breaks_rule(original, damaged, renaming)
  _ = History.of(events) catch found {
    proof origin_is_either_place(original, damaged, renaming, found)
    return found
  }

  none
}

// If an event's causes are sound, no chain leads to it from a badly stamped one.
pub proof fn nothing_was_inherited(logs: Logs, cause: EventId, id: EventId) {
  require has_sound_causes(logs, id) and is_linked(logs, cause, id)
  claim is_well_stamped(logs, cause)

  prove every cut: Counters {
    if is_sound(logs, cut) and holds_causes(logs, cut, id) { is_well_stamped(logs, cause) }
  } by {
    prove every chain: Chain {
      if is_chain(logs, chain.events, cause, id) { is_well_stamped(logs, cause) }
    } by {
      chain_is_sound(logs, cut, chain.events, cause, id)
    }
  }
}
