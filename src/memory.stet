// What a unit's limited memory should hold, and the changes that get it there.
import json { Json }
import ./warnings { Warning, are_nearest_first }

// How many notices a unit can hold.
pub type Capacity = Int where 0 <= it <= 1000

// Returns hazards and then tips, as many as fit.
pub fn choose(needed: [Warning], capacity: Capacity) -> List<Warning> {
  proved require are_nearest_first(needed)
  spec all_hazards = needed.filter(warning => not warning.hazard.is_tip())
  claim result.size == min(needed.size, capacity)
  claim every warning in result { needed.has(warning) }

  // The most urgent hazards get the first slots.
  claim every i in 0..min(all_hazards.size, capacity) { result[i] == all_hazards[i] }

  // No hazard is left out of a unit that's given a tip, or has a slot to spare.
  claim if result.size < capacity or result.any(warning => warning.hazard.is_tip()) {
    every warning in needed { warning.hazard.is_tip() or result.has(warning) }
  }

  // Among hazards, and among tips, none is left out for one that's further away.
  claim every kept in result {
    every other in needed {
      if other.hazard.is_tip() == kept.hazard.is_tip() and other.at_m < kept.at_m {
        result.has(other)
      }
    }
  }

  hazards = needed.filter(warning => not warning.hazard.is_tip())
  tips = needed.filter(warning => warning.hazard.is_tip())
  prove are_nearest_first(hazards) and are_nearest_first(tips)
  var chosen = hazards + tips
  chosen.truncate(capacity)
  chosen
}

pub type Label = Text where 1 <= it.size <= 64

// A notice in a unit's memory. Its version changes whenever what it tells the driver does.
pub data Held is Json { id: Label, version: Label }

pub data Changes { remove: List<Held>, add: List<Held> }

pub fn changes(stored: [Held], wanted: [Held]) -> Changes {
  // Once it has made the changes, the unit holds what's wanted and nothing else.
  claim every held: Held {
    wanted.has(held) == (result.add.has(held) or (stored.has(held) and not result.remove.has(held)))
  }

  // Nothing that it already has is sent again.
  claim every held in result.add { not stored.has(held) }
  claim every held in result.remove { stored.has(held) and not wanted.has(held) }

  Changes {
    remove: stored.filter(held => not wanted.has(held)),
    add: wanted.filter(held => not stored.has(held)),
  }
}
