// What a unit's limited memory should hold, and the changes that get it there.
part proofs/memory

import json { Json }
import ./detours { Detour }
import ./placement { Warning }
import ./times { Times }
import ./warnings { are_nearest_first }

// How many notices a unit can hold.
pub type Capacity = Int where 0 <= it <= 1000

// Returns the hazards that aren't spares, then the spares and then tips, as many as fit. `found` is
// the detours that the warnings refer to.
pub fn choose(needed: [Warning], found: [Detour], capacity: Capacity) -> List<Warning> {
  proved require are_nearest_first(needed)
  spec in_turn = non_spares(needed, found)
    + spares(needed, found)
    + needed.filter(warning => warning.hazard is :parking_full)
  claim result.size == min(needed.size, capacity)
  claim every warning in result { needed.has(warning) }
  claim every i, warning in result { in_turn.get(i) == some(warning) }

  // No hazard is left out of a unit that's given a tip, or has a slot to spare.
  claim if result.size < capacity or result.any(warning => warning.hazard.is_tip()) {
    every warning in needed { warning.hazard.is_tip() or result.has(warning) }
  }

  // Among hazards, and among tips, none is left out for one that's further away, unless the unit
  // has a hazard that covers it.
  claim every kept in result {
    every other in needed {
      if other.hazard.is_tip() == kept.hazard.is_tip() and other.at_m < kept.at_m {
        result.has(other) or is_covered(other, result, found)
      }
    }
  }

  // While a hazard is left out that nothing in the unit covers, no slot goes to one that's covered.
  claim if needed.any(
    other => not other.hazard.is_tip()
      and not result.has(other)
      and not is_covered(other, result, found)
  ) {
    every j, kept in result { not is_covered(kept, result[..j], found) }
  }

  proof spares_split_the_hazards(needed, found)
  proof each_kind_is_nearest_first(needed, found)
  proof only_spares_are_covered(needed, found)
  var chosen = rank_hazards(needed, found)
  tips = needed.filter(warning => warning.hazard.is_tip())
  prove are_nearest_first(tips)
  chosen.append(tips)
  chosen.truncate(capacity)
  chosen
}

// Returns the hazards, with the spares last.
fn rank_hazards(needed: [Warning], found: [Detour]) -> List<Warning> {
  claim result == non_spares(needed, found) + spares(needed, found)

  var first = List<Warning>(), later = List<Warning>(), covered_legs = Set<Int>()
  for done, warning in needed {
    invariant first == non_spares(needed[..done], found) and later == spares(needed[..done], found)
    invariant every leg: Int {
      covered_legs.has(leg) == any earlier in first { covers(earlier, leg, found) }
    }

    if warning.hazard.is_tip() { continue }
    if covered_legs.has(warning.leg) {
      later.push(warning)
      continue
    }

    first.push(warning)

    // The driver may find the road open, and carry on to what its detour would have skipped.
    if warning.times.are_set() { continue }
    covered_legs.add(warning.leg)
    if warning.detour is some(index) {
      Detour { turnoff, rejoin, .. } = found[index]
      spec before = covered_legs
      for leg in turnoff..rejoin {
        invariant every other: Int {
          covered_legs.has(other) == (before.has(other) or turnoff <= other < leg)
        }

        covered_legs.add(leg)
      }
    }
  }

  first.append(later)
  first
}

// Whether a driver who's warned of this hazard has been told what to do about the leg.
spec fn covers(warning: Warning, leg: Int, found: [Detour]) -> Bool {
  warning.times == Times {}
    and (warning.leg == leg
      or (warning.detour is some(index)
        and found.get(index) is some(detour)
        and detour.turnoff <= leg < detour.rejoin))
}

spec fn is_covered(warning: Warning, by_these: [Warning], found: [Detour]) -> Bool {
  warning.hazard is not :parking_full and any other in by_these {
    other.hazard is not :parking_full and covers(other, warning.leg, found)
  }
}

// A hazard is a spare if it's covered by an earlier one that isn't.
spec fn spares(needed: [Warning], found: [Detour]) -> [Warning] {
  last = needed.last() else return []
  earlier = needed[..needed.size - 1]
  if is_covered(last, non_spares(earlier, found), found) {
    spares(earlier, found) + [last]
  } else {
    spares(earlier, found)
  }
}

spec fn non_spares(needed: [Warning], found: [Detour]) -> [Warning] {
  claim every warning in result { warning.hazard is not :parking_full }

  last = needed.last() else return []
  earlier = non_spares(needed[..needed.size - 1], found)
  if last.hazard is :parking_full or is_covered(last, earlier, found) {
    earlier
  } else {
    earlier + [last]
  }
}

pub type Label = Text where 1 <= it.size <= 64

// A notice in a unit's memory. Its version changes whenever what it tells the driver does.
pub data Held is Json { id: Label, version: Label }

pub data Changes { remove: List<Held>, add: List<Held> }

pub fn changes(stored: [Held], wanted: [Held]) -> Changes {
  // Once it has made the changes, the unit holds what's wanted and nothing else.
  claim every held: Held {
    wanted.has(held) == (result.add.has(held) or (stored.has(held) and not result.remove.has(held)))
  }

  // Nothing that it already has is sent again.
  claim every held in result.add { not stored.has(held) }
  claim every held in result.remove { stored.has(held) and not wanted.has(held) }

  Changes {
    remove: stored.filter(held => not wanted.has(held)),
    add: wanted.filter(held => not stored.has(held)),
  }
}
