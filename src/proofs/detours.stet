// Why the detours of each stage leave from the last usable turnoffs.
part of detours

// The last junction, up to the start of `leg`, where the stage from `first` can turn off.
spec fn last_turnoff(leg: Int, first: Int, journey: Journey) -> Int? {
  claim if result is some(junction) {
    first <= junction <= leg and journey.can_turn_off(first, junction)
  }

  claim every later in (result else (first - 1)) + 1..leg + 1 {
    not journey.can_turn_off(first, later)
  }

  decreases max(leg + 1 - first, 0)

  if leg < first { return none }
  if journey.can_turn_off(first, leg) { leg } else { last_turnoff(leg - 1, first, journey) }
}

spec fn has_last_turnoff(turnoffs: [Turnoff], leg: Int, first: Int, journey: Journey) -> Bool {
  if journey.is_blocked(leg) and last_turnoff(leg, first, journey) is some(junction) {
    any turnoff in turnoffs { turnoff.junction == junction }
  }
}

spec fn can_take(search: Search, turnoff: Turnoff, first: Int) -> Bool {
  search.network.journey.can_turn_off(first, turnoff.junction)
    and search.network.is_exit(turnoff.way, turnoff.junction)
    and search.is_live(turnoff.way, first)
}

spec fn are_before(junction: Int, turnoffs: [Turnoff], search: Search, first: Int) -> Bool {
  every j, turnoff in turnoffs {
    turnoff.junction < junction
      and can_take(search, turnoff, first)
      and every i in 0..j { turnoffs[i].junction < turnoff.junction }
  }
}

// Whether a detour rejoins at the stage's goal, or on an open leg from which the truck can get
// there.
spec fn is_in_stage(detour: Detour, first: Int, journey: Journey) -> Bool {
  goal = journey.furthest(first)
  journey.can_turn_off(first, detour.turnoff)
    and detour.turnoff < detour.rejoin <= goal
    and (detour.rejoin == goal or not journey.is_blocked(detour.rejoin))
    and (detour.rejoin + 1 >= goal or journey.can_turn_off(first, detour.rejoin + 1))
}

proof fn adds_a_stage(earlier: [Detour], more: [Detour], first: Int, goal: Int, journey: Journey) {
  require 0 <= first and goal == journey.furthest(first)
  require every leg in first..goal + 1 { journey.stage_start(leg) == first }
  require every leg in 0..first { misses_no_turnoff(earlier, leg, journey) }
  require every detour in more { is_in_stage(detour, first, journey) }
  require every leg in first..goal {
    if journey.is_blocked(leg) and last_turnoff(leg, first, journey) is some(junction) {
      any detour in more { detour.turnoff == junction }
    }
  }

  claim every detour in more { is_usable(detour, journey) }
  claim every leg in 0..goal + 1 { misses_no_turnoff(earlier + more, leg, journey) } by {
    // If it rejoined before the leg, there would be a later turnoff.
    prove every detour in more {
      if journey.is_blocked(leg)
          and leg < goal
          and last_turnoff(leg, first, journey) == some(detour.turnoff) {
        leg < detour.rejoin
      }
    }
  }
}
