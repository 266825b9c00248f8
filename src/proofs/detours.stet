// Why the detours of each stage leave from the last usable turnoffs, or have rightly moved back.
part of detours

// The last junction, up to the start of `leg`, where the stage from `first` can turn off.
spec fn last_turnoff(leg: Int, first: Int, journey: Journey) -> Int? {
  claim if result is some(junction) {
    first <= junction <= leg and journey.can_turn_off(first, junction)
  }

  claim every later in (result else (first - 1)) + 1..leg + 1 {
    not journey.can_turn_off(first, later)
  }

  decreases max(leg + 1 - first, 0)

  if leg < first { return none }
  if journey.can_turn_off(first, leg) { leg } else { last_turnoff(leg - 1, first, journey) }
}

spec fn has_last_turnoff(turnoffs: [Turnoff], leg: Int, first: Int, journey: Journey) -> Bool {
  if journey.is_blocked(leg) and last_turnoff(leg, first, journey) is some(junction) {
    any turnoff in turnoffs { turnoff.junction == junction }
  }
}

spec fn can_take(search: Search, turnoff: Turnoff, first: Int) -> Bool {
  search.network.journey.can_turn_off(first, turnoff.junction)
    and search.network.is_exit(turnoff.way, turnoff.junction)
    and search.is_live(turnoff.way, first)
}

spec fn are_before(junction: Int, turnoffs: [Turnoff], search: Search, first: Int) -> Bool {
  every j, turnoff in turnoffs {
    turnoff.junction < junction
      and can_take(search, turnoff, first)
      and every i in 0..j { turnoffs[i].junction < turnoff.junction }
  }
}

spec fn is_path(ways: [Size], network: Network) -> Bool {
  ways.size > 0
    and (every way in ways { way < network.ways.size })
    and every i in 1..ways.size { network.leads_to(ways[i - 1], ways[i]) }
}

spec fn drive_along(ways: [Size], network: Network) -> Drive {
  require every way in ways { way < network.ways.size }

  Drive { moves: ways.map(way => network.ways[way].move) }
}

proof fn path_is_a_drive(ways: [Size], network: Network) {
  require is_path(ways, network)

  spec drive = drive_along(ways, network)
  claim network.journey.joins(drive, drive.moves[0], drive.moves[ways.size - 1])
  claim every i, move in drive.moves {
    move.road == network.journey.open[network.ways[ways[i]].road].0
      and move.length_m == network.ways[ways[i]].length_m
  } by {
    network.ways_are_moves(ways[i])
  }

  claim every i, move in drive.moves {
    every junction in 0..network.legs.size + 1 {
      network.journey.leaves(move, junction) == network.is_exit(ways[i], junction)
    }
  } by {
    network.ways_are_moves(ways[i])
  }
}

proof fn lengths_add_up(ways: [Size], network: Network) {
  require every way in ways { way < network.ways.size }
  claim drive_along(ways, network).moves.sum(move => move.length_m)
    == ways.sum(way => Int(network.ways[way].length_m))
  decreases ways.size

  last = ways.last() else return
  network.ways_are_moves(last)
  lengths_add_up(ways[..ways.size - 1], network)
}

// Whether `rejoin` is past the turnoff, and is the stage's goal or begins an open leg from which
// the truck can get there.
spec fn can_rejoin(rejoin: Int, turnoff: Int, first: Int, journey: Journey) -> Bool {
  goal = journey.furthest(first)
  turnoff < rejoin <= goal
    and (rejoin == goal or not journey.is_blocked(rejoin))
    and (rejoin + 1 >= goal or journey.can_turn_off(first, rejoin + 1))
}

spec fn is_in_stage(detour: Detour, first: Int, journey: Journey) -> Bool {
  journey.can_turn_off(first, detour.last_turnoff)
    and can_rejoin(detour.rejoin, detour.last_turnoff, first, journey)
}

spec fn are_of_stage(all: [Detour], first: Int, journey: Journey) -> Bool {
  are_in_order(all) and every detour in all {
    is_drivable(detour, journey)
      and is_in_stage(detour, first, journey)
      and is_end_of_whole(detour, journey)
      and journey.can_turn_off(first, detour.turnoff)
      and moves_over_open_legs(detour, journey)
      and not doubles_back(detour, all, journey)
  }
}

proof fn adds_a_stage(earlier: [Detour], more: [Detour], first: Int, goal: Int, journey: Journey) {
  require 0 <= first and goal == journey.furthest(first)
  require every leg in first..goal + 1 { journey.stage_start(leg) == first }
  require every leg in 0..first { misses_no_turnoff(earlier, leg, journey) }
  require every detour in more {
    is_in_stage(detour, first, journey)
      and journey.can_turn_off(first, detour.turnoff)
      and moves_over_open_legs(detour, journey)
  }

  require every leg in first..goal {
    if journey.is_blocked(leg) and last_turnoff(leg, first, journey) is some(junction) {
      any detour in more { detour.last_turnoff == junction }
    }
  }

  claim every detour in more {
    has_usable_turnoffs(detour, journey) and leads_into_no_trap(detour, journey)
  }

  claim every leg in 0..goal + 1 { misses_no_turnoff(earlier + more, leg, journey) } by {
    // If it rejoined before the leg, there would be a later turnoff.
    prove every detour in more {
      if journey.is_blocked(leg)
          and leg < goal
          and last_turnoff(leg, first, journey) == some(detour.last_turnoff) {
        leg < detour.rejoin
      }
    }
  }
}

// Whether it's the first junction after all that's blocked before the stage, or skipped so far.
spec fn is_earliest(earliest: Int, so_far: [Detour], first: Int, journey: Journey) -> Bool {
  at_first = if journey.is_blocked(first - 1) { first + 1 } else { first }
  earliest >= at_first
    and (every detour in so_far { detour.rejoin < earliest })
    and (earliest == at_first or any detour in so_far { detour.rejoin + 1 == earliest })
}

// Whether its turnoff has nowhere left to move back to, and is no earlier than `earliest` if it has
// moved at all.
spec fn has_final_turnoff(detour: Detour, earliest: Int, journey: Journey) -> Bool {
  min(earliest, detour.last_turnoff) <= detour.turnoff <= detour.last_turnoff
    and every move in detour.drive.moves {
      every earlier in earliest..detour.turnoff { not journey.leaves(move, earlier) }
    }
}

// A blocked leg before the next turnoff would be skipped by one of the detours so far.
proof fn are_open_from(
  earliest: Int,
  turnoffs: [Turnoff],
  so_far: [Detour],
  first: Int,
  journey: Journey,
) {
  require 0 <= first
    and so_far.size < turnoffs.size
    and is_earliest(earliest, so_far, first, journey)
  require journey.can_turn_off(first, turnoffs[so_far.size].junction)
  require every leg in first..journey.furthest(first) {
    has_last_turnoff(turnoffs, leg, first, journey)
  }

  require every i in so_far.size..turnoffs.size {
    turnoffs[so_far.size].junction <= turnoffs[i].junction
  }

  require every i in 0..so_far.size { so_far[i].last_turnoff == turnoffs[i].junction }
  require every detour in so_far { is_in_stage(detour, first, journey) }
  claim every leg in earliest - 1..turnoffs[so_far.size].junction { not journey.is_blocked(leg) }

  prove journey.can_turn_off(first, first)
}

proof fn adds_a_detour(
  so_far: [Detour],
  detour: Detour,
  earliest: Int,
  first: Int,
  journey: Journey,
) {
  require journey.has_clear_ids()
    and (first == journey.next_junction() or journey.is_blocked(first - 1))
  require is_earliest(earliest, so_far, first, journey)
    and has_final_turnoff(detour, earliest, journey)
  require journey.can_turn_off(first, detour.last_turnoff)
  require every leg in earliest - 1..detour.last_turnoff { not journey.is_blocked(leg) }
  require every other in so_far {
    is_in_stage(other, first, journey)
      and other.turnoff <= other.last_turnoff < detour.turnoff
      and not doubles_back(other, so_far, journey)
  }

  claim journey.can_turn_off(first, detour.turnoff)
  claim every other in so_far + [detour] { not doubles_back(other, so_far + [detour], journey) }

  if detour.turnoff < detour.last_turnoff {
    from = if earliest <= first + 1 { first } else { earliest }
    journey.turns_off_between(first, from, detour.turnoff, detour.last_turnoff)
  }
}

proof fn still_none_doubles_back(earlier: [Detour], more: [Detour], journey: Journey) {
  require every detour in earlier { not doubles_back(detour, earlier, journey) }
  require every detour in more { not doubles_back(detour, more, journey) }
  claim every detour in earlier + more { not doubles_back(detour, earlier + more, journey) }
}
