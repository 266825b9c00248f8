// Finds the last usable turnoff before each blocked leg of a route.
//
// A turnoff is usable if the truck can get to it, and can get from it as far along the route as it
// could from anywhere. So a way round one obstacle that only leads into a trap doesn't count. A
// truck can't make a U-turn, so it never heads straight back to the junction that it came from.
//
// Where there's no way round a leg, the truck may get through anyway, as when the report is wrong.
// So such legs cut the route into stages, and each stage is planned as if the truck had reached it.
//
// If the way from a turnoff comes back through an earlier junction, the turnoff may move there.
part proofs/detours

import ./journey { Drive, Journey }
import ./network { Network, Way }
import ./road { Name, Road }
import ./route { Route }
import ./search { Search }

// This leaves the route where the leg `turnoff` begins, and is back where the leg `rejoin` does.
// That's one past the last leg if it leads straight to the destination.
pub data Detour {
  turnoff: Int,
  rejoin: Int,
  roads: List<Name>,
  unlisted_roads: Int = 0,  // How many more there are after `roads`.
  length_m: Int,
  drive: ProofOnly<Drive>,  // All of its roads, listed or not.

  // Its turnoff and its drive before any move back.
  last_turnoff: ProofOnly<Int>,
  whole_drive: ProofOnly<Drive>,
}

// Each notice carries its own detour, so this bounds a slot in a unit, and a check-in's reply.
const max_listed_roads = 500

pub fn Detour.skips(self, leg: Int) -> Bool { @turnoff <= leg < @rejoin }

// Returns detours in the route's order, on the `open` roads, which are all that the truck can use.
// A leg is blocked if it isn't among them. Its detour is the last that skips it, if any does.
pub fn find(route: Route, open: [(Name, Road)]) -> List<Detour> {
  spec journey = Journey { route, open }
  proved require journey.has_clear_ids()
  claim every detour in result { keeps_to(detour, open) and is_sound(detour, result, journey) }
  claim every leg in 0..route.legs.size { misses_no_turnoff(result, leg, journey) }
  claim are_in_order(result)

  var search = Search(route, open), detours = List<Detour>()

  // A truck that has entered its first road has passed that turnoff.
  var first = if route.driven_m > 0 { 1 } else { 0 }
  while first < route.legs.size {
    invariant journey.next_junction() <= first and journey.stage_start(first) == first
    invariant every detour in detours {
      detour.turnoff <= detour.last_turnoff < detour.rejoin < first
        and is_sound(detour, detours, journey)
    }

    // The legs before this stage have their detours.
    invariant every leg in 0..first { misses_no_turnoff(detours, leg, journey) }

    goal = search.begin_stage(first)
    more = detours_in(search, first, goal, open)
    proof adds_a_stage(detours, more, first, goal, journey)
    proof still_none_doubles_back(detours, more, journey)
    proof journey.stops_at_blocked_leg(first)
    detours.append(more)
    first = goal + 1
  }

  prove every detour in detours { keeps_to(detour, open) } by {
    unfold is_drivable(detour, journey)
  }

  detours
}

// What's true of each detour among `all` that are found for a journey.
pub spec fn is_sound(detour: Detour, all: [Detour], journey: Journey) -> Bool {
  is_drivable(detour, journey)
    and has_usable_turnoffs(detour, journey)
    and leads_into_no_trap(detour, journey)
    and moves_over_open_legs(detour, journey)
    and is_end_of_whole(detour, journey)
    and not doubles_back(detour, all, journey)
}

// A turnoff that has moved back also comes a leg or more after each earlier detour has rejoined.
pub spec fn are_in_order(all: [Detour]) -> Bool {
  every j in 0..all.size {
    every i in 0..j {
      all[i].turnoff <= all[i].last_turnoff < all[j].turnoff
        and (all[j].turnoff == all[j].last_turnoff or all[i].rejoin < all[j].turnoff)
    }
  }
}

pub spec fn keeps_to(detour: Detour, open: [(Name, Road)]) -> Bool {
  every id in detour.roads { open.any(named => named.0 == id) }
}

// Whether it's a drive on open roads from its turnoff to where it rejoins, and is listed truly.
pub spec fn is_drivable(detour: Detour, journey: Journey) -> Bool {
  opaque

  moves = detour.drive.moves
  first = moves.first() else return false
  last = moves.last() else return false
  journey.joins(detour.drive, first, last)
    and journey.leaves(first, detour.turnoff)
    and journey.is_junction(last.to, detour.rejoin)
    and detour.turnoff < detour.rejoin
    and detour.roads.size == min(moves.size, 500)
    and (every i, id in detour.roads { id == moves[i].road })
    and detour.unlisted_roads == moves.size - detour.roads.size
    and detour.length_m == moves.sum(move => move.length_m)
}

// Whether it's the end of a drive from its last turnoff, so that moving back made it no longer.
pub spec fn is_end_of_whole(detour: Detour, journey: Journey) -> Bool {
  opaque

  whole = detour.whole_drive
  first = whole.moves.first() else return false
  last = whole.moves.last() else return false
  journey.joins(whole, first, last)
    and journey.leaves(first, detour.last_turnoff)
    and whole.ends_with(detour.drive)
    and detour.length_m <= whole.moves.sum(move => move.length_m)
}

// Whether the truck can use its turnoff to get past each leg that it skips, both before and after
// any move back.
pub spec fn has_usable_turnoffs(detour: Detour, journey: Journey) -> Bool {
  opaque

  (every leg in detour.turnoff..detour.rejoin { journey.is_usable(detour.turnoff, leg) })
    and every leg in detour.last_turnoff..detour.rejoin {
      journey.is_usable(detour.last_turnoff, leg)
    }
}

// Whether, once it has rejoined, there's a usable turnoff for each of the stage's later obstacles.
pub spec fn leads_into_no_trap(detour: Detour, journey: Journey) -> Bool {
  opaque

  goal = journey.furthest(journey.stage_start(detour.turnoff))
  every leg in detour.rejoin..goal {
    if journey.is_blocked(leg) { journey.is_usable(detour.rejoin + 1, leg) }
  }
}

// Whether, if it has moved back, no leg is blocked from the one before it up to the last turnoff.
pub spec fn moves_over_open_legs(detour: Detour, journey: Journey) -> Bool {
  detour.turnoff == detour.last_turnoff
    or (detour.turnoff < detour.last_turnoff
      and every leg in detour.turnoff - 1..detour.last_turnoff { not journey.is_blocked(leg) })
}

// Whether, if the leg is blocked, a detour goes round it from its last usable turnoff, if it has
// any.
pub spec fn misses_no_turnoff(all: [Detour], leg: Int, journey: Journey) -> Bool {
  opaque

  every turnoff in 0..leg + 1 {
    if journey.is_blocked(leg) and journey.is_usable(turnoff, leg) {
      any detour in all { turnoff <= detour.last_turnoff <= leg < detour.rejoin }
    }
  }
}

// Whether it comes back through a junction where the truck could have turned off to begin with.
pub spec fn doubles_back(detour: Detour, all: [Detour], journey: Journey) -> Bool {
  opaque

  any move in detour.drive.moves {
    any junction in journey.next_junction()..detour.turnoff {
      journey.leaves(move, junction)
        and every leg in junction - 1..detour.turnoff { is_clear(leg, all, journey) }
    }
  }
}

spec fn is_clear(leg: Int, all: [Detour], journey: Journey) -> Bool {
  not journey.is_blocked(leg)
    and every detour in all { not (detour.turnoff <= leg < detour.rejoin) }
}

fn detours_in(search: Search, first: Int, goal: Int, open: [(Name, Road)]) -> List<Detour> {
  spec journey = search.network.journey
  proved require search.is_at_stage(first, goal) and identical(open, journey.open)
  proved require first == journey.next_junction() or journey.is_blocked(first - 1)
  claim are_of_stage(result, first, journey)
  claim every leg in first..goal {
    if journey.is_blocked(leg) and last_turnoff(leg, first, journey) is some(junction) {
      any detour in result { detour.last_turnoff == junction }
    }
  }

  // A turnoff only moves back to a junction that the truck comes to along the route, whichever
  // detours it takes. So the leg before that can't be blocked or skipped, and nor can those after
  // it. Within a stage, each blocked leg is skipped.
  var earliest = if first > 0 and search.network.legs[first - 1] is none {
    first + 1
  } else {
    first
  }

  var detours = List<Detour>()
  turnoffs = last_turnoffs(search, first, goal)
  proof search.network.legs_are_moves(max(first - 1, 0))
  for done, turnoff in turnoffs {
    // Each turnoff so far has its detour, and `earliest` is just past all that those skip.
    invariant detours.size == done and are_of_stage(detours, first, journey)
    invariant every i in 0..done { detours[i].last_turnoff == turnoffs[i].junction }
    invariant is_earliest(earliest, detours, first, journey)

    detour = detour_from(search, turnoff, earliest, first, goal, open)
    proof are_open_from(earliest, turnoffs, detours, first, journey)
    proof adds_a_detour(detours, detour, earliest, first, journey)
    earliest = max(earliest, detour.rejoin + 1)
    detours.push(detour)
  }

  detours
}

// `way` is the first of the detour.
data Turnoff { junction: Int, way: Size }

// Returns each turnoff that's the last before one of the stage's blocked legs.
fn last_turnoffs(search: Search, first: Int, goal: Int) -> List<Turnoff> {
  spec journey = search.network.journey
  proved require search.is_at_stage(first, goal)
  claim are_before(goal, result, search, first)
  claim every leg in first..goal { has_last_turnoff(result, leg, first, journey) }

  var turnoffs = List<Turnoff>(), latest: Turnoff? = none
  for junction in first..goal {
    invariant are_before(latest?.junction else junction, turnoffs, search, first)
    invariant if latest is some(last) {
      last.junction < junction
        and can_take(search, last, first)
        and last_turnoff(junction - 1, first, journey) == some(last.junction)
    } else {
      last_turnoff(junction - 1, first, journey) == turnoffs.last()?.junction
    }

    proof search.network.legs_are_moves(junction)
    if search.best_exit(junction, first) is some(way) { latest = Turnoff { junction, way } }

    if search.network.legs[junction] is none and latest.take() is some(turnoff) {
      turnoffs.push(turnoff)
    }
  }

  turnoffs
}

// The detour is the best path from the turnoff, or the end of it if the turnoff can move back.
fn detour_from(
  search: Search,
  turnoff: Turnoff,
  earliest: Int,
  first: Int,
  goal: Int,
  open: [(Name, Road)],
) -> Detour {
  spec journey = search.network.journey
  proved require search.is_at_stage(first, goal) and can_take(search, turnoff, first)
  proved require identical(open, journey.open)
  claim result.last_turnoff == turnoff.junction and is_drivable(result, journey)
  claim is_in_stage(result, first, journey) and is_end_of_whole(result, journey)
  claim has_final_turnoff(result, earliest, journey)

  network = search.network
  path = follow(search, turnoff, first, goal)
  start = path.find_last_where(way => is_earlier_exit(network.ways[way], earliest, turnoff)) else 0
  ways = path[start..]
  proof path_is_a_drive(path, network)
  proof path_is_a_drive(ways, network)
  proof lengths_add_up(path, network)
  proof lengths_add_up(ways, network)
  proof network.ways_are_moves(ways[ways.size - 1])
  roads = ways.first_items(max_listed_roads).map(way => open[network.ways[way].road].0)
  Detour {
    turnoff: network.ways[ways[0]].from,
    rejoin: network.ways[ways[ways.size - 1]].to,
    unlisted_roads: ways.size - roads.size,
    roads,
    length_m: ways.sum(way => Int(network.ways[way].length_m)),
    drive: proof_only(drive_along(ways, network)),
    last_turnoff: proof_only(turnoff.junction),
    whole_drive: proof_only(drive_along(path, network)),
  }
}

// Returns the ways of the best path from a turnoff, until it's on a later leg of the route or at
// the goal.
fn follow(search: Search, turnoff: Turnoff, first: Int, goal: Int) -> List<Size> {
  spec journey = search.network.journey
  proved require search.is_at_stage(first, goal) and can_take(search, turnoff, first)
  claim is_path(result, search.network) and result[0] == turnoff.way
  claim can_rejoin(
    search.network.ways[result[result.size - 1]].to,
    turnoff.junction,
    first,
    journey,
  )

  var path: List<Size> = [turnoff.way], last = turnoff.way
  while search.onward(last, first, goal) is some(next) {
    // The path so far leads from the turnoff to `last`, from which the goal can be reached.
    invariant is_path(path, search.network) and path[0] == turnoff.way
    invariant last == path[path.size - 1] and search.is_live(last, first)

    if search.network.ways[next].is_leg and search.network.ways[next].from > turnoff.junction {
      proof search.goes_on_from_leg(first, goal, next)
      break
    }

    path.push(next)
    last = next
  }

  path
}

// Whether the truck could have turned off by this way before the turnoff, at junction `earliest` or
// later. It comes there from the route's previous junction, so a way back to that is a U-turn.
fn is_earlier_exit(way: Way, earliest: Int, turnoff: Turnoff) -> Bool {
  is_u_turn = way.to == way.from - 1
  earliest <= way.from < turnoff.junction and not is_u_turn
}
