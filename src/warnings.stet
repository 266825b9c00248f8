// Works out which warnings a truck could need before its next signal, and where each is shown.
part proofs/warnings

import ./concerns { Concern, is_ahead }
import ./detours { Detour }
import ./hazard { Hazard, Truck }
import ./journey { Journey }
import ./notice { Notice }
import ./open_roads { is_safe, journey_of }
import ./road { Name, Road }
import ./route { Route, has_no_road_twice }
import ./times { Times }

// How far ahead of a turnoff or a tip its warning is shown.
const lead_m = 2000

// `at_m` and `warn_m` are positions on the route.
pub data Warning {
  id: Text,
  hazard: Hazard,
  leg: Int,
  at_m: Int,
  warn_m: Int,
  detour: Size?,  // An index into the outlook's detours. It's none for a tip, or if none is known.
  times: Times = Times {},
}

pub data Outlook { warnings: List<Warning>, detours: List<Detour>, next_signal_m: Int }

// `roads` is the whole network. `notices` has the standing ones that matter to this truck, each
// with its id: all on its route, and one for each other road that's closed to it. Those that its
// timing ignores have been left out.
pub fn outlook(
  route: Route,
  truck: Truck,
  roads: [(Name, Road)],
  notices: [(Text, Notice)],
) -> Outlook {
  proved require route.is_on(roads)
  spec journey = journey_of(route, truck, roads, notices)
  claim every detour in result.detours {
    is_safe(detour, truck, roads, notices) and detours.is_sound(detour, result.detours, journey)
  }

  claim detours.are_in_order(result.detours)

  // Each warning is of something that's ahead, and is shown by the next signal.
  claim every warning in result.warnings {
    is_ahead(warning.concern(), route, truck, notices)
      and is_well_placed(warning, route, result.detours)
      and warning.warn_m <= result.next_signal_m
  }

  claim every warning in result.warnings { has_last_detour(warning, result.detours, journey) }

  // None of those is left out.
  claim every concern: Concern {
    if is_ahead(concern, route, truck, notices) and result.needs(concern, route) {
      result.warns_of(concern)
    }
  }

  // So a driver never has to act, before their next signal, on something that they weren't told of.
  claim every concern: Concern {
    if is_ahead(concern, route, truck, notices) and not result.warns_of(concern) {
      must_act_by_m(concern, route, result.detours) > result.next_signal_m + 2000
    }
  }

  claim are_nearest_first(result.warnings)
  claim route.is_next_signal(result.next_signal_m, leg => is_skipped(leg, result.detours))

  proof has_no_road_twice(route, roads)
  ahead = concerns.ahead(route, truck, notices)
  found = if ahead.any(concern => not concern.hazard.is_tip()) {
    find_detours(route, truck, roads, notices)
  } else {
    []
  }

  by_leg =
    List.filled_by(route.legs.size, leg => found.find_last_where(detour => detour.skips(leg)))
  next_signal_m = route.next_signal_m(leg => by_leg[leg] is not none)
  warnings = shown_by(next_signal_m, ahead, route, found, by_leg)
  prove every warning in warnings { has_last_detour(warning, found, journey) } by {
    if warning.hazard is not :parking_full {
      blocks_its_leg(warning.concern(), route, truck, roads, notices)
      last_detour_is_from_last_turnoff(warning, route, found, journey)
    }
  }

  Outlook { warnings, detours: found, next_signal_m }
}

fn find_detours(
  route: Route,
  truck: Truck,
  roads: [(Name, Road)],
  notices: [(Text, Notice)],
) -> List<Detour> {
  proved require route.is_on(roads)
  spec journey = journey_of(route, truck, roads, notices)
  claim detours.are_in_order(result)
  claim every leg in 0..route.legs.size { detours.misses_no_turnoff(result, leg, journey) }
  claim every detour in result {
    is_safe(detour, truck, roads, notices) and detours.is_sound(detour, result, journey)
  }

  open = open_roads.for_truck(truck, roads, notices)
  detours.find(route, open)
}

// It's the warning's place that decides, so an obstacle beyond the next signal may still count.
// `by_leg` has the last of the detours that skips each leg.
fn shown_by(
  next_signal_m: Int,
  ahead: [Concern],
  route: Route,
  found: [Detour],
  by_leg: [Int?],
) -> List<Warning> {
  proved require detours.are_in_order(found)
  proved require every leg, last in by_leg { last == last_skipping(leg, found) }
  proved require every j in 0..ahead.size {
    every i in 0..j { ahead[i].at_m <= ahead[j].at_m }
  }

  claim are_nearest_first(result)
  claim every warning in result {
    ahead.has(warning.concern())
      and is_well_placed(warning, route, found)
      and warning.warn_m <= next_signal_m
  }

  claim every concern in ahead {
    if is_needed_by(next_signal_m, concern, route, found) {
      any warning in result { warning.concern() == concern }
    }
  }

  skipped = skipped_stretches(route, found)
  placed = ahead.map(concern => place(concern, route, found, by_leg[concern.leg], skipped))
  prove every i, warning in placed {
    warning.concern() == ahead[i]
      and is_well_placed(warning, route, found)
      and is_needed_by(next_signal_m, ahead[i], route, found) == (warning.warn_m <= next_signal_m)
  }

  prove are_nearest_first(placed)
  placed.filter(warning => warning.warn_m <= next_signal_m)
}

fn place(
  concern: Concern,
  route: Route,
  found: [Detour],
  skipped_by: Int?,
  skipped: [Stretch],
) -> Warning {
  proved require skipped_by == last_skipping(concern.leg, found)
  proved require are_settled(skipped, route.driven_m) and skipped.size == found.size
  proved require every i in 0..found.size { spans(skipped[i], found[i], route) }
  claim result.concern() == concern and is_well_placed(result, route, found)
  claim result.warn_m == shown_at_m(concern, route, found)

  Concern { id, hazard, leg, at_m, times } = concern
  detour = if hazard.is_tip() { none } else { skipped_by }

  // With no detour, the last chance to pull off is where the blocked road begins.
  act_by_m = if detour is some(index) {
    route.legs[found[index].turnoff].start_m
  } else if hazard.is_tip() {
    at_m
  } else {
    route.legs[leg].start_m
  }

  warn_m = place_before(act_by_m, route.legs[leg].start_m, route.driven_m, skipped)
  spec usual_m = usual_place_m(concern, route, found)
  prove usual_m == max(act_by_m - lead_m, route.driven_m)
  proof stretches_move_as_detours_do(usual_m, leg, route, found, skipped)
  proof stretches_hide_what_detours_bypass(usual_m, leg, route, found, skipped)
  proof stretches_hide_what_detours_bypass(warn_m, leg, route, found, skipped)
  Warning { id, hazard, leg, at_m, warn_m, detour, times }
}

// The part of the route that a detour skips. A warning that has to leave it ends up at `instead_m`.
data Stretch { from_m: Int, to_m: Int, instead_m: Int }

// Whether a truck on the detour would miss `warn_m`, and still reach the road that begins at
// `road_m`.
fn Stretch.hides(self, warn_m: Int, road_m: Int) -> Bool { @from_m <= warn_m < @to_m <= road_m }

// Where to warn of something on the road that begins at `road_m`. If several stretches hide its
// usual place, the one that turns off first decides.
fn place_before(act_by_m: Int, road_m: Int, driven_m: Int, skipped: [Stretch]) -> Int {
  proved require are_settled(skipped, driven_m)
  spec usual_m = max(act_by_m - lead_m, driven_m)
  claim driven_m <= result <= usual_m
  claim result == usual_m or any stretch in skipped { stretch.hides(usual_m, road_m) }
  claim result == driven_m or every stretch in skipped { not stretch.hides(result, road_m) }
  claim result == stepped_m(usual_m, road_m, driven_m, skipped)

  warn_m = max(act_by_m - lead_m, driven_m)
  first = skipped.find_where(stretch => stretch.hides(warn_m, road_m)) else return warn_m
  proof moves_on_alike(
    max(skipped[first].from_m - lead_m, driven_m),
    road_m,
    driven_m,
    skipped,
    first,
  )
  skipped[first].instead_m
}

// A warning may have to move many times, so where it ends up is worked out once for each detour.
// That's the same for every later road: an earlier detour that rejoins later than this one hides
// all that this one does, so a warning that it could move never comes to this one.
fn skipped_stretches(route: Route, found: [Detour]) -> List<Stretch> {
  proved require detours.are_in_order(found)
  claim are_settled(result, route.driven_m)
  claim result.size == found.size and every i in 0..found.size { spans(result[i], found[i], route) }

  var skipped = List<Stretch>()
  for index, detour in found {
    invariant skipped.size == index and every i in 0..index { spans(skipped[i], found[i], route) }

    (from_m, to_m) = (route.legs[detour.turnoff].start_m, route.legs[detour.rejoin - 1].end_m())
    instead_m = place_before(from_m, to_m, route.driven_m, skipped)
    skipped.push(Stretch { from_m, to_m, instead_m })
  }

  skipped
}

pub spec fn Warning.concern(self) -> Concern {
  Concern { id: @id, hazard: @hazard, leg: @leg, at_m: @at_m, times: @times }
}

pub spec fn are_nearest_first(all: [Warning]) -> Bool {
  every j in 0..all.size {
    every i in 0..j { all[i].at_m <= all[j].at_m }
  }
}

pub spec fn Outlook.needs(self, concern: Concern, route: Route) -> Bool {
  is_needed_by(@next_signal_m, concern, route, @detours)
}

pub spec fn Outlook.warns_of(self, concern: Concern) -> Bool {
  any warning in @warnings { warning.concern() == concern }
}

spec fn is_needed_by(next_signal_m: Int, concern: Concern, route: Route, found: [Detour]) -> Bool {
  shown_at_m(concern, route, found) <= next_signal_m
}

pub spec fn is_well_placed(warning: Warning, route: Route, found: [Detour]) -> Bool {
  opaque

  Warning { leg, warn_m, .. } = warning
  usual_m = usual_place_m(warning.concern(), route, found)

  // An obstacle's detour is the last that goes round it, and its warning is where NOTES.md says.
  warning.detour == (if warning.hazard is :parking_full { none } else { last_skipping(leg, found) })
    and warn_m == shown_at_m(warning.concern(), route, found)
    // It's never later than usual, and is only sooner if a detour would bypass that place.
    and route.driven_m <= warn_m <= usual_m
    and (warn_m == usual_m or is_bypassed(usual_m, leg, route, found))
    // No detour takes the truck round it. One that's at the truck is shown at once.
    and (warn_m == route.driven_m or not is_bypassed(warn_m, leg, route, found))
}

// Whether an obstacle's detour leaves from the last turnoff that the truck can use, or has moved
// back from that one, or else there is really no way past.
pub spec fn has_last_detour(warning: Warning, found: [Detour], journey: Journey) -> Bool {
  opaque

  if warning.hazard is :parking_full { return true }
  index = warning.detour else return not journey.has_way_past(warning.leg)
  detour = found.get(index) else return false
  journey.is_usable(detour.turnoff, warning.leg)
    and journey.is_usable(detour.last_turnoff, warning.leg)
    and every later in detour.last_turnoff + 1..warning.leg + 1 {
      not journey.is_usable(later, warning.leg)
    }
}

pub spec fn is_skipped(leg: Int, found: [Detour]) -> Bool {
  any detour in found { detour.turnoff <= leg < detour.rejoin }
}

spec fn last_skipping(leg: Int, found: [Detour]) -> Int? {
  found.find_last_where(detour => detour.turnoff <= leg < detour.rejoin)
}

spec fn shown_at_m(concern: Concern, route: Route, found: [Detour]) -> Int {
  opaque

  claim result <= usual_place_m(concern, route, found)

  moved_m(usual_place_m(concern, route, found), concern.leg, route, found)
}

// 2 km before the driver has to act, or at the truck if that's nearer.
spec fn usual_place_m(concern: Concern, route: Route, found: [Detour]) -> Int {
  max(must_act_by_m(concern, route, found) - 2000, route.driven_m)
}

spec fn must_act_by_m(concern: Concern, route: Route, found: [Detour]) -> Int {
  if concern.hazard is :parking_full { return concern.at_m }
  leg = if last_skipping(concern.leg, found) is some(last) {
    found[last].turnoff
  } else {
    concern.leg
  }

  route.legs.get(leg)?.start_m else 0
}

// Moves a warning of something on `leg` back one detour at a time, until none bypasses it.
spec fn moved_m(warn_m: Int, leg: Int, route: Route, found: [Detour]) -> Int {
  claim result <= warn_m
  decreases max(warn_m - route.driven_m, 0)

  if warn_m <= route.driven_m { return warn_m }
  first = found.find_where(detour => bypasses(detour, warn_m, leg, route)) else return warn_m
  moved_m(max(route.legs[found[first].turnoff].start_m - 2000, route.driven_m), leg, route, found)
}

spec fn is_bypassed(position_m: Int, leg: Int, route: Route, found: [Detour]) -> Bool {
  any detour in found { bypasses(detour, position_m, leg, route) }
}

// Whether a truck could go round `position_m` by this detour, and still come to `leg`.
spec fn bypasses(detour: Detour, position_m: Int, leg: Int, route: Route) -> Bool {
  0 <= detour.turnoff < detour.rejoin <= leg < route.legs.size
    and route.legs[detour.turnoff].start_m <= position_m < route.legs[detour.rejoin].start_m
}
