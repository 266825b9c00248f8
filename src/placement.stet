// Works out where on the route each warning is shown.
part proofs/placement

import ./concerns { Concern }
import ./detours { Detour }
import ./hazard { Hazard }
import ./route { Route }
import ./times { Times }

// How far ahead of a turnoff or a tip its warning is shown.
const lead_m = 2000

// `at_m` and `warn_m` are positions on the route.
pub data Warning {
  id: Text,
  hazard: Hazard,
  leg: Int,
  at_m: Int,
  warn_m: Int,
  detour: Size?,  // An index into the outlook's detours. It's none for a tip, or if none is known.
  times: Times = Times {},
}

// Returns a warning for each concern. `by_leg` has the last of the detours that skips each leg.
pub fn place_all(ahead: [Concern], route: Route, found: [Detour], by_leg: [Int?]) -> List<Warning> {
  proved require detours.are_in_order(found)
  proved require every leg, last in by_leg { last == last_skipping(leg, found) }
  claim result.size == ahead.size
  claim every i, warning in result {
    warning.concern() == ahead[i]
      and is_well_placed(warning, route, found)
      and warning.warn_m == shown_at_m(ahead[i], route, found)
  }

  skipped = skipped_stretches(route, found)
  ahead.map(concern => place(concern, route, found, by_leg[concern.leg], skipped))
}

fn place(
  concern: Concern,
  route: Route,
  found: [Detour],
  skipped_by: Int?,
  skipped: [Stretch],
) -> Warning {
  proved require skipped_by == last_skipping(concern.leg, found)
  proved require are_settled(skipped, route.driven_m) and skipped.size == found.size
  proved require every i in 0..found.size { spans(skipped[i], found[i], route) }
  claim result.concern() == concern and is_well_placed(result, route, found)
  claim result.warn_m == shown_at_m(concern, route, found)

  Concern { id, hazard, leg, at_m, times } = concern
  detour = if hazard.is_tip() { none } else { skipped_by }

  // With no detour, the last chance to pull off is where the blocked road begins.
  act_by_m = if detour is some(index) {
    route.legs[found[index].turnoff].start_m
  } else if hazard.is_tip() {
    at_m
  } else {
    route.legs[leg].start_m
  }

  warn_m = place_before(act_by_m, route.legs[leg].start_m, route.driven_m, skipped)
  spec usual_m = usual_place_m(concern, route, found)
  prove usual_m == max(act_by_m - lead_m, route.driven_m)
  proof stretches_move_as_detours_do(usual_m, leg, route, found, skipped)
  proof stretches_hide_what_detours_bypass(usual_m, leg, route, found, skipped)
  proof stretches_hide_what_detours_bypass(warn_m, leg, route, found, skipped)
  Warning { id, hazard, leg, at_m, warn_m, detour, times }
}

// The part of the route that a detour skips. A warning that has to leave it ends up at `instead_m`.
data Stretch { from_m: Int, to_m: Int, instead_m: Int }

// Whether a truck on the detour would miss `warn_m`, and still reach the road that begins at
// `road_m`.
fn Stretch.hides(self, warn_m: Int, road_m: Int) -> Bool { @from_m <= warn_m < @to_m <= road_m }

// Where to warn of something on the road that begins at `road_m`. If several stretches hide its
// usual place, the one that turns off first decides.
fn place_before(act_by_m: Int, road_m: Int, driven_m: Int, skipped: [Stretch]) -> Int {
  proved require are_settled(skipped, driven_m)
  spec usual_m = max(act_by_m - lead_m, driven_m)
  claim driven_m <= result <= usual_m
  claim result == usual_m or any stretch in skipped { stretch.hides(usual_m, road_m) }
  claim result == driven_m or every stretch in skipped { not stretch.hides(result, road_m) }
  claim result == stepped_m(usual_m, road_m, driven_m, skipped)

  warn_m = max(act_by_m - lead_m, driven_m)
  first = skipped.find_where(stretch => stretch.hides(warn_m, road_m)) else return warn_m
  proof moves_on_alike(
    max(skipped[first].from_m - lead_m, driven_m),
    road_m,
    driven_m,
    skipped,
    first,
  )
  skipped[first].instead_m
}

// A warning may have to move many times, so where it ends up is worked out once for each detour.
// That's the same for every later road: an earlier detour that rejoins later than this one hides
// all that this one does, so a warning that it could move never comes to this one.
fn skipped_stretches(route: Route, found: [Detour]) -> List<Stretch> {
  proved require detours.are_in_order(found)
  claim are_settled(result, route.driven_m)
  claim result.size == found.size and every i in 0..found.size { spans(result[i], found[i], route) }

  var skipped = List<Stretch>()
  for index, detour in found {
    invariant skipped.size == index and every i in 0..index { spans(skipped[i], found[i], route) }

    (from_m, to_m) = (route.legs[detour.turnoff].start_m, route.legs[detour.rejoin - 1].end_m())
    instead_m = place_before(from_m, to_m, route.driven_m, skipped)
    skipped.push(Stretch { from_m, to_m, instead_m })
  }

  skipped
}

pub spec fn Warning.concern(self) -> Concern {
  Concern { id: @id, hazard: @hazard, leg: @leg, at_m: @at_m, times: @times }
}

pub spec fn is_well_placed(warning: Warning, route: Route, found: [Detour]) -> Bool {
  opaque

  Warning { leg, warn_m, .. } = warning
  usual_m = usual_place_m(warning.concern(), route, found)

  // An obstacle's detour is the last that goes round it, and its warning is where NOTES.md says.
  warning.detour == (if warning.hazard is :parking_full { none } else { last_skipping(leg, found) })
    and warn_m == shown_at_m(warning.concern(), route, found)
    // It's never later than usual, and is only sooner if a detour would bypass that place.
    and route.driven_m <= warn_m <= usual_m
    and (warn_m == usual_m or is_bypassed(usual_m, leg, route, found))
    // No detour takes the truck round it. One that's at the truck is shown at once.
    and (warn_m == route.driven_m or not is_bypassed(warn_m, leg, route, found))
}

pub spec fn last_skipping(leg: Int, found: [Detour]) -> Int? {
  found.find_last_where(detour => detour.turnoff <= leg < detour.rejoin)
}

pub spec fn shown_at_m(concern: Concern, route: Route, found: [Detour]) -> Int {
  opaque

  claim result <= usual_place_m(concern, route, found)

  moved_m(usual_place_m(concern, route, found), concern.leg, route, found)
}

// 2 km before the driver has to act, or at the truck if that's nearer.
spec fn usual_place_m(concern: Concern, route: Route, found: [Detour]) -> Int {
  max(must_act_by_m(concern, route, found) - 2000, route.driven_m)
}

pub spec fn must_act_by_m(concern: Concern, route: Route, found: [Detour]) -> Int {
  if concern.hazard is :parking_full { return concern.at_m }
  leg = if last_skipping(concern.leg, found) is some(last) {
    found[last].turnoff
  } else {
    concern.leg
  }

  route.legs.get(leg)?.start_m else 0
}

// Moves a warning of something on `leg` back one detour at a time, until none bypasses it.
spec fn moved_m(warn_m: Int, leg: Int, route: Route, found: [Detour]) -> Int {
  claim result <= warn_m
  decreases max(warn_m - route.driven_m, 0)

  if warn_m <= route.driven_m { return warn_m }
  first = found.find_where(detour => bypasses(detour, warn_m, leg, route)) else return warn_m
  moved_m(max(route.legs[found[first].turnoff].start_m - 2000, route.driven_m), leg, route, found)
}

spec fn is_bypassed(position_m: Int, leg: Int, route: Route, found: [Detour]) -> Bool {
  any detour in found { bypasses(detour, position_m, leg, route) }
}

// Whether a truck could go round `position_m` by this detour, and still come to `leg`.
spec fn bypasses(detour: Detour, position_m: Int, leg: Int, route: Route) -> Bool {
  0 <= detour.turnoff < detour.rejoin <= leg < route.legs.size
    and route.legs[detour.turnoff].start_m <= position_m < route.legs[detour.rejoin].start_m
}
