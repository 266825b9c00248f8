// Works out which warnings a truck could need before its next signal, and where each is shown.
part proofs/warnings

import ./detours { Detour }
import ./hazard { Clearance, Hazard, Truck, WeightLimit }
import ./notice { Notice }
import ./road { Name, Road }
import ./route { Leg, Route }

// How far ahead of a turnoff or a tip its warning is shown.
const lead_m = 2000

// `at_m` and `warn_m` are positions on the route.
pub data Warning {
  id: Text,
  hazard: Hazard,
  leg: Int,
  at_m: Int,
  warn_m: Int,
  detour: Size?,  // An index into the outlook's detours. It's none for a tip, or if none is known.
}

// The warnings are in the order that the truck would come to their spots.
pub data Outlook { warnings: List<Warning>, detours: List<Detour>, next_signal_m: Int }

// `roads` is the whole network, and `notices` is all that stand, each with its id.
pub fn outlook(
  route: Route,
  truck: Truck,
  roads: [(Name, Road)],
  notices: [(Text, Notice)],
) -> Outlook {
  claim every detour in result.detours { is_safe(detour, truck, roads, notices) }

  // A warning's detour goes round its obstacle.
  claim every warning in result.warnings {
    if warning.detour is some(index) { result.detours[index].skips(warning.leg) }
  }

  // A warning comes 2 km before the driver has to act, or at once if the truck is nearer than that.
  // It's never later, and is only sooner if a detour would bypass that place.
  claim every warning in result.warnings {
    usual_m = max(must_act_by_m(warning, route, result.detours) - 2000, route.driven_m)
    route.driven_m <= warning.warn_m <= usual_m
      and (warning.warn_m == usual_m or is_bypassed(usual_m, warning.leg, route, result.detours))
  }

  // If it does move, that's to just where NOTES.md says.
  claim every warning in result.warnings { is_in_place(warning, route, result.detours) }

  // No detour takes the truck round a warning of something that comes after it. One that's at the
  // truck is shown at once.
  claim every warning in result.warnings {
    warning.warn_m == route.driven_m
      or not is_bypassed(warning.warn_m, warning.leg, route, result.detours)
  }

  concerns = concerns_ahead(route, truck, notices)
  found = if concerns.any(concern => not concern.hazard.is_tip()) {
    detours.find(route, open_roads(truck, roads, notices))
  } else {
    []
  }

  by_leg =
    List.filled_by(route.legs.size, leg => found.find_last_where(detour => detour.skips(leg)))
  next_signal_m = route.next_signal_m(leg => by_leg[leg] is not none)
  skipped = skipped_stretches(route, found)

  // It's the warning's place that decides, so an obstacle beyond the next signal may still count.
  warnings = concerns
    .map(concern => place(concern, route, found, by_leg[concern.leg], skipped))
    .filter(warning => warning.warn_m <= next_signal_m)

  Outlook { warnings, detours: found, next_signal_m }
}

// Something on the route that the driver should hear of.
data Concern { id: Text, hazard: Hazard, leg: Int, at_m: Int }

fn concerns_ahead(route: Route, truck: Truck, notices: [(Text, Notice)]) -> List<Concern> {
  var concerns = List<Concern>(), leg_of = Map<Name, Int>()
  for index, leg in route.legs {
    leg_of[leg.id] = index
    concerns.append(posted_limits(leg, index, route.driven_m))
  }

  for (id, notice) in notices {
    index = leg_of.get(notice.spot.road) else continue
    at_m = route.legs[index].start_m + route.legs[index].oriented(notice.spot.at_m)
    concerns.push(Concern { id, hazard: notice.hazard, leg: index, at_m })
  }

  concerns.retain(concern => {
    concern.at_m >= route.driven_m and (concern.hazard.is_tip() or concern.hazard.blocks(truck))
  })

  concerns.sort_by(concern => (concern.at_m, concern.leg))
  concerns
}

// A limit that a moderator entered holds all along its road, so the truck meets it as it enters.
fn posted_limits(leg: Leg, index: Int, driven_m: Int) -> List<Concern> {
  var limits = List<(Text, Hazard)>()
  if leg.road.clearance_cm is some(clearance_cm) {
    limits.push(("clearance:{leg.id}", :low_bridge(Clearance { clearance_cm })))
  }

  if leg.road.limit_kg is some(limit_kg) {
    limits.push(("limit:{leg.id}", :weight_limit(WeightLimit { limit_kg })))
  }

  limits.map(((id, hazard)) => Concern { id, hazard, leg: index, at_m: max(leg.start_m, driven_m) })
}

// `skipped_by` is the last of the detours that skips the concern's leg.
fn place(
  concern: Concern,
  route: Route,
  found: [Detour],
  skipped_by: Size?,
  skipped: [Stretch],
) -> Warning {
  proved require are_settled(skipped, route.driven_m) and skipped.size == found.size
  proved require every i in 0..found.size { spans(skipped[i], found[i], route) }
  claim is_in_place(result, route, found)

  Concern { id, hazard, leg, at_m } = concern
  detour = if hazard.is_tip() { none } else { skipped_by }

  // With no detour, the last chance to pull off is where the blocked road begins.
  act_by_m = if detour is some(index) {
    route.legs[found[index].turnoff].start_m
  } else if hazard.is_tip() {
    at_m
  } else {
    route.legs[leg].start_m
  }

  warn_m = place_before(act_by_m, route.legs[leg].start_m, route.driven_m, skipped)
  proof stretches_move_as_detours_do(
    max(act_by_m - 2000, route.driven_m),
    leg,
    route,
    found,
    skipped,
  )
  Warning { id, hazard, leg, at_m, warn_m, detour }
}

// The part of the route that a detour skips. A warning that has to leave it ends up at `instead_m`.
data Stretch { from_m: Int, to_m: Int, instead_m: Int }

// Whether a truck on the detour would miss `warn_m`, and still reach the road that begins at
// `road_m`.
fn Stretch.hides(self, warn_m: Int, road_m: Int) -> Bool { @from_m <= warn_m < @to_m <= road_m }

// Where to warn of something on the road that begins at `road_m`. If several stretches hide its
// usual place, the one that turns off first decides.
fn place_before(act_by_m: Int, road_m: Int, driven_m: Int, skipped: [Stretch]) -> Int {
  proved require are_settled(skipped, driven_m)
  spec usual_m = max(act_by_m - lead_m, driven_m)
  claim driven_m <= result <= usual_m
  claim result == usual_m or any stretch in skipped { stretch.hides(usual_m, road_m) }
  claim result == driven_m or every stretch in skipped { not stretch.hides(result, road_m) }
  claim result == stepped_m(usual_m, road_m, driven_m, skipped)

  warn_m = max(act_by_m - lead_m, driven_m)
  first = skipped.find_where(stretch => stretch.hides(warn_m, road_m)) else return warn_m
  proof moves_on_alike(
    max(skipped[first].from_m - lead_m, driven_m),
    road_m,
    driven_m,
    skipped,
    first,
  )
  skipped[first].instead_m
}

// A warning may have to move many times, so where it ends up is worked out once for each detour.
// That's the same for every later road: an earlier detour that rejoins later than this one hides
// all that this one does, so a warning that it could move never comes to this one.
fn skipped_stretches(route: Route, found: [Detour]) -> List<Stretch> {
  proved require detours.are_in_order(found)
  claim are_settled(result, route.driven_m)
  claim result.size == found.size and every i in 0..found.size { spans(result[i], found[i], route) }

  var skipped = List<Stretch>()
  for index, detour in found {
    invariant skipped.size == index and every i in 0..index { spans(skipped[i], found[i], route) }

    (from_m, to_m) = (route.legs[detour.turnoff].start_m, route.legs[detour.rejoin - 1].end_m())
    instead_m = place_before(from_m, to_m, route.driven_m, skipped)
    spec earlier = skipped
    skipped.push(Stretch { from_m, to_m, instead_m })
    prove identical(skipped[..index], earlier[..])
    prove every j in 0..index { identical(skipped[..j], earlier[..j]) }
  }

  skipped
}

fn open_roads(
  truck: Truck,
  roads: [(Name, Road)],
  notices: [(Text, Notice)],
) -> List<(Name, Road)> {
  claim every named in result {
    roads.has(named) and can_use(truck, named.0, named.1, notices)
  }

  claim every named in roads {
    if can_use(truck, named.0, named.1, notices) { result.has(named) }
  }

  var blocked = Set<Name>()
  for (_, notice) in notices {
    if notice.hazard.blocks(truck) { blocked.add(notice.spot.road) }
  }

  roads.filter(((id, road)) => fits(truck, road) and not blocked.has(id))
}

fn fits(truck: Truck, road: Road) -> Bool {
  is_too_low = road.clearance_cm is some(clearance_cm)
    and Hazard.low_bridge(Clearance { clearance_cm }).blocks(truck)

  is_too_weak =
    road.limit_kg is some(limit_kg) and Hazard.weight_limit(WeightLimit { limit_kg }).blocks(truck)

  not is_too_low and not is_too_weak
}

spec fn must_act_by_m(warning: Warning, route: Route, found: [Detour]) -> Int {
  if warning.detour is some(index) { return route.legs[found[index].turnoff].start_m }
  if warning.hazard is :parking_full { warning.at_m } else { route.legs[warning.leg].start_m }
}

spec fn is_in_place(warning: Warning, route: Route, found: [Detour]) -> Bool {
  usual_m = max(must_act_by_m(warning, route, found) - 2000, route.driven_m)
  warning.warn_m == moved_m(usual_m, warning.leg, route, found)
}

// Moves a warning of something on `leg` back one detour at a time, until none bypasses it.
spec fn moved_m(warn_m: Int, leg: Int, route: Route, found: [Detour]) -> Int {
  decreases max(warn_m - route.driven_m, 0)

  if warn_m <= route.driven_m { return warn_m }
  first = found.find_where(detour => bypasses(detour, warn_m, leg, route)) else return warn_m
  moved_m(max(route.legs[found[first].turnoff].start_m - 2000, route.driven_m), leg, route, found)
}

spec fn is_bypassed(position_m: Int, leg: Int, route: Route, found: [Detour]) -> Bool {
  any detour in found { bypasses(detour, position_m, leg, route) }
}

// Whether a truck could go round `position_m` by this detour, and still come to `leg`.
spec fn bypasses(detour: Detour, position_m: Int, leg: Int, route: Route) -> Bool {
  0 <= detour.turnoff < detour.rejoin <= leg < route.legs.size
    and route.legs[detour.turnoff].start_m <= position_m < route.legs[detour.rejoin].start_m
}

// These two say what's safe without `Hazard.blocks`, so that a slip there can't make them true.
spec fn is_safe(
  detour: Detour,
  truck: Truck,
  roads: [(Name, Road)],
  notices: [(Text, Notice)],
) -> Bool {
  every id in detour.roads {
    any named in roads { named.0 == id and can_use(truck, id, named.1, notices) }
  }
}

spec fn can_use(truck: Truck, id: Name, road: Road, notices: [(Text, Notice)]) -> Bool {
  (road.clearance_cm is none or road.clearance_cm is some(cm) and truck.height_cm < cm)
    and (road.limit_kg is none or road.limit_kg is some(kg) and truck.weight_kg <= kg)
    and every named in notices {
      if named.1.spot.road == id {
        match named.1.hazard {
          :closure => false
          :low_bridge(bridge) => truck.height_cm < bridge.clearance_cm
          :weight_limit(limit) => truck.weight_kg <= limit.limit_kg
          :parking_full => true
        }
      }
    }
}
