// Works out which warnings a truck could need before its next signal.
part proofs/warnings

import ./concerns { Concern, is_ahead }
import ./detours { Detour }
import ./hazard { Truck }
import ./journey { Journey }
import ./notice { Notice }
import ./open_roads { is_safe, journey_of }
import ./placement { Warning, is_well_placed, last_skipping, must_act_by_m, shown_at_m }
import ./road { Name, Road }
import ./route { Route, has_no_road_twice }

pub data Outlook { warnings: List<Warning>, detours: List<Detour>, next_signal_m: Int }

// `roads` is the whole network. `notices` has the standing ones that matter to this truck, each
// with its id: all on its route, and one for each other road that's closed to it. Those that its
// timing ignores have been left out.
pub fn outlook(
  route: Route,
  truck: Truck,
  roads: [(Name, Road)],
  notices: [(Text, Notice)],
) -> Outlook {
  proved require route.is_on(roads)
  spec journey = journey_of(route, truck, roads, notices)
  claim every detour in result.detours {
    is_safe(detour, truck, roads, notices) and detours.is_sound(detour, result.detours, journey)
  }

  claim detours.are_in_order(result.detours)

  // Each warning is of something that's ahead, and is shown by the next signal.
  claim every warning in result.warnings {
    is_ahead(warning.concern(), route, truck, notices)
      and is_well_placed(warning, route, result.detours)
      and warning.warn_m <= result.next_signal_m
  }

  claim every warning in result.warnings { has_last_detour(warning, result.detours, journey) }

  // None of those is left out.
  claim every concern: Concern {
    if is_ahead(concern, route, truck, notices) and result.needs(concern, route) {
      result.warns_of(concern)
    }
  }

  // So a driver never has to act, before their next signal, on something that they weren't told of.
  claim every concern: Concern {
    if is_ahead(concern, route, truck, notices) and not result.warns_of(concern) {
      must_act_by_m(concern, route, result.detours) > result.next_signal_m + 2000
    }
  }

  claim are_nearest_first(result.warnings)
  claim route.is_next_signal(result.next_signal_m, leg => is_skipped(leg, result.detours))

  proof has_no_road_twice(route, roads)
  ahead = concerns.ahead(route, truck, notices)
  found = if ahead.any(concern => not concern.hazard.is_tip()) {
    find_detours(route, truck, roads, notices)
  } else {
    []
  }

  by_leg =
    List.filled_by(route.legs.size, leg => found.find_last_where(detour => detour.skips(leg)))
  next_signal_m = route.next_signal_m(leg => by_leg[leg] is not none)
  warnings = shown_by(next_signal_m, ahead, route, found, by_leg)
  prove every warning in warnings { has_last_detour(warning, found, journey) } by {
    if warning.hazard is not :parking_full {
      blocks_its_leg(warning.concern(), route, truck, roads, notices)
      last_detour_is_from_last_turnoff(warning, route, found, journey)
    }
  }

  Outlook { warnings, detours: found, next_signal_m }
}

fn find_detours(
  route: Route,
  truck: Truck,
  roads: [(Name, Road)],
  notices: [(Text, Notice)],
) -> List<Detour> {
  proved require route.is_on(roads)
  spec journey = journey_of(route, truck, roads, notices)
  claim detours.are_in_order(result)
  claim every leg in 0..route.legs.size { detours.misses_no_turnoff(result, leg, journey) }
  claim every detour in result {
    is_safe(detour, truck, roads, notices) and detours.is_sound(detour, result, journey)
  }

  open = open_roads.for_truck(truck, roads, notices)
  detours.find(route, open)
}

// It's the warning's place that decides, so an obstacle beyond the next signal may still count.
fn shown_by(
  next_signal_m: Int,
  ahead: [Concern],
  route: Route,
  found: [Detour],
  by_leg: [Int?],
) -> List<Warning> {
  proved require detours.are_in_order(found)
  proved require every leg, last in by_leg { last == last_skipping(leg, found) }
  proved require every j in 0..ahead.size {
    every i in 0..j { ahead[i].at_m <= ahead[j].at_m }
  }

  claim are_nearest_first(result)
  claim every warning in result {
    ahead.has(warning.concern())
      and is_well_placed(warning, route, found)
      and warning.warn_m <= next_signal_m
  }

  claim every concern in ahead {
    if is_needed_by(next_signal_m, concern, route, found) {
      any warning in result { warning.concern() == concern }
    }
  }

  placed = placement.place_all(ahead, route, found, by_leg)
  placed.filter(warning => warning.warn_m <= next_signal_m)
}

pub spec fn are_nearest_first(all: [Warning]) -> Bool {
  every j in 0..all.size {
    every i in 0..j { all[i].at_m <= all[j].at_m }
  }
}

pub spec fn Outlook.needs(self, concern: Concern, route: Route) -> Bool {
  is_needed_by(@next_signal_m, concern, route, @detours)
}

pub spec fn Outlook.warns_of(self, concern: Concern) -> Bool {
  any warning in @warnings { warning.concern() == concern }
}

spec fn is_needed_by(next_signal_m: Int, concern: Concern, route: Route, found: [Detour]) -> Bool {
  shown_at_m(concern, route, found) <= next_signal_m
}

// Whether an obstacle's detour leaves from the last turnoff that the truck can use, or has moved
// back from that one, or else there is really no way past.
pub spec fn has_last_detour(warning: Warning, found: [Detour], journey: Journey) -> Bool {
  opaque

  if warning.hazard is :parking_full { return true }
  index = warning.detour else return not journey.has_way_past(warning.leg)
  detour = found.get(index) else return false
  journey.is_usable(detour.turnoff, warning.leg)
    and journey.is_usable(detour.last_turnoff, warning.leg)
    and every later in detour.last_turnoff + 1..warning.leg + 1 {
      not journey.is_usable(later, warning.leg)
    }
}

pub spec fn is_skipped(leg: Int, found: [Detour]) -> Bool {
  any detour in found { detour.turnoff <= leg < detour.rejoin }
}
