// Finds what's ahead on a route that its driver should hear of.
import ./hazard { Clearance, Hazard, Truck, WeightLimit }
import ./notice { Notice }
import ./road { Name }
import ./route { Leg, Route }
import ./times { Times }

// `at_m` is a position on the route.
pub data Concern { id: Text, hazard: Hazard, leg: Int, at_m: Int, times: Times = Times {} }

pub fn ahead(route: Route, truck: Truck, notices: [(Text, Notice)]) -> List<Concern> {
  proved require route.legs.all_distinct(leg => leg.id)
  claim every concern in result { is_ahead(concern, route, truck, notices) }
  claim every concern: Concern {
    if is_ahead(concern, route, truck, notices) { result.has(concern) }
  }

  claim every j in 0..result.size {
    every i in 0..j { result[i].at_m <= result[j].at_m }
  }

  var concerns = posted_limits(route) + reports(route, notices)
  concerns.retain(concern => {
    concern.at_m >= route.driven_m and (concern.hazard.is_tip() or concern.hazard.blocks(truck))
  })

  concerns.sort_by(concern => (concern.at_m, concern.leg))
  concerns
}

fn reports(route: Route, notices: [(Text, Notice)]) -> List<Concern> {
  proved require route.legs.all_distinct(leg => leg.id)
  claim every concern in result { is_reported(concern, route, notices) }
  claim every concern: Concern {
    if is_reported(concern, route, notices) { result.has(concern) }
  }

  var leg_of = Map<Name, Int>()
  for index, leg in route.legs {
    invariant every id, i in leg_of { 0 <= i < index and route.legs[i].id == id }
    invariant every i in 0..index { leg_of.get(route.legs[i].id) == some(i) }

    leg_of[leg.id] = index
  }

  var concerns = List<Concern>()
  for done, (id, notice) in notices {
    invariant every concern: Concern {
      every i in 0..done {
        if concern.is_report_of(notices[i].0, notices[i].1, route) { concerns.has(concern) }
      }
    }

    index = leg_of.get(notice.spot.road) else continue
    at_m = route.legs[index].start_m + route.legs[index].oriented(notice.spot.at_m)
    concerns.push(Concern { id, hazard: notice.hazard, leg: index, at_m, times: notice.times })
  }

  concerns
}

// A limit that a moderator entered holds all along its road, so the truck meets it as it enters.
fn posted_limits(route: Route) -> List<Concern> {
  claim every concern in result { is_posted(concern, route) }
  claim every concern: Concern {
    if is_posted(concern, route) { result.has(concern) }
  }

  var limits = List<Concern>()
  for index, leg in route.legs {
    at_m = max(leg.start_m, route.driven_m)
    if leg.road.clearance_cm is some(clearance_cm) {
      hazard = Hazard.low_bridge(Clearance { clearance_cm })
      limits.push(Concern { id: "clearance:{leg.id}", hazard, leg: index, at_m })
    }

    if leg.road.limit_kg is some(limit_kg) {
      hazard = Hazard.weight_limit(WeightLimit { limit_kg })
      limits.push(Concern { id: "limit:{leg.id}", hazard, leg: index, at_m })
    }
  }

  limits
}

// Whether this is a notice or a posted limit that the truck hasn't passed, and is a tip or stops
// it.
pub spec fn is_ahead(
  concern: Concern,
  route: Route,
  truck: Truck,
  notices: [(Text, Notice)],
) -> Bool {
  (is_reported(concern, route, notices) or is_posted(concern, route))
    and concern.at_m >= route.driven_m
    and (concern.hazard is :parking_full or concern.hazard.stops(truck))
}

pub spec fn is_reported(concern: Concern, route: Route, notices: [(Text, Notice)]) -> Bool {
  any (id, notice) in notices { concern.is_report_of(id, notice, route) }
}

pub spec fn Concern.is_report_of(self, id: Text, notice: Notice, route: Route) -> Bool {
  0 <= @leg < route.legs.size
    and @id == id
    and @hazard == notice.hazard
    and @times == notice.times
    and route.legs[@leg].id == notice.spot.road
    and @at_m == route.legs[@leg].position_of(notice.spot.at_m)
}

pub spec fn is_posted(concern: Concern, route: Route) -> Bool {
  leg = route.legs.get(concern.leg) else return false
  concern.at_m == max(leg.start_m, route.driven_m)
    and concern.times == Times {}
    and match concern.hazard {
      :low_bridge(bridge) =>
        concern.id == "clearance:{leg.id}" and leg.road.clearance_cm == some(bridge.clearance_cm)
      :weight_limit(limit) =>
        concern.id == "limit:{leg.id}" and leg.road.limit_kg == some(limit.limit_kg)
      :closure | :parking_full => false
    }
}

// No notice has such an id, since the store makes those from hex digits.
pub spec fn is_limit_id(id: Text) -> Bool {
  id.starts_with("clearance:") or id.starts_with("limit:")
}
