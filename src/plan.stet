// Hands the planner the stored roads and notices, and chooses what one unit should hold.
import error
import json { Json }
import ./concerns { is_limit_id }
import ./hazard { Truck }
import ./memory { Capacity, Held }
import ./notice { Notice }
import ./road { Name, Offset, Road }
import ./route { Route }
import ./state { State }
import ./warnings { Outlook, Warning }

pub type RoadIds = List<Name> where 1 <= it.size <= 5000, "must have 1 to 5,000 roads"
pub type Stored = List<Held> where it.size <= 1000, "can't have more than 1,000 notices"

pub data PlannedRoute { from: Name, roads: RoadIds, driven_m: Offset = 0 }
pub data CheckIn is Json { route: PlannedRoute, truck: Truck, capacity: Capacity, stored: Stored }

pub data Plan { route: Route, outlook: Outlook, chosen: List<Warning> }

pub fn Plan.new(state: State, unit: CheckIn) -> Plan {
  claim if succeeds { is_as_asked(result.route, unit.route, state) }

  // The planner is given this truck, every road, and every notice that stands.
  claim if succeeds {
    (roads, notices) = (state.roads.entries(), standing_notices(state))
    identical(result.outlook, warnings.outlook(result.route, unit.truck, roads, notices))
      and result.chosen == memory.choose(result.outlook.warnings, unit.capacity)
  }

  // However many notices there are off the route, it's given at most one for each road there.
  claim if succeeds { are_few_off_route(standing_notices(state), result.route) }

  claim if succeeds {
    result.chosen.size <= unit.capacity
      and every warning in result.chosen { result.outlook.warnings.has(warning) }
  }

  // Nothing is warned of that has ended.
  claim if succeeds {
    every warning in result.outlook.warnings {
      is_limit_id(warning.id) or state.notices.row(warning.id)?.status == some(:standing)
    }
  }

  route = Route(unit.route.from, look_up(state, unit.route.roads), unit.route.driven_m)
  outlook =
    warnings.outlook(route, unit.truck, state.roads.all().to_list(), standing_notices(state))
  Plan { route, chosen: memory.choose(outlook.warnings, unit.capacity), outlook }
}

fn standing_notices(state: State) -> List<(Text, Notice)> {
  claim every (id, notice) in result {
    notice.status is :standing and state.notices.row(id) == some(notice)
  }

  claim every id: Text {
    if state.notices.row(id) is some(notice) and notice.status is :standing {
      result.has((id, notice))
    }
  }

  state.notices.all_by(it => it.standing_on).to_list()
}

fn look_up(state: State, ids: [Name]) -> List<(Name, Road)> {
  claim succeeds == every id in ids { state.roads.row(id) is not none }
  claim if succeeds {
    result.size == ids.size
      and every i, (id, road) in result { id == ids[i] and state.roads.row(id) == some(road) }
  }

  var roads = List<(Name, Road)>()
  for index, id in ids {
    road = state.roads.get(id)
      else fail error.bad_request("roads[{index}] isn't a known road.", code: "unknown_road")
    roads.push((id, road))
  }

  roads
}

spec fn is_as_asked(route: Route, asked: PlannedRoute, state: State) -> Bool {
  route.legs.size == asked.roads.size
    and route.legs[0].from() == asked.from
    and route.driven_m == asked.driven_m
    and every i, leg in route.legs {
      leg.id == asked.roads[i] and state.roads.row(leg.id) == some(leg.road)
    }
}

spec fn are_few_off_route(notices: [(Text, Notice)], route: Route) -> Bool {
  every j, (_, notice) in notices {
    has_road(route, notice.spot.road)
      or every i in 0..j { notices[i].1.spot.road != notice.spot.road }
  }
}

spec fn has_road(route: Route, id: Name) -> Bool {
  any leg in route.legs { leg.id == id }
}
