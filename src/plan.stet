// Hands the planner the stored roads and notices, and chooses what one unit should hold.
import error
import json { Json }
import ./concerns { is_limit_id }
import ./hazard { Truck }
import ./memory { Capacity, Held }
import ./notice { Notice }
import ./placement { Warning }
import ./road { Name, Offset, Road }
import ./route { Route }
import ./schedule { Schedule, Timing }
import ./state { State }
import ./warnings { Outlook }

pub type RoadIds = List<Name> where 1 <= it.size <= 5000, "must have 1 to 5,000 roads"
pub type Stored = List<Held> where it.size <= 1000, "can't have more than 1,000 notices"

pub data PlannedRoute { from: Name, roads: RoadIds, driven_m: Offset = 0 }

pub data CheckIn is Json {
  route: PlannedRoute,
  truck: Truck,
  capacity: Capacity,
  stored: Stored,
  timing: Timing? = none,
}

pub data Plan { route: Route, outlook: Outlook, chosen: List<Warning> }

pub fn Plan.new(state: State, unit: CheckIn, now: Moment) -> Plan {
  claim if succeeds { is_as_asked(result.route, unit.route, state) }

  // The planner is given this truck, every road, and the notices that matter to it.
  claim if succeeds {
    roads = state.roads.entries()
    given =
      notices_for(state, result.route, unit.truck, schedule_of(unit, result.route, roads, now))
    identical(result.outlook, warnings.outlook(result.route, unit.truck, roads, given))
      and result.chosen
        == memory.choose(result.outlook.warnings, result.outlook.detours, unit.capacity)
  }

  // No notice is ignored that the truck could meet, and none at all without a timing.
  claim if succeeds {
    (route, roads) = (result.route, state.roads.entries())
    given = notices_for(state, route, unit.truck, schedule_of(unit, route, roads, now))
    every id: Text {
      if state.notices.row(id) is some(notice) and notice.status is :standing {
        accounts_for(given, id, notice, route, unit.truck)
          or (unit.timing is some(timing) and not timing.could_meet(notice, route, roads, now))
      }
    }
  }

  claim if succeeds {
    result.chosen.size <= unit.capacity
      and every warning in result.chosen { result.outlook.warnings.has(warning) }
  }

  // Nothing is warned of that has ended.
  claim if succeeds {
    every warning in result.outlook.warnings {
      is_limit_id(warning.id) or state.notices.row(warning.id)?.status == some(:standing)
    }
  }

  route = Route(unit.route.from, look_up(state, unit.route.roads), unit.route.driven_m)
  roads = state.roads.all().to_list()
  notices = notices_for(state, route, unit.truck, schedule_of(unit, route, roads, now))
  outlook = warnings.outlook(route, unit.truck, roads, notices)
  Plan { route, chosen: memory.choose(outlook.warnings, outlook.detours, unit.capacity), outlook }
}

fn schedule_of(unit: CheckIn, route: Route, roads: [(Name, Road)], now: Moment) -> Schedule? {
  proved require roads.all_distinct(named => named.0)

  Schedule(try unit.timing, route, roads, now)
}

fn is_ignored(notice: Notice, schedule: Schedule?) -> Bool {
  schedule is some(known) and known.ignores(notice)
}

// Off the route, it only matters whether a road is open to the truck, so one notice will do.
fn notices_for(
  state: State,
  route: Route,
  truck: Truck,
  schedule: Schedule?,
) -> List<(Text, Notice)> {
  claim every (id, notice) in result {
    notice.status is :standing
      and state.notices.row(id) == some(notice)
      and not is_ignored(notice, schedule)
  }

  claim every id: Text {
    if state.notices.row(id) is some(notice) and notice.status is :standing {
      is_ignored(notice, schedule) or accounts_for(result, id, notice, route, truck)
    }
  }

  // So however many there are elsewhere, the network's size bounds the memory that they take.
  claim are_few_off_route(result, route)

  on_route = Set.of(route.legs.map(leg => leg.id))
  prove every id: Name { on_route.has(id) == has_road(route, id) }
  var notices = List<(Text, Notice)>(), blocked = Set<Name>()
  for row in state.notices.all_by(it => it.standing_on) {
    invariant every road in blocked { closes(notices, road, truck) }
    invariant every (_, kept) in notices {
      on_route.has(kept.spot.road) or blocked.has(kept.spot.road)
    }

    invariant every id: Text {
      if state.notices.row(id) is some(seen) and seen.status is :standing {
        _rest.rows_left().has(id)
          or is_ignored(seen, schedule)
          or accounts_for(notices, id, seen, route, truck)
      }
    }

    notice = row.value()
    if is_ignored(notice, schedule) { continue }
    road = notice.spot.road
    if not on_route.has(road) {
      if blocked.has(road) or not notice.hazard.blocks(truck) { continue }
      blocked.add(road)
    }

    notices.push((row.key(), notice))
  }

  notices
}

fn look_up(state: State, ids: [Name]) -> List<(Name, Road)> {
  claim succeeds == every id in ids { state.roads.row(id) is not none }
  claim if succeeds {
    result.size == ids.size
      and every i, (id, road) in result { id == ids[i] and state.roads.row(id) == some(road) }
  }

  var roads = List<(Name, Road)>()
  for index, id in ids {
    road = state.roads.get(id)
      else fail error.bad_request("roads[{index}] isn't a known road.", code: "unknown_road")
    roads.push((id, road))
  }

  roads
}

spec fn is_as_asked(route: Route, asked: PlannedRoute, state: State) -> Bool {
  route.legs.size == asked.roads.size
    and route.legs[0].from() == asked.from
    and route.driven_m == asked.driven_m
    and every i, leg in route.legs {
      leg.id == asked.roads[i] and state.roads.row(leg.id) == some(leg.road)
    }
}

// Whether the list has this notice if it's on the route, and blocks its road if it does.
spec fn accounts_for(
  notices: [(Text, Notice)],
  id: Text,
  notice: Notice,
  route: Route,
  truck: Truck,
) -> Bool {
  (not has_road(route, notice.spot.road) or notices.has((id, notice)))
    and (not notice.hazard.stops(truck) or closes(notices, notice.spot.road, truck))
}

spec fn closes(notices: [(Text, Notice)], road: Name, truck: Truck) -> Bool {
  any (_, notice) in notices { notice.spot.road == road and notice.hazard.stops(truck) }
}

spec fn are_few_off_route(notices: [(Text, Notice)], route: Route) -> Bool {
  every j, (_, notice) in notices {
    has_road(route, notice.spot.road)
      or every i in 0..j { notices[i].1.spot.road != notice.spot.road }
  }
}

spec fn has_road(route: Route, id: Name) -> Bool {
  any leg in route.legs { leg.id == id }
}
