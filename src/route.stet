// A truck's way through the network. A position is in meters from the route's first junction.
import error
import ./road { Name, Offset, Road, Spot }

// One of a route's roads, in the direction that it's driven.
pub data Leg { id: Name, road: Road, is_forward: Bool, start_m: Int }

pub fn Leg.from(self) -> Name {
  if @is_forward { @road.from } else { @road.to }
}

pub fn Leg.to(self) -> Name {
  if @is_forward { @road.to } else { @road.from }
}

pub fn Leg.end_m(self) -> Int { @start_m + @road.length_m }

// Turns a road's `at_m` into meters driven along this leg, or back again.
pub fn Leg.oriented(self, meters: Int) -> Int {
  if @is_forward { meters } else { @road.length_m - meters }
}

// The position of the spot that's `at_m` from the `from` end of this leg's road.
pub spec fn Leg.position_of(self, at_m: Int) -> Int {
  if @is_forward { @start_m + at_m } else { @start_m + @road.length_m - at_m }
}

// The truck is `driven_m` along the first leg.
pub type Route { pub readonly legs: List<Leg>, pub readonly driven_m: Offset }
  claim @legs.size > 0 and @legs[0].start_m == 0 and @driven_m <= @legs[0].road.length_m
  // Each leg begins where the one before it ends, and so after all the earlier ones.
  claim every i in 1..@legs.size {
    @legs[i].start_m == @legs[i - 1].start_m + @legs[i - 1].road.length_m
  }
  claim every j in 0..@legs.size {
    every i in 0..j { @legs[i].start_m < @legs[j].start_m }
  }
  claim is_path(@legs)

// Each leg leaves the junction that the last one led to, in a direction that its road allows, and
// leads to a new one.
spec fn is_path(legs: [Leg]) -> Bool {
  (every leg in legs { leg.is_forward or not leg.road.one_way })
    and (every i in 1..legs.size { legs[i].from() == legs[i - 1].to() })
    and every j in 0..legs.size {
      every i in 0..=j { legs[i].from() != legs[j].to() }
    }
}

pub fn Route.new(start: Name, roads: [(Name, Road)], driven_m: Offset) -> Route {
  require not roads.is_empty()
  claim if succeeds {
    result.legs.size == roads.size
      and result.legs[0].from() == start
      and result.driven_m == driven_m
      and every i, leg in result.legs { leg.id == roads[i].0 and leg.road == roads[i].1 }
  }

  var legs = List<Leg>(), junction = copy start, start_m = 0, visited = Set.of([start])
  for index, (id, road) in roads {
    invariant legs.size == index and is_path(legs)
    invariant every i, leg in legs { leg.id == roads[i].0 and leg.road == roads[i].1 }
    invariant visited.has(junction) and every leg in legs { visited.has(leg.from()) }
    invariant if index == 0 {
      junction == start and start_m == 0
    } else {
      junction == legs[index - 1].to() and legs[0].from() == start and legs[0].start_m == 0
    }

    is_forward = road.from == junction
    if not is_forward and (road.to != junction or road.one_way) {
      fail error.bad_request(
        "roads[{legs.size}] can't be entered from where the route has got to.",
        code: "broken_route",
      )
    }

    leg = Leg { id, road, is_forward, start_m }
    junction = leg.to()
    start_m = leg.end_m()
    if visited.has(junction) {
      fail error.bad_request(
        "roads[{legs.size}] returns to a junction. Check in for each part of a round trip.",
        code: "looping_route",
      )
    }

    visited.add(junction)
    legs.push(leg)
  }

  error.check(driven_m <= legs[0].end_m(), "driven_m is past the first road.", code: "off_road")
  Route { legs, driven_m }
}

// Leg i runs from junction i to junction i + 1.
pub spec fn Route.is_junction(self, name: Name, junction: Int) -> Bool {
  if junction == 0 { return name == @legs[0].from() }
  0 < junction <= @legs.size and name == @legs[junction - 1].to()
}

// Whether no two of the roads have the same id, and the route's are among them.
pub spec fn Route.is_on(self, roads: [(Name, Road)]) -> Bool {
  roads.all_distinct(named => named.0) and every leg in @legs {
    any named in roads { named.0 == leg.id and named.1 == leg.road }
  }
}

pub proof fn has_no_road_twice(route: Route, roads: [(Name, Road)]) {
  require route.is_on(roads)
  claim route.legs.all_distinct(leg => leg.id)
}

pub fn Route.end_m(self) -> Int { @legs[@legs.size - 1].end_m() }

// A junction counts as the start of the leg that leaves it.
pub fn Route.spot_at(self, position_m: Int) -> Spot {
  require 0 <= position_m <= @end_m()
  claim @is_at(result, position_m)

  leg = @legs[@legs.partition_point(each_leg => each_leg.start_m <= position_m) - 1]
  Spot { road: leg.id, at_m: leg.oriented(position_m - leg.start_m) }
}

pub spec fn Route.is_at(self, spot: Spot, position_m: Int) -> Bool {
  any i, leg in @legs {
    leg.id == spot.road
      and leg.position_of(spot.at_m) == position_m
      and spot.at_m <= leg.road.length_m
      and (position_m < leg.start_m + leg.road.length_m or i == @legs.size - 1)
  }
}

// Returns the position by which the truck will have had another chance to check in: the end of the
// first road with coverage after the next gap, or else of the route. Coverage before the gap
// doesn't count, or a unit that missed one check-in would enter the gap empty. Nor does coverage on
// a leg that the truck may skip, which `is_skipped` tells by its index.
pub fn Route.next_signal_m(self, is_skipped: fn(Int) -> Bool) -> Int {
  claim @is_next_signal(result, is_skipped) and result >= @driven_m

  var has_met_gap = false
  for index, leg in @legs {
    invariant has_met_gap == any i in 0..index { not @legs[i].road.has_signal }
    invariant every i in 0..index { not @ends_gap(i) or is_skipped(i) }

    if not leg.road.has_signal {
      has_met_gap = true
    } else if has_met_gap and not is_skipped(index) {
      return leg.end_m()
    }
  }

  @end_m()
}

pub spec fn Route.is_next_signal(self, position_m: Int, is_skipped: fn(Int) -> Bool) -> Bool {
  last = range_list(0, @legs.size).first_where(leg => @ends_gap(leg) and not is_skipped(leg))
  leg = @legs[last else (@legs.size - 1)]
  position_m == leg.start_m + leg.road.length_m
}

// Whether the leg has coverage, and comes after one that has none.
spec fn Route.ends_gap(self, leg: Int) -> Bool {
  0 <= leg < @legs.size
    and @legs[leg].road.has_signal
    and any i in 0..leg { not @legs[i].road.has_signal }
}
