// A truck's way through the network. A position is in meters from the route's first junction.
import error
import ./road { Name, Offset, Road, Spot }

// One of a route's roads, in the direction that it's driven.
pub data Leg { id: Name, road: Road, is_forward: Bool, start_m: Int }

pub fn Leg.from(self) -> Name {
  if @is_forward { @road.from } else { @road.to }
}

pub fn Leg.to(self) -> Name {
  if @is_forward { @road.to } else { @road.from }
}

pub fn Leg.end_m(self) -> Int { @start_m + @road.length_m }

// Turns a road's `at_m` into meters driven along this leg, or back again.
pub fn Leg.oriented(self, meters: Int) -> Int {
  if @is_forward { meters } else { @road.length_m - meters }
}

// The truck is `driven_m` along the first leg.
pub type Route { pub readonly legs: List<Leg>, pub readonly driven_m: Offset }
  // Each leg begins where the one before it ends, and so after all the earlier ones.
  claim every i in 1..@legs.size {
    @legs[i].start_m == @legs[i - 1].start_m + @legs[i - 1].road.length_m
  }
  claim every j in 0..@legs.size {
    every i in 0..j { @legs[i].start_m < @legs[j].start_m }
  }

pub fn Route.new(start: Name, roads: [(Name, Road)], driven_m: Offset) -> Route {
  require not roads.is_empty()

  var legs = List<Leg>(), junction = copy start, start_m = 0, visited = Set.of([start])
  for (id, road) in roads {
    is_forward = road.from == junction
    if not is_forward and (road.to != junction or road.one_way) {
      fail error.bad_request(
        "roads[{legs.size}] can't be entered from where the route has got to.",
        code: "broken_route",
      )
    }

    leg = Leg { id, road, is_forward, start_m }
    junction = leg.to()
    start_m = leg.end_m()
    if visited.has(junction) {
      fail error.bad_request(
        "roads[{legs.size}] returns to a junction. Check in for each part of a round trip.",
        code: "looping_route",
      )
    }

    visited.add(junction)
    legs.push(leg)
  }

  error.check(driven_m <= legs[0].end_m(), "driven_m is past the first road.", code: "off_road")
  Route { legs, driven_m }
}

pub fn Route.end_m(self) -> Int { @legs[@legs.size - 1].end_m() }

// A junction counts as the start of the leg that leaves it.
pub fn Route.spot_at(self, position_m: Int) -> Spot {
  require 0 <= position_m <= @end_m()

  leg = @legs[@legs.partition_point(each_leg => each_leg.start_m <= position_m) - 1]
  Spot { road: leg.id, at_m: leg.oriented(position_m - leg.start_m) }
}

// Returns the position by which the truck will have had another chance to check in: the end of the
// first road with coverage after the next gap, or else of the route. Coverage before the gap
// doesn't count, or a unit that missed one check-in would enter the gap empty. Nor does coverage on
// a leg that the truck may skip, which `is_skipped` tells by its index.
pub fn Route.next_signal_m(self, is_skipped: fn(Int) -> Bool) -> Int {
  var has_met_gap = false
  for index, leg in @legs {
    if not leg.road.has_signal {
      has_met_gap = true
    } else if has_met_gap and not is_skipped(index) {
      return leg.end_m()
    }
  }

  @end_m()
}
