// Finds the last usable turnoff before each blocked leg of a route.
//
// A turnoff is usable if the truck can get to it, and can get from it as far along the route as it
// could from anywhere. So a way round one obstacle that only leads into a trap doesn't count. A
// truck can't make a U-turn, so it never heads straight back to the junction that it came from.
//
// Where there's no way round a leg, the truck may get through anyway, as when the report is wrong.
// So such legs cut the route into stages, and each stage is planned as if the truck had reached it.
import graph
import ./road { Name, Road }
import ./route { Route }

// This leaves the route where the leg `turnoff` begins, and is back where the leg `rejoin` does.
// That's one past the last leg if it leads straight to the destination.
pub data Detour {
  turnoff: Int,
  rejoin: Int,
  roads: List<Name>,
  unlisted_roads: Int = 0,  // How many more there are after `roads`.
  length_m: Int,
}

// Each notice carries its own detour, so this bounds a slot in a unit, and a check-in's reply.
const max_listed_roads = 500

pub fn Detour.skips(self, leg: Int) -> Bool { @turnoff <= leg < @rejoin }

// Returns detours in the route's order, on the `open` roads, which are all that the truck can use.
// A leg is blocked if it isn't among them. Its detour is the last that skips it, if any does.
pub fn find(route: Route, open: [(Name, Road)]) -> List<Detour> {
  claim every detour in result { keeps_to(detour, open) }
  claim are_in_order(result)

  var search = Search(route, open), detours = List<Detour>()

  // A truck that has entered its first road has passed that turnoff.
  var first = if route.driven_m > 0 { 1 } else { 0 }
  while first < route.legs.size {
    invariant are_in_order(detours) and every detour in detours { detour.turnoff < first }

    goal = search.explore(first)
    search.measure(first, goal)
    for turnoff in search.last_turnoffs(first, goal) { detours.push(search.follow(turnoff, open)) }
    first = goal + 1
  }

  detours
}

pub spec fn are_in_order(all: [Detour]) -> Bool {
  every j in 0..all.size {
    every i in 0..j { all[i].turnoff < all[j].turnoff }
  }
}

pub spec fn keeps_to(detour: Detour, open: [(Name, Road)]) -> Bool {
  every id in detour.roads { open.any(named => named.0 == id) }
}

// An open road in one direction. `road` is its index among the open roads.
data Way {
  road: Size,
  from: Size,
  to: Size,
  detour_m: u32,  // Its length, or 0 if it's a leg, so that detours keep to the route.
  is_leg: Bool,
  stage: Int? = none,      // The first junction of the earliest stage that can reach it.
  to_goal_m: Int? = none,  // The least `detour_m` from its start to its stage's goal, if any.
  onward: Size? = none,    // The next way on that path.
}

data Junction { leaving: List<Size> = [], arriving: List<Size> = [] }

// The route's junctions are numbered first, so leg i runs from junction i to junction i + 1.
type Search {
  ways: List<Way> = [],
  junctions: List<Junction> = [],
  legs: List<Size?>,  // Each leg's way, or none if it's blocked.
  shortest: graph.Search,
}

fn Search.new(route: Route, open: [(Name, Road)]) -> Search {
  var numbers = Map.of_pairs([(route.legs[0].from(), 0)])
  for index, leg in route.legs { numbers[leg.to()] = index + 1 }

  var search = Search {
    legs: List.filled(route.legs.size, none),
    shortest: graph.Search.new(2 * open.size),
  }

  for index, (id, road) in open {
    from = number_of(edit numbers, road.from)
    to = number_of(edit numbers, road.to)
    search.junctions.grow_to(numbers.size, Junction {})
    for (start, end) in [(from, to), (to, from)].first_items(if road.one_way { 1 } else { 2 }) {
      is_leg = start < route.legs.size and route.legs[start].id == id
      detour_m = if is_leg { 0 } else { u32(road.length_m) }
      search.add(Way { road: index, from: start, to: end, detour_m, is_leg })
    }
  }

  search.junctions.grow_to(numbers.size, Junction {})
  search
}

fn number_of(edit numbers: Map<Name, Int>, junction: Name) -> Size {
  next = numbers.size
  numbers.get_or_insert(junction, next)
}

fn Search.add(edit self, way: Way) {
  @junctions[way.from].leaving.push(@ways.size)
  @junctions[way.to].arriving.push(@ways.size)
  if way.is_leg { @legs[way.from] = @ways.size }
  @ways.push(way)
}

// The ways that a truck can take from one of the route's junctions, having come along the route.
fn Search.exits(self, junction: Int) -> List<Size> {
  @junctions[junction].leaving.filter(way => @ways[way].to != junction - 1)
}

// Marks the ways that the stage from junction `first` can reach, and returns its goal, which is the
// furthest of the route's junctions that they lead to. What an earlier stage reached can't lead
// this far, so it's left out, and all the stages together visit each way once.
fn Search.explore(edit self, first: Int) -> Int {
  claim result >= first

  var goal = first, pending = @exits(first)
  while pending.pop() is some(index) {
    if @ways[index].stage is not none { continue }
    @ways[index].stage = first
    Way { from, to, .. } = @ways[index]
    if to <= @legs.size { goal = max(goal, to) }
    for next in @junctions[to].leaving {
      if @ways[next].stage is none and @ways[next].to != from { pending.push(next) }
    }
  }

  goal
}

// Works back from a stage's goal, to find the best path to it from each of the stage's ways.
fn Search.measure(edit self, first: Int, goal: Int) {
  last_ways = @junctions[goal].arriving.filter(way => @ways[way].stage == some(first))
  @shortest.start(last_ways.map(way => graph.Step { to: way, cost: @ways[way].detour_m }))
  while @shortest.next() is some((index, meters)) {
    @ways[index].to_goal_m = meters
    Way { from, to, .. } = @ways[index]
    for previous in @junctions[from].arriving {
      way = @ways[previous]
      if way.stage != some(first) or way.from == to { continue }
      if @shortest.relax(graph.Step { to: previous, cost: way.detour_m }) {
        @ways[previous].onward = index
      }
    }
  }
}

// `way` is the first of the detour.
data Turnoff { junction: Int, way: Size }

// Returns each turnoff that's the last before one of the stage's blocked legs.
fn Search.last_turnoffs(self, first: Int, goal: Int) -> List<Turnoff> {
  claim every turnoff in result { first <= turnoff.junction < goal }
  claim every j in 0..result.size {
    every i in 0..j { result[i].junction < result[j].junction }
  }

  var turnoffs = List<Turnoff>(), latest: Turnoff? = none
  for junction in first..goal {
    invariant every turnoff in turnoffs { first <= turnoff.junction < junction }
    invariant if latest is some(last) {
      first <= last.junction < junction
        and every turnoff in turnoffs { turnoff.junction < last.junction }
    }

    is_reached =
      junction == first or (@legs[junction - 1] is some(leg) and @ways[leg].stage == some(first))

    if is_reached and @best_exit(junction, first) is some(way) {
      latest = Turnoff { junction, way }
    }

    if @legs[junction] is none and latest.take() is some(turnoff) { turnoffs.push(turnoff) }
  }

  turnoffs
}

fn Search.best_exit(self, junction: Int, stage: Int) -> Size? {
  usable = @exits(junction).filter(way => @ways[way].stage == some(stage))
  (try usable.filter_map(way => (try @ways[way].to_goal_m, way)).min()).1
}

// Follows the best path from a turnoff until it's on a later leg of the route, or at the goal.
fn Search.follow(self, turnoff: Turnoff, open: [(Name, Road)]) -> Detour {
  claim keeps_to(result, open) and result.turnoff == turnoff.junction

  var roads = List<Name>(), unlisted_roads = 0, length_m = 0, way = @ways[turnoff.way]
  loop {
    (id, road) = open[way.road]
    if roads.size < max_listed_roads { roads.push(id) } else { unlisted_roads += 1 }
    length_m += road.length_m
    next = @ways[way.onward else break]
    if next.is_leg and next.from > turnoff.junction { break }
    way = next
  }

  Detour { turnoff: turnoff.junction, rejoin: way.to, roads, unlisted_roads, length_m }
}
