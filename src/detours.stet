// Finds the last usable turnoff before each blocked leg of a route.
//
// A turnoff is usable if the truck can get to it, and can get from it as far along the route as it
// could from anywhere. So a way round one obstacle that only leads into a trap doesn't count. A
// truck can't make a U-turn, so it never heads straight back to the junction that it came from.
//
// Where there's no way round a leg, the truck may get through anyway, as when the report is wrong.
// So such legs cut the route into stages, and each stage is planned as if the truck had reached it.
part proofs/detours

import ./journey { Drive, Journey, Move }
import ./network { Network, Way }
import ./road { Name, Road }
import ./route { Route }

// This leaves the route where the leg `turnoff` begins, and is back where the leg `rejoin` does.
// That's one past the last leg if it leads straight to the destination.
pub data Detour {
  turnoff: Int,
  rejoin: Int,
  roads: List<Name>,
  unlisted_roads: Int = 0,  // How many more there are after `roads`.
  length_m: Int,
  drive: ProofOnly<Drive>,  // All of its roads, listed or not.
}

// Each notice carries its own detour, so this bounds a slot in a unit, and a check-in's reply.
const max_listed_roads = 500

pub fn Detour.skips(self, leg: Int) -> Bool { @turnoff <= leg < @rejoin }

// Returns detours in the route's order, on the `open` roads, which are all that the truck can use.
// A leg is blocked if it isn't among them. Its detour is the last that skips it, if any does.
pub fn find(route: Route, open: [(Name, Road)]) -> List<Detour> {
  spec journey = Journey { route, open }
  proved require journey.has_clear_ids()
  claim every detour in result { keeps_to(detour, open) }
  claim every detour in result { is_drivable(detour, journey) }
  claim are_in_order(result)

  var search = Search(route, open), detours = List<Detour>()

  // A truck that has entered its first road has passed that turnoff.
  var first = if route.driven_m > 0 { 1 } else { 0 }
  while first < route.legs.size {
    invariant 0 <= first
      and identical(search.network.journey, journey)
      and search.is_between_stages(first)
    invariant are_in_order(detours)
    invariant every detour in detours { detour.turnoff < first and is_drivable(detour, journey) }

    goal = search.explore(first)
    search.measure(first, goal)
    detours.append(search.detours_in(first, goal, open))
    first = goal + 1
  }

  prove every detour in detours { keeps_to(detour, open) } by {
    unfold is_drivable(detour, journey)
  }

  detours
}

pub spec fn are_in_order(all: [Detour]) -> Bool {
  every j in 0..all.size {
    every i in 0..j { all[i].turnoff < all[j].turnoff }
  }
}

pub spec fn keeps_to(detour: Detour, open: [(Name, Road)]) -> Bool {
  every id in detour.roads { open.any(named => named.0 == id) }
}

// Whether it's a drive on open roads from its turnoff to where it rejoins, and is listed truly.
pub spec fn is_drivable(detour: Detour, journey: Journey) -> Bool {
  opaque

  moves = detour.drive.moves
  first = moves.first() else return false
  last = moves.last() else return false
  journey.joins(detour.drive, first, last)
    and journey.leaves(first, detour.turnoff)
    and journey.is_junction(last.to, detour.rejoin)
    and detour.turnoff < detour.rejoin
    and detour.roads.size == min(moves.size, 500)
    and (every i, id in detour.roads { id == moves[i].road })
    and detour.unlisted_roads == moves.size - detour.roads.size
    and detour.length_m == moves.sum(move => move.length_m)
}

// The best path from the start of a way to its stage's goal.
data Path {
  meters: Int,    // The sum of its ways' `detour_m`.
  onward: Size?,  // Its second way, unless the first ends at the goal.
}

// The lists have an item for each way.
type Search {
  network: Network,
  stages: List<Int?>,  // The first junction of the earliest stage that can reach it.
  paths: List<Path?>,
}
  claim @stages.size == @network.ways.size and @paths.size == @network.ways.size

fn Search.new(route: Route, open: [(Name, Road)]) -> Search {
  proved require Journey { route, open }.has_clear_ids()
  claim identical(result.network.journey, Journey { route, open })
  claim every first: Int { result.is_between_stages(first) }

  network = Network(route, open)
  count = network.ways.size
  Search { network, stages: List.filled(count, none), paths: List.filled(count, none) }
}

// The ways that a truck can take from one of the route's junctions, having come along the route.
fn Search.exits(self, junction: Int) -> List<Size> {
  claim every way: Size { result.has(way) == @network.is_exit(way, junction) }

  @network.junctions[junction].leaving.filter(way => @network.ways[way].to != junction - 1)
}

// Marks the ways that the stage from junction `first` can reach, and returns its goal, which is the
// furthest of the route's junctions that they lead to. What an earlier stage reached can't lead
// this far, so it's left out, and all the stages together visit each way once.
fn Search.explore(edit self, first: Int) -> Int {
  proved require 0 <= first < @network.legs.size and @is_between_stages(first)
  claim first <= result <= @network.legs.size and @is_explored(first)
  claim identical(@network, old @network)

  var goal = first, pending = @exits(first)
  while pending.pop() is some(index) {
    invariant first <= goal <= @network.legs.size and @is_explored(first)

    if @stages[index] is not none { continue }
    @stages[index] = first
    Way { from, to, .. } = @network.ways[index]
    if to <= @network.legs.size { goal = max(goal, to) }
    for next in @network.junctions[to].leaving {
      if @stages[next] is none and @network.ways[next].to != from { pending.push(next) }
    }
  }

  goal
}

// Works back from a stage's goal, to find the best path to it from each of the stage's ways.
// A step costs the same whichever way comes after it, so the first path found from a way is its
// best.
fn Search.measure(edit self, first: Int, goal: Int) {
  proved require 0 <= first <= goal <= @network.legs.size and @is_explored(first)
  claim @has_paths(first, goal) and @is_between_stages(goal + 1)
  claim identical(@network, old @network)

  var queue = Heap<(Int, Size)>()
  for index in @network.junctions[goal].arriving {
    invariant @has_paths(first, goal) and @is_between_stages(goal + 1)
    invariant every item in queue.items() { @is_live(item.1, first) }

    if @stages[index] != some(first) { continue }
    meters = Int(@network.ways[index].detour_m)
    @paths[index] = Path { meters, onward: none }
    queue.push((meters, index), (a, b) => a < b)
  }

  while queue.pop((a, b) => a < b) is some((rest_m, index)) {
    invariant @has_paths(first, goal) and @is_between_stages(goal + 1)
    invariant every item in queue.items() { @is_live(item.1, first) }

    Way { from, to, .. } = @network.ways[index]
    for previous in @network.junctions[from].arriving {
      invariant @has_paths(first, goal) and @is_between_stages(goal + 1) and @is_live(index, first)
      invariant every item in queue.items() { @is_live(item.1, first) }

      way = @network.ways[previous]
      if @stages[previous] != some(first) or @paths[previous] is not none or way.from == to {
        continue
      }

      meters = way.detour_m + rest_m
      @paths[previous] = Path { meters, onward: index }
      queue.push((meters, previous), (a, b) => a < b)
    }
  }
}

fn Search.detours_in(self, first: Int, goal: Int, open: [(Name, Road)]) -> List<Detour> {
  proved require 0 <= first <= goal <= @network.legs.size and @has_paths(first, goal)
  proved require identical(open, @network.journey.open)
  claim are_in_order(result)
  claim every detour in result {
    first <= detour.turnoff < goal and is_drivable(detour, @network.journey)
  }

  @last_turnoffs(first, goal).map(turnoff => @follow(turnoff, first, goal, open))
}

// `way` is the first of the detour.
data Turnoff { junction: Int, way: Size }

// Returns each turnoff that's the last before one of the stage's blocked legs.
fn Search.last_turnoffs(self, first: Int, goal: Int) -> List<Turnoff> {
  claim every turnoff in result {
    first <= turnoff.junction < goal and @can_take(turnoff, first)
  }

  claim every j in 0..result.size {
    every i in 0..j { result[i].junction < result[j].junction }
  }

  var turnoffs = List<Turnoff>(), latest: Turnoff? = none
  for junction in first..goal {
    invariant every turnoff in turnoffs {
      first <= turnoff.junction < junction and @can_take(turnoff, first)
    }

    invariant if latest is some(last) {
      first <= last.junction < junction
        and @can_take(last, first)
        and every turnoff in turnoffs { turnoff.junction < last.junction }
    }

    is_reached = junction == first
      or (@network.legs[junction - 1] is some(leg) and @stages[leg] == some(first))

    if is_reached and @best_exit(junction, first) is some(way) {
      latest = Turnoff { junction, way }
    }

    if @network.legs[junction] is none and latest.take() is some(turnoff) { turnoffs.push(turnoff) }
  }

  turnoffs
}

fn Search.best_exit(self, junction: Int, stage: Int) -> Size? {
  claim if result is some(way) { @network.is_exit(way, junction) and @is_live(way, stage) }

  usable = @exits(junction).filter(way => @stages[way] == some(stage))
  (try usable.filter_map(way => ((try @paths[way]).meters, way)).min()).1
}

// Follows the best path from a turnoff until it's on a later leg of the route, or at the goal.
fn Search.follow(self, turnoff: Turnoff, first: Int, goal: Int, open: [(Name, Road)]) -> Detour {
  spec journey = @network.journey
  proved require 0 <= turnoff.junction < goal <= @network.legs.size
    and identical(open, journey.open)
  proved require @has_paths(first, goal) and @can_take(turnoff, first)
  claim result.turnoff == turnoff.junction and is_drivable(result, journey)

  var roads = List<Name>(), unlisted_roads = 0, length_m = 0, index = turnoff.way
  spec start = @network.ways[index].move
  spec var drive = Drive { moves: [] }
  proof @network.ways_are_moves(index)
  loop {
    invariant @is_live(index, first)
    invariant journey.joins(drive.then(@network.ways[index].move), start, @network.ways[index].move)
    invariant roads.size == min(drive.moves.size, 500)
      and unlisted_roads == drive.moves.size - roads.size
    invariant every i, id in roads { id == drive.moves[i].road }
    invariant length_m == drive.moves.sum(move => move.length_m)

    proof @network.ways_are_moves(index)
    spec drive = drive.then(@network.ways[index].move)
    (id, road) = open[@network.ways[index].road]
    if roads.size < max_listed_roads { roads.push(id) } else { unlisted_roads += 1 }
    length_m += road.length_m
    next = @paths[index]?.onward else break
    if @network.ways[next].is_leg and @network.ways[next].from > turnoff.junction { break }
    proof @network.ways_are_moves(next)
    index = next
  }

  rejoin = @network.ways[index].to
  prove turnoff.junction < rejoin <= @network.legs.size
  Detour {
    turnoff: turnoff.junction,
    rejoin,
    roads,
    unlisted_roads,
    length_m,
    drive: proof_only(drive),
  }
}
