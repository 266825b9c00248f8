// Finds how far along the route a truck can get from a stage's start, and the best paths there.
part proofs/search

import ./journey { Journey, Move }
import ./network { Network, Way }
import ./road { Name, Road }
import ./route { Route }

// The best path from the start of a way to its stage's goal.
data Path {
  meters: Int,    // The sum of its ways' `detour_m`.
  onward: Size?,  // Its second way, unless the first ends at the goal.
}

// The lists have an item for each way.
pub type Search {
  pub readonly network: Network,
  stages: List<Int?>,  // The first junction of the earliest stage that can reach it.
  paths: List<Path?>,
}

pub fn Search.new(route: Route, open: [(Name, Road)]) -> Search {
  proved require Journey { route, open }.has_clear_ids()
  claim identical(result.network.journey, Journey { route, open })
  claim every first: Int { result.is_before_stage(first) }

  network = Network(route, open)
  count = network.ways.size
  Search { network, stages: List.filled(count, none), paths: List.filled(count, none) }
}

// Searches the stage from junction `first`, and returns its goal.
pub fn Search.begin_stage(edit self, first: Int) -> Int {
  proved require 0 <= first < @network.legs.size and @is_before_stage(first)
  claim identical(@network, old @network)
  claim result == @network.journey.furthest(first)
  claim @is_at_stage(first, result) and @is_before_stage(result + 1)

  goal = explore(@network, edit @stages, first)
  proof goal_is_furthest(@network, @stages, first, goal)
  measure(@network, @stages, edit @paths, first, goal)
  goal
}

// Marks the ways that the stage from junction `first` can reach, and returns its goal, which is the
// furthest of the route's junctions that they lead to. What an earlier stage reached can't lead
// this far, so it's left out, and all the stages together visit each way once.
fn explore(network: Network, edit stages: List<Int?>, first: Int) -> Int {
  proved require 0 <= first < network.legs.size and end_before(network, stages, first)
  claim first <= result <= network.legs.size
  claim is_explored(network, stages, first, result, []) and end_before(network, stages, result + 1)
  claim every way, stage in old stages { stage is none or stages[way] == stage }

  var goal = first, pending = network.exits(first)
  proof starts_exploring(network, stages, first, pending)
  while pending.pop() is some(index) {
    invariant first <= goal <= network.legs.size
    invariant is_explored(network, stages, first, goal, pending)

    if stages[index] is not none { continue }
    stages[index] = first
    if network.ways[index].to <= network.legs.size { goal = max(goal, network.ways[index].to) }
    push_unmarked(network, stages, index, edit pending)
    proof takes_each_next_way(network, first, index)
  }

  goal
}

fn push_unmarked(network: Network, stages: [Int?], way: Size, edit pending: List<Size>) {
  claim every next: Size {
    pending.has(next)
      == ((old pending).has(next) or (network.leads_to(way, next) and stages[next] is none))
  }

  Way { from, to, .. } = network.ways[way]
  proof network.lists_its_ways(to)
  for next in network.junctions[to].leaving {
    if stages[next] is none and network.ways[next].to != from { pending.push(next) }
  }
}

// Works back from a stage's goal, to find the best path to it from each of the stage's ways. A way
// costs the same whichever comes after it, so the first path that's found from it is its best.
fn measure(network: Network, stages: [Int?], edit paths: List<Path?>, first: Int, goal: Int) {
  proved require 0 <= goal <= network.legs.size and paths.size == stages.size == network.ways.size
  proved require every way, path in paths {
    path is none or stages[way] is some(stage) and stage < first
  }

  claim is_measured(network, stages, paths, first, goal, [])

  var queue = Heap<(Int, Size)>()
  proof network.lists_its_ways(goal)
  last_ways = network.junctions[goal].arriving
  for done, index in last_ways {
    invariant are_linked(network, stages, paths, first, goal)
    invariant every item in queue.items() { is_live(stages, paths, item.1, first) }
    invariant every way in 0..paths.size {
      not is_live(stages, paths, way, first) or is_queued(way, queue.items())
    }

    invariant every i in 0..done {
      stages[last_ways[i]] != some(first) or is_live(stages, paths, last_ways[i], first)
    }

    if stages[index] != some(first) { continue }
    proof ends_there(network, index, goal)
    add_path(edit paths, edit queue, index, Path {
      meters: network.ways[index].detour_m(),
      onward: none,
    })
  }

  while queue.pop((a, b) => a < b) is some((rest_m, index)) {
    invariant is_measured(network, stages, paths, first, goal, queue.items())

    Way { from, to, .. } = network.ways[index]
    proof network.lists_its_ways(from)
    arriving = network.junctions[from].arriving
    for done, previous in arriving {
      invariant is_live(stages, paths, index, first)
      invariant is_measured(network, stages, paths, first, goal, queue.items() + [(rest_m, index)])
      invariant every i in 0..done {
        is_linked_back(network, stages, paths, first, arriving[i], index)
      }

      way = network.ways[previous]
      if stages[previous] != some(first) or paths[previous] is not none or way.from == to {
        continue
      }

      proof gets_there_by_next(network, previous, index, goal)
      add_path(edit paths, edit queue, previous, Path {
        meters: way.detour_m() + rest_m,
        onward: index,
      })
    }
  }
}

fn add_path(edit paths: List<Path?>, edit queue: Heap<(Int, Size)>, way: Size, path: Path) {
  claim way < paths.size and paths == (old paths).with_item_at(way, some(path))
  claim every item: (Int, Size) {
    queue.items().has(item) == (item == (path.meters, way) or (old queue).items().has(item))
  }

  paths[way] = path
  queue.push((path.meters, way), (a, b) => a < b)
}

// Returns the first way of the best path to the goal from one of the route's junctions, if the
// truck can get there along the route, and on from there to the goal.
pub fn Search.best_exit(self, junction: Int, first: Int) -> Size? {
  spec goal = @network.journey.furthest(first)
  proved require first <= junction < goal and @is_at_stage(first, goal)
  claim (result is not none) == @network.journey.can_turn_off(first, junction)
  claim if result is some(way) { @network.is_exit(way, junction) and @is_live(way, first) }

  is_reached =
    junction == first or (@network.legs[junction - 1] is some(leg) and @stages[leg] == some(first))

  proof @finds_turnoffs(first, goal, junction)
  if not is_reached { return none }
  usable = @network.exits(junction).filter(way => @stages[way] == some(first))
  prove every way in 0..@stages.size {
    if @network.is_exit(way, junction) and @is_live(way, first) { usable.has(way) }
  }

  (try usable.filter_map(way => ((try @paths[way]).meters, way)).min()).1
}

// Returns the way after this one on its best path, or none if it ends at the goal.
pub fn Search.onward(self, way: Size, first: Int, goal: Int) -> Size? {
  proved require @is_at_stage(first, goal) and @is_live(way, first)
  claim if result is some(next) {
    @network.leads_to(way, next) and @is_live(next, first)
  } else {
    @network.ways[way].to == goal
  }

  @paths[way]?.onward
}
