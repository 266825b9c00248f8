// What the search's marks mean, and why they miss no drive.
part of search

pub spec fn Search.is_before_stage(self, first: Int) -> Bool {
  opaque

  end_before(@network, @stages, first)
    and @paths.size == @stages.size
    and every way, path in @paths { path is none or @stages[way] is not none }
}

pub spec fn Search.is_at_stage(self, first: Int, goal: Int) -> Bool {
  opaque

  0 <= first <= goal <= @network.legs.size
    and @paths.size == @stages.size
    and is_explored(@network, @stages, first, goal, [])
    and are_linked(@network, @stages, @paths, first, goal)
}

pub spec fn Search.is_live(self, way: Int, first: Int) -> Bool {
  way < @network.ways.size and is_live(@stages, @paths, way, first)
}

// Whether the stage from `first` reaches this way, and a path is known from it to the goal.
spec fn is_live(stages: [Int?], paths: [Path?], way: Int, first: Int) -> Bool {
  0 <= way < min(stages.size, paths.size) and stages[way] == some(first) and paths[way] is not none
}

// Whether the way doesn't end at one of the route's junctions from `junction` on.
spec fn falls_short(network: Network, way: Way, junction: Int) -> Bool {
  way.to < junction or way.to > network.legs.size
}

// The stages so far have marked all that they lead to, and none of that gets to junction `first`.
spec fn end_before(network: Network, stages: [Int?], first: Int) -> Bool {
  stages.size == network.ways.size and every way, mark in stages {
    if mark is some(stage) {
      stage < first
        and falls_short(network, network.ways[way], first)
        and every next in 0..stages.size {
          if network.leads_to(way, next) { stages[next] is not none }
        }
    }
  }
}

// The stage has marked only what it can reach, and all of that except by way of what's pending.
spec fn is_explored(
  network: Network,
  stages: [Int?],
  first: Int,
  goal: Int,
  pending: [Size],
) -> Bool {
  stages.size == network.ways.size
    and (every way, mark in stages {
      if mark is some(stage) {
        stage <= first
          and falls_short(network, network.ways[way], if stage == first { goal + 1 } else { first })
      }
    })
    and (every way, mark in stages {
      every next in 0..stages.size {
        if mark is some(stage) and network.leads_to(way, next) {
          if stage == first {
            stages[next] is not none or pending.has(next)
          } else {
            stages[next] is some(other) and other < first
          }
        }
      }
    })
    and (every way, mark in stages {
      not network.is_exit(way, first) or mark is not none or pending.has(way)
    })
    and (every way, mark in stages { mark != some(first) or network.can_take(first, way) })
    and (every way in pending { way < stages.size and network.can_take(first, way) })
    and (goal == first
      or any way, mark in stages { mark == some(first) and network.ways[way].to == goal })
}

spec fn are_linked(
  network: Network,
  stages: [Int?],
  paths: [Path?],
  first: Int,
  goal: Int,
) -> Bool {
  every way in 0..network.ways.size {
    if is_live(stages, paths, way, first) {
      if paths[way]?.onward is some(next) {
        network.leads_to(way, next) and is_live(stages, paths, next, first)
      } else {
        network.ways[way].to == goal
      }
    }
  }
}

proof fn starts_exploring(network: Network, stages: [Int?], first: Int, pending: [Size]) {
  require 0 <= first < network.legs.size and end_before(network, stages, first)
  require every way: Size { pending.has(way) == network.is_exit(way, first) }
  claim is_explored(network, stages, first, first, pending)

  prove every way in pending { network.can_take(first, way) } by {
    network.ways_are_moves(way)
    network.journey.leads_to_itself(network.ways[way].move)
  }
}

proof fn takes_each_next_way(network: Network, first: Int, way: Int) {
  require network.can_take(first, way)
  claim every next in 0..network.ways.size {
    if network.leads_to(way, next) { network.can_take(first, next) }
  } by {
    network.ways_are_moves(way)
    network.ways_are_moves(next)
    network.journey.takes_next(first, network.ways[way].move, network.ways[next].move)
  }
}

proof fn marks_what_it_can_take(
  network: Network,
  stages: [Int?],
  first: Int,
  goal: Int,
  move: Move,
) {
  require 0 <= first <= network.legs.size and is_explored(network, stages, first, goal, [])
  require network.journey.can_take(first, move)
  claim any way, mark in stages { mark is not none and network.ways[way].move == move }

  journey = network.journey
  marked = stages.map(mark => mark is not none)
  prove every start: Move {
    if journey.leaves(start, first) and journey.leads(start, move) {
      network.is_among(move, marked)
    }
  } by {
    exit = network.way_of(start)
    network.has_way(start)
    network.ways_are_moves(exit)
    network.stays_among(marked, exit, move)
  }
}

proof fn goal_is_furthest(network: Network, stages: [Int?], first: Int, goal: Int) {
  require 0 <= first <= goal <= network.legs.size and is_explored(network, stages, first, goal, [])
  claim network.journey.furthest(first) == goal

  journey = network.journey
  prove every way in 0..stages.size {
    if stages[way] == some(first) and network.ways[way].to == goal {
      journey.can_reach(first, goal)
    }
  } by {
    network.ways_are_moves(way)
  }

  prove every end in goal + 1..network.legs.size + 1 {
    every move: Move {
      if journey.can_take(first, move) { not journey.is_junction(move.to, end) }
    }
  } by {
    marks_what_it_can_take(network, stages, first, goal, move)
    prove every way in 0..stages.size {
      if stages[way] is not none { not journey.is_junction(network.ways[way].move.to, end) }
    } by {
      network.ways_are_moves(way)
    }
  }
}
