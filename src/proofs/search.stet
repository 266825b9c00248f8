// What the search's marks mean, and why they miss no drive.
part of search

pub spec fn Search.is_before_stage(self, first: Int) -> Bool {
  opaque

  end_before(@network, @stages, first)
    and @paths.size == @stages.size
    and every way, path in @paths { path is none or @stages[way] is not none }
}

pub spec fn Search.is_at_stage(self, first: Int, goal: Int) -> Bool {
  opaque

  claim if result {
    0 <= first <= goal <= @network.legs.size and goal == @network.journey.furthest(first)
  }

  0 <= first <= goal <= @network.legs.size
    and goal == @network.journey.furthest(first)
    and is_explored(@network, @stages, first, goal, [])
    and is_measured(@network, @stages, @paths, first, goal, [])
}

pub spec fn Search.is_live(self, way: Int, first: Int) -> Bool {
  way < @network.ways.size and is_live(@stages, @paths, way, first)
}

// Whether the stage from `first` reaches this way, and a path is known from it to the goal.
spec fn is_live(stages: [Int?], paths: [Path?], way: Int, first: Int) -> Bool {
  0 <= way < min(stages.size, paths.size) and stages[way] == some(first) and paths[way] is not none
}

// Whether the way doesn't end at one of the route's junctions from `junction` on.
spec fn falls_short(network: Network, way: Way, junction: Int) -> Bool {
  way.to < junction or way.to > network.legs.size
}

// The stages so far have marked all that they lead to, and none of that gets to junction `first`.
spec fn end_before(network: Network, stages: [Int?], first: Int) -> Bool {
  stages.size == network.ways.size and every way, mark in stages {
    if mark is some(stage) {
      stage < first
        and falls_short(network, network.ways[way], first)
        and every next in 0..stages.size {
          if network.leads_to(way, next) { stages[next] is not none }
        }
    }
  }
}

// The stage has marked only what it can reach, and all of that except by way of what's pending.
spec fn is_explored(
  network: Network,
  stages: [Int?],
  first: Int,
  goal: Int,
  pending: [Size],
) -> Bool {
  stages.size == network.ways.size
    and (every way, mark in stages {
      if mark is some(stage) {
        stage <= first
          and falls_short(network, network.ways[way], if stage == first { goal + 1 } else { first })
      }
    })
    and (every way, mark in stages {
      every next in 0..stages.size {
        if mark is some(stage) and network.leads_to(way, next) {
          if stage == first {
            stages[next] is not none or pending.has(next)
          } else {
            stages[next] is some(other) and other < first
          }
        }
      }
    })
    and (every way, mark in stages {
      not network.is_exit(way, first) or mark is not none or pending.has(way)
    })
    and (every way, mark in stages { mark != some(first) or network.can_take(first, way) })
    and (every way in pending { way < stages.size and network.can_take(first, way) })
    and (goal == first
      or any way, mark in stages { mark == some(first) and network.ways[way].to == goal })
}

// Each of the stage's paths is a real one.
spec fn are_linked(
  network: Network,
  stages: [Int?],
  paths: [Path?],
  first: Int,
  goal: Int,
) -> Bool {
  paths.size == stages.size == network.ways.size
    and (every way, path in paths { path is none or stages[way] is not none })
    and every way in 0..paths.size {
      if is_live(stages, paths, way, first) {
        network.gets_to(way, goal)
          and if paths[way]?.onward is some(next) {
            network.leads_to(way, next) and is_live(stages, paths, next, first)
          } else {
            network.ways[way].to == goal
          }
      }
    }
}

// None is missing either, except by way of what's queued.
spec fn is_measured(
  network: Network,
  stages: [Int?],
  paths: [Path?],
  first: Int,
  goal: Int,
  queue: [(Int, Size)],
) -> Bool {
  are_linked(network, stages, paths, first, goal)
    and (every item in queue { is_live(stages, paths, item.1, first) })
    and (every way, mark in stages {
      mark != some(first) or network.ways[way].to != goal or paths[way] is not none
    })
    and every next in 0..paths.size {
      if is_live(stages, paths, next, first) and not is_queued(next, queue) {
        every way in 0..paths.size { is_linked_back(network, stages, paths, first, way, next) }
      }
    }
}

spec fn is_queued(way: Int, queue: [(Int, Size)]) -> Bool {
  any item in queue { item.1 == way }
}

spec fn is_linked_back(
  network: Network,
  stages: [Int?],
  paths: [Path?],
  first: Int,
  way: Int,
  next: Int,
) -> Bool {
  not network.leads_to(way, next)
    or stages.get(way) != some(some(first))
    or is_live(stages, paths, way, first)
}

proof fn starts_exploring(network: Network, stages: [Int?], first: Int, pending: [Size]) {
  require 0 <= first < network.legs.size and end_before(network, stages, first)
  require every way: Size { pending.has(way) == network.is_exit(way, first) }
  claim is_explored(network, stages, first, first, pending)

  prove every way in pending { network.can_take(first, way) } by {
    network.journey.leads_to_itself(network.ways[way].move)
  }
}

proof fn takes_each_next_way(network: Network, first: Int, way: Int) {
  require network.can_take(first, way)
  claim every next in 0..network.ways.size {
    if network.leads_to(way, next) { network.can_take(first, next) }
  } by {
    network.journey.takes_next(first, network.ways[way].move, network.ways[next].move)
  }
}

proof fn marks_what_it_can_take(
  network: Network,
  stages: [Int?],
  first: Int,
  goal: Int,
  move: Move,
) {
  require 0 <= first <= network.legs.size and is_explored(network, stages, first, goal, [])
  require network.journey.can_take(first, move)
  claim any way, mark in stages { mark is not none and network.ways[way].move == move }

  journey = network.journey
  marked = stages.map(mark => mark is not none)
  prove every start: Move {
    if journey.leaves(start, first) and journey.leads(start, move) {
      network.is_among(move, marked)
    }
  } by {
    exit = network.way_of(start)
    network.stays_among(marked, exit, move)
  }
}

proof fn goal_is_furthest(network: Network, stages: [Int?], first: Int, goal: Int) {
  require 0 <= first <= goal <= network.legs.size and is_explored(network, stages, first, goal, [])
  claim network.journey.furthest(first) == goal

  journey = network.journey

  prove every end in goal + 1..network.legs.size + 1 {
    every move: Move {
      if journey.can_take(first, move) { not journey.is_junction(move.to, end) }
    }
  } by {
    marks_what_it_can_take(network, stages, first, goal, move)
  }
}

proof fn ends_there(network: Network, way: Int, goal: Int) {
  require 0 <= way < network.ways.size
    and network.ways[way].to == goal
    and goal <= network.legs.size
  claim network.gets_to(way, goal)

  network.journey.leads_to_itself(network.ways[way].move)
}

proof fn gets_there_by_next(network: Network, way: Int, next: Int, goal: Int) {
  require network.leads_to(way, next) and network.gets_to(next, goal)
  claim network.gets_to(way, goal)

  network.journey.gets_there_from_before(network.ways[way].move, network.ways[next].move, goal)
}

// The marked ways that have no path lead only to each other, and none of them ends at the goal.
proof fn Search.misses_no_path(self, first: Int, goal: Int, way: Int) {
  require @is_at_stage(first, goal) and 0 <= way < @stages.size and @stages[way] is not none
  claim @is_live(way, first) == @network.gets_to(way, goal)

  unfold @is_at_stage(first, goal)
  if @is_live(way, first) { return }
  journey = @network.journey
  dead = range_list(0, @stages.size).map(i => @stages[i] is not none and not @is_live(i, first))

  prove every i in 0..dead.size {
    if dead[i] { not journey.is_junction(@network.ways[i].move.to, goal) }
  }

  prove every last: Move {
    if journey.leads(@network.ways[way].move, last) { not journey.is_junction(last.to, goal) }
  } by {
    @network.stays_among(dead, way, last)
  }
}

spec fn Search.is_reached(self, first: Int, junction: Int) -> Bool {
  junction == first
    or (@network.legs.get(junction - 1) is some(some(leg))
      and @stages.get(leg) == some(some(first)))
}

proof fn Search.finds_arrivals(self, first: Int, goal: Int, junction: Int) {
  require @is_at_stage(first, goal) and first < junction <= goal

  spec journey = @network.journey
  claim @is_reached(first, junction) == any move: Move {
    journey.is_leg(move, junction - 1) and journey.can_take(first, move)
  }

  @network.legs_are_moves(junction - 1)
  prove every move: Move {
    if journey.is_leg(move, junction - 1) and journey.can_take(first, move) {
      @is_reached(first, junction)
    }
  } by {
    marks_what_it_can_take(@network, @stages, first, goal, move)
  }
}

proof fn Search.finds_exits(self, first: Int, goal: Int, junction: Int) {
  require @is_at_stage(first, goal) and first <= junction < goal and @is_reached(first, junction)

  spec journey = @network.journey
  claim journey.can_reach(junction, goal)
    == any way in 0..@network.ways.size { @network.is_exit(way, junction) and @is_live(way, first) }

  prove every way in 0..@network.ways.size {
    if @network.is_exit(way, junction) {
      @is_live(way, first) == journey.gets_to(@network.ways[way].move, goal)
    }
  } by {
    @misses_no_path(first, goal, way)
  }

  prove every way in 0..@network.ways.size {
    if @network.is_exit(way, junction) and @is_live(way, first) {
      journey.can_reach(junction, goal)
    }
  } by {
    @network.ways_are_moves(way)
  }

  prove every move: Move {
    if journey.leaves(move, junction) and journey.gets_to(move, goal) {
      @network.is_exit(@network.way_of(move), junction) and @is_live(@network.way_of(move), first)
    }
  } by {
    @network.ways_are_moves(@network.way_of(move))
  }
}

proof fn Search.finds_turnoffs(self, first: Int, goal: Int, junction: Int) {
  require @is_at_stage(first, goal) and first <= junction < goal
  claim @network.journey.can_turn_off(first, junction)
    == (@is_reached(first, junction) and any way in 0..@network.ways.size {
      @network.is_exit(way, junction) and @is_live(way, first)
    })

  if junction > first { @finds_arrivals(first, goal, junction) }
  if @is_reached(first, junction) { @finds_exits(first, goal, junction) }
}

pub proof fn Search.goes_on_from_leg(self, first: Int, goal: Int, way: Int) {
  require @is_at_stage(first, goal) and @is_live(way, first) and @network.ways[way].is_leg

  spec leg = @network.ways[way].from

  require leg >= first

  claim leg < goal and not @network.journey.is_blocked(leg)
  claim leg + 1 == goal or @network.journey.can_turn_off(first, leg + 1)

  unfold @is_at_stage(first, goal)
  if leg + 1 < goal { @finds_turnoffs(first, goal, leg + 1) }
}
