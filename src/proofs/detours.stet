// What the search's marks mean.
part of detours

spec fn Search.is_between_stages(self, first: Int) -> Bool {
  every way in 0..@stages.size {
    if @stages[way] is some(stage) { stage < first } else { @paths[way] is none }
  }
}

spec fn Search.is_explored(self, first: Int) -> Bool {
  every way in 0..@stages.size {
    (@stages[way] is some(stage) and stage < first)
      or (@paths[way] is none and (@stages[way] is none or @stages[way] == some(first)))
  }
}

// Whether the stage from `first` reaches this way, and a path is known from it to the goal.
spec fn Search.is_live(self, way: Int, first: Int) -> Bool {
  0 <= way < @stages.size and @stages[way] == some(first) and @paths[way] is not none
}

spec fn Search.has_paths(self, first: Int, goal: Int) -> Bool {
  every way in 0..@stages.size {
    if @is_live(way, first) {
      if @paths[way]?.onward is some(next) {
        @network.leads_to(way, next) and @is_live(next, first)
      } else {
        @network.ways[way].to == goal
      }
    }
  }
}

spec fn Search.can_take(self, turnoff: Turnoff, first: Int) -> Bool {
  @network.is_exit(turnoff.way, turnoff.junction) and @is_live(turnoff.way, first)
}
